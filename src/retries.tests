// Requests that are sent again with the same `Idempotency-Key`.
import tasks
import server/scenarios { Reply, TestClient, wait }
import ./scene {
  growth, is_conflict, large_mail, log_size, new_contract, new_feature, new_team, with_server,
}

with scenarios

fn grow_once(member: TestClient, feature: Str, i: Int) -> Reply {
  member.with_header("idempotency-key", "key-{i}").post("{feature}/growth", growth(-1, 10))
}

test "a key stops a repeat for a day" {
  with_server(() => {
    team = new_team("ann")
    contract = new_contract(team)
    mail = new_feature(team, contract, "mail", 0)
    member = team.member.with_header("idempotency-key", "once")
    cases: List<(Duration, Int)> = [(0s, 10), (23h, 10), (2h, 20)]
    for (pause, volume) in cases {
      wait(pause)
      expect member.post("{mail}/growth", growth(-1, 10)).status() == 201
      expect team.member.get("{contract}/features").int_at("items.0.records") == volume
    }
  })
}

test "a key can't be used for another request" {
  with_server(() => {
    (team, contract, mail) = large_mail()
    member = team.member.with_header("idempotency-key", "once")
    expect member.post("{mail}/growth", growth(-1, 10)).status() == 201
    expect is_conflict(member.post("{mail}/growth", growth(-1, 20)), "key_reused")
    expect member.post("{mail}/growth", growth(-1, 10)).status() == 201
    expect team.member.get("{contract}/features").int_at("items.0.records") == 1_000_010
    expect log_size(team, contract) == 2
  })
}

// `simulate` runs its part many times, with a crash, a power loss, a full disk or a failed sync at
// each point in turn.
test "whatever fails, an acknowledged entry is kept and a retry doesn't count it twice" {
  with_server(() => {
    team = new_team("ann")
    contract = new_contract(team)
    mail = new_feature(team, contract, "mail", 0)
    replies = simulate(() => tasks.map_index(3, i => grow_once(team.member, mail, i)))

    log = team.member.get("{contract}/log")
    for reply in replies {
      if reply.end is :status(201) { expect log.contains(reply.text_at("id")) }
    }

    volume = team.member.get("{contract}/features").int_at("items.0.records")
    expect volume == 10 * (log.int_at("items.size") - 1)

    retries = tasks.map_index(3, i => grow_once(team.member, mail, i))
    expect retries.all(reply => reply.status() == 201)
    expect log_size(team, contract) == 4
    expect team.member.get("{contract}/features").int_at("items.0.records") == 30
  })
}

test "a removed member can't read a reply again by repeating its request" {
  with_server(() => {
    team = new_team("ann")
    mail = new_feature(team, new_contract(team), "mail", 0)
    id = grow_once(team.member, mail, 0).text_at("id")
    expect team.office.delete(team.seat).status() == 204
    expect not grow_once(team.member, mail, 0).contains(id)
    expect grow_once(team.member, mail, 1).status() == 404
  })
}
