// The route that renames a feature. names.tests has the names that it may take.
import tasks
import server/scenarios { Reply, TestClient, kill, start }
import ./scene {
  adopt, ask, dated, drifts, failure, growth, is_bad, is_conflict, is_proven, large_mail,
  last_entry, log_entry, log_size, new_contract, new_feature, new_team, proven_mail, rename,
  step_names, Team, with_server, withdraw,
}

with scenarios

test "a renamed feature keeps its id and its evidence, and the log shows both names" {
  with_server(() => {
    (team, contract, mail) = proven_mail()
    _ = log_entry(team, contract, "{mail}/growth", growth(-10, 200_000))
    id = team.office.get("{contract}/report").json_at("steps.0.feature")
    with_key = team.member.with_header("idempotency-key", "once")
    body = `{"name":"post","note":"It's sold as that now."}`
    renamed = with_key.post("{mail}/name", body)
    expect renamed.status() == 201 and renamed.text_at("note") == "It's sold as that now."
    expect renamed.text_at("at") == renamed.text_at("logged_at")
    expect renamed.json_at("event")
      == `{"type":"rename","feature":` + id + `,"from_name":"mail","to_name":"post"}`
    if each(false, true) {
      kill()
      start([])
    }

    report = team.office.get("{contract}/report")
    expect step_names(report) == ["post", "post"] and drifts(report) == [40, 40]
    for step in 0..2 { expect report.json_at("steps.{step}.feature") == id }
    expect is_proven(report) and report.int_at("exit_seconds") == 8_640
    listed = team.member.get("{contract}/features")
    expect listed.int_at("items.size") == 1 and listed.text_at("items.0.name") == "post"

    retry = with_key.post("{mail}/name", body)
    expect retry.status() == 201 and retry.body == renamed.body
    expect log_size(team, contract) == 5
    expect team.office.get("{contract}/log").json_at("items.4") == renamed.body
  })
}

test "a rename limits no dates, and a retired feature keeps its last name" {
  with_server(() => {
    (team, contract, mail) = proven_mail()
    expect rename(team.member, mail, "post").status() == 201
    _ = log_entry(team, contract, "{mail}/growth", growth(-10, 100_000))
    expect drifts(team.office.get("{contract}/report")) == [20, 20]
    _ = log_entry(team, contract, "{mail}/rehearsals", failure(-7, "export"))
    _ = log_entry(team, contract, "{mail}/retirement", dated(-5).finish())
    expect is_conflict(rename(team.member, mail, each("post", "letters")), "retired")

    report = team.office.get("{contract}/report")
    expect report.int_at("retired.size") == 1 and report.text_at("retired.0.name") == "post"
    expect report.int_at("retired.0.records") == 1_100_000
    expect team.member.get("{contract}/features").text_at("items.0.name") == "post"
  })
}

test "a rename needs a valid name, a member and one of the contract's own features" {
  with_server(() => {
    (team, contract, mail) = proven_mail()
    for name in ["", " ", "x".repeat(201)] {
      expect is_bad(rename(team.member, mail, name), "name")
    }

    other = new_team("bo")
    expect rename(team.office, mail, "post").status() == 403
    expect rename(other.member, mail, "post").status() == 404
    expect rename(other.member, mail.replace(contract, new_contract(other)), "post").status() == 404
    expect log_size(team, contract) == 3
    expect rename(team.member, mail, "x".repeat(200)).status() == 201
  })
}

test "a rename is undone by another, and not by a withdrawal" {
  with_server(() => {
    (team, contract, mail) = proven_mail()
    expect rename(team.member, mail, "post").status() == 201
    expect is_conflict(ask(team.member, last_entry(team, contract)), "not_withdrawable")
    expect rename(team.member, mail, "mail").status() == 201
    report = team.office.get("{contract}/report")
    expect step_names(report) == ["mail", "mail"] and is_proven(report) and drifts(report) == [0, 0]
  })
}

test "a rename doesn't hold up the withdrawal of its feature's adoption" {
  with_server(() => {
    (team, contract, _) = proven_mail()
    files = new_feature(team, contract, "fiels", 500, day: -10)
    adoption = last_entry(team, contract)
    for is_renamed in [false, true] {
      if is_renamed { expect rename(team.member, files, "files").status() == 201 }
      report = team.office.get("{contract}/report")
      for step in 0..2 { expect report.int_at("steps.{step}.evidence.drift") == 25 }
    }

    withdraw(team, adoption)
    report = team.office.get("{contract}/report")
    expect is_proven(report) and drifts(report) == [0, 0]
    expect rename(team.member, files, "documents").status() == 404
    for name in ["files", "fiels"] { expect adopt(team, contract, name, -1).status() == 201 }
  })
}

fn rename_once(member: TestClient, feature: Str, i: Int) -> Reply {
  rename(member.with_header("idempotency-key", "key-{i}"), feature, "post {i}")
}

// Follows the names through a log that has only renames after mail's adoption.
fn expect_unbroken_names(team: Team, contract: Str) {
  log = team.member.get("{contract}/log")
  var name = "mail"
  for i in 1..log.int_at("items.size") {
    expect log.text_at("items.{i}.event.from_name") == name
    name = log.text_at("items.{i}.event.to_name")
  }

  expect team.member.get("{contract}/features").text_at("items.0.name") == name
}

test "whatever fails, renames at the same time follow on in the log, and no retry repeats one" {
  with_server(() => {
    (team, contract, mail) = large_mail()
    replies = simulate(() => tasks.map_index(2, i => rename_once(team.member, mail, i)))
    expect_unbroken_names(team, contract)

    for i, first in replies {
      retry = rename_once(team.member, mail, i)
      expect retry.status() == 201
      if first.end is :status(201) { expect retry.body == first.body }
    }

    expect log_size(team, contract) == 3
    expect_unbroken_names(team, contract)
  })
}
