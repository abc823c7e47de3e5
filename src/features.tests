import server/scenarios
import ./scene {
  adopt_at, dated, is_bad, log_size, new_contract, new_feature, new_team, with_server,
}

with scenarios

test "a feature is adopted and retired, and the log keeps both" {
  with_server(() => {
    team = new_team("ann")
    contract = new_contract(team)
    mail = new_feature(team, contract, "mail", 1_000)
    expect team.member.post("{mail}/retirement", dated(-1).finish()).status() == 201
    expect team.member.post("{mail}/retirement", dated(-1).finish()).text_at("error") == "retired"
    expect team.office.get("{contract}/features").json_at("items.0.is_retired") == "true"

    log = team.office.get("{contract}/log")
    expect log.int_at("items.size") == 2 and log.int_at("items.0.event.records") == 1_000
    expect log.text_at("items.1.event.type") == "retirement"
    expect team.seat.ends_with("/{log.text_at("items.1.logged_by")}")
  })
}

test "an entry is dated after its feature's adoption, and not in the future" {
  with_server(() => {
    team = new_team("ann")
    contract = new_contract(team)
    mail = new_feature(team, contract, "mail", 1_000, day: -10)
    for day in [-11, -10, 1, 2_000_000] {
      expect is_bad(team.member.post("{mail}/retirement", dated(day).finish()), "at")
    }

    expect is_bad(adopt_at(team, contract, "telex", Moment.epoch() - 1s), "at")
    expect log_size(team, contract) == 1
    expect team.member.get("{contract}/features").json_at("items.0.is_retired") == "false"
  })
}
