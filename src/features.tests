import server/scenarios
import ./scene { dated, new_contract, new_feature, new_team, with_server }

with scenarios

test "a feature is adopted and retired, and the log keeps both" {
  with_server(() => {
    team = new_team("ann")
    contract = new_contract(team)
    mail = new_feature(team, contract, "mail", 1_000)
    expect team.member.post("{mail}/retirement", dated(-1).finish()).status() == 201
    expect team.member.post("{mail}/retirement", dated(-1).finish()).text_at("error") == "retired"
    expect team.office.get("{contract}/features").json_at("items.0.is_retired") == "true"

    log = team.office.get("{contract}/log")
    expect log.int_at("items.size") == 2 and log.int_at("items.0.event.records") == 1_000
    expect log.text_at("items.1.event.type") == "retirement"
    expect team.seat.ends_with("/{log.text_at("items.1.logged_by")}")
  })
}

test "a name is taken while its feature is in use" {
  with_server(() => {
    team = new_team("ann")
    contract = new_contract(team)
    mail = new_feature(team, contract, "mail", 1_000)
    again = dated(-1).put("name", "Mail").put("records", 0).finish()
    expect team.member.post("{contract}/features", again).text_at("error") == "taken"

    expect team.member.post("{mail}/retirement", dated(-2).finish()).status() == 201
    expect team.member.post("{contract}/features", again).status() == 201
  })
}

test "an entry is dated after its feature's adoption, and not in the future" {
  with_server(() => {
    team = new_team("ann")
    contract = new_contract(team)
    mail = new_feature(team, contract, "mail", 1_000, day: -10)
    for day in [-11, -10, 1, 2_000_000] {
      refused = team.member.post("{mail}/retirement", dated(day).finish())
      expect refused.status() == 400 and refused.text_at("field") == "at"
    }

    ancient = `{"at":"1969-12-31T23:59:59Z","name":"telex","records":0}`
    expect team.member.post("{contract}/features", ancient).text_at("field") == "at"
    expect team.member.get("{contract}/log").int_at("items.size") == 1
    expect team.member.get("{contract}/features").json_at("items.0.is_retired") == "false"
  })
}
