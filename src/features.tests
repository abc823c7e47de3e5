import server/scenarios { kill, start }
import ./scene {
  adopt_at, dated, failure, growth, is_bad, new_contract, new_feature, new_team, pass, start_of,
  with_server,
}

with scenarios

test "a feature is adopted and retired, and the log keeps both" {
  with_server(() => {
    team = new_team("ann")
    contract = new_contract(team)
    mail = new_feature(team, contract, "mail", 1_000)
    expect team.member.post("{mail}/retirement", dated(-1).finish()).status() == 201
    expect team.member.post("{mail}/retirement", dated(-1).finish()).text_at("error") == "retired"
    expect team.office.get("{contract}/features").json_at("items.0.is_retired") == "true"

    log = team.office.get("{contract}/log")
    expect log.int_at("items.size") == 2 and log.int_at("items.0.event.records") == 1_000
    expect log.text_at("items.1.event.type") == "retirement"
    expect team.seat.ends_with("/{log.text_at("items.1.logged_by")}")
  })
}

test "a name is taken while its feature is in use" {
  with_server(() => {
    team = new_team("ann")
    contract = new_contract(team)
    mail = new_feature(team, contract, "mail", 1_000)
    expect scene.adopt(team, contract, "Mail", -1, records: 0).text_at("error") == "taken"

    expect team.member.post("{mail}/retirement", dated(-2).finish()).status() == 201
    expect scene.adopt(team, contract, "Mail", -1, records: 0).status() == 201
  })
}

test "a name is free again from its last rehearsal or growth, even after a restart" {
  with_server(() => {
    team = new_team("ann")
    (contract, other) = (new_contract(team), new_contract(team))
    mail = new_feature(team, contract, "mail", 1_000)
    (path, body) = each(
      ("rehearsals", pass(-10, "export", 1_000, 60)),
      ("rehearsals", failure(-10, "import")),
      ("growth", growth(-10, 1)),
    )
    expect team.member.post("{mail}/{path}", body).status() == 201
    expect team.member.post("{mail}/retirement", dated(-5).finish()).status() == 201

    // Another feature's entries don't matter.
    chat = new_feature(team, contract, "chat", 1_000)
    expect team.member.post("{chat}/growth", growth(-1, 1)).status() == 201
    kill()
    start([])

    expect is_bad(scene.adopt(team, contract, "Mail", -11), "at")
    expect scene.adopt(team, other, "Mail", -11).status() == 201
    expect scene.adopt(team, contract, "Mail", -10).status() == 201
  })
}

test "a feature with a wrong date can be replaced while nothing is logged of it" {
  with_server(() => {
    team = new_team("ann")
    contract = new_contract(team)
    mail = new_feature(team, contract, "mail", 1_000, day: -10)
    expect team.member.post("{mail}/retirement", dated(-1).finish()).status() == 201
    expect scene.adopt(team, contract, "mail", -1_000).status() == 201
  })
}

test "an entry is dated after its feature's adoption, and not in the future" {
  with_server(() => {
    team = new_team("ann")
    contract = new_contract(team)
    mail = new_feature(team, contract, "mail", 1_000, day: -10)
    for day in [-11, -10, 1, 2_000_000] {
      expect is_bad(team.member.post("{mail}/retirement", dated(day).finish()), "at")
    }

    expect is_bad(adopt_at(team, contract, "telex", Moment.epoch() - 1s), "at")
    expect team.member.get("{contract}/log").int_at("items.size") == 1
    expect team.member.get("{contract}/features").json_at("items.0.is_retired") == "false"
  })
}

type Day = Int where -6 <= it <= -1
type Spelling = mail | upper | padded

table spelled(spelling: Spelling) -> Str {
  :mail   => "mail"
  :upper  => "MAIL"
  :padded => " Mail "
}

// One feature's time under the name. Any of its requests may be refused.
data Stint {
  spelling: Spelling,
  adopted: Day,
  failed: Day?,
  grown: Day?,
  passed: Day,
  retired: Day,
}

type Stints = List<Stint> where it.size <= 5

// The claims follow a feature by its id, but the office knows it by its name.
test "evidence for a name overlooks no failure or growth under that name" (stints: Stints) {
  with_server(() => {
    team = new_team("ann")
    contract = new_contract(team)
    var failures = List<Day>(), growths = List<Day>()
    for stint in stints {
      adopted = scene.adopt(team, contract, spelled(stint.spelling), stint.adopted, records: 100)
      if adopted.status() != 201 { continue }

      mail = "{contract}/features/{adopted.text_at("id")}"
      if stint.failed is some(day)
          and team.member.post("{mail}/rehearsals", failure(day, "export")).status() == 201 {
        failures.push(day)
      }

      if stint.grown is some(day)
          and team.member.post("{mail}/growth", growth(day, 1)).status() == 201 {
        growths.push(day)
      }

      _ = team.member.post("{mail}/rehearsals", pass(stint.passed, "export", 100, 60))
      report = team.office.get("{contract}/report")
      if report.json_at("steps.0.evidence") != "null" {
        expect report.text_at("steps.0.evidence.rehearsed_at") == "{start_of(stint.passed)}"
        expect failures.all(day => day < stint.passed)
        expect report.int_at("steps.0.evidence.drift")
          >= 2 * growths.count(day => day >= stint.passed)
      }

      // The second is for when the first is dated too early.
      for day in [Int(stint.retired), 0] {
        _ = team.member.post("{mail}/retirement", dated(day).finish())
      }
    }
  })
}
