import json
import server/scenarios
import ./scene {
  dated, failure, is_bad, large_mail, log_size, new_contract, new_feature, new_team, pass,
  with_server,
}

with scenarios

test "passed and failed rehearsals are logged" {
  with_server(() => {
    team = new_team("ann")
    contract = new_contract(team)
    mail = new_feature(team, contract, "mail", 1_000)
    expect team.member.post("{mail}/rehearsals", pass(-5, "export", 1_000, 60)).status() == 201
    expect team.member.post("{mail}/rehearsals", failure(-4, "import")).status() == 201

    log = team.member.get("{contract}/log")
    expect log.text_at("items.1.event.type") == "rehearsal_passed"
    expect log.int_at("items.1.event.records") == 1_000
      and log.int_at("items.1.event.seconds") == 60
    expect log.text_at("items.2.event.type") == "rehearsal_failed"
    expect log.text_at("items.2.event.direction") == "import"
  })
}

test "a rehearsal that makes no sense is refused, and the reply says where" {
  with_server(() => {
    team = new_team("ann")
    contract = new_contract(team)
    mail = new_feature(team, contract, "mail", 1_000)
    refusals: List<(Text, Text)> = [
      ("at", pass(1, "export", 1_000, 60)),
      ("at", `{"direction":"export","outcome":"failed"}`),
      ("direction", pass(-1, "sideways", 1_000, 60)),
      ("records", pass(-1, "export", 0, 60)),
      ("seconds", pass(-1, "export", 1_000, 0)),
      ("seconds", pass(-1, "export", 1_000, 1_000_000_000)),
      ("at", pass(-1_000, "export", 1_000, 1_000_000_000)),
      ("records", failure(-1, "export").replace("failed", "passed")),
      ("records", pass(-1, "export", 1_000, 60).replace("passed", "failed")),
    ]
    for (field, body) in refusals {
      expect is_bad(team.member.post("{mail}/rehearsals", body), field)
    }

    expect log_size(team, contract) == 1
  })
}

test "a rehearsal needs a feature that's in use under that contract" {
  with_server(() => {
    team = new_team("ann")
    (first, second) = (new_contract(team), new_contract(team))
    mail = new_feature(team, first, "mail", 1_000)
    body = failure(-1, "export")
    expect team.member.post("{mail.replace(first, second)}/rehearsals", body).status() == 404

    expect team.member.post("{mail}/retirement", dated(-2).finish()).status() == 201
    expect team.member.post("{mail}/rehearsals", body).status() == 409
    expect team.member.post("{mail}/rehearsals", pass(0, "export", 1_000, 86_400)).status() == 409
  })
}

test "a pass is refused until it can have ended" {
  with_server(() => {
    (team, contract, mail) = large_mail()
    began = "{Clock.now() - 1h}"
    took = json.object().put("at", began).put("direction", "export").put("outcome", "passed")
    body = took.put("records", 1_000_000).put("seconds", 7_200).finish()
    expect is_bad(team.member.post("{mail}/rehearsals", body), "seconds")
    expect log_size(team, contract) == 1
    expect team.member.post("{mail}/rehearsals", body.replace("7200", "3000")).status() == 201
  })
}
