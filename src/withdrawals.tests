import tasks
import server/scenarios { kill, start }
import ./scene {
  adopt, ask, dated, drifts, failure, growth, is_bad, is_conflict, is_proven, large_mail,
  last_entry, log_entry, new_contract, new_feature, new_team, pass, proven_mail, rule_on, Team,
  upgrade, with_server, withdraw,
}

with scenarios

fn statuses(team: Team, contract: Str) -> List<Text> {
  log = team.member.get("{contract}/log")
  List.filled_by(log.int_at("items.size"), i => log.text_at("items.{i}.status"))
}

// Returns how many entries are disputed, and how many are withdrawn.
fn counts(report: scenarios.Reply) -> (Int, Int) {
  (report.int_at("disputed_entries"), report.int_at("withdrawn_entries"))
}

test "a request is logged, and its entry is disputed but counts in full" {
  with_server(() => {
    (team, contract, _) = proven_mail()
    typo = log_entry(team, contract, "{contract}/upgrades", upgrade(-10, 11))
    asked = ask(team.member, typo)
    expect asked.status() == 201 and asked.text_at("note") == "a mistake"
    expect asked.text_at("at") == asked.text_at("logged_at")
    expect asked.text_at("event.type") == "withdrawal_request"
    expect typo == "{contract}/log/{asked.text_at("event.entry")}"
    expect is_conflict(ask(team.member, typo), "not_withdrawable")

    expect statuses(team, contract) == ["stands", "stands", "stands", "disputed", "stands"]
    expect team.office.get("{contract}/log").json_at("items.4") == asked.body
    report = team.office.get("{contract}/report")
    expect drifts(report) == [110, 110] and counts(report) == (1, 0)
  })
}

test "a request needs a note, a member and one of the contract's own entries" {
  with_server(() => {
    (team, contract, _) = proven_mail()
    typo = log_entry(team, contract, "{contract}/upgrades", upgrade(-10, 11))
    too_long = json.object().put("note", "x".repeat(2_001)).finish()
    for body in [`{}`, `{"note":""}`, `{"note":" \n\u00a0"}`, too_long] {
      expect is_bad(team.member.post("{typo}/withdrawal", body), "note")
    }

    other = new_team("bo")
    expect ask(team.office, typo).status() == 403
    expect ask(other.member, typo).status() == 404
    expect ask(other.member, typo.replace(contract, new_contract(other))).status() == 404
    expect ask(team.member, typo.replace(contract, new_contract(team))).status() == 404
    expect statuses(team, contract) == List.filled(4, "stands")
  })
}

test "an entry about the notice period or a withdrawal can't be withdrawn" {
  with_server(() => {
    (team, contract, _) = proven_mail()
    typo = log_entry(team, contract, "{contract}/upgrades", upgrade(-10, 11))
    notice = team.member.post("{contract}/notice", `{"notice_days":30}`)
    for logged in [notice, ask(team.member, typo), rule_on(team.office, typo, "rejected")] {
      refused = ask(team.member, "{contract}/log/{logged.text_at("id")}")
      expect is_conflict(refused, "not_withdrawable")
    }
  })
}

// Returns the path of each open request's entry, from pages of one.
fn open_requests(office: scenarios.TestClient) -> List<Text> {
  var paths = List<Text>(), cursor = ""
  loop {
    page = office.get("/withdrawals?limit=1&from={cursor}")
    expect page.int_at("items.size") == 1
    paths.push(
      "/contracts/{page.text_at("items.0.contract")}/log/{page.text_at("items.0.entry.id")}"
    )
    if page.json_at("next") == "null" { return paths }
    cursor = page.text_at("next")
  }
}

test "the office sees every department's open requests, in the order asked" {
  with_server(() => {
    (ann, bo) = (new_team("ann"), new_team("bo"))
    (anns, bos) = (new_contract(ann), new_contract(bo))
    third = log_entry(ann, anns, "{anns}/upgrades", upgrade(-10, 1))
    first = log_entry(ann, anns, "{anns}/upgrades", upgrade(-10, 2))
    second = log_entry(bo, bos, "{bos}/upgrades", upgrade(-10, 3))
    for (team, entry) in [(ann, first), (bo, second), (ann, third)] {
      expect ask(team.member, entry).status() == 201
    }

    expect open_requests(ann.office) == [first, second, third]
    expect ann.member.get("/withdrawals").status() == 403

    (listed, log) = (ann.office.get("/withdrawals"), ann.office.get("{anns}/log"))
    expect "/departments/{listed.text_at("items.0.department")}" == ann.path
    expect listed.text_at("items.1.supplier") == "bo's supplier"
    expect listed.json_at("items.0.entry") == log.json_at("items.1")
    expect listed.json_at("items.0.request") == log.json_at("items.2")

    expect rule_on(ann.office, second, "rejected").status() == 201
    expect open_requests(ann.office) == [first, third]
  })
}

test "a decision needs the office, and an open request for one of the contract's own entries" {
  with_server(() => {
    (team, contract, _) = proven_mail()
    typo = log_entry(team, contract, "{contract}/upgrades", upgrade(-10, 11))
    expect is_conflict(rule_on(team.office, typo, "rejected"), "no_request")
    id = ask(team.member, typo).json_at("event.entry")
    for client in [team.member, new_team("bo").member] {
      expect rule_on(client, typo, "rejected").status() == 403
    }

    expect rule_on(team.office, typo.replace(contract, new_contract(team)), "rejected").status()
      == 404
    expect is_bad(rule_on(team.office, typo, "postponed"), "outcome")

    // The request outlasts its author's membership.
    expect team.office.delete(team.seat).status() == 204
    decided = team.office.post("{typo}/decision", `{"outcome":"rejected","note":"It was 11."}`)
    expect decided.status() == 201 and decided.text_at("note") == "It was 11."
    expect decided.text_at("at") == decided.text_at("logged_at")
    expect decided.json_at("event")
      == `{"type":"withdrawal_decision","entry":` + id + `,"outcome":"rejected"}`
    expect is_conflict(rule_on(team.office, typo, "rejected"), "no_request")
  })
}

test "a failure stands after a rejection, and the department may ask again" {
  with_server(() => {
    (team, contract, mail) = proven_mail()
    failed = log_entry(team, contract, "{mail}/rehearsals", failure(-10, "export"))
    expect ask(team.member, failed).status() == 201
    expect rule_on(team.office, failed, "rejected").status() == 201
    expect statuses(team, contract) == List.filled(6, "stands")
    report = team.office.get("{contract}/report")
    expect report.json_at("steps.0.reasons") == `["failed"]`
    expect counts(report) == (0, 0)
    expect team.member.post("{mail}/retirement", dated(-15).finish()).status() == 400

    withdraw(team, failed)
    expect is_proven(team.office.get("{contract}/report"))
    expect team.member.post("{mail}/retirement", dated(-15).finish()).status() == 201
    expect team.office.get("{contract}/report").json_at("retired.0.failed_steps") == "[]"
  })
}

test "an approval takes back an upgrade for good" {
  with_server(() => {
    (team, contract, _) = proven_mail()
    typo = log_entry(team, contract, "{contract}/upgrades", upgrade(-10, 11))
    expect ask(team.member, typo).status() == 201
    expect rule_on(team.member, typo, "approved").status() == 403
    with_key = team.office.with_header("idempotency-key", "once")
    approval = rule_on(with_key, typo, "approved")
    expect approval.status() == 201
    if each(false, true) {
      kill()
      start([])
    }

    for outcome in ["approved", "rejected"] {
      expect is_conflict(rule_on(team.office, typo, outcome), "no_request")
    }

    expect is_conflict(ask(team.member, typo), "not_withdrawable")
    retry = rule_on(with_key, typo, "approved")
    expect retry.status() == 201 and retry.body == approval.body
    report = team.office.get("{contract}/report")
    expect is_proven(report) and drifts(report) == [0, 0] and counts(report) == (0, 1)
    expect statuses(team, contract)
      == ["stands", "stands", "stands", "withdrawn", "stands", "stands"]
    expect team.office.get("/withdrawals").int_at("items.size") == 0
  })
}

test "growth is withdrawn only if today's volume stays within its limits" {
  with_server(() => {
    (team, contract, mail) = proven_mail()
    grown = log_entry(team, contract, "{mail}/growth", growth(-15, 600_000))
    deleted = log_entry(team, contract, "{mail}/growth", growth(-10, -1_200_000))
    for entry in [grown, deleted] { expect ask(team.member, entry).status() == 201 }
    expect is_conflict(rule_on(team.office, grown, "approved"), "bad_volume")
    expect statuses(team, contract)[3..] == ["disputed", "disputed", "stands", "stands"]

    for (entry, records, drift, seconds) in [
      (deleted, 1_600_000, 120, 11_520),
      (grown, 1_000_000, 0, 7_200),
    ] {
      expect rule_on(team.office, entry, "approved").status() == 201
      report = team.office.get("{contract}/report")
      expect report.int_at("steps.0.records") == records and drifts(report) == [drift, drift]
      expect report.int_at("exit_seconds") == seconds
    }

    one_less = log_entry(team, contract, "{mail}/growth", growth(-5, -1))
    _ = log_entry(team, contract, "{mail}/growth", growth(-4, 1_000_000_000_000 - 999_999))
    expect ask(team.member, one_less).status() == 201
    expect is_conflict(rule_on(team.office, one_less, "approved"), "bad_volume")
    expect rule_on(team.office, one_less, "rejected").status() == 201
  })
}

test "a pass counts again once what corrected or dwarfed it is withdrawn" {
  with_server(() => {
    (team, contract, mail) = proven_mail()
    (import_pass, report) = (last_entry(team, contract), "{contract}/report")
    correction = log_entry(team, contract, "{mail}/rehearsals", pass(-20, "export", 1_000, 3_600))
    expect team.office.get(report).json_at("steps.0.reasons") == `["small_sample"]`
    withdraw(team, correction)
    expect is_proven(team.office.get(report))

    grown = log_entry(team, contract, "{mail}/growth", growth(-30, 9_000_001))
    for step in 0..2 {
      expect team.office.get(report).json_at("steps.{step}.reasons") == `["small_sample"]`
    }

    withdraw(team, grown)
    expect is_proven(team.office.get(report))
    withdraw(team, import_pass)
    expect team.office.get(report).json_at("steps.1.reasons") == `["never_rehearsed"]`
  })
}

test "an adoption is withdrawn after its feature's other entries, and frees the name" {
  with_server(() => {
    (team, contract, _) = proven_mail()
    files = new_feature(team, contract, "files", 500, day: -10)
    adoption = last_entry(team, contract)
    (path, body) = each(
      ("rehearsals", failure(-5, "export")),
      ("growth", growth(-5, 0)),
      ("retirement", dated(-5).finish()),
    )
    other = log_entry(team, contract, "{files}/{path}", body)
    before = team.office.get("{contract}/report")
    for step in 0..2 { expect before.int_at("steps.{step}.evidence.drift") == 25 }

    for entry in [adoption, other] {
      expect ask(team.member, entry).status() == 201
      expect is_conflict(rule_on(team.office, adoption, "approved"), "has_entries")
    }

    for entry in [other, adoption] {
      expect rule_on(team.office, entry, "approved").status() == 201
    }

    report = team.office.get("{contract}/report")
    expect is_proven(report) and drifts(report) == [0, 0] and report.json_at("retired") == "[]"
    listed = team.member.get("{contract}/features?limit=1")
    expect listed.text_at("items.0.name") == "mail" and listed.json_at("next") == "null"
    expect team.member.post("{files}/{path}", body).status() == 404
    expect adopt(team, contract, "files", -100).status() == 201
  })
}

test "a withdrawn feature still counts toward the quota" {
  set_time_limit(120s)
  with_server(() => {
    (team, contract, _) = large_mail()
    adoption = last_entry(team, contract)
    for i in 1..500 { _ = new_feature(team, contract, "{i}", 1) }
    withdraw(team, adoption)
    expect adopt(team, contract, "mail", -1).status() == 409
    expect team.office.get("{contract}/report").json_at("is_full") == "true"
  })
}

test "of several requests or decisions at the same time, just one succeeds" {
  with_server(() => {
    (team, contract, mail) = large_mail()
    grown = log_entry(team, contract, "{mail}/growth", growth(-10, 7))
    outcomes = ["approved", "rejected", "approved"]
    (asked, decided) = simulate(only: [], () => {
      requests = tasks.map_index(2, _ => ask(team.member, grown).status())
      (requests, tasks.map_index(3, i => rule_on(team.office, grown, outcomes[i]).status()))
    })

    expect asked.sorted() == [201, 409] and decided.sorted() == [201, 409, 409]
    expect team.member.get("{contract}/features").int_at("items.0.records")
      == if decided[1] == 201 { 1_000_007 } else { 1_000_000 }
  })
}

test "a failure that's logged while its feature is withdrawn is either refused or kept in sight" {
  with_server(() => {
    (team, contract, mail) = large_mail()
    adoption = last_entry(team, contract)
    expect ask(team.member, adoption).status() == 201
    replies = simulate(only: [], () => {
      tasks.map_index(2, i => if i == 0 {
        team.member.post("{mail}/rehearsals", failure(-1, "export")).status()
      } else {
        rule_on(team.office, adoption, "approved").status()
      })
    })

    steps = team.office.get("{contract}/report").int_at("steps.size")
    expect (replies[0], replies[1], steps) is (201, 409, 2) | (404, 201, 0)
  })
}

test "whatever fails, an approval is kept whole or not at all, and a retry doesn't repeat it" {
  with_server(() => {
    (team, contract, mail) = large_mail()
    grown = log_entry(team, contract, "{mail}/growth", growth(-10, 7))
    expect ask(team.member, grown).status() == 201
    office = team.office.with_header("idempotency-key", "once")
    first = simulate(() => rule_on(office, grown, "approved"))

    volume = team.member.get("{contract}/features").int_at("items.0.records")
    approved: List<Text> = ["stands", "withdrawn", "stands", "stands"]
    if first.end is :status(201) or volume != 1_000_007 {
      expect volume == 1_000_000 and statuses(team, contract) == approved
    } else {
      expect statuses(team, contract) == ["stands", "disputed", "stands"]
    }

    expect rule_on(office, grown, "approved").status() == 201
    expect statuses(team, contract) == approved
    expect team.member.get("{contract}/features").int_at("items.0.records") == 1_000_000
  })
}
