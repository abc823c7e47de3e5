import server/scenarios { Reply, day, wait }
import ./policy { initial_policy }
import ./scene {
  dated, failure, growth, is_bad, is_proven, large_mail, log_entry, log_in, new_contract,
  new_feature, new_team, pass, proven_mail, start_of, upgrade, with_server,
}

with scenarios

test "growth lengthens the exit, until the evidence is stale and the notice period too short" {
  with_server(() => {
    (team, contract, mail) = proven_mail(day: -100, seconds: 30 * 86_400)
    _ = team.member.post("{mail}/growth", growth(-50, 500_000))
    at_limit = team.office.get("{contract}/report")
    expect is_proven(at_limit) and at_limit.text_at("fit") == "fits"
    expect at_limit.json_at("exit_seconds") == "7776000"  // the whole 90 days
    expect at_limit.json_at("steps.0.evidence")
      == `{"rehearsed_at":"2026-11-21T00:00:00.000Z",`
        + `"expires_at":"2027-11-21T00:00:00.000Z","drift":100,"measured_records":1000000,`
        + `"measured_seconds":2592000,"scaled_seconds":3888000}`

    _ = team.member.post("{mail}/growth", growth(-40, 1))
    beyond = team.office.get("{contract}/report")
    expect not is_proven(beyond) and beyond.text_at("fit") == "too_slow"
    expect beyond.json_at("steps.1.reasons") == `["drifted"]`
  })
}

test "a failure overrides an earlier success, even one that's logged afterward" {
  with_server(() => {
    (team, contract, mail) = proven_mail(day: -100)
    _ = team.member.post("{mail}/rehearsals", failure(-10, "import"))
    _ = team.member.post("{mail}/rehearsals", pass(-11, "import", 1_000_000, 60))
    report = team.member.get("{contract}/report")
    expect not is_proven(report) and report.text_at("fit") == "unknown"
    expect report.json_at("steps.0.needs_repeating") == "false"
    expect report.json_at("steps.1.needs_repeating") == "true"
    expect report.text_at("steps.1.failed_at") == "2027-02-19T00:00:00.000Z"

    _ = team.member.post("{mail}/rehearsals", pass(-9, "import", 1_000_000, 60))
    expect is_proven(team.member.get("{contract}/report"))
  })
}

test "a new feature needs its own evidence, and adds drift to the others" {
  with_server(() => {
    (team, contract, _) = proven_mail(day: -100)
    chat = new_feature(team, contract, "chat", 0, day: -20)
    report = team.member.get("{contract}/report")
    expect not is_proven(report) and report.json_at("steps.2.reasons") == `["never_rehearsed"]`

    _ = team.member.post("{chat}/retirement", dated(-10).finish())
    retired = team.member.get("{contract}/report")
    expect is_proven(retired) and retired.int_at("steps.0.evidence.drift") == 25
  })
}

test "evidence ages, and a new policy applies to it at once" {
  with_server(() => {
    (team, contract, _) = proven_mail(day: -100)
    _ = team.member.post("{contract}/upgrades", upgrade(-5, 4))
    wait(day * 264)
    expect is_proven(log_in("ann").get("{contract}/report"))

    wait(day)
    office = log_in("office")
    expect office.get("{contract}/report").json_at("steps.0.reasons") == `["too_old"]`
    _ = office.put("/policy", json.encode(Policy { ..initial_policy, max_drift: 39 }))
    expect office.get("{contract}/report").json_at("steps.0.reasons") == `["too_old","drifted"]`
  })
}

test "a duration that's too large for 64 bits is still exact" {
  with_server(() => {
    team = new_team("ann")
    contract = new_contract(team)
    any_sample = json.encode(Policy { ..initial_policy, min_sample_percent: 0 })
    expect team.office.put("/policy", any_sample).status() == 200
    mail = new_feature(team, contract, "mail", 1_000_000_000_000, day: -13_000)
    _ = team.member.post("{mail}/rehearsals", pass(-12_000, "export", 1, 1_000_000_000))
    expect team.member.get("{contract}/report").contains(`"exit_seconds":1000000000000000000000,`)
  })
}

test "a retired feature stays in the report with its failure, even if its name is used again" {
  with_server(() => {
    (team, contract, _) = proven_mail()
    files = new_feature(team, contract, "files", 500, day: -200)
    expect team.member.post("{files}/rehearsals", failure(-10, "export")).status() == 201

    expect is_bad(team.member.post("{files}/retirement", dated(-100).finish()), "at")
    expect team.office.get("{contract}/log").int_at("items.size") == 5
    expect team.office.get("{contract}/report").json_at("retired") == "[]"

    retirement = dated(-10).put("note", "moved to paper").finish()
    expect team.member.post("{files}/retirement", retirement).status() == 201
    report = team.office.get("{contract}/report")
    expect is_proven(report) and report.text_at("fit") == "fits"
    expect report.int_at("steps.size") == 2 and report.int_at("retired.size") == 1
    expect files == "{contract}/features/{report.text_at("retired.0.feature")}"
    expect report.text_at("retired.0.name") == "files" and report.int_at("retired.0.records") == 500
    expect report.text_at("retired.0.retired_at") == "{start_of(-10)}"
    expect report.text_at("retired.0.note") == "moved to paper"
    expect report.json_at("retired.0.failed_steps") == `["export"]`

    again = new_feature(team, contract, "files", 500, day: -5)
    expect team.member.post("{again}/retirement", dated(-4).finish()).status() == 201
    later = team.office.get("{contract}/report")
    expect later.int_at("retired.size") == 2
    expect later.json_at("retired.0") == report.json_at("retired.0")
    expect again != files and again == "{contract}/features/{later.text_at("retired.1.feature")}"
    expect later.text_at("retired.1.name") == "files"
    expect later.json_at("retired.1.failed_steps") == "[]"
    for step in 0..2 { expect later.int_at("steps.{step}.evidence.drift") == 25 }
  })
}

test "rehearsals are ordered by their moment, to the microsecond, whatever their time zone" {
  with_server(() => {
    (team, contract, mail) = large_mail()

    // The bodies are built for this time of day, which is then replaced.
    midnight = "T00:00:00.000Z"
    (failed, passed) = (failure(-20, "export"), pass(-20, "export", 1_000_000, 3_600))
    for body in [
      failed.replace(midnight, "T09:00:00+01:00"),
      passed.replace(midnight, "T08:00:00Z"),
    ] {
      _ = log_entry(team, contract, "{mail}/rehearsals", body)
    }

    tied = team.office.get("{contract}/report")
    expect tied.json_at("steps.0.reasons") == `["failed"]`
    expect tied.text_at("steps.0.failed_at").ends_with("T08:00:00.000Z")

    just_after = passed.replace(midnight, "T03:00:00.000001-05:00")
    _ = log_entry(team, contract, "{mail}/rehearsals", just_after)
    report = team.office.get("{contract}/report")
    expect report.json_at("steps.0.reasons") == "[]"
    expect report.text_at("steps.0.evidence.rehearsed_at").ends_with("T08:00:00.000001Z")
  })
}
