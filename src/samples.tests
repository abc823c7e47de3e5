// Passes on too small a sample. Mail has a million records, and the first policy asks for a tenth.
import server/scenarios { Reply, kill, start }
import ./scene {
  dated, failure, growth, is_bad, is_proven, large_mail, pass, start_of, Team, with_server,
}

with scenarios

fn log_pass(team: Team, feature: Str, day: Int, records: Int, direction: Str = "export") {
  expect team.member.post("{feature}/rehearsals", pass(day, direction, records, 3_600)).status()
    == 201
}

fn has_only_small_sample(report: Reply, step: Int = 0) -> Bool {
  report.json_at("steps.{step}.reasons") == `["small_sample"]`
    and report.json_at("steps.{step}.needs_repeating") == "true"
    and report.json_at("steps.{step}.evidence") == "null"
}

test "a small sample proves nothing, until the office accepts it" {
  with_server(() => {
    (team, contract, mail) = large_mail()
    for direction in ["export", "import"] { log_pass(team, mail, -20, 99_999, direction) }
    report = team.office.get("{contract}/report")
    expect has_only_small_sample(report, 0) and has_only_small_sample(report, 1)
    expect not is_proven(report) and report.text_at("fit") == "unknown"
    expect report.int_at("exit_seconds") == 0 and report.int_at("policy.min_sample_percent") == 10

    old_fields = `{"max_age_days":365,"max_drift":100,"points_per_growth_percent":2,`
      + `"points_per_new_feature":25,"points_per_upgrade_unit":10}`
    any_sample = old_fields.replace("}", `,"min_sample_percent":0}`)
    expect team.office.put("/policy", any_sample).body == any_sample
    accepted = team.office.get("{contract}/report")
    expect is_proven(accepted) and accepted.text_at("fit") == "fits"
    expect accepted.int_at("exit_seconds") == 72_002

    expect team.office.put("/policy", old_fields).body == any_sample
    kill()
    start([])
    for bad in ["101", "-1", "1.5", "null"] {
      refused =
        team.office.put("/policy", old_fields.replace("}", `,"min_sample_percent":` + "{bad}}"))
      expect is_bad(refused, "min_sample_percent")
    }

    expect team.member.get("/policy").body == any_sample
  })
}

test "a quick trial neither displaces a pass nor ends a failure" {
  with_server(() => {
    (team, contract, mail) = large_mail()
    log_pass(team, mail, -20, 1_000_000)
    log_pass(team, mail, -5, 1)
    report = team.office.get("{contract}/report")
    expect report.json_at("steps.0.needs_repeating") == "false"
    expect report.json_at("steps.0.reasons") == "[]"
    expect report.text_at("steps.0.evidence.rehearsed_at") == "{start_of(-20)}"

    expect team.member.post("{mail}/rehearsals", failure(-10, "export")).status() == 201
    failed = team.office.get("{contract}/report")
    expect failed.json_at("steps.0.reasons") == `["failed","small_sample"]`
    expect failed.text_at("steps.0.failed_at") == "{start_of(-10)}"
    expect failed.json_at("steps.0.evidence") == "null"

    expect team.member.post("{mail}/retirement", dated(-1).finish()).status() == 201
    expect team.office.get("{contract}/report").json_at("retired.0.failed_steps") == `["export"]`
  })
}

test "a sample is measured against the volume when it began" {
  with_server(() => {
    (team, contract, mail) = large_mail()
    log_pass(team, mail, -20, 100_000)
    report = team.office.get("{contract}/report")
    expect report.json_at("steps.0.reasons") == "[]"
    expect report.int_at("steps.0.evidence.scaled_seconds") == 36_000

    expect team.member.post("{mail}/growth", growth(-20, 1)).status() == 201
    grown = team.office.get("{contract}/report")
    expect grown.json_at("steps.0.reasons") == "[]" and grown.int_at("steps.0.evidence.drift") == 1

    expect team.member.post("{mail}/growth", growth(-30, 1)).status() == 201
    expect has_only_small_sample(team.office.get("{contract}/report"))
  })
}

test "a pass stays corrected, even if the correction is too small" {
  with_server(() => {
    (team, contract, mail) = large_mail()
    log_pass(team, mail, -20, 1_000_000)
    log_pass(team, mail, -20, 1_000)
    expect has_only_small_sample(team.office.get("{contract}/report"))
  })
}
