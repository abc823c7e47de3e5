// Fills one contract of the built server to its quotas, kills the server, and checks the report.
import exec
import json { Json }
import tasks
import web
import ./helpers/program { days_ago, is_conflict, log_in_office, Made, new_contract, start }

data Evidence is Json { drift: Int }
data Step is Json { evidence: Evidence }
data Report is Json { is_proven: Bool, is_full: Bool, exit_seconds: Int, steps: List<Step> }

const feature_count = 500
const entry_count = 100_000

fn add_rehearsed_feature(member: web.Client, contract: Str, number: Int) {
  new = days_ago(3).put("name", "{number}".pad_end(200, 'x')).put("records", 2_000)
  feature = member.post_json<Made>("/contracts/{contract}/features", new.finish()).id
  for direction in ["export", "import"] {
    pass = days_ago(2)
      .put("direction", direction)
      .put("outcome", "passed")
      .put("records", 1_000)
      .put("seconds", 60)
    _ = member.post_json<Made>("/contracts/{contract}/features/{feature}/rehearsals", pass.finish())
  }
}

fn main() {
  var server = start()
  office = log_in_office()
  (member, contract) = new_contract(office, "ann")
  tasks.each_index(feature_count, max_tasks: 16, i => add_rehearsed_feature(member, contract, i))

  // Upgrades are the slowest entries for a report, since each concerns every step. Even with these
  // notes, the whole contract is within one account's daily allowance.
  upgrade_count = entry_count - 3 * feature_count
  upgrade = days_ago(1).put("size", 1).put("note", "x".repeat(100)).finish()
  tasks.each_index(upgrade_count, max_tasks: 64, _ => {
    _ = member.post_json<Made>("/contracts/{contract}/upgrades", upgrade)
  })

  // The report's drift shows below that this one wasn't saved.
  if not is_conflict(member, "/contracts/{contract}/upgrades", upgrade) {
    panic("an entry beyond the quota wasn't refused")
  }

  _ = exec.stop(server, :kill, 0s)
  server = start()
  began = Clock.monotonic()
  report = office.get_json<Report>("/contracts/{contract}/report")
  Console.print("The largest report took {Clock.monotonic() - began}.")

  step = Step { evidence: Evidence { drift: 10 * upgrade_count } }
  steps = List.filled(2 * feature_count, step)
  if report != (Report { is_proven: false, is_full: true, exit_seconds: 120 * steps.size, steps }) {
    panic("the report is wrong")
  }

  if exec.stop(server, :term, 10s) is not :exited(0) { panic("the server didn't stop cleanly") }
}
