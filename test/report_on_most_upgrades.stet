// Fills one contract of the built server to its quotas, kills the server, and checks the report.
import exec
import json { Json }
import tasks
import web
import ./helpers/program {
  adopt, days_ago, is_conflict, log_in_office, Made, new_contract, pass_both_ways, start, stop,
  timed,
}

data Evidence is Json { drift: Int }
data Step is Json { evidence: Evidence }
data Report is Json { is_proven: Bool, is_full: Bool, exit_seconds: Int, steps: List<Step> }

const feature_count = 500
const entry_count = 100_000

fn add_rehearsed_feature(member: web.Client, contract: Str, number: Int) {
  feature = adopt(member, contract, "{number}".pad_end(200, 'x'), records: 2_000)
  pass_both_ways(member, contract, feature, days_ago(2), 1_000, seconds: 60)
}

fn main() {
  var server = start()
  office = log_in_office()
  (member, contract) = new_contract(office, "ann")
  tasks.each_index(feature_count, max_tasks: 16, i => add_rehearsed_feature(member, contract, i))

  // Upgrades are the slowest entries for a report, since each concerns every step. Even with these
  // notes, the whole contract is within one account's daily allowance.
  upgrade_count = entry_count - 3 * feature_count
  upgrade = timed(days_ago(1)).put("size", 1).put("note", "x".repeat(100)).finish()
  tasks.each_index(upgrade_count, max_tasks: 64, _ => {
    _ = member.post_json<Made>("/contracts/{contract}/upgrades", upgrade)
  })

  // The report's drift shows below that this one wasn't saved.
  if not is_conflict(member, "/contracts/{contract}/upgrades", upgrade) {
    panic("an entry beyond the quota wasn't refused")
  }

  _ = exec.stop(server, :kill, 0s)
  server = start()
  began = Clock.monotonic()
  report = office.get_json<Report>("/contracts/{contract}/report")
  Console.print("The largest report took {Clock.monotonic() - began}.")

  step = Step { evidence: Evidence { drift: 10 * upgrade_count } }
  steps = List.filled(2 * feature_count, step)
  if report != (Report { is_proven: false, is_full: true, exit_seconds: 120 * steps.size, steps }) {
    panic("the report is wrong")
  }

  stop(server)
}
