// Fills a contract of the built server with the most that the rule on samples has to look at: one
// feature with as many small passes as changes of volume. The other features are all retired.
import json { Json }
import tasks
import ./helpers/program {
  adopt, days_ago, failure, log_in_office, longest_note, Made, new_contract, pass, pass_both_ways,
  start, stop, timed,
}

data Evidence is Json { measured_records: Int }
data Step is Json { evidence: Evidence }
data Retired is Json { name: Text, note: Text, failed_steps: List<Text> }
data Report is Json { is_proven: Bool, steps: List<Step>, retired: List<Retired> }

const retired_count = 498
const trial_count = 49_250  // That makes 99,997 entries.
const volume = 1_000_000_000

fn main() {
  server = start()
  office = log_in_office()
  (member, contract) = new_contract(office, "ann")
  var retired = List<Retired>()
  for i in 0..retired_count {
    feature = adopt(member, contract, "{i}", volume, days: 9)
    failed = failure(days_ago(8), "import").finish()
    _ = member.post_json<Made>("/contracts/{contract}/features/{feature}/rehearsals", failed)
    retirement = timed(days_ago(7)).put("note", longest_note).finish()
    _ = member.post_json<Made>("/contracts/{contract}/features/{feature}/retirement", retirement)
    retired.push(Retired { name: "{i}", note: longest_note, failed_steps: ["import"] })
  }

  mail = adopt(member, contract, "mail", volume, days: 9)
  began = days_ago(3)
  pass_both_ways(member, contract, mail, began, volume)

  // The dates are out of order. Each trial is too small only because of the growth before it.
  tasks.each_index(trial_count, max_tasks: 64, i => {
    at = began + 1s * (i * 7_919 % trial_count + 1)
    growth = timed(at).put("records", 1).finish()
    _ = member.post_json<Made>("/contracts/{contract}/features/{mail}/growth", growth)
    trial = pass(at + 1ms, if i % 2 == 0 { "export" } else { "import" }, volume / 10).finish()
    _ = member.post_json<Made>("/contracts/{contract}/features/{mail}/rehearsals", trial)
  })

  asked = Clock.monotonic()
  report = office.get_json<Report>("/contracts/{contract}/report")
  Console.print("The report on the most trials took {Clock.monotonic() - asked}.")

  steps = List.filled(2, Step { evidence: Evidence { measured_records: volume } })
  if report != (Report { is_proven: true, steps, retired }) { panic("the report is wrong") }
  stop(server)
}
