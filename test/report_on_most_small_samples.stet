// Fills a contract of the built server with the most that the rule on samples has to look at: one
// feature with as many small passes as changes of volume. The other features are all retired.
import exec
import json { Json }
import tasks
import web
import ./helpers/program { days_ago, log_in_office, Made, new_contract, start }

data Evidence is Json { measured_records: Int }
data Step is Json { evidence: Evidence }
data Retired is Json { name: Text, note: Text, failed_steps: List<Text> }
data Report is Json { is_proven: Bool, steps: List<Step>, retired: List<Retired> }

const retired_count = 498
const trial_count = 49_250  // That makes 99,997 entries.
const volume = 1_000_000_000
const longest_note = "x".repeat(2_000)

// Returns the feature's id.
fn adopt(member: web.Client, contract: Str, name: Str) -> Text {
  new = days_ago(9).put("name", name).put("records", volume)
  member.post_json<Made>("/contracts/{contract}/features", new.finish()).id
}

fn pass(at: Moment, direction: Str, records: Int) -> Text {
  json.object()
    .put("at", "{at}")
    .put("direction", direction)
    .put("outcome", "passed")
    .put("records", records)
    .put("seconds", 60)
    .finish()
}

fn main() {
  server = start()
  office = log_in_office()
  (member, contract) = new_contract(office, "ann")
  var retired = List<Retired>()
  for i in 0..retired_count {
    feature = adopt(member, contract, "{i}")
    failure = days_ago(8).put("direction", "import").put("outcome", "failed").finish()
    _ = member.post_json<Made>("/contracts/{contract}/features/{feature}/rehearsals", failure)
    retirement = days_ago(7).put("note", longest_note).finish()
    _ = member.post_json<Made>("/contracts/{contract}/features/{feature}/retirement", retirement)
    retired.push(Retired { name: "{i}", note: longest_note, failed_steps: ["import"] })
  }

  mail = adopt(member, contract, "mail")
  began = Clock.now() - 72h
  for direction in ["export", "import"] {
    full_pass = pass(began, direction, volume)
    _ = member.post_json<Made>("/contracts/{contract}/features/{mail}/rehearsals", full_pass)
  }

  // The dates are out of order. Each trial is too small only because of the growth before it.
  tasks.each_index(trial_count, max_tasks: 64, i => {
    at = began + 1s * (i * 7_919 % trial_count + 1)
    growth = json.object().put("at", "{at}").put("records", 1).finish()
    _ = member.post_json<Made>("/contracts/{contract}/features/{mail}/growth", growth)
    trial = pass(at + 1ms, if i % 2 == 0 { "export" } else { "import" }, volume / 10)
    _ = member.post_json<Made>("/contracts/{contract}/features/{mail}/rehearsals", trial)
  })

  asked = Clock.monotonic()
  report = office.get_json<Report>("/contracts/{contract}/report")
  Console.print("The report on the most trials took {Clock.monotonic() - asked}.")

  steps = List.filled(2, Step { evidence: Evidence { measured_records: volume } })
  if report != (Report { is_proven: true, steps, retired }) { panic("the report is wrong") }
  if exec.stop(server, :term, 10s) is not :exited(0) { panic("the server didn't stop cleanly") }
}
