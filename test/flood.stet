// One member logs the longest entries for as long as a small server takes them. Another department
// then has to be able to log its rehearsals.
import exec
import tasks
import web
import ./built { days_ago, log_in_office, Made, new_contract, start }

const longest_note = "x".repeat(2_000)

// Returns the status that ended it.
fn flood(member: web.Client, contract: Str) -> Text {
  upgrade = days_ago(1).put("size", 1).put("note", longest_note).finish()
  loop {
    _ = member.post_json<Made>("/contracts/{contract}/upgrades", upgrade) catch e { return e.code }
  }
}

fn main() {
  server = start(memory: "256M")
  office = log_in_office()
  (ann, flooded) = new_contract(office, "ann")
  (bo, contract) = new_contract(office, "bo")
  new = days_ago(3).put("name", "mail").put("records", 1_000).finish()
  mail = bo.post_json<Made>("/contracts/{contract}/features", new).id

  refusals = tasks.map_index(16, _ => flood(ann, flooded))

  failure = days_ago(1)
    .put("direction", "export")
    .put("outcome", "failed")
    .put("note", longest_note)
    .finish()
  for _ in 0..1_000 {
    _ = bo.post_json<Made>("/contracts/{contract}/features/{mail}/rehearsals", failure) catch e {
      panic("another department's failure was refused with {e.code}")
    }
  }

  if refusals.any(status => status != "429") { panic("the flood didn't end at the allowance") }
  if exec.stop(server, :term, 10s) is not :exited(0) { panic("the server didn't stop cleanly") }
}
