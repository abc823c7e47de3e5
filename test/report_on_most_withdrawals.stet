// Fills a contract of the built server with mistakes and their withdrawals, so that a request is
// its last entry. The office then has to be able to approve that too.
import exec
import json { Json }
import tasks
import web
import ./helpers/program {
  adopt, days_ago, is_conflict, log_in_office, Made, new_contract, Page, pass_both_ways, start,
  stop, timed,
}

data Report is Json {
  is_full: Bool,
  exit_seconds: Int,
  disputed_entries: Int,
  withdrawn_entries: Int,
}

data OpenRequest is Json { entry: Made }

// Each takes three entries. That makes 99,996, with mail's adoption and its two passes.
const mistake_count = 33_331
const reason = `{"note":"a mistake"}`
const approval = `{"outcome":"approved"}`

fn disputed_ids(office: web.Client) -> List<Text> {
  var ids = List<Text>(), cursor = ""
  loop {
    page = office.get_json<Page<OpenRequest>>("/withdrawals?limit=200&from={cursor}")
    ids += page.items.map(item => item.entry.id)
    cursor = page.next else return ids
  }
}

fn main() {
  var server = start()
  office = log_in_office()
  (member, contract) = new_contract(office, "ann")
  mail = adopt(member, contract, "mail", records: 1_000_000, days: 200)
  pass_both_ways(member, contract, mail, days_ago(20), 1_000_000, seconds: 3_600)

  // Each of these adds two hours to the exit. Three are left for the end.
  growth = timed(days_ago(10)).put("records", 1_000_000).finish()
  ids = tasks.map_index(mistake_count + 3, max_tasks: 64, _ => {
    member.post_json<Made>("/contracts/{contract}/features/{mail}/growth", growth).id
  })

  tasks.each_index(mistake_count, max_tasks: 64, i => {
    _ = member.post_json<Made>("/contracts/{contract}/log/{ids[i + 3]}/withdrawal", reason)
  })

  disputed = disputed_ids(office)
  if disputed.sorted() != ids[3..].sorted() { panic("the list of requests is wrong") }
  tasks.each_index(disputed.size, max_tasks: 64, i => {
    _ = office.post_json<Made>("/contracts/{contract}/log/{disputed[i]}/decision", approval)
  })

  _ = member.post_json<Made>("/contracts/{contract}/log/{ids[0]}/withdrawal", reason)
  if not is_conflict(member, "/contracts/{contract}/log/{ids[1]}/withdrawal", reason) {
    panic("a request beyond the quota wasn't refused")
  }

  _ = office.post_json<Made>("/contracts/{contract}/log/{ids[0]}/decision", approval)

  _ = exec.stop(server, :kill, 0s)
  server = start()
  began = Clock.monotonic()
  report = office.get_json<Report>("/contracts/{contract}/report")
  Console.print("The report on the most withdrawals took {Clock.monotonic() - began}.")

  expected = Report {
    is_full: true,
    exit_seconds: 3 * 7_200,
    disputed_entries: 0,
    withdrawn_entries: mistake_count + 1,
  }

  if report != expected { panic("the report is wrong") }
  stop(server)
}
