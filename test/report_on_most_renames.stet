// Fills a contract of a small server with renames to the longest names, none of them used before.
// That takes two members' allowances. Another department then has to be able to log its entries.
import exec
import json { Json }
import tasks
import web
import ./helpers/program {
  add_contract, adopt, is_conflict, log_in_office, Made, new_contract, new_department, new_member,
  start, stop,
}

data Step is Json { name: Text }
data Report is Json { is_full: Bool, steps: List<Step> }

const feature_count = 500
const busy_count = 20
const round_count = 4_950  // With each feature's adoption and last rename, that's 100,000 entries.

fn name_of(number: Int, round: Int) -> Text { "{number} {round} ".pad_end(200, 'X') }

fn new_name(name: Str) -> Text { json.object().put("name", name).finish() }

fn rename(member: web.Client, contract: Str, feature: Str, name: Str) {
  _ = member.post_json<Made>("/contracts/{contract}/features/{feature}/name", new_name(name))
}

fn main() {
  var server = start(memory: "256M")
  office = log_in_office()
  (ann, department) = new_department(office, "ann")
  (cy, contract) = (new_member(office, department, "cy"), add_contract(ann, department))
  (bo, other_contract) = new_contract(office, "bo")
  var ids = List<Text>()
  for i in 0..busy_count { ids.push(adopt(ann, contract, "{i}")) }
  tasks.each_index(busy_count * round_count, max_tasks: 64, i => {
    member = if i % 2 == 0 { ann } else { cy }
    rename(member, contract, ids[i % busy_count], name_of(i % busy_count, i))
  })

  // The other features come late, since a rename looks at every one.
  for i in busy_count..feature_count { ids.push(adopt(ann, contract, name_of(i, 0))) }
  began = Clock.monotonic()
  for i, id in ids { rename(ann, contract, id, name_of(i, -1)) }
  Console.print("The slowest renames took {(Clock.monotonic() - began) / feature_count} each.")

  // The report's names show below that this one wasn't saved.
  if not is_conflict(ann, "/contracts/{contract}/features/{ids[0]}/name", new_name("post")) {
    panic("a rename beyond the quota wasn't refused")
  }

  for i in 0..100 { _ = adopt(bo, other_contract, name_of(i, 0)) }

  _ = exec.stop(server, :kill, 0s)
  server = start(memory: "256M")
  report = office.get_json<Report>("/contracts/{contract}/report")
  steps = List.filled_by(2 * feature_count, i => Step { name: name_of(i / 2, -1) })
  if report != (Report { is_full: true, steps }) { panic("the report is wrong") }
  stop(server)
}
