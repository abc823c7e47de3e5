// Opens data that an earlier release wrote, and that today's rules on names would refuse. Mail was
// renamed to "old", and then a second "mail" and "files" with a zero-width space were adopted, both
// dated 100 days before that. The supplier's name has such a space too.
import io
import json { Json }
import web
import ./helpers/program { days_ago, log_in, log_in_office, Made, Page, start, stop, timed }

const stored = embed "old_names_data/"

data Contract is Json { id: Text, supplier: Text }
data Step is Json { feature: Text, name: Text, reasons: List<Text> }
data Report is Json { steps: List<Step> }

// Returns the ids of the features, whose steps have to have these names.
fn expect_names(office: web.Client, contract: Str, names: [Str]) -> List<Text> {
  steps = office.get_json<Report>("/contracts/{contract}/report").steps
  if steps.map(step => step.name) != names.flat_map(name => ["{name}", "{name}"])
      or steps.any(step => step.reasons != ["never_rehearsed"]) {
    panic("the report is wrong")
  }

  steps.chunks(2).map(pair => pair[0].feature)
}

fn main() {
  io.make_folders("data")
  for (name, bytes) in stored { io.save("data/{name}", bytes) }
  server = start()
  (office, ann) = (log_in_office(), log_in("ann"))
  department = office.get_json<Page<Made>>("/departments").items[0].id
  contract = office.get_json<Page<Contract>>("/departments/{department}/contracts").items[0]
  if contract.supplier != "Acme\u{200b}" { panic("the supplier's name has changed") }
  files = expect_names(office, contract.id, ["old", "mail", "files\u{200b}"])[2]

  // These save the rows again, with the names that they have.
  _ = ann.post_json<Made>("/contracts/{contract.id}/notice", `{"notice_days":30}`)
  growth = timed(days_ago(1)).put("records", 1).finish()
  _ = ann.post_json<Made>("/contracts/{contract.id}/features/{files}/growth", growth)

  _ = ann.post_json<Made>("/contracts/{contract.id}/features/{files}/name", `{"name":"files"}`)
  _ = expect_names(office, contract.id, ["old", "mail", "files"])
  stop(server)
}
