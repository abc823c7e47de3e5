// Logs entries that are dated with this machine's clock, the moment that it has been read.
import json { Json }
import tasks
import web
import ./helpers/program { adopt, failure, log_in_office, new_contract, pass, start, stop, timed }

data Logged is Json { at: Moment }
data Report is Json { as_of: Moment }

fn log(member: web.Client, path: Url, at: Moment, body: Str) {
  logged = member.post_json<Logged>(path, body) catch _ { panic("a past moment was refused") }
  if logged.at != at { panic("a time lost its precision") }
}

fn log_each_kind(member: web.Client, contract: Str, mail: Str) {
  rehearsals: Url = "/contracts/{contract}/features/{mail}/rehearsals"
  now = Clock.now()
  log(member, rehearsals, now, failure(now, "export").finish())

  began = Clock.now() - 60s
  log(member, rehearsals, began, pass(began, "import", 1_000, seconds: 60).finish())

  as_of = member.get_json<Report>("/contracts/{contract}/report").as_of
  log(member, "/contracts/{contract}/upgrades", as_of, timed(as_of).put("size", 1).finish())
}

fn main() {
  server = start()
  (member, contract) = new_contract(log_in_office(), "ann")
  mail = adopt(member, contract, "mail")
  for max_tasks in [1, 16] {
    tasks.each_index(300, max_tasks: max_tasks, _ => log_each_kind(member, contract, mail))
  }

  ahead = timed(Clock.now() + 5s).put("size", 1).finish()
  call = web.Request { method: "POST", body: :json(ahead) }
  if member.send("/contracts/{contract}/upgrades", call).status() != 400 {
    panic("the future wasn't refused")
  }

  stop(server)
}
