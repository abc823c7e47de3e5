// What the scripts share. Each starts in an empty folder, with the program's path in PROGRAM and
// its address in URL.
import exec
import json { Json }
import settings
import web

data Login is Json { name: Text, password: Text }
data Session is Json { id: Text, token: Text }
pub data Made { id: Text }
pub Made is Json
pub data Page<T> { items: List<T>, next: Text? }
pub Page<T: Json> is Json

pub const longest_note = "x".repeat(2_000)

const office_login = Login { name: "office", password: "a long password" }
const member_password = "another long password"

// Starts the server, and waits until it says that it's ready.
pub fn start(memory: Str = "1G", folder: Str = "data") -> exec.Child {
  program = settings.program("PROGRAM") else panic("PROGRAM isn't set")
  options = exec.Start {
    output: :pipe,
    overrides: exec.any_environment(),
    env: [
      exec.Variable { name: "OFFICE_NAME", value: office_login.name },
      exec.Variable { name: "OFFICE_PASSWORD", value: office_login.password },
      exec.Variable { name: "STET_MEMORY", value: "{memory}" },
      exec.Variable { name: "DATA", value: "{folder}" },
    ],
  }

  :started(server) = exec.start(program, options) else panic("the server didn't start")
  if Exec.stream(server, :output)?.next() is none { panic("the server didn't start") }
  server
}

pub fn stop(take server: exec.Child) {
  if exec.stop(server, :term, 10s) is not :exited(0) { panic("the server didn't stop cleanly") }
}

// Returns a client that's signed in, and its account's id.
fn sign_in(path: Url, login: Login) -> (web.Client, Text) {
  url = settings.url("URL") else panic("URL isn't set")
  var client = web.Client { site: web.site(url) }
  session = client.post_json<Session>(path, json.encode(login))
  client.auth = web.bearer_from_secret(copy session.token, url)
  (client, session.id)
}

pub fn log_in_office() -> web.Client { sign_in("/login", office_login).0 }

pub fn log_in(name: Str) -> web.Client {
  sign_in("/login", Login { name, password: member_password }).0
}

// Makes an account, and gives it a seat in the department.
pub fn new_member(office: web.Client, department: Str, name: Str) -> web.Client {
  (member, account) = sign_in("/join", Login { name, password: member_password })
  _ = office.request("/departments/{department}/members/{account}", web.Request { method: "PUT" })
  member
}

// Makes a department with one member. Returns the member and the department's id.
pub fn new_department(office: web.Client, name: Str) -> (web.Client, Text) {
  department = office.post_json<Made>("/departments", `{"name":"Tax"}`).id
  (new_member(office, department, name), department)
}

// Returns the new contract's id.
pub fn add_contract(member: web.Client, department: Str) -> Text {
  terms = `{"supplier":"Acme","notice_days":30}`
  member.post_json<Made>("/departments/{department}/contracts", terms).id
}

// Makes a department with one member and one contract. Returns the member and the contract's id.
pub fn new_contract(office: web.Client, name: Str) -> (web.Client, Text) {
  (member, department) = new_department(office, name)
  (member, add_contract(member, department))
}

pub fn days_ago(days: Int) -> Moment { Clock.now() - 24h * days }

// These four begin the body of an entry, so that a note can be added.
pub fn timed(at: Moment) -> json.Writer { json.object().put("at", "{at}") }

pub fn adoption(at: Moment, name: Str, records: Int) -> json.Writer {
  timed(at).put("name", name).put("records", records)
}

pub fn pass(at: Moment, direction: Str, records: Int, seconds: Int = 60) -> json.Writer {
  timed(at)
    .put("direction", direction)
    .put("outcome", "passed")
    .put("records", records)
    .put("seconds", seconds)
}

pub fn failure(at: Moment, direction: Str) -> json.Writer {
  timed(at).put("direction", direction).put("outcome", "failed")
}

// Returns the id of a new feature, which has had its records for that many days.
pub fn adopt(
  member: web.Client,
  contract: Str,
  name: Str,
  records: Int = 1_000,
  days: Int = 3,
) -> Text {
  new = adoption(days_ago(days), name, records).finish()
  member.post_json<Made>("/contracts/{contract}/features", new).id
}

// Logs a pass in each direction.
pub fn pass_both_ways(
  member: web.Client,
  contract: Str,
  feature: Str,
  at: Moment,
  records: Int,
  seconds: Int = 60,
) {
  for direction in ["export", "import"] {
    body = pass(at, direction, records, seconds).finish()
    _ = member.post_json<Made>("/contracts/{contract}/features/{feature}/rehearsals", body)
  }
}

pub fn is_conflict(member: web.Client, path: Url, body: Str) -> Bool {
  _ = member.post_json<Made>(path, body) catch e { return e.source is :peer and e.code == "409" }
  false
}
