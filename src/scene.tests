// What the tests of the routes share. They run the real server on a simulated network, disk and
// clock.
import json
import time
import server/scenarios { Reply, TestClient, anonymous, as_user }
import ./main

pub fn with_server(scene: fn()) {
  scenarios.run(
    main.main,
    settings: ["OFFICE_NAME=office", "OFFICE_PASSWORD=office password"],
    scene,
  )
}

// An account's password is its name and "password", unless a test has changed it.
pub fn try_to_log_in(name: Str, password: Str? = none) -> Reply {
  sent = if password is some(other) { "{other}" } else { "{name} password" }
  anonymous().post("/login", "name={name}&password={sent.replace(" ", "+")}", :form)
}

pub fn log_in(name: Str) -> TestClient { as_user(name).with_login(try_to_log_in(name)) }

// Signs up a new account, and returns its client and its id.
pub fn sign_up(name: Str) -> (TestClient, Text) {
  reply = anonymous().post("/join", "name={name}&password={name}+password", :form)
  (as_user(name).with_login(reply), reply.text_at("id"))
}

// A department with one member. `path` is the department's, and `seat` is the membership's.
pub data Team { name: Text, office: TestClient, member: TestClient, path: Text, seat: Text }

pub fn new_team(name: Str) -> Team {
  office = log_in("office")
  created = office.post("/departments", "\{\"name\":\"{name}'s department\"}")
  path = "/departments/{created.text_at("id")}"
  (member, id) = sign_up(name)
  seat = "{path}/members/{id}"
  expect office.put(seat, "").status() == 204
  Team { name, office, member, path, seat }
}

// Returns the path of a new contract.
pub fn new_contract(team: Team, notice_days: Int = 30) -> Text {
  body = json.object().put("supplier", "{team.name}'s supplier").put("notice_days", notice_days)
  "/contracts/{team.member.post("{team.path}/contracts", body.finish()).text_at("id")}"
}

// Returns the start of a day. Scenes begin during day 0, so the days before it are negative.
pub fn start_of(day: Int) -> Moment {
  (time.parse("2027-03-01T00:00:00Z") else panic("that's a time")) + 24h * day
}

// These two begin the body of an entry.
pub fn timed(at: Moment) -> json.Writer { json.object().put("at", "{at}") }

pub fn dated(day: Int) -> json.Writer { timed(start_of(day)) }

pub fn time_at(reply: Reply, path: Str) -> Moment {
  time.parse(reply.text_at(path)) else panic("that field is a time")
}

// Begins the body of an adoption.
pub fn adoption_at(at: Moment, name: Str, records: Int) -> json.Writer {
  timed(at).put("name", name).put("records", records)
}

pub fn adopt_at(team: Team, contract: Str, name: Str, at: Moment, records: Int = 500) -> Reply {
  team.member.post("{contract}/features", adoption_at(at, name, records).finish())
}

pub fn adopt(team: Team, contract: Str, name: Str, day: Int, records: Int = 500) -> Reply {
  adopt_at(team, contract, name, start_of(day), records)
}

// Returns the path of a new feature.
pub fn new_feature(team: Team, contract: Str, name: Str, records: Int, day: Int = -1_000) -> Text {
  "{contract}/features/{adopt(team, contract, name, day, records).text_at("id")}"
}

// These return the body of a rehearsal.
pub fn pass(day: Int, direction: Str, records: Int, seconds: Int) -> Text {
  pass_at(start_of(day), direction, records, seconds)
}

pub fn pass_at(at: Moment, direction: Str, records: Int, seconds: Int) -> Text {
  timed(at)
    .put("direction", direction)
    .put("outcome", "passed")
    .put("records", records)
    .put("seconds", seconds)
    .finish()
}

pub fn failure(day: Int, direction: Str) -> Text { failure_at(start_of(day), direction) }

pub fn failure_at(at: Moment, direction: Str) -> Text {
  timed(at).put("direction", direction).put("outcome", "failed").finish()
}

pub fn growth(day: Int, records: Int) -> Text { dated(day).put("records", records).finish() }

pub fn upgrade(day: Int, size: Int) -> Text { dated(day).put("size", size).finish() }

// A contract with 90 days' notice, and its one feature: a million records since day -200.
pub fn large_mail(name: Str = "mail") -> (Team, Text, Text) {
  team = new_team("ann")
  contract = new_contract(team, notice_days: 90)
  (team, contract, new_feature(team, contract, name, 1_000_000, day: -200))
}

// Has the member post an entry, and returns its path in the contract's log.
pub fn log_entry(team: Team, contract: Str, path: Str, body: Str) -> Text {
  reply = team.member.post(path, body)
  expect reply.status() == 201
  "{contract}/log/{reply.text_at("id")}"
}

// Returns the path of a short log's last entry. An adoption's reply doesn't have its id.
pub fn last_entry(team: Team, contract: Str) -> Text {
  log = team.member.get("{contract}/log?limit=200")
  "{contract}/log/{log.text_at("items.{log.int_at("items.size") - 1}.id")}"
}

// Asks to withdraw the entry that has this path.
pub fn ask(client: TestClient, entry: Str) -> Reply {
  client.post("{entry}/withdrawal", `{"note":"a mistake"}`)
}

pub fn rule_on(client: TestClient, entry: Str, outcome: Str) -> Reply {
  client.post("{entry}/decision", json.object().put("outcome", outcome).finish())
}

// Mail has a million records, and passed both ways on that day. So the log has three entries.
pub fn proven_mail(day: Int = -20, seconds: Int = 3_600) -> (Team, Text, Text) {
  (team, contract, mail) = large_mail()
  for direction in ["export", "import"] {
    _ = log_entry(team, contract, "{mail}/rehearsals", pass(day, direction, 1_000_000, seconds))
  }

  (team, contract, mail)
}

pub fn drifts(report: Reply) -> List<Int> {
  List.filled_by(report.int_at("steps.size"), i => report.int_at("steps.{i}.evidence.drift"))
}

pub fn is_proven(report: Reply) -> Bool { report.json_at("is_proven") == "true" }

pub fn withdraw(team: Team, entry: Str) {
  expect ask(team.member, entry).status() == 201
  expect rule_on(team.office, entry, "approved").status() == 201
}

pub fn is_conflict(reply: Reply, code: Str) -> Bool {
  reply.status() == 409 and reply.text_at("error") == code
}

pub fn is_bad(reply: Reply, field: Str) -> Bool {
  reply.status() == 400 and reply.text_at("field") == field
}

// Renames the feature that has this path.
pub fn rename(client: TestClient, feature: Str, name: Str) -> Reply {
  client.post("{feature}/name", json.object().put("name", name).finish())
}

pub fn step_names(report: Reply) -> List<Text> {
  List.filled_by(report.int_at("steps.size"), i => report.text_at("steps.{i}.name"))
}

pub fn log_size(team: Team, contract: Str) -> Int {
  team.member.get("{contract}/log").int_at("items.size")
}
