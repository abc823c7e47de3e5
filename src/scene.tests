// What the tests of the routes share. They run the real server on a simulated network, disk and
// clock.
import json
import server/scenarios { TestClient, anonymous, as_user }
import ./main

pub fn with_server(scene: fn()) {
  scenarios.run(
    main.main,
    settings: ["OFFICE_NAME=office", "OFFICE_PASSWORD=office password"],
    scene,
  )
}

pub fn log_in(name: Str) -> TestClient {
  as_user(name)
    .with_login(anonymous().post("/login", "name={name}&password={name}+password", :form))
}

// Signs up a new account, and returns its client and its id.
pub fn sign_up(name: Str) -> (TestClient, Text) {
  reply = anonymous().post("/join", "name={name}&password={name}+password", :form)
  (as_user(name).with_login(reply), reply.text_at("id"))
}

// A department with one member. `path` is the department's, and `seat` is the membership's.
pub data Team { name: Text, office: TestClient, member: TestClient, path: Text, seat: Text }

pub fn new_team(name: Str) -> Team {
  office = log_in("office")
  created = office.post("/departments", "\{\"name\":\"{name}'s department\"}")
  path = "/departments/{created.text_at("id")}"
  (member, id) = sign_up(name)
  seat = "{path}/members/{id}"
  expect office.put(seat, "").status() == 204
  Team { name, office, member, path, seat }
}

// Returns the path of a new contract.
pub fn new_contract(team: Team, notice_days: Int = 30) -> Text {
  body = json.object().put("supplier", "{team.name}'s supplier").put("notice_days", notice_days)
  "/contracts/{team.member.post("{team.path}/contracts", body.finish()).text_at("id")}"
}
