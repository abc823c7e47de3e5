// Tests that try every route, for who may call it and what it gives away.
import json
import server/access_test { Customer }
import server/request_search
import server/scenarios { Reply, TestClient, anonymous }
import server/two_worlds
import ./scene {
  ask, dated, failure, growth, log_entry, new_contract, new_feature, new_team, pass, rename,
  sign_up, Team, upgrade, with_server,
}

with scenarios

fn renew_password(client: TestClient, name: Str) -> Reply {
  password = "{name} password"
  client.post(
    "/password",
    json.object().put("password", password).put("new_password", password).finish(),
  )
}

// The next three tests find each route by themselves. This shows them a working request for those
// that they can't make up.
fn set_up_department(name: Str) -> Customer {
  var team = new_team(name)
  team.member = team.member.with_login(renew_password(team.member, name))
  contract = new_contract(team)
  mail = new_feature(team, contract, "{name}'s mail", 1_000)
  expect team.member.post("{mail}/rehearsals", pass(-20, "export", 1_000, 60)).status() == 201
  expect team.member.post("{mail}/rehearsals", failure(-20, "import")).status() == 201
  expect team.member.post("{mail}/growth", growth(-10, 100)).status() == 201
  expect team.member.post("{contract}/upgrades", upgrade(-10, 2)).status() == 201
  typo = log_entry(team, contract, "{contract}/upgrades", upgrade(-10, 11))
  expect ask(team.member, typo).status() == 201
  rejection = json.object().put("outcome", "rejected").put("note", "to {name}").finish()
  expect team.office.post("{typo}/decision", rejection).status() == 201
  expect ask(team.member, typo).status() == 201

  fax = new_feature(team, contract, "{name}'s fax", 10)
  expect rename(team.member, fax, "{name}'s telefax").status() == 201
  expect team.member.post("{fax}/retirement", dated(-9).put("note", "by {name}").finish()).status()
    == 201

  (leaver, id) = sign_up("{name}2")
  seat = "{team.path}/members/{id}"
  expect team.office.put(seat, "").status() == 204
  decision = "/contracts/:contract/log/:entry/decision"
  Customer {
    people: [team.member],
    staff: [team.office],
    staff_only: [
      "PUT /policy",
      "POST /departments",
      "GET /withdrawals",
      decision,
      "/departments/:department/members/*",
    ],
    refused: [
      (team.office, "POST PUT /contracts/* /departments/:department/contracts except {decision}"),
    ],
    leavers: [(leaver, team.office.new_request("DELETE", seat, ""))],
  }
}

test "each route keeps departments apart" {
  set_time_limit(5m)
  access_test.run(with_server, set_up_department, [:shared("GET /policy")])
}

test "no sequence of requests breaks a rule or panics" (seed: request_search.Seed) {
  request_search.run(with_server, seed, set_up_department)
}

// The search for leaks can't make up these two requests.
fn show_other_requests(team: Team) {
  mail = new_feature(team, new_contract(team), "mail", 1_000)
  _ = team.member.post("{mail}/rehearsals", pass(-1, "export", 1_000, 60))
  _ = renew_password(sign_up("cy").0, "cy")
}

test "nobody outside a department can tell that it has a contract" {
  two_worlds.run(with_server, worlds => {
    (ann, bo) = (new_team("ann"), new_team("bo"))
    _ = worlds.secretly(
      owner: ann.member,
      outsiders: [bo.member, anonymous()],
      () => ann.member.post("{ann.path}/contracts", `{"supplier":"Acme","notice_days":30}`),
    )

    show_other_requests(bo)
  })
}

// Each department has a feature called "mail", so a mix-up by name would show too.
test "nobody outside a department can tell what it has logged" {
  set_time_limit(5m)
  two_worlds.run(with_server, worlds => {
    (ann, bo) = (new_team("ann"), new_team("bo"))
    contract = new_contract(ann)
    _ = worlds.secretly(owner: ann.member, outsiders: [bo.member, anonymous()], () => {
      mail = new_feature(ann, contract, "mail", 1_000)
      expect ann.member.post("{mail}/rehearsals", failure(-1, "export")).status() == 201
      expect ann.member.post("{mail}/growth", growth(-1, 100)).status() == 201
      expect ann.member.post("{contract}/upgrades", upgrade(-1, 2)).status() == 201
      expect ann.member.post("{contract}/notice", `{"notice_days":90}`).status() == 201
      typo = log_entry(ann, contract, "{contract}/upgrades", upgrade(-1, 11))
      expect ask(ann.member, typo).status() == 201
      expect rename(ann.member, mail, "post").status() == 201
      expect rename(ann.member, mail, "mail").status() == 201
      ann.member.get("{contract}/features")
    })

    show_other_requests(bo)
  })
}
