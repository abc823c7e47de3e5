// Tests of the whole server.
import json
import tasks
import server/access_test { Customer }
import server/request_search
import server/scenarios { Reply, TestClient, anonymous }
import server/two_worlds
import ./scene {
  ask, dated, failure, growth, log_entry, log_in, new_contract, new_feature, new_team, pass, rename,
  sign_up, Team, try_to_log_in, upgrade, with_server,
}

with scenarios

test "only the office creates a department" {
  with_server(() => {
    tax = `{"name":"Tax"}`
    expect anonymous().post("/departments", tax).status() == 401
    expect sign_up("ann").0.post("/departments", tax).status() == 403

    office = log_in("office")
    expect office.post("/departments", `{"name":" "}`).status() == 400
    expect office.post("/departments", tax).text_at("name") == "Tax"
  })
}

test "a member sees their department until the office removes them" {
  with_server(() => {
    (ann, bo) = (new_team("ann"), new_team("bo"))
    expect ann.office.get("/departments").int_at("items.size") == 2
    expect ann.office.get("{ann.path}/members").text_at("items.0.name") == "ann"

    listed = bo.member.get("/departments")
    expect listed.int_at("items.size") == 1 and listed.text_at("items.0.name") == "bo's department"

    expect bo.member.delete(bo.seat).status() == 403
    expect bo.office.delete(bo.seat).status() == 204
    expect bo.office.delete(bo.seat).status() == 404
    expect bo.member.get("/departments").int_at("items.size") == 0
    expect bo.member.put(bo.seat, "").status() == 403
  })
}

test "a seat needs a department, and an account that isn't the office's" {
  with_server(() => {
    team = new_team("ann")
    office_id = try_to_log_in("office").text_at("id")
    expect team.office.put("{team.path}/members/{office_id}", "").status() == 409
    expect team.office.put("{team.path}/members/nobody", "").status() == 404
    expect team.office.put("/departments/nowhere/members/{sign_up("bo").1}", "").status() == 404
  })
}

test "a new password needs the old one, and ends other sessions" {
  with_server(() => {
    (office, stolen) = (log_in("office"), log_in("office"))
    change = `{"password":"office password","new_password":"a better password"}`
    expect stolen.post("/password", change.replace("office", "guessed")).status() == 403
    expect office.post("/password", change).status() == 200
    expect stolen.get("/policy").status() == 401
    expect try_to_log_in("office", "a better password").status() == 200
  })
}

fn grow_once(member: TestClient, feature: Str, i: Int) -> Reply {
  member.with_header("idempotency-key", "key-{i}").post("{feature}/growth", growth(-1, 10))
}

// `simulate` runs its part many times, with a crash, a power loss, a full disk or a failed sync at
// each point in turn.
test "whatever fails, an acknowledged entry is kept and a retry doesn't count it twice" {
  with_server(() => {
    team = new_team("ann")
    contract = new_contract(team)
    mail = new_feature(team, contract, "mail", 0)
    replies = simulate(() => tasks.map_index(3, i => grow_once(team.member, mail, i)))

    log = team.member.get("{contract}/log")
    for reply in replies {
      if reply.end is :status(201) { expect log.contains(reply.text_at("id")) }
    }

    volume = team.member.get("{contract}/features").int_at("items.0.records")
    expect volume == 10 * (log.int_at("items.size") - 1)

    retries = tasks.map_index(3, i => grow_once(team.member, mail, i))
    expect retries.all(reply => reply.status() == 201)
    expect team.member.get("{contract}/log").int_at("items.size") == 4
    expect team.member.get("{contract}/features").int_at("items.0.records") == 30
  })
}

test "a removed member can't read a reply again by repeating its request" {
  with_server(() => {
    team = new_team("ann")
    mail = new_feature(team, new_contract(team), "mail", 0)
    id = grow_once(team.member, mail, 0).text_at("id")
    expect team.office.delete(team.seat).status() == 204
    expect not grow_once(team.member, mail, 0).contains(id)
    expect grow_once(team.member, mail, 1).status() == 404
  })
}

fn renew_password(client: TestClient, name: Str) -> Reply {
  password = "{name} password"
  client.post(
    "/password",
    json.object().put("password", password).put("new_password", password).finish(),
  )
}

// The next three tests find each route by themselves. This shows them a working request for those
// that they can't make up.
fn set_up_department(name: Str) -> Customer {
  var team = new_team(name)
  team.member = team.member.with_login(renew_password(team.member, name))
  contract = new_contract(team)
  mail = new_feature(team, contract, "{name}'s mail", 1_000)
  expect team.member.post("{mail}/rehearsals", pass(-20, "export", 1_000, 60)).status() == 201
  expect team.member.post("{mail}/rehearsals", failure(-20, "import")).status() == 201
  expect team.member.post("{mail}/growth", growth(-10, 100)).status() == 201
  expect team.member.post("{contract}/upgrades", upgrade(-10, 2)).status() == 201
  typo = log_entry(team, contract, "{contract}/upgrades", upgrade(-10, 11))
  expect ask(team.member, typo).status() == 201
  rejection = json.object().put("outcome", "rejected").put("note", "to {name}").finish()
  expect team.office.post("{typo}/decision", rejection).status() == 201
  expect ask(team.member, typo).status() == 201

  fax = new_feature(team, contract, "{name}'s fax", 10)
  expect rename(team.member, fax, "{name}'s telefax").status() == 201
  expect team.member.post("{fax}/retirement", dated(-9).put("note", "by {name}").finish()).status()
    == 201

  (leaver, id) = sign_up("{name}2")
  seat = "{team.path}/members/{id}"
  expect team.office.put(seat, "").status() == 204
  decision = "/contracts/:contract/log/:entry/decision"
  Customer {
    people: [team.member],
    staff: [team.office],
    staff_only: [
      "PUT /policy",
      "POST /departments",
      "GET /withdrawals",
      decision,
      "/departments/:department/members/*",
    ],
    refused: [
      (team.office, "POST PUT /contracts/* /departments/:department/contracts except {decision}"),
    ],
    leavers: [(leaver, team.office.new_request("DELETE", seat, ""))],
  }
}

test "each route keeps departments apart" {
  set_time_limit(5m)
  access_test.run(with_server, set_up_department, [:shared("GET /policy")])
}

test "no sequence of requests breaks a rule or panics" (seed: request_search.Seed) {
  request_search.run(with_server, seed, set_up_department)
}

// The search for leaks can't make up these two requests.
fn show_other_requests(team: Team) {
  mail = new_feature(team, new_contract(team), "mail", 1_000)
  _ = team.member.post("{mail}/rehearsals", pass(-1, "export", 1_000, 60))
  _ = renew_password(sign_up("cy").0, "cy")
}

test "nobody outside a department can tell that it has a contract" {
  two_worlds.run(with_server, worlds => {
    (ann, bo) = (new_team("ann"), new_team("bo"))
    _ = worlds.secretly(
      owner: ann.member,
      outsiders: [bo.member, anonymous()],
      () => ann.member.post("{ann.path}/contracts", `{"supplier":"Acme","notice_days":30}`),
    )

    show_other_requests(bo)
  })
}

// Each department has a feature called "mail", so a mix-up by name would show too.
test "nobody outside a department can tell what it has logged" {
  set_time_limit(5m)
  two_worlds.run(with_server, worlds => {
    (ann, bo) = (new_team("ann"), new_team("bo"))
    contract = new_contract(ann)
    _ = worlds.secretly(owner: ann.member, outsiders: [bo.member, anonymous()], () => {
      mail = new_feature(ann, contract, "mail", 1_000)
      expect ann.member.post("{mail}/rehearsals", failure(-1, "export")).status() == 201
      expect ann.member.post("{mail}/growth", growth(-1, 100)).status() == 201
      expect ann.member.post("{contract}/upgrades", upgrade(-1, 2)).status() == 201
      expect ann.member.post("{contract}/notice", `{"notice_days":90}`).status() == 201
      typo = log_entry(ann, contract, "{contract}/upgrades", upgrade(-1, 11))
      expect ask(ann.member, typo).status() == 201
      expect rename(ann.member, mail, "post").status() == 201
      expect rename(ann.member, mail, "mail").status() == 201
      ann.member.get("{contract}/features")
    })

    show_other_requests(bo)
  })
}
