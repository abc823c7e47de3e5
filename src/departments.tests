import server/scenarios { anonymous }
import ./scene {
  large_mail, log_in, new_contract, new_team, sign_up, Team, try_to_log_in, upgrade, with_server,
}

with scenarios

test "only the office creates a department" {
  with_server(() => {
    tax = `{"name":"Tax"}`
    expect anonymous().post("/departments", tax).status() == 401
    expect sign_up("ann").0.post("/departments", tax).status() == 403

    office = log_in("office")
    expect office.post("/departments", `{"name":" "}`).status() == 400
    expect office.post("/departments", tax).text_at("name") == "Tax"
  })
}

test "a member sees their department until the office removes them" {
  with_server(() => {
    (ann, bo) = (new_team("ann"), new_team("bo"))
    expect ann.office.get("/departments").int_at("items.size") == 2
    expect ann.office.get("{ann.path}/members").text_at("items.0.name") == "ann"

    listed = bo.member.get("/departments")
    expect listed.int_at("items.size") == 1 and listed.text_at("items.0.name") == "bo's department"

    expect bo.member.delete(bo.seat).status() == 403
    expect bo.office.delete(bo.seat).status() == 204
    expect bo.office.delete(bo.seat).status() == 404
    expect bo.member.get("/departments").int_at("items.size") == 0
    expect bo.member.put(bo.seat, "").status() == 403
  })
}

test "a seat needs a department, and an account that isn't the office's" {
  with_server(() => {
    team = new_team("ann")
    office_id = try_to_log_in("office").text_at("id")
    expect team.office.put("{team.path}/members/{office_id}", "").status() == 409
    expect team.office.put("{team.path}/members/nobody", "").status() == 404
    expect team.office.put("/departments/nowhere/members/{sign_up("bo").1}", "").status() == 404
  })
}

test "a member of two departments who is removed from one keeps the other" {
  with_server(() => {
    (ann, first, _) = large_mail()
    police = "/departments/{ann.office.post("/departments", `{"name":"Police"}`).text_at("id")}"
    seat = ann.seat.replace(ann.path, police)
    expect ann.office.put(seat, "").status() == 204
    second = new_contract(Team { ..ann, path: police, seat })
    expect ann.member.get("/departments").int_at("items.size") == 2
    for contract in [first, second] {
      expect ann.member.post("{contract}/upgrades", upgrade(-1, 1)).status() == 201
    }

    expect ann.office.delete(seat).status() == 204
    expect ann.member.get("/departments").int_at("items.size") == 1
    expect ann.member.post("{first}/upgrades", upgrade(-1, 1)).status() == 201
    expect ann.member.post("{second}/upgrades", upgrade(-1, 1)).status() == 404
    expect ann.member.get("{second}/report").status() == 404
  })
}
