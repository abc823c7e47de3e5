import json
import server/scenarios
import ./policy { initial_policy }
import ./scene { new_team, with_server }

with scenarios

test "everyone reads the policy, and only the office sets it" {
  with_server(() => {
    team = new_team("ann")
    strict = json.encode(Policy { ..initial_policy, max_age_days: 90 })
    expect team.member.put("/policy", strict).status() == 403
    expect team.member.get("/policy").int_at("max_age_days") == 365

    expect team.office.put("/policy", strict).status() == 200
    expect team.member.get("/policy").body == strict
  })
}

test "a policy has to be whole, and in range" {
  with_server(() => {
    office = new_team("ann").office
    expect office.put("/policy", `{"max_age_days":90}`).status() == 400
    expect office.put("/policy", json.encode(initial_policy).replace("25", "-25")).status() == 400
  })
}
