import server/scenarios
import ./scene { new_contract, new_team, with_server }

with scenarios

test "a department's contracts are read by its members and the office" {
  with_server(() => {
    (ann, bo) = (new_team("ann"), new_team("bo"))
    contract = new_contract(ann)
    for reader in [ann.member, ann.office] {
      expect reader.get(contract).int_at("notice_days") == 30
      expect reader.get("{ann.path}/contracts").int_at("items.size") == 1
    }

    expect bo.member.get(contract).status() == 404
    expect bo.member.get("{ann.path}/contracts").status() == 404
    expect bo.member.get("{bo.path}/contracts").int_at("items.size") == 0
    expect ann.office.get("/departments/nowhere/contracts").status() == 404
  })
}

test "only a member registers a contract" {
  with_server(() => {
    (ann, bo) = (new_team("ann"), new_team("bo"))
    body = `{"supplier":"Acme","notice_days":30}`
    expect ann.office.post("{ann.path}/contracts", body).status() == 403
    expect bo.member.post("{ann.path}/contracts", body).status() == 404
    expect ann.member.post("{ann.path}/contracts", body.replace("30", "0")).status() == 400
  })
}
