import server/scenarios
import ./scene { new_contract, new_team, with_server }

with scenarios

test "a list comes in pages" {
  with_server(() => {
    ann = new_team("ann")
    contracts = List.filled_by(3, _ => new_contract(ann))
    next = ann.member.get("{ann.path}/contracts?limit=2").text_at("next")
    rest = ann.member.get("{ann.path}/contracts?limit=2&from={next}")
    expect rest.int_at("items.size") == 1 and rest.json_at("next") == "null"
    expect "/contracts/{rest.text_at("items.0.id")}" == contracts[2]
  })
}
