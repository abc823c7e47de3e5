import server/scenarios
import ./scene { is_bad, large_mail, log_entry, new_contract, new_team, upgrade, with_server }

with scenarios

test "a list comes in pages" {
  with_server(() => {
    ann = new_team("ann")
    contracts = List.filled_by(3, _ => new_contract(ann))
    next = ann.member.get("{ann.path}/contracts?limit=2").text_at("next")
    rest = ann.member.get("{ann.path}/contracts?limit=2&from={next}")
    expect rest.int_at("items.size") == 1 and rest.json_at("next") == "null"
    expect "/contracts/{rest.text_at("items.0.id")}" == contracts[2]
  })
}

test "a page has 50 items, unless it's asked to have from 1 to 200" {
  with_server(() => {
    (team, contract, _) = large_mail()
    for size in 1..=50 {
      _ = log_entry(team, contract, "{contract}/upgrades", upgrade(-1, size))
    }

    first = team.member.get("{contract}/log")
    expect first.int_at("items.size") == 50
    rest = team.member.get("{contract}/log?from={first.text_at("next")}")
    expect rest.int_at("items.size") == 1 and rest.int_at("items.0.event.size") == 50
    expect rest.json_at("next") == "null"

    whole = team.member.get("{contract}/log?limit=200")
    expect whole.status() == 200 and whole.int_at("items.size") == 51
    for limit in [0, 201] {
      expect is_bad(team.member.get("{contract}/log?limit={limit}"), "limit")
    }
  })
}
