import tasks
import server/scenarios
import ./drift { max_records }
import ./scene {
  dated, growth, log_size, new_contract, new_feature, new_team, upgrade, with_server,
}

with scenarios

test "growth and deletions move a feature's volume, within its range" {
  with_server(() => {
    team = new_team("ann")
    contract = new_contract(team)
    mail = new_feature(team, contract, "mail", 1_000)
    expect team.member.post("{mail}/growth", growth(-3, 500)).status() == 201
    expect team.member.post("{mail}/growth", growth(-2, -200)).status() == 201
    for records in [-1_301, max_records - 1_299] {
      expect team.member.post("{mail}/growth", growth(-1, records)).text_at("error") == "bad_volume"
    }

    expect team.member.post("{mail}/growth", growth(1, 7)).status() == 400
    expect team.member.get("{contract}/features").int_at("items.0.records") == 1_300
    expect log_size(team, contract) == 3
  })
}

test "of three deletions at the same time, only those that there are records for succeed" {
  with_server(() => {
    team = new_team("ann")
    contract = new_contract(team)
    mail = new_feature(team, contract, "mail", 1_000)
    statuses = simulate(only: [], () => {
      tasks.map_index(3, _ => team.member.post("{mail}/growth", growth(-1, -400)).status())
    })

    expect statuses.sorted() == [201, 201, 409]
    expect team.member.get("{contract}/features").int_at("items.0.records") == 200
  })
}

test "growth and retirements at the same time leave a feature as its log says" {
  with_server(() => {
    team = new_team("ann")
    contract = new_contract(team)
    mail = new_feature(team, contract, "mail", 1_000)
    statuses = simulate(only: [], () => {
      tasks.map_index(4, i => if i % 2 == 0 {
        team.member.post("{mail}/growth", growth(-1, 10)).status()
      } else {
        team.member.post("{mail}/retirement", dated(-1).finish()).status()
      })
    })

    expect statuses.all(status => status is 201 | 409)
    expect [statuses[1], statuses[3]].sorted() == [201, 409]
    grown = [statuses[0], statuses[2]].count(status => status == 201)
    features = team.member.get("{contract}/features")
    expect features.int_at("items.0.records") == 1_000 + 10 * grown
    expect features.json_at("items.0.is_retired") == "true"

    log = team.member.get("{contract}/log")
    expect log.int_at("items.size") == grown + 2
    expect log.text_at("items.{grown + 1}.event.type") == "retirement"
  })
}

test "an upgrade has a positive size" {
  with_server(() => {
    team = new_team("ann")
    contract = new_contract(team)
    expect team.member.post("{contract}/upgrades", upgrade(-1, 3)).int_at("event.size") == 3
    expect team.member.post("{contract}/upgrades", upgrade(-1, 0)).status() == 400
  })
}

test "a new notice period applies at once, and is logged" {
  with_server(() => {
    team = new_team("ann")
    contract = new_contract(team, notice_days: 30)
    expect team.member.post("{contract}/notice", `{"notice_days":90}`).status() == 201
    expect team.office.get(contract).int_at("notice_days") == 90
    expect team.office.get("{contract}/log").json_at("items.0.event")
      == `{"type":"notice_change","from_days":30,"to_days":90}`
  })
}
