import json
import server/scenarios { anonymous, Reply, start }
import ./policy { initial_policy }
import ./scene { log_entry, log_in, proven_mail, upgrade, with_server, withdraw }

with scenarios

fn restart_with(name: Str) {
  start(["OFFICE_NAME={name}", "OFFICE_PASSWORD={name} password"])
}

fn try_to_log_in(name: Str) -> Reply {
  anonymous().post("/login", "name={name}&password={name}+password", :form)
}

test "a new office account shuts out the old one, whose decisions stand" {
  with_server(() => {
    (team, contract, _) = proven_mail()
    withdraw(team, log_entry(team, contract, "{contract}/upgrades", upgrade(-10, 11)))
    policy = json.encode(initial_policy)
    for name in ["office2", "office", "ann", ""] {
      restart_with(name)
      expect team.office.put("/policy", policy).status() == 401
      expect team.office.get("{contract}/report").status() == 401
      expect try_to_log_in("office").status() == 403

      expect log_in("office2").put("/policy", policy).status() == 200
      expect team.member.get("{contract}/log").text_at("items.3.status") == "withdrawn"
      expect team.member.put("/policy", policy).status() == 403
    }
  })
}
