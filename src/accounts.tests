import server/saved_state
import server/scenarios { fill_in_path, served_routes, start, TestClient }
import ./main
import ./policy { initial_policy }
import ./scene {
  large_mail, log_entry, proven_mail, sign_up, try_to_log_in, upgrade, with_server, withdraw,
}

with scenarios

test "a new password needs the old one, and ends other sessions" {
  with_server(() => {
    (office, stolen) = (scene.log_in("office"), scene.log_in("office"))
    change = `{"password":"office password","new_password":"a better password"}`
    expect stolen.post("/password", change.replace("office", "guessed")).status() == 403
    expect office.post("/password", change).status() == 200
    expect stolen.get("/policy").status() == 401
    expect try_to_log_in("office", "a better password").status() == 200
  })
}

test "a logout ends one session, and a new OFFICE_PASSWORD changes no session or password" {
  with_server(() => {
    (team, contract, _) = large_mail()
    ended = scene.log_in("ann")
    expect ended.post("/logout", "").status() == 204
    for is_restarted in [false, true] {
      if is_restarted {
        start(["OFFICE_NAME=office", "OFFICE_PASSWORD=another password"])
      }

      statuses =
        [ended, team.member, team.office].map(client => client.get("{contract}/report").status())
      expect statuses == [401, 200, 200]
    }

    expect try_to_log_in("office").status() == 200
    expect try_to_log_in("office", "another password").status() == 401
  })
}

fn restart_with(name: Str) {
  start(["OFFICE_NAME={name}", "OFFICE_PASSWORD={name} password"])
}

test "a new office account shuts out the old one, whose decisions stand" {
  with_server(() => {
    (team, contract, _) = proven_mail()
    withdraw(team, log_entry(team, contract, "{contract}/upgrades", upgrade(-10, 11)))
    policy = json.encode(initial_policy)
    for name in ["office2", "office", "ann", ""] {
      restart_with(name)
      expect team.office.put("/policy", policy).status() == 401
      expect team.office.get("{contract}/report").status() == 401
      expect try_to_log_in("office").status() == 403

      expect scene.log_in("office2").put("/policy", policy).status() == 200
      expect team.member.get("{contract}/log").text_at("items.3.status") == "withdrawn"
      expect team.member.put("/policy", policy).status() == 403
    }
  })
}

// An earlier release left every office account working.
fn store_two_offices() {
  with saved_state.Store = database.open() {
    members.add_admin_from_env("FIRST_NAME", "FIRST_PASSWORD", database, office_role)
    members.add_admin_from_env("SECOND_NAME", "SECOND_PASSWORD", database, office_role)
    database.close()
  }
}

fn main_after_two_offices() -> u8 {
  store_two_offices() catch _ { return 1 }
  main.main()
}

const two_offices: List<Str> = [
  "FIRST_NAME=first",
  "FIRST_PASSWORD=first password",
  "SECOND_NAME=second",
  "SECOND_PASSWORD=second password",
]

fn expect_shut_out(client: TestClient) {
  for (method, pattern) in served_routes() {
    if pattern is "/join" | "/login" | "/healthz" { continue }
    for path in fill_in_path(pattern, ["any"]) {
      expect client.call(method, path, "").status() == 401
    }
  }
}

type Account = first | second | third | fourth | ann
type Start = named(Account) | in_capitals(Account) | without_password(Account) | unnamed
type Starts = List<Start> where it.size <= 6

test "after any restarts, just the office that was last named has any rights" (starts: Starts) {
  scenarios.run(main_after_two_offices, settings: two_offices, () => {
    ann = sign_up("ann").0
    var working: List<Account> = [:first, :second]
    var sessions = Map.of(working, office => (office, scene.log_in(office.name)))
    for next in starts {
      (name, password) = match next {
        :named(account) => ("{account.name}", "{account.name} password")
        :in_capitals(account) => (account.name.upper_ascii(), "{account.name} password")
        :without_password(account) => ("{account.name}", "")
        :unnamed => ("", "")
      }

      start(["OFFICE_NAME={name}", "OFFICE_PASSWORD={password}"])
      if Account.from_name(name.lower_ascii()) is some(account) {
        is_new = account is not :ann and not sessions.has(account) and not password.is_empty()
        if is_new { sessions[account] = scene.log_in(account.name) }
        if is_new or working.has(account) { working = [account] }
      }

      expect ann.get("/policy").status() == 200 and ann.get("/withdrawals").status() == 403
      for account, session in sessions {
        expect (try_to_log_in(account.name).status() == 200) == working.has(account)
        if working.has(account) {
          expect session.get("/withdrawals").status() == 200
        } else {
          expect_shut_out(session)
        }
      }
    }
  })
}
