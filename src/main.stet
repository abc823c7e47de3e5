// A service that decides when a rehearsal for leaving a software supplier has gone stale.
// NOTES.md lists the rules that must always hold.
import cores
import settings
import system
import server/auth
import server/config
import server/http
import server/members
import server/private_rows
import server/saved_state
import ./access
import ./accounts
import ./changes
import ./contracts
import ./departments
import ./features
import ./harms
import ./logbook
import ./oversight
import ./rehearsals
import ./reports
import ./state { database, office_role }
import ./withdrawals

// A department's rows can only be opened through these two, whose claims say for whom, and by
// the rules, which only say yes or no to a change. What `LogIndexes` keeps of them isn't hidden.
claim never uses private_rows.read_as except [
  access.viewer_for,
  access.writer_for,
  state.State.rules,
]

fn add_routes(edit router: http.Router<Text>) {
  accounts.add_routes(edit router)
  departments.add_routes(edit router)
  oversight.add_routes(edit router)
  contracts.add_routes(edit router)
  features.add_routes(edit router)
  rehearsals.add_routes(edit router)
  changes.add_routes(edit router)
  logbook.add_routes(edit router)
  withdrawals.add_routes(edit router)
  reports.add_routes(edit router)
  router.health("/healthz", () => true)
}

fn sign_in(request: http.SignInRequest) -> auth.SignIn<Text> {
  members.identify_caller(request, database.members())
}

fn main() {
  system.private_file_modes()  // so that this machine's other users can't read what it saves
  host = settings.host("HOST") else "127.0.0.1"
  port = settings.port("PORT") else 8080
  http_config = http.Config { max_body: 65_536, staff_role: office_role }

  // Check the settings first, since opening the data may upgrade it, and that can't be undone.
  http_config.validate(host)
  with saved_state.Store = database.open() {
    accounts.appoint_office()
    cores.each(config.core_count(port), _ => {
      http.serve(
        host,
        port,
        http_config,
        sign_in,
        http.coded_errors,
        add_routes,
        store: database.upkeep(),
      )
    })
  }
}
