// Signing up and logging in. Anyone may make an account, and so chooses a password that nobody else
// knows, but it opens nothing until the oversight office gives it a seat in a department.
// The office's own account comes from the server's settings.
import json { Json }
import settings
import server/account { Password }
import server/http { Anyone, NoLimit, Request, Response, SignedIn }
import server/members { Member, Members }
import server/rules
import server/verbs { Verbs }
import ./state { database, office_role }

pub fn add_routes(edit router: http.Router<Text>) {
  router.write("POST /logout", log_out)

  // These hash a password, so they get a longer time limit.
  router.with(members.slow, group => {
    group.write("POST /join", join)
    group.write("POST /login", log_in)
    group.write("POST /password", change_password)
  })
}

fn is_working_office(account: Member) -> Bool {
  account.role >= office_role and not account.disabled
}

// Anyone may make an account, so they're read a page at a time.
fn other_offices(accounts: Members, id: Str) -> List<Member> {
  var others = List<Member>(), cursor = ""
  loop {
    page = accounts.list(cursor, 1_000)
    others += page.items.filter(account => is_working_office(account) and account.id != id)
    cursor = page.next else return others
  }
}

// Adds the account that OFFICE_NAME names, if that's new. If it's then a working office account,
// all the others are shut out for good. Call it before serving, so that no request gets in between.
pub fn appoint_office() {
  members.add_admin_from_env("OFFICE_NAME", "OFFICE_PASSWORD", database, office_role)
  accounts = database.members()
  named = accounts.by_name(settings.text("OFFICE_NAME") else return) else return
  if not is_working_office(named) { return }

  replaced = other_offices(accounts, named.id)
  if replaced.is_empty() { return }
  database.change(rules.no_caller(), (_, tx) => {
    tx.allow_when_full()
    for account in replaced {
      members.disable(edit tx, account.id, members.allowed_by_app(), database)
    }
  })
}

// server/members limits the rate of these two itself.
fn join(_: Anyone<NoLimit>, request: Request) -> Response {
  members.sign_up_by_name(request, database)
}

fn log_in(_: Anyone<NoLimit>, request: Request) -> Response {
  members.log_in_by_name(request, database)
}

fn log_out(caller: SignedIn<Text>, request: Request) -> Response {
  members.log_out(request, caller, database)
}

data NewPassword is Json { password: Password, new_password: Password }

// This ends all of the account's sessions, and replies with a new one.
fn change_password(caller: SignedIn<Text>, request: Request, sent: NewPassword) -> Response {
  members.new_password(
    request,
    caller,
    sent.password,
    sent.new_password,
    database,
    (_, member) => member.to_response(),
  )
}
