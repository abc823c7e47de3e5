// The stored data, and the rules that every change to it follows.
import server/saved_state { Tx }
import server/store
import ./policy { initial_policy, Policy }

// The role of the oversight office's accounts. All other accounts have role 0.
pub const office_role = 1

pub type Name = Text
  where it.size <= 200, "can have at most 200 bytes", not it.is_blank(), "can't be blank"

pub data Department { name: Name }

// An account's membership of a department. `name` is the account's, which never changes.
pub data Seat { name: Text }

pub type State {
  pub policy: Policy = initial_policy,
  pub departments: store.Table<Text, Department> = store.Table(),
  pub seats: store.Table<(Text, Text), Seat> = store.Table(),  // by department and account
}

pub State is store.Tables

pub fn State.has_seat(self, department: Str, account: Str) -> Bool {
  @seats.has((department, account))
}

pub const database = saved_state.Database<State>.new()

pub State is saved_state.Stored {
  keeps_members = true

  fn rules(before: State, after: State, edit tx: Tx) {
    // A new table won't compile until it's listed here.
    State { policy, departments, seats } = after
    is_office = tx.role >= office_role
    tx.guard_rule("only the office sets the policy", is_office or policy == before.policy)

    by_office = departments.all_changes(before.departments, (_, _, _) => is_office)
      and seats.all_changes(before.seats, (_, _, _) => is_office)
    tx.guard_rule("only the office changes departments and their members", by_office)
  }
}
