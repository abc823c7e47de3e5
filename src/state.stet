// The stored data, and the rules that every change to it follows.
import server/saved_state { Tx }
import server/store

// The role of the oversight office's accounts. All other accounts have role 0.
pub const office_role = 1

pub type Name = Text
  where it.size <= 200, "can have at most 200 bytes", not it.is_blank(), "can't be blank"

pub data Department { name: Name }

pub type State { pub departments: store.Table<Text, Department> = store.Table() }
pub State is store.Tables

pub const database = saved_state.Database<State>.new()

pub State is saved_state.Stored {
  keeps_members = true

  fn rules(before: State, after: State, edit tx: Tx) {
    State { departments } = after  // A new table won't compile until it's listed here.
    is_office = tx.role >= office_role

    by_office = departments.all_changes(before.departments, (_, _, _) => is_office)
    tx.guard_rule("only the office changes departments", by_office)
  }
}
