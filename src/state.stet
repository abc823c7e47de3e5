// The stored data, and the rules that every change to it follows.
import server/private_rows { Private }
import server/saved_state { Tx }
import server/store
import ./policy { Days, initial_policy, Policy }

// The role of the oversight office's accounts. All other accounts have role 0.
pub const office_role = 1

const max_contracts_per_department = 1_000

pub type Name = Text
  where it.size <= 200, "can have at most 200 bytes", not it.is_blank(), "can't be blank"

pub data Department { name: Name }

// An account's membership of a department. `name` is the account's, which never changes.
pub data Seat { name: Text }

pub data Contract { supplier: Name, notice_days: Days }
pub data ContractIndexes { department: store.Index<Text> }

pub ContractIndexes is store.Indexes<Text, Private<Contract>> {
  fn add_keys(edit self, _id: Text, contract: Private<Contract>) { @department.add(contract.owner) }
}

// The owner of a `Private` row is a department.
pub type State {
  pub policy: Policy = initial_policy,
  pub departments: store.Table<Text, Department> = store.Table(),
  pub seats: store.Table<(Text, Text), Seat> = store.Table(),  // by department and account
  pub contracts: store.Table<Text, Private<Contract>, store.InMemory, ContractIndexes> =
    store.Table(),
}

pub State is store.Tables

pub fn State.has_seat(self, department: Str, account: Str) -> Bool {
  @seats.has((department, account))
}

pub const database = saved_state.Database<State>.new()

pub State is saved_state.Stored {
  keeps_members = true

  fn rules(before: State, after: State, edit tx: Tx) {
    // A new table won't compile until it's listed here.
    State { policy, departments, seats, contracts } = after
    is_office = tx.role >= office_role
    tx.guard_rule("only the office sets the policy", is_office or policy == before.policy)

    by_office = departments.all_changes(before.departments, (_, _, _) => is_office)
      and seats.all_changes(before.seats, (_, _, _) => is_office)
    tx.guard_rule("only the office changes departments and their members", by_office)

    // A contract is never removed or handed to another department, which would hide its failures.
    by_member = contracts.all_changes(before.contracts, (_, old_row, new_row) => {
      new_row is some(row)
        and before.has_seat(row.owner, tx.user_id)
        and (old_row?.owner else row.owner) == row.owner
    })

    tx.guard_rule("a contract stays with its department, and only its members change it", by_member)

    within_quota = contracts.all_new_values(
      before.contracts,
      row => row.owner,
      department => {
        contracts.count_by(it => it.department, department) <= max_contracts_per_department
      },
    )
    tx.guard_rule(
      "a department has a quota of contracts",
      within_quota,
      message: "The department has too many contracts.",
    )
  }
}
