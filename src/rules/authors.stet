// Who may change each table. Routes refuse others themselves, through access.stet.
part of state

fn is_office(tx: Tx) -> Bool { tx.role >= office_role }

fn only_office_sets_policy(before: State, after: State, edit tx: Tx) {
  holds = is_office(tx) or after.policy == before.policy
  kept = tx.keeps_rule("only the office sets the policy", holds)
  proved require kept
}

fn only_office_changes_departments(before: State, after: State, edit tx: Tx) {
  holds = after.departments.all_changes(before.departments, (_, _, _) => is_office(tx))
    and after.seats.all_changes(before.seats, (_, _, _) => is_office(tx))

  kept = tx.keeps_rule("only the office changes departments and their members", holds)
  proved require kept
}

// A contract is never removed or handed to another department, which would hide its failures.
fn only_members_change_contracts(before: State, after: State, edit tx: Tx) {
  holds = after.contracts.all_changes(before.contracts, (_, old_row, new_row) => {
    new_row is some(row)
      and before.has_seat(row.owner, tx.user_id)
      and (old_row?.owner else row.owner) == row.owner
  })

  kept =
    tx.keeps_rule("a contract stays with its department, and only its members change it", holds)
  proved require kept
}

// Members write a contract's features and its log, except for a decision and what follows from it.
fn members_write_and_office_decides(before: State, after: State, edit tx: Tx) {
  holds = after.features.all_changes(before.features, ((contract, _), old_row, row) => {
    before.may_save(tx.user_id, contract, row)
      or (is_office(tx)
        and before.belongs_under(contract, row)
        and moves_only_tallies(old_row, row))
  })
    and after.log.all_changes(before.log, ((contract, _), old_row, row) => {
      if is_part_of_decision(old_row, row) {
        is_office(tx) and before.belongs_under(contract, row)
      } else {
        before.may_save(tx.user_id, contract, row)
      }
    })

  kept =
    tx.keeps_rule("only the office decides, and only members write the rest of a contract", holds)
  proved require kept
}

// Says whether this row has the same owner as `contract`. None is a removal, which nobody may make.
fn State.belongs_under<T>(self, contract: Str, row: Private<T>?) -> Bool {
  row is some(saved) and @contracts.get(contract)?.owner == saved.owner
}

// Says whether `account` may save this row under `contract`, as a member.
fn State.may_save<T>(self, account: Str, contract: Str, row: Private<T>?) -> Bool {
  @belongs_under(contract, row) and row is some(saved) and @has_seat(saved.owner, account)
}

// Says whether an approval may save this row. What it lets change has to follow the log, where the
// office can only settle a request.
fn moves_only_tallies(old_row: Private<Feature>?, new_row: Private<Feature>?) -> Bool {
  (was, now) = (opened(old_row else return false), opened(new_row else return false))
  now.name == was.name and now.adopted_at == was.adopted_at
}
