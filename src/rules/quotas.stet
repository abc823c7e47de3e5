// How much a department and a contract may hold, and how much an account may log in a day.
part of state

const max_contracts_per_department = 1_000
const max_features_per_contract = 500
const max_entries_per_contract = 100_000
pub const over_quota: Literal = "The contract has too many features or log entries."

// All departments share the server's memory. An entry counts as its note and about what the rest of
// it takes there, so one account can log a whole contract afresh in a day, with short notes.
const max_daily_bytes_per_account = 60_000_000
const bytes_per_entry = 500

// With this, even the shortest renames use up the allowance before an account's 100,000 retry keys.
const bytes_per_name = 100

// The reply that's kept for a retry has each text again, with JSON's escapes.
fn size_in_json(text: Str) -> Size { json.quote(text).size - 2 }

fn counted_bytes(entry: Entry) -> Size {
  names = match entry.event {
    :rename(Rename { from_name, to_name, .. }) =>
      2 * bytes_per_name + size_in_json(from_name) + size_in_json(to_name)
    else => 0
  }

  bytes_per_entry + size_in_json(entry.note) + names
}

// Says whether what the account has logged on this day, by UTC, is within its allowance.
pub fn State.is_within_allowance(self, account: Str, now: Moment) -> Bool {
  @log.sum_by(it => it.bytes, (account, now.round_down(24h))) <= max_daily_bytes_per_account
}

pub fn State.is_within_quotas(self, contract: Str) -> Bool {
  @log.count_under(contract) <= max_entries_per_contract
    and @features.count_under(contract) <= max_features_per_contract
}

// Says whether the contract has reached a quota, and so may have had an entry refused.
pub fn State.is_full(self, contract: Str) -> Bool {
  @log.count_under(contract) >= max_entries_per_contract
    or @features.count_under(contract) >= max_features_per_contract
}

fn departments_keep_their_quota(before: State, after: State, edit tx: Tx) {
  holds = after.contracts.all_new_values(
    before.contracts,
    row => row.owner,
    department => {
      after.contracts.count_by(it => it.department, department) <= max_contracts_per_department
    },
  )

  tx.guard_rule(
    "a department has a quota of contracts",
    holds,
    message: "The department has too many contracts.",
  )
}

fn accounts_keep_their_allowance(before: State, after: State, edit tx: Tx) {
  holds =
    after.log.all_changes(before.log, (_, _, _) => after.is_within_allowance(tx.user_id, tx.now))
  kept = tx.keeps_rule("an account has a daily allowance", holds)
  proved require kept
}

// A full contract still takes a decision, so that no request is left open for good.
fn contracts_keep_their_quotas(before: State, after: State, edit tx: Tx) {
  holds = after.log.all_changes(before.log, ((contract, _), old_row, row) => {
    is_part_of_decision(old_row, row) or after.is_within_quotas(contract)
  })

  tx.guard_rule("a contract has a quota of features and entries", holds, message: over_quota)
}
