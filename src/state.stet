// The stored data, and the list of rules that every change to it follows. Each rule is defined with
// its subject, in rules/.
part rules/authors
part rules/entries
part rules/notices
part rules/quotas
part rules/renames
part rules/statuses
part rules/tallies

import json
import server/private_rows { Private }
import server/saved_state { Tx }
import server/store
import ./entry { Entry, Event, Rename, Status, Tally, WithdrawalDecision, WithdrawalRequest }
import ./evidence { Records }
import ./names { is_legible, NameHash, NameKey }
import ./policy { Days, initial_policy, Policy }

// The role of the oversight office's accounts. All other accounts have role 0.
pub const office_role = 1

pub type Name = Text
  where it.size <= 200, "can have at most 200 bytes", not it.is_blank(), "can't be blank"

pub data Department { name: Name }

// An account's membership of a department. `name` is the account's, which never changes.
pub data Seat { name: Text }

pub data Contract { supplier: Name, notice_days: Days }
pub data ContractIndexes { department: store.Index<Text> }

pub ContractIndexes is store.Indexes<Text, Private<Contract>> {
  fn add_keys(edit self, _id: Text, contract: Private<Contract>) { @department.add(contract.owner) }
}

// Where the log has left a feature. `records` is today's volume. The row stays once its adoption is
// withdrawn, since it still counts toward the quota.
pub data Feature {
  name: Name,
  records: Records,
  adopted_at: Moment,
  is_retired: Bool = false,
  is_withdrawn: Bool = false,
  name_source: Text? = none,  // the id of its latest rename
}

pub data LogIndexes {
  activity: store.Index<(Text, Moment)>,  // rehearsals and growth that count, by feature and `at`
  bytes: store.Index<(Text, Moment)>,     // by account and the day of logging
  statuses: store.Index<(Text, Text)>,    // entries that don't stand, by contract and status
  open_requests: store.Index<Text>,       // disputed entries, by the id of their request

  // Renames to another name, by contract, the name that was given up, feature and `at`.
  former_names: store.Index<(Text, NameHash, Text, Moment)>,
}

pub LogIndexes is store.Indexes<(Text, Text), Private<Entry>> {
  fn add_keys(edit self, key: (Text, Text), row: Private<Entry>) {
    entry = row.read_for_index(@activity)
    day = entry.logged_at.round_down(24h)
    @bytes.add_amount((entry.logged_by, day), counted_bytes(entry))
    if entry.status is not :stands { @statuses.add((key.0, entry.status.name)) }
    if entry.status is :disputed and entry.status_source is some(request) {
      @open_requests.add(request)
    }

    if entry.event is :rehearsal_passed(_) | :rehearsal_failed(_) | :growth(_)
        and entry.status is not :withdrawn
        and entry.event.feature() is some(feature) {
      @activity.add((feature, entry.at))
    }

    if entry.event is :rename(rename) {
      given_up = NameKey(rename.from_name)
      if not given_up.is_same_as(rename.to_name) {
        @former_names.add((key.0, given_up.hash(), rename.feature, entry.at))
      }
    }
  }
}

type Log = store.Table<(Text, Text), Private<Entry>, store.InMemory, LogIndexes>
type Features = store.Table<(Text, Text), Private<Feature>>

// The owner of a `Private` row is a department.
pub type State {
  pub policy: Policy = initial_policy,
  pub departments: store.Table<Text, Department> = store.Table(),
  pub seats: store.Table<(Text, Text), Seat> = store.Table(),  // by department and account
  pub contracts: store.Table<Text, Private<Contract>, store.InMemory, ContractIndexes> =
    store.Table(),

  // These two are keyed by contract and id, and ids are in the order that they were made.
  pub features: store.Table<(Text, Text), Private<Feature>> = store.Table(),
  pub log: store.Table<(Text, Text), Private<Entry>, store.InMemory, LogIndexes> = store.Table(),
}

pub State is store.Tables

// Only the rules may call this, as a claim in main.stet makes sure.
fn opened<T: Copy + Owned>(row: Private<T>) -> T {
  row.read(private_rows.read_as(row.owner)) else panic("a row's owner can read it")
}

// What a claim sees of a row, whoever owns it.
pub spec fn content<T: Copy + Owned>(row: Private<T>) -> T { opened(row) }

pub fn State.has_seat(self, department: Str, account: Str) -> Bool {
  @seats.has((department, account))
}

// Says whether a rehearsal of the feature, or its growth, is dated after `at`.
pub fn State.has_activity_after(self, feature: Str, at: Moment) -> Bool {
  @log.all_by(it => it.activity).under(feature).after((feature, at)).limit(1).count() > 0
}

// Says whether a rehearsal, growth or a retirement of the feature still counts.
pub fn State.has_entries(self, id: Str, feature: Feature) -> Bool {
  feature.is_retired or @log.all_by(it => it.activity).under(id).limit(1).count() > 0
}

pub fn State.entries_with(self, contract: Str, status: Status) -> Int {
  require status is not :stands

  @log.count_by(it => it.statuses, (contract, status.name))
}

pub const database = saved_state.Database<State>.new()

pub State is saved_state.Stored {
  keeps_members = true

  // Each rule is checked on every write. Those that have a `proved require` are also proved of
  // every route.
  fn rules(before: State, after: State, edit tx: Tx) {
    // A new table won't compile until it's listed here, as a reminder to give it rules.
    State { policy: _, departments: _, seats: _, contracts: _, features: _, log: _ } = after

    only_office_sets_policy(before, after, edit tx)
    only_office_changes_departments(before, after, edit tx)
    only_members_change_contracts(before, after, edit tx)
    departments_keep_their_quota(before, after, edit tx)
    members_write_and_office_decides(before, after, edit tx)
    entries_stay_as_written(before, after, edit tx)
    statuses_follow_log(before, after, edit tx)
    entries_are_past_and_signed(before, after, edit tx)
    passes_have_ended(before, after, edit tx)
    notices_follow_log(before, after, edit tx)
    names_follow_log(before, after, edit tx)
    new_names_are_legible(before, after, edit tx)
    tallies_follow_log(before, after, edit tx)
    accounts_keep_their_allowance(before, after, edit tx)
    contracts_keep_their_quotas(before, after, edit tx)

    // The rules on statuses and tallies look at one change. What they're for is proved here, of the
    // whole log. Keep these lines in this function: the rules' proofs are only passed on to the
    // routes if it has a `proved require` of its own.
    //
    // package.stet forbids a route to skip its proof. But state.tests breaks the rules on purpose,
    // and its `run_rules` sets `skips_proof` to say so. `keeps_rule` allows for that by itself.
    if not tx.skips_proof {
      proved require if before.shows_consent() { after.shows_consent() }
      proved require if before.matches_log() { after.matches_log() }
    }
  }
}
