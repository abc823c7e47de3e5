// The stored data, and the rules that every change to it follows.
part rules/notices, rules/quotas, rules/renames, rules/statuses, rules/tallies

import json
import server/private_rows { Private }
import server/saved_state { Tx }
import server/store
import ./entry { Entry, Event, Rename, Status, Tally, WithdrawalDecision, WithdrawalRequest }
import ./evidence { Records }
import ./names { is_legible, NameHash, NameKey }
import ./policy { Days, initial_policy, Policy }

// The role of the oversight office's accounts. All other accounts have role 0.
pub const office_role = 1

pub type Name = Text
  where it.size <= 200, "can have at most 200 bytes", not it.is_blank(), "can't be blank"

pub data Department { name: Name }

// An account's membership of a department. `name` is the account's, which never changes.
pub data Seat { name: Text }

pub data Contract { supplier: Name, notice_days: Days }
pub data ContractIndexes { department: store.Index<Text> }

pub ContractIndexes is store.Indexes<Text, Private<Contract>> {
  fn add_keys(edit self, _id: Text, contract: Private<Contract>) { @department.add(contract.owner) }
}

// Where the log has left a feature. `records` is today's volume. The row stays once its adoption is
// withdrawn, since it still counts toward the quota.
pub data Feature {
  name: Name,
  records: Records,
  adopted_at: Moment,
  is_retired: Bool = false,
  is_withdrawn: Bool = false,
  name_source: Text? = none,  // the id of its latest rename
}

pub data LogIndexes {
  activity: store.Index<(Text, Moment)>,  // rehearsals and growth that count, by feature and `at`
  bytes: store.Index<(Text, Moment)>,     // by account and the day of logging
  statuses: store.Index<(Text, Text)>,    // entries that don't stand, by contract and status
  open_requests: store.Index<Text>,       // disputed entries, by the id of their request

  // Renames to another name, by contract, the name that was given up, feature and `at`.
  former_names: store.Index<(Text, NameHash, Text, Moment)>,
}

pub LogIndexes is store.Indexes<(Text, Text), Private<Entry>> {
  fn add_keys(edit self, key: (Text, Text), row: Private<Entry>) {
    entry = row.read_for_index(@activity)
    day = entry.logged_at.round_down(24h)
    @bytes.add_amount((entry.logged_by, day), counted_bytes(entry))
    if entry.status is not :stands { @statuses.add((key.0, entry.status.name)) }
    if entry.status is :disputed and entry.status_source is some(request) {
      @open_requests.add(request)
    }

    if entry.event is :rehearsal_passed(_) | :rehearsal_failed(_) | :growth(_)
        and entry.status is not :withdrawn
        and entry.event.feature() is some(feature) {
      @activity.add((feature, entry.at))
    }

    if entry.event is :rename(rename) {
      given_up = NameKey(rename.from_name)
      if not given_up.is_same_as(rename.to_name) {
        @former_names.add((key.0, given_up.hash(), rename.feature, entry.at))
      }
    }
  }
}

type Log = store.Table<(Text, Text), Private<Entry>, store.InMemory, LogIndexes>
type Features = store.Table<(Text, Text), Private<Feature>>

// The owner of a `Private` row is a department.
pub type State {
  pub policy: Policy = initial_policy,
  pub departments: store.Table<Text, Department> = store.Table(),
  pub seats: store.Table<(Text, Text), Seat> = store.Table(),  // by department and account
  pub contracts: store.Table<Text, Private<Contract>, store.InMemory, ContractIndexes> =
    store.Table(),

  // These two are keyed by contract and id, and ids are in the order that they were made.
  pub features: store.Table<(Text, Text), Private<Feature>> = store.Table(),
  pub log: store.Table<(Text, Text), Private<Entry>, store.InMemory, LogIndexes> = store.Table(),
}

pub State is store.Tables

// Only the rules may call this, as a claim in main.stet makes sure.
fn opened<T: Copy + Owned>(row: Private<T>) -> T {
  row.read(private_rows.read_as(row.owner)) else panic("a row's owner can read it")
}

// What a claim sees of a row, whoever owns it.
pub spec fn content<T: Copy + Owned>(row: Private<T>) -> T { opened(row) }

pub fn State.has_seat(self, department: Str, account: Str) -> Bool {
  @seats.has((department, account))
}

// Says whether a rehearsal of the feature, or its growth, is dated after `at`.
pub fn State.has_activity_after(self, feature: Str, at: Moment) -> Bool {
  @log.all_by(it => it.activity).under(feature).after((feature, at)).limit(1).count() > 0
}

// Says whether a rehearsal, growth or a retirement of the feature still counts.
pub fn State.has_entries(self, id: Str, feature: Feature) -> Bool {
  feature.is_retired or @log.all_by(it => it.activity).under(id).limit(1).count() > 0
}

pub fn State.entries_with(self, contract: Str, status: Status) -> Int {
  require status is not :stands

  @log.count_by(it => it.statuses, (contract, status.name))
}

// Says whether this row has the same owner as `contract`. None is a removal, which nobody may make.
fn State.belongs_under<T>(self, contract: Str, row: Private<T>?) -> Bool {
  row is some(saved) and @contracts.get(contract)?.owner == saved.owner
}

// Says whether `account` may save this row under `contract`, as a member.
fn State.may_save<T>(self, account: Str, contract: Str, row: Private<T>?) -> Bool {
  @belongs_under(contract, row) and row is some(saved) and @has_seat(saved.owner, account)
}

// Says whether an approval may save this row. What it lets change has to follow the log, where the
// office can only settle a request.
fn moves_only_tallies(old_row: Private<Feature>?, new_row: Private<Feature>?) -> Bool {
  (was, now) = (opened(old_row else return false), opened(new_row else return false))
  now.name == was.name and now.adopted_at == was.adopted_at
}

pub const database = saved_state.Database<State>.new()

pub State is saved_state.Stored {
  keeps_members = true

  fn rules(before: State, after: State, edit tx: Tx) {
    // A new table won't compile until it's listed here.
    State { policy, departments, seats, contracts, features, log } = after
    is_office = tx.role >= office_role
    policy_by_office = is_office or policy == before.policy
    kept_policy_by_office = tx.keeps_rule("only the office sets the policy", policy_by_office)
    proved require kept_policy_by_office

    by_office = departments.all_changes(before.departments, (_, _, _) => is_office)
      and seats.all_changes(before.seats, (_, _, _) => is_office)
    kept_by_office =
      tx.keeps_rule("only the office changes departments and their members", by_office)
    proved require kept_by_office

    // A contract is never removed or handed to another department, which would hide its failures.
    by_member = contracts.all_changes(before.contracts, (_, old_row, new_row) => {
      new_row is some(row)
        and before.has_seat(row.owner, tx.user_id)
        and (old_row?.owner else row.owner) == row.owner
    })

    kept_by_member = tx.keeps_rule(
      "a contract stays with its department, and only its members change it",
      by_member,
    )
    proved require kept_by_member

    within_quota = contracts.all_new_values(
      before.contracts,
      row => row.owner,
      department => {
        contracts.count_by(it => it.department, department) <= max_contracts_per_department
      },
    )
    tx.guard_rule(
      "a department has a quota of contracts",
      within_quota,
      message: "The department has too many contracts.",
    )

    own_records = features.all_changes(before.features, ((contract, _), old_row, row) => {
      before.may_save(tx.user_id, contract, row)
        or (is_office and before.belongs_under(contract, row) and moves_only_tallies(old_row, row))
    })
      and log.all_changes(before.log, ((contract, _), old_row, row) => {
        if is_part_of_decision(old_row, row) {
          is_office and before.belongs_under(contract, row)
        } else {
          before.may_save(tx.user_id, contract, row)
        }
      })

    kept_own_records = tx.keeps_rule(
      "only the office decides, and only members write the rest of a contract",
      own_records,
    )
    proved require kept_own_records

    log_is_fixed = log.all_changes(before.log, (_, old_row, new_row) => {
      was = opened(old_row else return true)
      now = opened(new_row else return false)
      now == Entry { ..was, status: now.status, status_source: now.status_source }
    })

    kept_log_is_fixed =
      tx.keeps_rule("an entry is never removed, and only its status changes", log_is_fixed)
    proved require kept_log_is_fixed

    kept_statuses =
      tx.keeps_rule("an entry's status follows its log", after.statuses_follow_log(before))
    proved require kept_statuses
    if not tx.skips_proof {
      proved require if before.shows_consent() { after.shows_consent() }
    }

    // A pass that was dated ahead would outlive the policy, and outrank every failure until then.
    is_dated_right = log.all_changes(before.log, (_, old_row, row) => {
      if old_row is not none { return true }
      added = opened(row else return true)
      added.at <= tx.now and added.logged_at == tx.now and added.logged_by == tx.user_id
    })

    kept_is_dated_right = tx.keeps_rule(
      "an entry is in the past, and says when and by whom it was logged",
      is_dated_right,
    )
    proved require kept_is_dated_right

    // A rehearsal that's still running may yet fail.
    has_ended = log.all_changes(before.log, (_, old_row, row) => {
      if old_row is not none { return true }
      added = opened(row else return true)
      :rehearsal_passed(pass) = added.event else return true
      tx.now - added.at >= 1s * pass.seconds
    })

    kept_has_ended = tx.keeps_rule("a pass has ended when it's logged", has_ended)
    proved require kept_has_ended

    kept_notice = tx.keeps_rule("a notice period follows its log", after.notices_follow_log(before))
    proved require kept_notice

    kept_names = tx.keeps_rule("a feature's name follows its log", after.names_follow_log(before))
    proved require kept_names

    kept_legible = tx.keeps_rule("a new name is legible", after.new_names_are_legible(before))
    proved require kept_legible

    tx.guard_rule(
      "a feature's volume and retirement follow its log",
      after.features_follow_log(before),
    )

    // That rule looks at one change. What it's for is proved here, of the whole log.
    if not tx.skips_proof {
      proved require if before.matches_log() { after.matches_log() }
    }

    within_allowance =
      log.all_changes(before.log, (_, _, _) => after.is_within_allowance(tx.user_id, tx.now))
    kept_within_allowance = tx.keeps_rule("an account has a daily allowance", within_allowance)
    proved require kept_within_allowance

    has_room = log.all_changes(before.log, ((contract, _), old_row, row) => {
      is_part_of_decision(old_row, row) or after.is_within_quotas(contract)
    })

    tx.guard_rule("a contract has a quota of features and entries", has_room, message: over_quota)
  }
}
