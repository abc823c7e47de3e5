// What a contract's stored log says, for claims. None of this runs, and it shares no code with
// history.stet, which is proved against it.
import server/private_rows { Private }
import ./drift { Change }
import ./entry { Entry, Tally }
import ./evidence { Measurement, Rehearsal, Retired }
import ./volumes { volume_before }
import ./state { content, logged, State }

pub type Row = ((Text, Text), Private<Entry>)

spec fn rows_of(state: State, contract: Str) -> [Row] {
  state.log.entries().filter(row => row.0.0 == contract)
}

// All of the contract's entries that aren't withdrawn, in the order of their ids. The claims on a
// report see nothing else of the log, so it's just as if the others had never been logged.
pub spec fn log_of(state: State, contract: Str) -> [Entry] {
  opaque
  remaining(rows_of(state, contract))
}

pub spec fn remaining(rows: [Row]) -> [Entry] {
  rows.map(row => content(row.1)).filter(entry => entry.status is not :withdrawn)
}

spec fn adopts(entry: Entry, id: Str) -> Bool {
  entry.event is :adoption(adoption) and adoption.feature == id
}

spec fn retires(entry: Entry, id: Str) -> Bool {
  entry.event is :retirement(retirement) and retirement.feature == id
}

pub spec fn is_registered(log: [Entry], id: Str) -> Bool {
  any entry in log { adopts(entry, id) }
}

pub spec fn is_in_use(log: [Entry], id: Str) -> Bool {
  is_registered(log, id) and every entry in log { not retires(entry, id) }
}

pub spec fn retirements_of(log: [Entry], id: Str) -> [Retired] {
  log.flat_map(entry => retirement_in(entry, id))
}

spec fn retirement_in(entry: Entry, id: Str) -> [Retired] {
  if retires(entry, id) { [Retired { at: entry.at, note: entry.note }] } else { [] }
}

pub proof fn retirement_ends_use(log: [Entry], id: Str) {
  claim is_in_use(log, id) == (is_registered(log, id) and retirements_of(log, id).is_empty())
}

// Today's volume: the records that the feature was adopted with, plus all of its growth.
pub spec fn volume_of(log: [Entry], id: Str) -> Int {
  log.sum(entry => match entry.event {
    :adoption(adoption) if adoption.feature == id => adoption.records
    :growth(growth) if growth.feature == id => growth.records
    else => 0
  })
}

// The volume when something began at `at`: the adoption, plus the growth that's dated before then.
pub spec fn volume_when(log: [Entry], id: Str, at: Moment) -> Int {
  log.sum(entry => match entry.event {
    :adoption(adoption) if adoption.feature == id => adoption.records
    :growth(growth) if growth.feature == id and entry.at < at => growth.records
    else => 0
  })
}

// Counting back from today's volume gives the same.
pub proof fn counting_back_agrees(log: [Entry], id: Str, at: Moment) {
  claim volume_before(volume_of(log, id), growth_of(log, id), at) == volume_when(log, id, at)

  if log.last() is some(last) {
    earlier = log[..log.size - 1]
    counting_back_agrees(earlier, id, at)
  }
}

// Every adoption and every upgrade, whichever features are still in use.
pub spec fn shared_changes(log: [Entry]) -> [Change] { log.flat_map(entry => shared_change(entry)) }

spec fn shared_change(entry: Entry) -> [Change] {
  match entry.event {
    :adoption(_) => [Change { at: entry.at, kind: :new_feature, amount: 1 }]
    :upgrade(upgrade) => [Change { at: entry.at, kind: :upgrade, amount: upgrade.size }]
    else => []
  }
}

pub spec fn growth_of(log: [Entry], id: Str) -> [Change] {
  log.flat_map(entry => growth_in(entry, id))
}

spec fn growth_in(entry: Entry, id: Str) -> [Change] {
  match entry.event {
    :growth(growth) if growth.feature == id => [
      Change { at: entry.at, kind: :growth, amount: growth.records },
    ]
    else => []
  }
}

pub spec fn rehearsals_of(log: [Entry], id: Str) -> [Rehearsal] {
  log.flat_map(entry => rehearsal_in(entry, id))
}

spec fn rehearsal_in(entry: Entry, id: Str) -> [Rehearsal] {
  match entry.event {
    :rehearsal_passed(pass) if pass.feature == id => [
      Rehearsal {
        at: entry.at,
        direction: pass.direction,
        outcome: :passed(Measurement { records: pass.records, seconds: pass.seconds }),
      },
    ]
    :rehearsal_failed(failure) if failure.feature == id => [
      Rehearsal { at: entry.at, direction: failure.direction, outcome: :failed },
    ]
    else => []
  }
}

// A walk that meets each of the contract's rows, in order, has read its log.
pub proof fn walk_reads_log(state: State, contract: Str, seen: [Row]) {
  require every i in 0..seen.size {
    every j in 0..i { seen[j].0 < seen[i].0 }
  }

  require every row in seen {
    row.0.0 == contract and identical(state.log.row(row.0), some(row.1))
  }

  require every key: (Text, Text) {
    if key.0 == contract and state.log.row(key) is not none {
      any row in seen { row.0 == key }
    }
  }

  claim remaining(seen) == log_of(state, contract)

  rows = rows_of(state, contract)
  prove state.log.entries().strictly_sorted((a, b) => a.0 < b.0)
  same_members_sorted(seen, rows, (a, b) => a.0 < b.0)
}

// So a feature's row can be read in place of its log.
pub proof fn row_tells_of_log(state: State, contract: Text, id: Text) {
  require state.matches_log()
  claim is_registered(log_of(state, contract), id)
    == (state.features.row((contract, id)) is some(row) and not content(row).is_withdrawn)
  claim if state.features.row((contract, id)) is some(row) {
    content(row).records == volume_of(log_of(state, contract), id)
  }

  log = log_of(state, contract)
  tally_adds_up(state, contract, id, :adoptions)
  tally_adds_up(state, contract, id, :records)
  tallies_mean(log, id)
  key = (contract, id)
  prove logged(state.log, key.0, key.1, :adoptions)
    == if state.features.row(key) is some(row) and not content(row).is_withdrawn { 1 } else { 0 }
}

proof fn tally_adds_up(state: State, contract: Str, id: Str, tally: Tally) {
  claim logged(state.log, contract, id, tally)
    == log_of(state, contract).sum(entry => entry.event.adds(id, tally))
}

proof fn tallies_mean(log: [Entry], id: Str) {
  claim log.sum(entry => entry.event.adds(id, :adoptions)) == log.count(entry => adopts(entry, id))
  claim log.sum(entry => entry.event.adds(id, :records)) == volume_of(log, id)
}

// Says that two logs agree on all that a verdict, a drift, a duration or a volume is worked out
// from.
pub spec fn say_the_same(a: [Entry], b: [Entry]) -> Bool {
  opaque
  shared_changes(a) == shared_changes(b) and every id: Text {
    is_registered(a, id) == is_registered(b, id)
      and retirements_of(a, id) == retirements_of(b, id)
      and volume_of(a, id) == volume_of(b, id)
      and growth_of(a, id) == growth_of(b, id)
      and rehearsals_of(a, id) == rehearsals_of(b, id)
  }
}

spec fn is_rename(entry: Entry) -> Bool { entry.event is :rename(_) }

proof fn renames_say_nothing(log: [Entry]) {
  claim say_the_same(log, log.filter(entry => not is_rename(entry)))

  if log.size > 0 { renames_say_nothing(log[..log.size - 1]) }
}

proof fn renames_drop_out(rows: [Row]) {
  claim remaining(rows.filter(row => not is_rename(content(row.1))))
    == remaining(rows).filter(entry => not is_rename(entry))

  if rows.size > 0 { renames_drop_out(rows[..rows.size - 1]) }
}

spec fn other_rows(state: State, contract: Str) -> [Row] {
  opaque
  rows_of(state, contract).filter(row => not is_rename(content(row.1)))
}

proof fn other_rows_are_in_order(state: State, contract: Str) {
  claim other_rows(state, contract).strictly_sorted((a, b) => a.0 < b.0)
  claim every row in other_rows(state, contract) {
    row.0.0 == contract
      and identical(state.log.row(row.0), some(row.1))
      and not is_rename(content(row.1))
  }

  claim every key: (Text, Text) {
    if key.0 == contract and state.log.row(key) is some(stored) and not is_rename(content(stored)) {
      any row in other_rows(state, contract) { row.0 == key }
    }
  }

  prove state.log.entries().strictly_sorted((a, b) => a.0 < b.0)
  prove rows_of(state, contract).strictly_sorted((a, b) => a.0 < b.0)
}

proof fn other_rows_say_it_all(state: State, contract: Str) {
  claim say_the_same(log_of(state, contract), remaining(other_rows(state, contract)))

  renames_drop_out(rows_of(state, contract))
  renames_say_nothing(log_of(state, contract))
}

pub proof fn new_rename_says_nothing(was: State, now: State, key: (Text, Text)) {
  require now.log.differs_only_at(was.log, key), was.log.row(key) is none
  require now.log.row(key) is some(row) and is_rename(content(row))
  claim say_the_same(log_of(was, key.0), log_of(now, key.0))

  other_rows_are_in_order(was, key.0)
  other_rows_are_in_order(now, key.0)
  same_members_sorted(other_rows(was, key.0), other_rows(now, key.0), (a, b) => a.0 < b.0)
  other_rows_say_it_all(was, key.0)
  other_rows_say_it_all(now, key.0)
}
