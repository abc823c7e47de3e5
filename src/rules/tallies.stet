// A feature's row keeps its volume and its retirement, which its log also has. This is what holds
// the two together: a rule for each change, and the fact that it's meant to keep.
part of state

fn tally_of(row: Private<Feature>?, tally: Tally) -> Int {
  feature = opened(row else return 0)
  match tally {
    :adoptions => if feature.is_withdrawn { 0 } else { 1 }
    :records => feature.records
    :retirements => if feature.is_retired { 1 } else { 0 }
  }
}

// Says whether the feature has a row, which has moved by just what the new and the newly
// withdrawn entries say.
fn State.feature_follows_log(self, before: State, contract: Str, id: Str) -> Bool {
  (old_row, new_row) = (before.features.get((contract, id)), @features.get((contract, id)))
  feature = opened(new_row else return false)
  if feature.is_withdrawn and @has_entries(id, feature) { return false }
  Tally.all.all(tally => {
    @log.total_change(before.log, row => opened(row).adds(id, tally))
      == tally_of(new_row, tally) - tally_of(old_row, tally)
  })
}

// A change to either table can set the two apart.
fn tallies_follow_log(before: State, after: State, edit tx: Tx) {
  holds = after.features.all_changes(
    before.features,
    ((contract, id), _, _) => after.feature_follows_log(before, contract, id),
  )
    and after.log.all_changes(before.log, ((contract, _), _, row) => {
      added = opened(row else return false)
      after.feature_follows_log(before, contract, added.event.feature() else return true)
    })

  tx.guard_rule("a feature's volume and retirement follow its log", holds)
}

// What all the entries in a contract's log add to one of a feature's tallies.
pub spec fn logged(log: Log, contract: Str, id: Str, tally: Tally) -> Int {
  opaque
  log.entries()
    .sum(((key, row)) => if key.0 == contract { content(row).adds(id, tally) } else { 0 })
}

// Says that a feature has a row just when its adoption was logged, that its volume is that adoption
// plus all its logged growth, and that it's retired just when that was logged. Withdrawn
// entries don't count, though a withdrawn feature keeps a row that says so.
pub spec fn State.matches_log(self) -> Bool { are_in_step(@log, @features) }

spec fn are_in_step(log: Log, features: Features) -> Bool {
  opaque
  every key: (Text, Text) {
    every tally: Tally {
      logged(log, key.0, key.1, tally) == tally_of(features.row(key), tally)
    }
  }
}

pub proof fn new_state_matches_log() { claim State {}.matches_log() }

// Says that from `was` to `log`, the tallies have moved by one event of this contract.
pub spec fn counts_once(was: Log, log: Log, contract: Str, event: Event) -> Bool {
  opaque
  every key: (Text, Text) {
    every tally: Tally {
      logged(log, key.0, key.1, tally)
        == logged(was, key.0, key.1, tally)
          + if key.0 == contract { event.adds(key.1, tally) } else { 0 }
    }
  }
}

pub proof fn new_entry_counts_once(was: Log, log: Log, added: (Text, Text), event: Event) {
  require log.differs_only_at(was, added), was.row(added) is none
  require log.row(added) is some(row)
    and content(row).event == event
    and content(row).status is :stands
  claim counts_once(was, log, added.0, event)
}

// A change that logs one event, and moves that feature's row by as much, keeps the two in step.
pub proof fn row_moves_with_log(was: State, now: State, key: (Text, Text), event: Event) {
  require counts_once(was.log, now.log, key.0, event), event.feature() == key.1
  require now.features.differs_only_at(was.features, key)
  require moves_by(was.features.row(key), now.features.row(key), key.1, event)
  claim if was.matches_log() { now.matches_log() }
}

spec fn moves_by(was: Private<Feature>?, now: Private<Feature>?, id: Str, event: Event) -> Bool {
  tally_of(now, :adoptions) == tally_of(was, :adoptions) + event.adds(id, :adoptions)
    and tally_of(now, :records) == tally_of(was, :records) + event.adds(id, :records)
    and tally_of(now, :retirements) == tally_of(was, :retirements) + event.adds(id, :retirements)
}

// Any other event leaves the rows as they are.
pub proof fn no_row_moves(was: State, now: State, contract: Str, event: Event) {
  require counts_once(was.log, now.log, contract, event), identical(now.features, was.features)
  claim if was.matches_log() and event is not :adoption(_) | :growth(_) | :retirement(_) {
    now.matches_log()
  }
}

// Says that from `was` to `log`, one entry that counted has been given this status.
spec fn gets_status(was: Log, log: Log, key: (Text, Text), event: Event, status: Status) -> Bool {
  log.differs_only_at(was, key)
    and was.row(key) is some(old_row)
    and log.row(key) is some(new_row)
    and content(old_row).event == event
    and content(new_row).event == event
    and content(old_row).status is not :withdrawn
    and content(new_row).status == status
}

// Says that from `was` to `log`, the tallies have lost the event if it's withdrawn, and otherwise
// haven't moved.
pub spec fn counts_as(was: Log, log: Log, contract: Str, event: Event, status: Status) -> Bool {
  opaque
  every key: (Text, Text) {
    every tally: Tally {
      logged(log, key.0, key.1, tally)
        == logged(was, key.0, key.1, tally)
          - if key.0 == contract and status is :withdrawn { event.adds(key.1, tally) } else { 0 }
    }
  }
}

pub proof fn status_decides_count(
  was: Log,
  marked: Log,
  log: Log,
  key: (Text, Text),
  cause: Event,
  event: Event,
  status: Status,
) {
  require gets_status(was, marked, key, event, status)
  require counts_once(marked, log, key.0, cause), cause.feature() is none
  claim counts_as(was, log, key.0, event, status)
}

// A change that withdraws one event, and moves that feature's row back by as much, keeps the two in
// step.
pub proof fn row_moves_back(was: State, now: State, contract: Text, event: Event, status: Status) {
  require counts_as(was.log, now.log, contract, event, status), was.matches_log()
  require if status is :withdrawn and event.feature() is some(id) {
    now.features.differs_only_at(was.features, (contract, id))
      and moves_by(now.features.row((contract, id)), was.features.row((contract, id)), id, event)
  } else {
    identical(now.features, was.features)
  }

  claim now.matches_log()
}

// A feature's row shows its adoption and its retirement for as long as they count.
pub proof fn row_shows_entry(state: State, key: (Text, Text), id: Text, entry: Entry) {
  require state.matches_log(), state.log.row(key) is some(stored) and content(stored) == entry
  require entry.status is not :withdrawn, entry.event.feature() == id
  claim if state.features.row((key.0, id)) is some(row) {
    (entry.event is not :adoption(_) or not content(row).is_withdrawn)
      and (entry.event is not :retirement(_) or content(row).is_retired)
  }

  feature = (key.0, id)
  prove logged(state.log, feature.0, feature.1, :adoptions) >= entry.adds(id, :adoptions)
  prove logged(state.log, feature.0, feature.1, :retirements) >= entry.adds(id, :retirements)
}
