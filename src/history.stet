// Sorts a contract's log into the history that an assessment reads.
import error
import ./access { Viewer }
import ./assessment { History }
import ./drift { Change }
import ./entry { Entry }
import ./evidence { FeatureHistory, Measurement, Rehearsal, Retired }
import ./log_spec {
  growth_of, is_in_use, is_registered, log_of, rehearsals_of, remaining, retirement_ends_use,
  retirements_of, Row, row_tells_of_log, shared_changes, volume_of, walk_reads_log,
}
import ./state { content, State }

// Says that the history has each feature that the log registers once, as in use or as retired,
// with all that the log says of it, and nothing else.
pub spec fn tells_of(history: History, log: [Entry]) -> Bool {
  history.changes == shared_changes(log)
    and (every id: Text {
      is_in_use(log, id) == any feature in history.features { feature.id == id }
    })
    and (every id: Text {
      (is_registered(log, id) and not is_in_use(log, id))
        == any feature in history.retired { feature.id == id }
    })
    and are_as_logged(history.features, log)
    and are_as_logged(history.retired, log)
}

spec fn are_as_logged(features: [FeatureHistory], log: [Entry]) -> Bool {
  (every i, feature in features {
    every other in features[..i] { other.id != feature.id }
  }) and every feature in features { is_as_logged(feature, log) }
}

pub spec fn is_as_logged(feature: FeatureHistory, log: [Entry]) -> Bool {
  feature.records == volume_of(log, feature.id)
    and feature.rehearsals == rehearsals_of(log, feature.id)
    and feature.changes == growth_of(log, feature.id)
    and feature.retired == retirements_of(log, feature.id).last()
}

pub fn history_of(state: State, viewer: Viewer, contract: Str) -> History {
  claim succeeds == state.contracts.has(contract)
  claim if succeeds and state.matches_log() { tells_of(result, log_of(state, contract)) }
  claim if succeeds {
    state.contracts.row(contract) is some(terms)
      and result.notice_days == content(terms).notice_days
      and result.is_full == state.is_full(contract)
  }

  var by_id = registered_features(state, viewer, contract)
  shared = file_log(edit by_id, state, viewer, contract)
  features = by_id.values()
  spec log = log_of(state, contract)
  prove every id: Text {
    if state.matches_log() {
      is_registered(log, id) == by_id.has(id)
        and if by_id.get(id) is some(feature) { feature.records == volume_of(log, id) }
    }
  } by {
    row_tells_of_log(state, contract, id)
  }

  prove every id: Text {
    is_in_use(log, id) == (is_registered(log, id) and retirements_of(log, id).is_empty())
  } by {
    retirement_ends_use(log, id)
  }

  prove every id, feature in by_id { feature.id == id }
  prove every feature in features { by_id.get(feature.id) == feature }

  prove if state.matches_log() { are_as_logged(features, log) }

  in_use = features.filter(feature => feature.retired is none)
  retired = features.filter(feature => feature.retired is not none)
  prove if state.matches_log() { are_as_logged(in_use, log) }
  prove if state.matches_log() { are_as_logged(retired, log) }
  History {
    notice_days: viewer.open(error.found(state.contracts.get(contract))).notice_days,
    features: in_use,
    retired,
    changes: shared,
    is_full: state.is_full(contract),
  }
}

// Returns them by id, in the order that they were registered, with nothing of their logs yet.
fn registered_features(state: State, viewer: Viewer, contract: Str) -> Map<Text, FeatureHistory> {
  claim every id: Text { result.get(id) == blank_history(state, contract, id) }

  var by_id = Map<Text, FeatureHistory>()
  for row in state.features.all().under(contract) {
    invariant every id: Text {
      by_id.get(id)
        == if _rest.rows_left().has((contract, id)) {
          none
        } else {
          blank_history(state, contract, id)
        }
    }

    (id, feature) = (row.key().1, viewer.open(row.value()))
    if feature.is_withdrawn { continue }
    by_id[id] = FeatureHistory { id, name: feature.name, records: feature.records }
  }

  by_id
}

spec fn blank_history(state: State, contract: Str, id: Text) -> FeatureHistory? {
  feature = content(try state.features.row((contract, id)))
  if feature.is_withdrawn { return none }
  FeatureHistory { id, name: feature.name, records: feature.records }
}

// Says that each feature has gained just its own rehearsals, growth and retirement from these
// entries.
spec fn has_filed(
  was: Map<Text, FeatureHistory>,
  now: Map<Text, FeatureHistory>,
  log: [Entry],
) -> Bool {
  every id: Text {
    match was.get(id) {
      none => not now.has(id)
      some(before) => now.get(id) is some(after)
        and (after.id, after.name, after.records) == (before.id, before.name, before.records)
        and after.rehearsals == before.rehearsals + rehearsals_of(log, id)
        and after.changes == before.changes + growth_of(log, id)
        and after.retired == (retirements_of(log, id).last() else before.retired)
    }
  }
}

// Returns the changes that concern every feature.
fn file_log(
  edit by_id: Map<Text, FeatureHistory>,
  state: State,
  viewer: Viewer,
  contract: Str,
) -> List<Change> {
  claim has_filed(old by_id, by_id, log_of(state, contract))
  claim result == shared_changes(log_of(state, contract))

  var shared = List<Change>()
  spec var seen: [Row] = []
  spec var log: [Entry] = []
  for row in state.log.all().under(contract) {
    // The walk meets the rows in the order of their keys.
    invariant every i in 0..seen.size {
      every j in 0..i { seen[j].0 < seen[i].0 }
    }

    invariant every done in seen {
      done.0.0 == contract and identical(state.log.row(done.0), some(done.1))
    }

    invariant every key: (Text, Text) {
      if _rest.rows_left().has(key) {
        every done in seen { done.0 < key }
      }
    }

    invariant every key: (Text, Text) {
      if key.0 == contract and state.log.row(key) is not none {
        _rest.rows_left().has(key) or any done in seen { done.0 == key }
      }
    }

    invariant log == remaining(seen)
    invariant has_filed(old by_id, by_id, log)
    invariant shared == shared_changes(log)

    stored = row.value()
    logged = viewer.open(stored)
    spec seen = seen + [(row.key(), stored)]
    if logged.status is :withdrawn { continue }
    file_entry(edit by_id, edit shared, logged)
    spec log = log + [content(stored)]
  }

  proof walk_reads_log(state, contract, seen)
  shared
}

// An adoption changed the system, so it still counts once its feature is retired.
fn file_entry(edit by_id: Map<Text, FeatureHistory>, edit shared: List<Change>, logged: Entry) {
  claim has_filed(old by_id, by_id, [logged])
  claim shared == old shared + shared_changes([logged])

  at = logged.at
  match logged.event {
    :adoption(_) => shared.push(Change { at, kind: :new_feature, amount: 1 })
    :upgrade(upgrade) => shared.push(Change { at, kind: :upgrade, amount: upgrade.size })
    :growth(growth) => if edit by_id.get(growth.feature) is some(feature) {
      feature.changes.push(Change { at, kind: :growth, amount: growth.records })
    }
    :rehearsal_passed(pass) => if edit by_id.get(pass.feature) is some(feature) {
      measured = Measurement { records: pass.records, seconds: pass.seconds }
      feature.rehearsals.push(Rehearsal {
        at,
        direction: pass.direction,
        outcome: :passed(measured),
      })
    }
    :rehearsal_failed(failure) => if edit by_id.get(failure.feature) is some(feature) {
      feature.rehearsals.push(Rehearsal { at, direction: failure.direction, outcome: :failed })
    }
    :retirement(retirement) => if edit by_id.get(retirement.feature) is some(feature) {
      feature.retired = Retired { at, note: logged.note }
    }
    :notice_change(_) | :rename(_) | :withdrawal_request(_) | :withdrawal_decision(_) => {}
  }
}
