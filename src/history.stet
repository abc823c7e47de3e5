// Sorts a contract's log into the history that an assessment reads.
import error
import ./access { Viewer }
import ./assessment { History }
import ./drift { Change }
import ./entry { Entry }
import ./evidence { FeatureHistory, Measurement, Rehearsal }
import ./state { State }

pub fn history_of(state: State, viewer: Viewer, contract: Str) -> History {
  var in_use = Map<Text, FeatureHistory>(), shared = List<Change>()
  for row in state.features.all().under(contract) {
    (id, feature) = (row.key().1, viewer.open(row.value()))
    if feature.is_retired { continue }
    in_use[id] = FeatureHistory { id, name: feature.name, records: feature.records }
  }

  for row in state.log.all().under(contract) {
    file_entry(edit in_use, edit shared, viewer.open(row.value()))
  }

  History {
    notice_days: viewer.open(error.found(state.contracts.get(contract))).notice_days,
    features: in_use.values(),
    changes: shared,
    is_full: state.is_full(contract),
  }
}

// A retired feature isn't in `in_use`. Its rehearsals and growth no longer matter, but its adoption
// changed the system, and still counts.
fn file_entry(edit in_use: Map<Text, FeatureHistory>, edit shared: List<Change>, logged: Entry) {
  at = logged.at
  match logged.event {
    :adoption(_) => shared.push(Change { at, kind: :new_feature, amount: 1 })
    :upgrade(upgrade) => shared.push(Change { at, kind: :upgrade, amount: upgrade.size })
    :growth(growth) => if edit in_use.get(growth.feature) is some(feature) {
      feature.changes.push(Change { at, kind: :growth, amount: growth.records })
    }
    :rehearsal_passed(pass) => if edit in_use.get(pass.feature) is some(feature) {
      measured = Measurement { records: pass.records, seconds: pass.seconds }
      feature.rehearsals.push(Rehearsal {
        at,
        direction: pass.direction,
        outcome: :passed(measured),
      })
    }
    :rehearsal_failed(failure) => if edit in_use.get(failure.feature) is some(feature) {
      feature.rehearsals.push(Rehearsal { at, direction: failure.direction, outcome: :failed })
    }
    :retirement(_) | :notice_change(_) => {}
  }
}
