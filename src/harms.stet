// What must never happen to those who rely on a report, said of the stored log itself. Nothing
// calls this code, but `stet prove` proves it. `report_on` is proved to show these same verdicts.
import ./access { Viewer }
import ./assessment { assess, AssessedFeature, known_seconds }
import ./drift { Baseline, Change }
import ./entry { Entry }
import ./evidence {
  decides, Direction, is_small_sample, FeatureHistory, is_standing_right, is_within_age,
  is_within_drift, Measurement, Rehearsal, Standing, standing_of, stands_failed,
}
import ./history { history_of, is_as_logged }
import ./log_spec {
  counting_back_agrees, growth_of, is_in_use, is_registered, log_of, rehearsals_of, shared_changes,
  volume_of, volume_when,
}
import ./policy { Policy }
import ./state { content, State }

// An exit is never called proven while a feature in use lacks a pass, in either direction, that
// no failure has overridden and that the policy accepts.
pub proof fn proven_exit_was_rehearsed(
  state: State,
  viewer: Viewer,
  contract: Str,
  now: Moment,
  id: Text,
  direction: Direction,
) {
  require state.matches_log(), is_in_use(log_of(state, contract), id)
  claim if history_of(state, viewer, contract) returns past
      and assess(state.policy, past, now) returns verdict
      and verdict.is_proven {
    has_accepted_pass(state.policy, log_of(state, contract), id, direction, now)
  }

  log = log_of(state, contract)
  if history_of(state, viewer, contract) returns past
      and assess(state.policy, past, now) returns verdict
      and verdict.is_proven {
    prove every i, feature in past.features {
      has_accepted_pass(state.policy, log, feature.id, direction, now)
    } by {
      standing_is_logged(verdict.features[i].export, state.policy, feature, log, :export, now)
      standing_is_logged(verdict.features[i].import, state.policy, feature, log, :import, now)
    }
  }
}

// Leaving is never said to fit unless each feature in use has large enough passes that no failure
// has overridden, and moving all the records that the log gives it, at their rates, ends within the
// contract's notice period.
pub proof fn fitting_exit_is_in_time(state: State, viewer: Viewer, contract: Str, now: Moment) {
  require state.matches_log()

  spec log = log_of(state, contract)
  claim if history_of(state, viewer, contract) returns past
      and assess(state.policy, past, now) returns verdict
      and verdict.fit is :fits {
    (every id: Text {
      is_in_use(log, id) == any feature in verdict.features { feature.id == id }
    })
      and (every feature in verdict.features {
        every direction: Direction {
          rests_on_log(standing_in(feature, direction), state.policy, log, feature.id, direction)
        }
      })
      and state.contracts.row(contract) is some(terms)
      and verdict.features.sum(feature => exit_seconds_of(feature, log))
        <= content(terms).notice_days * 86_400
  }

  steps_are_logged(state, viewer, contract, now, :export)
  steps_are_logged(state, viewer, contract, now, :import)
}

// Whatever the verdict, a step's evidence is a logged pass that's large enough.
pub proof fn no_evidence_is_too_small(
  state: State,
  viewer: Viewer,
  contract: Str,
  now: Moment,
  direction: Direction,
) {
  require state.matches_log()

  claim if history_of(state, viewer, contract) returns past
      and assess(state.policy, past, now) returns verdict {
    every feature in verdict.features {
      standing = standing_in(feature, direction)
      standing is not :passed(_)
        or rests_on_log(standing, state.policy, log_of(state, contract), feature.id, direction)
    }
  }

  steps_are_logged(state, viewer, contract, now, direction)
}

// If a step failed at `at`, and no large enough pass has followed, then retiring the feature leaves
// that step among its failed ones, whatever date the retirement has.
pub proof fn retirement_hides_no_failure(
  state: State,
  viewer: Viewer,
  contract: Str,
  id: Text,
  direction: Direction,
  at: Moment,
) {
  spec log = log_of(state, contract)

  require state.matches_log(), is_registered(log, id), not is_in_use(log, id)
  require has_open_failure(state.policy, log, id, direction, at)

  claim if history_of(state, viewer, contract) returns past {
    any feature in past.retired {
      feature.id == id and stands_failed(state.policy, feature, direction)
    }
  }

  if history_of(state, viewer, contract) returns past {
    prove every feature in past.retired {
      if feature.id == id { stands_failed(state.policy, feature, direction) }
    } by {
      if feature.id == id {
        open_failure_stands(state.policy, feature, log, direction, at)
      }
    }
  }
}

spec fn has_open_failure(
  policy: Policy,
  log: [Entry],
  id: Str,
  direction: Direction,
  at: Moment,
) -> Bool {
  (any entry in log {
    entry.at == at
      and entry.event is :rehearsal_failed(failure)
      and failure.feature == id
      and failure.direction == direction
  })
    and every entry in log {
      if entry.event is :rehearsal_passed(pass)
          and pass.feature == id
          and pass.direction == direction {
        entry.at <= at or not is_large_enough(policy, log, id, entry.at, pass.records)
      }
    }
}

proof fn open_failure_stands(
  policy: Policy,
  feature: FeatureHistory,
  log: [Entry],
  direction: Direction,
  at: Moment,
) {
  require is_as_logged(feature, log), has_open_failure(policy, log, feature.id, direction, at)
  claim stands_failed(policy, feature, direction)

  rehearsals_are_logged(log, feature.id)
  prove every rehearsal in feature.rehearsals {
    is_small_sample(policy, feature, rehearsal)
      == (rehearsal.outcome is :passed(measured)
        and not is_large_enough(policy, log, feature.id, rehearsal.at, measured.records))
  } by {
    counting_back_agrees(log, feature.id, rehearsal.at)
  }

  failures = feature.rehearsals.filter(
    rehearsal => rehearsal.direction == direction and rehearsal.outcome is :failed
  )
  prove failures.has(Rehearsal { at, direction, outcome: :failed })
  if failures.max_by(failure => failure.at) is some(last) {
    prove every i, rehearsal in feature.rehearsals {
      if rehearsal == last { decides(policy, feature, i) }
    }
  }
}

spec fn is_large_enough(policy: Policy, log: [Entry], id: Str, at: Moment, records: Int) -> Bool {
  100 * records >= policy.min_sample_percent * volume_when(log, id, at)
}

// Says that the log has no failure of the step at `at` or later, in whatever order it was logged.
spec fn has_not_failed_since(log: [Entry], id: Str, direction: Direction, at: Moment) -> Bool {
  every entry in log {
    if entry.event is :rehearsal_failed(failure)
        and failure.feature == id
        and failure.direction == direction {
      entry.at < at
    }
  }
}

spec fn has_accepted_pass(
  policy: Policy,
  log: [Entry],
  id: Str,
  direction: Direction,
  now: Moment,
) -> Bool {
  opaque
  any entry in log {
    entry.event is :rehearsal_passed(pass)
      and pass.feature == id
      and pass.direction == direction
      and has_not_failed_since(log, id, direction, entry.at)
      and is_large_enough(policy, log, id, entry.at, pass.records)
      and is_within_age(policy, entry.at, now)
      and is_within_drift(
        policy,
        Baseline { at: entry.at, records: pass.records },
        growth_of(log, id) + shared_changes(log),
      )
  }
}

// Says that the standing's measurement is that of a logged pass, which is large enough and which no
// failure has overridden.
spec fn rests_on_log(
  standing: Standing,
  policy: Policy,
  log: [Entry],
  id: Str,
  direction: Direction,
) -> Bool {
  opaque
  :passed(evidence) = standing else return false
  is_large_enough(policy, log, id, evidence.rehearsed_at, evidence.measured.records)
    and has_not_failed_since(log, id, direction, evidence.rehearsed_at)
    and any entry in log {
      entry.at == evidence.rehearsed_at and is_pass(entry, id, direction, evidence.measured)
    }
}

spec fn is_pass(entry: Entry, id: Str, direction: Direction, measured: Measurement) -> Bool {
  entry.event is :rehearsal_passed(pass)
    and pass.feature == id
    and pass.direction == direction
    and pass.records == measured.records
    and pass.seconds == measured.seconds
}

spec fn seconds_for(standing: Standing, records: Int) -> Int {
  :passed(evidence) = standing else return 0
  (evidence.measured.seconds * records).ceil_div(evidence.measured.records)
}

spec fn standing_in(feature: AssessedFeature, direction: Direction) -> Standing {
  if direction is :export { feature.export } else { feature.import }
}

// How long both steps take, for the records that the log gives the feature.
spec fn exit_seconds_of(feature: AssessedFeature, log: [Entry]) -> Int {
  records = volume_of(log, feature.id)
  seconds_for(feature.export, records) + seconds_for(feature.import, records)
}

// Says that the step's evidence, if it has any, and its duration come from the log.
spec fn is_step_logged(
  policy: Policy,
  log: [Entry],
  feature: AssessedFeature,
  direction: Direction,
) -> Bool {
  standing = standing_in(feature, direction)
  (standing is not :passed(_) or rests_on_log(standing, policy, log, feature.id, direction))
    and known_seconds(standing) == seconds_for(standing, volume_of(log, feature.id))
}

proof fn steps_are_logged(
  state: State,
  viewer: Viewer,
  contract: Str,
  now: Moment,
  direction: Direction,
) {
  require state.matches_log()

  spec log = log_of(state, contract)
  claim if history_of(state, viewer, contract) returns past
      and assess(state.policy, past, now) returns verdict {
    every feature in verdict.features { is_step_logged(state.policy, log, feature, direction) }
  }

  if history_of(state, viewer, contract) returns past
      and assess(state.policy, past, now) returns verdict {
    prove every i, feature in verdict.features {
      is_step_logged(state.policy, log, feature, direction)
    } by {
      standing_is_logged(
        standing_in(feature, direction),
        state.policy,
        past.features[i],
        log,
        direction,
        now,
      )
    }
  }
}

proof fn standing_is_logged(
  standing: Standing,
  policy: Policy,
  feature: FeatureHistory,
  log: [Entry],
  direction: Direction,
  now: Moment,
) {
  require is_as_logged(feature, log)
  require is_standing_right(standing, policy, feature, shared_changes(log), direction, now)
  claim if standing is :passed(_) { rests_on_log(standing, policy, log, feature.id, direction) }
  claim if standing.is_current() { has_accepted_pass(policy, log, feature.id, direction, now) }
  claim known_seconds(standing) == seconds_for(standing, feature.records)

  rehearsals_are_logged(log, feature.id)
  if standing is :passed(evidence) { counting_back_agrees(log, feature.id, evidence.rehearsed_at) }
}

proof fn rehearsals_are_logged(log: [Entry], id: Str) {
  claim every rehearsal in rehearsals_of(log, id) {
    if rehearsal.outcome is :passed(measured) {
      any entry in log {
        entry.at == rehearsal.at and is_pass(entry, id, rehearsal.direction, measured)
      }
    }
  }

  claim every entry in log {
    if entry.event is :rehearsal_failed(failure) and failure.feature == id {
      rehearsals_of(log, id)
        .has(Rehearsal { at: entry.at, direction: failure.direction, outcome: :failed })
    }
  }
}

// Whatever a feature is called, its steps have the same standing, drift and duration.
pub proof fn name_decides_nothing(
  policy: Policy,
  feature: FeatureHistory,
  name: Text,
  shared: [Change],
  direction: Direction,
  now: Moment,
) {
  claim standing_of(policy, FeatureHistory { ..feature, name }, shared, direction, now)
    == standing_of(policy, feature, shared, direction, now)
}
