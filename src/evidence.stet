// The evidence for one step of an exit, which is the export or the import of one feature's data.
import ./drift {
  all_of_one_kind, amount_since, Baseline, Change, MovedRecords, divide_up, drift_since,
  exact_drift, growth_in_any_order, max_records, order_is_ignored, pieces_drift_alike,
}
import ./policy { Policy }
import ./volumes { volume_before, Volumes }

pub type Records = Int where 0 <= it <= max_records
pub type Seconds = Int where 1 <= it <= 1_000_000_000
pub type Direction = export | import
pub data Measurement { records: MovedRecords, seconds: Seconds }
pub type Outcome = passed(Measurement) | failed
pub data Rehearsal { at: Moment, direction: Direction, outcome: Outcome }
pub data Retired { at: Moment, note: Text }

// All that's known of a feature. `records` is its latest volume. The lists are in the order that
// they were logged, which needn't be the order in which things happened.
pub data FeatureHistory {
  id: Text,
  name: Text,
  records: Records,
  rehearsals: List<Rehearsal> = [],
  changes: List<Change> = [],
  retired: Retired? = none,
}

// What a passed rehearsal is worth today.
pub data Evidence {
  rehearsed_at: Moment,
  measured: Measurement,
  expires_at: Moment,
  drift: i128,
  is_too_old: Bool,
  has_drifted: Bool,
  scaled_seconds: i128,
}

// A step is undecided if none of its rehearsals counts.
pub type Standing = undecided | failed(Moment) | passed(Evidence)

pub fn Standing.is_current(self) -> Bool {
  self is :passed(evidence) and not evidence.is_too_old and not evidence.has_drifted
}

// Says that the rehearsal at this index is its step's latest. At the same moment, a failure
// overrides any pass, and a pass only overrides the passes that were logged before it.
pub spec fn is_last_word(rehearsals: [Rehearsal], index: Int) -> Bool {
  rehearsal = rehearsals.get(index) else return false
  every i, other in rehearsals {
    if other.direction == rehearsal.direction {
      other.at < rehearsal.at
        or (other.at == rehearsal.at
          and (rehearsal.outcome is :failed or (other.outcome is :passed(_) and i <= index)))
    }
  }
}

pub spec fn is_small_sample(policy: Policy, feature: FeatureHistory, rehearsal: Rehearsal) -> Bool {
  rehearsal.outcome is :passed(measured)
    and 100 * measured.records
      < policy.min_sample_percent * volume_before(feature.records, feature.changes, rehearsal.at)
}

fn Rehearsal.is_too_small(self, policy: Policy, volumes: Volumes) -> Bool {
  claim result
    == (@outcome is :passed(measured)
      and 100 * measured.records < policy.min_sample_percent * volumes.exact(@at))

  @outcome is :passed(measured)
    and 100 * i128(measured.records) < policy.min_sample_percent * volumes.before(@at)
}

// Says that a pass of the same step, at the same moment, was logged after the one at this index.
spec fn is_corrected(rehearsals: [Rehearsal], index: Int) -> Bool {
  rehearsal = rehearsals.get(index) else return false
  any i, other in rehearsals {
    i > index
      and other.outcome is :passed(_)
      and other.direction == rehearsal.direction
      and other.at == rehearsal.at
  }
}

// Every failure counts. A pass does unless it's too small or has been corrected, even by one that's
// too small.
pub spec fn counts(policy: Policy, feature: FeatureHistory, index: Int) -> Bool {
  rehearsal = feature.rehearsals.get(index) else return false
  rehearsal.outcome is :failed
    or not (is_small_sample(policy, feature, rehearsal) or is_corrected(feature.rehearsals, index))
}

// Says that the rehearsal at this index decides its step: it's the latest of those that count, and
// at the same moment a failure overrides a pass.
pub spec fn decides(policy: Policy, feature: FeatureHistory, index: Int) -> Bool {
  rehearsal = feature.rehearsals.get(index) else return false
  counts(policy, feature, index) and every i, other in feature.rehearsals {
    if other.direction == rehearsal.direction and counts(policy, feature, i) {
      other.at < rehearsal.at
        or (other.at == rehearsal.at and (rehearsal.outcome is :failed or i == index))
    }
  }
}

// Says that the rehearsal at this index is of this step, is wanted, and isn't a corrected pass.
spec fn is_candidate(
  rehearsals: [Rehearsal],
  direction: Direction,
  is_wanted: fn(Rehearsal) -> Bool,
  index: Int,
) -> Bool {
  rehearsal = rehearsals.get(index) else return false
  rehearsal.direction == direction
    and is_wanted(rehearsal)
    and (rehearsal.outcome is :failed or not is_corrected(rehearsals, index))
}

// Says that `found` is the latest candidate, of those from index `from` on.
spec fn is_latest_from(
  found: Rehearsal?,
  rehearsals: [Rehearsal],
  direction: Direction,
  is_wanted: fn(Rehearsal) -> Bool,
  from: Int,
) -> Bool {
  (if found is some(best) {
    any i, rehearsal in rehearsals {
      i >= from and rehearsal == best and is_candidate(rehearsals, direction, is_wanted, i)
    }
  })
    and every i, other in rehearsals {
      if i >= from and is_candidate(rehearsals, direction, is_wanted, i) {
        found is some(best)
          and (other.at < best.at
            or (other.at == best.at and (best.outcome is :failed or other == best)))
      }
    }
}

// Returns the step's latest rehearsal that `is_wanted`. This alone settles ties: a failure
// overrides any pass at the same moment, and a pass corrects those that were logged before it, even
// if it isn't wanted itself.
fn latest_where(
  rehearsals: [Rehearsal],
  direction: Direction,
  is_wanted: fn(Rehearsal) -> Bool,
) -> Rehearsal? {
  claim is_latest_from(result, rehearsals, direction, is_wanted, 0)

  // The last logged comes first, so a pass has been corrected if its moment is already in the set.
  var found: Rehearsal? = none, passed_at = Set<Moment>()
  for index, rehearsal in reverse rehearsals {
    invariant is_latest_from(found, rehearsals, direction, is_wanted, index)
    invariant every at: Moment {
      if found is not some(best) or at >= best.at {
        passed_at.has(at) == any i, other in rehearsals {
          i >= index
            and other.outcome is :passed(_)
            and other.direction == direction
            and other.at == at
        }
      }
    }

    if rehearsal.direction != direction { continue }
    if found is some(best) and rehearsal.at < best.at { continue }
    if rehearsal.outcome is :passed(_) {
      has_correction = not passed_at.add(rehearsal.at)
      is_overridden = found?.at == rehearsal.at  // by a failure, unless it has a correction
      if has_correction or is_overridden { continue }
    }

    if is_wanted(rehearsal) { found = rehearsal }
  }

  found
}

fn latest(rehearsals: [Rehearsal], direction: Direction) -> Rehearsal? {
  claim (result is none) == every rehearsal in rehearsals { rehearsal.direction != direction }
  claim if result is some(found) {
    found.direction == direction
      and any i, rehearsal in rehearsals { rehearsal == found and is_last_word(rehearsals, i) }
  }

  // The rule leaves no choice.
  claim every i, rehearsal in rehearsals {
    if rehearsal.direction == direction and is_last_word(rehearsals, i) { result == rehearsal }
  }

  latest_where(rehearsals, direction, _ => true)
}

fn deciding(policy: Policy, feature: FeatureHistory, direction: Direction) -> Rehearsal? {
  claim (result is none) == every i, rehearsal in feature.rehearsals {
    rehearsal.direction != direction or not counts(policy, feature, i)
  }

  claim if result is some(found) {
    found.direction == direction and any i, rehearsal in feature.rehearsals {
      rehearsal == found and decides(policy, feature, i)
    }
  }

  // The rule leaves no choice.
  claim every i, rehearsal in feature.rehearsals {
    if rehearsal.direction == direction and decides(policy, feature, i) { result == rehearsal }
  }

  volumes = Volumes(feature.records, feature.changes)
  latest_where(
    feature.rehearsals,
    direction,
    rehearsal => not rehearsal.is_too_small(policy, volumes),
  )
}

// Returns how long `records` would take at the measured rate. It's rounded up to a whole second.
fn scale(measured: Measurement, records: Records) -> i128 {
  claim (result - 1) * measured.records < measured.seconds * records <= result * measured.records

  divide_up(i128(measured.seconds) * records, measured.records)
}

pub spec fn is_within_age(policy: Policy, at: Moment, now: Moment) -> Bool {
  now.micros() - at.micros() <= policy.max_age_days * 86_400 * 1_000_000
}

pub spec fn is_within_drift(policy: Policy, baseline: Baseline, changes: [Change]) -> Bool {
  exact_drift(policy, baseline, changes) <= policy.max_drift * baseline.records
}

// Says that `evidence` has the right figures for a pass of this feature. Its drift and its duration
// are the exact ones, rounded up.
pub spec fn is_weighed_right(
  evidence: Evidence,
  policy: Policy,
  feature: FeatureHistory,
  shared: [Change],
  now: Moment,
) -> Bool {
  Evidence { rehearsed_at, measured, expires_at, drift, is_too_old, has_drifted, scaled_seconds } =
    evidence
  baseline = Baseline { at: rehearsed_at, records: measured.records }
  changes = feature.changes + shared

  expires_at == rehearsed_at + 24h * policy.max_age_days
    and is_too_old == not is_within_age(policy, rehearsed_at, now)
    and drift == exact_drift(policy, baseline, changes).ceil_div(measured.records)
    and has_drifted == not is_within_drift(policy, baseline, changes)
    and scaled_seconds == (measured.seconds * feature.records).ceil_div(measured.records)
}

fn weigh(
  policy: Policy,
  feature: FeatureHistory,
  shared: [Change],
  at: Moment,
  measured: Measurement,
  now: Moment,
) -> Evidence {
  claim result.rehearsed_at == at and result.measured == measured
  claim is_weighed_right(result, policy, feature, shared, now)

  max_age = 24h * policy.max_age_days
  drift = drift_since(policy, Baseline { at, records: measured.records }, feature.changes, shared)
  Evidence {
    rehearsed_at: at,
    measured,
    expires_at: at + max_age,
    drift,
    is_too_old: now - at > max_age,
    has_drifted: drift > policy.max_drift,
    scaled_seconds: scale(measured, feature.records),
  }
}

// Says that the step has a passed rehearsal which nothing has overridden and the policy accepts.
pub spec fn has_current_evidence(
  policy: Policy,
  feature: FeatureHistory,
  shared: [Change],
  direction: Direction,
  now: Moment,
) -> Bool {
  any i, rehearsal in feature.rehearsals {
    rehearsal.direction == direction
      and rehearsal.outcome is :passed(measured)
      and decides(policy, feature, i)
      and is_within_age(policy, rehearsal.at, now)
      and is_within_drift(
        policy,
        Baseline { at: rehearsal.at, records: measured.records },
        feature.changes + shared,
      )
  }
}

// Says that `standing` is what the step's deciding rehearsal gives, in every figure.
pub spec fn is_standing_right(
  standing: Standing,
  policy: Policy,
  feature: FeatureHistory,
  shared: [Change],
  direction: Direction,
  now: Moment,
) -> Bool {
  if standing is :undecided {
    return every i, rehearsal in feature.rehearsals {
      rehearsal.direction != direction or not counts(policy, feature, i)
    }
  }

  any i, rehearsal in feature.rehearsals {
    rehearsal.direction == direction and decides(policy, feature, i) and match rehearsal.outcome {
      :failed => standing == :failed(rehearsal.at)
      :passed(measured) => standing is :passed(evidence)
        and evidence.rehearsed_at == rehearsal.at
        and evidence.measured == measured
        and is_weighed_right(evidence, policy, feature, shared, now)
    }
  }
}

// `shared` has the changes that concern every feature of the contract.
pub fn standing_of(
  policy: Policy,
  feature: FeatureHistory,
  shared: [Change],
  direction: Direction,
  now: Moment,
) -> Standing {
  claim result.is_current() == has_current_evidence(policy, feature, shared, direction, now)

  // No success counts, even as a measurement, if the step has failed since.
  claim if result is :passed(evidence) {
    every other in feature.rehearsals {
      if other.direction == direction and other.outcome is :failed {
        other.at < evidence.rehearsed_at
      }
    }
  }

  // Nor does one on too small a sample.
  claim if result is :passed(evidence) {
    100 * evidence.measured.records
      >= policy.min_sample_percent
        * volume_before(feature.records, feature.changes, evidence.rehearsed_at)
  }

  claim is_standing_right(result, policy, feature, shared, direction, now)
  claim (result is :failed(_)) == stands_failed(policy, feature, direction)

  // Someone who plans by the figures isn't surprised by the verdict.
  claim if result is :passed(evidence) {
    result.is_current() == (now <= evidence.expires_at and evidence.drift <= policy.max_drift)
  }

  rehearsal = deciding(policy, feature, direction) else return :undecided
  match rehearsal.outcome {
    :failed => :failed(rehearsal.at)
    :passed(measured) => :passed(weigh(policy, feature, shared, rehearsal.at, measured, now))
  }
}

pub spec fn stands_failed(policy: Policy, feature: FeatureHistory, direction: Direction) -> Bool {
  any i, rehearsal in feature.rehearsals {
    rehearsal.direction == direction
      and rehearsal.outcome is :failed
      and decides(policy, feature, i)
  }
}

// Returns the directions in which the feature stands failed, export first.
pub fn failed_steps(policy: Policy, feature: FeatureHistory) -> List<Direction> {
  claim every direction: Direction {
    result.has(direction) == stands_failed(policy, feature, direction)
  }

  Direction.all.filter(direction => deciding(policy, feature, direction)?.outcome is some(:failed))
}

// Returns the directions whose latest rehearsal is a pass that's too small.
pub fn small_samples(policy: Policy, feature: FeatureHistory) -> List<Direction> {
  claim every direction: Direction {
    result.has(direction) == any i, rehearsal in feature.rehearsals {
      rehearsal.direction == direction
        and is_last_word(feature.rehearsals, i)
        and is_small_sample(policy, feature, rehearsal)
    }
  }

  volumes = Volumes(feature.records, feature.changes)
  Direction.all.filter(direction => {
    latest(feature.rehearsals, direction) is some(rehearsal)
      and rehearsal.is_too_small(policy, volumes)
  })
}

proof fn same_volumes_decide_alike(
  policy: Policy,
  a: FeatureHistory,
  b: FeatureHistory,
  direction: Direction,
) {
  require a.rehearsals == b.rehearsals and a.records == b.records
  require every rehearsal in a.rehearsals {
    amount_since(a.changes, :growth, rehearsal.at) == amount_since(b.changes, :growth, rehearsal.at)
  }

  claim deciding(policy, a, direction) == deciding(policy, b, direction)
}

// Whether an upgrade or a feature's growth is logged in one piece or in many, the step's standing
// is the same, down to the drift that's reported. The pieces have to fall on the same side of each
// rehearsal as the whole.
pub proof fn pieces_give_the_same_standing(
  policy: Policy,
  whole: FeatureHistory,
  whole_shared: [Change],
  split: FeatureHistory,
  split_shared: [Change],
  others: [Change],
  small: [Change],
  large: Change,
  direction: Direction,
  now: Moment,
) {
  require split.rehearsals == whole.rehearsals and split.records == whole.records
  require is_permutation(whole.changes + whole_shared, others + [large])
  require is_permutation(split.changes + split_shared, others + small)
  require every change in whole_shared + split_shared { change.kind is not :growth }
  require small.sum(change => change.amount) == large.amount
  require every change in small {
    change.kind == large.kind and every rehearsal in whole.rehearsals {
      (change.at >= rehearsal.at) == (large.at >= rehearsal.at)
    }
  }

  claim standing_of(policy, split, split_shared, direction, now)
    == standing_of(policy, whole, whole_shared, direction, now)

  prove every rehearsal in whole.rehearsals {
    amount_since(split.changes, :growth, rehearsal.at)
      == amount_since(whole.changes, :growth, rehearsal.at)
  } by {
    growth_in_any_order(whole.changes + whole_shared, others + [large], rehearsal.at)
    growth_in_any_order(split.changes + split_shared, others + small, rehearsal.at)
    all_of_one_kind(small, large, :growth, rehearsal.at)

    // All of the growth is the feature's own.
    prove amount_since(whole_shared, :growth, rehearsal.at) == 0
    prove amount_since(split_shared, :growth, rehearsal.at) == 0
  }

  same_volumes_decide_alike(policy, whole, split, direction)
  if deciding(policy, whole, direction) is some(Rehearsal { at, outcome: :passed(measured), .. }) {
    baseline = Baseline { at, records: measured.records }
    order_is_ignored(policy, baseline, whole.changes + whole_shared, others + [large])
    order_is_ignored(policy, baseline, split.changes + split_shared, others + small)
    pieces_drift_alike(policy, baseline, others, small, large)
  }
}
