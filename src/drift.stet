// Drift: how far a system has moved since a rehearsal, in the policy's points.
//
// The changes of each kind are added up first, and the total is rounded once. Scoring each change
// by itself would round or compound many times, and small changes would no longer add up.
import ./policy { Policy }

pub const max_records = 1_000_000_000_000

pub type Amount = Int where -max_records <= it <= max_records
pub type MovedRecords = Int where 1 <= it <= max_records
pub type Kind = growth | new_feature | upgrade

// `amount` is a number of records, a number of features or an upgrade's size. Negative growth is a
// deletion.
pub data Change { at: Moment, kind: Kind, amount: Amount } where kind is :growth or amount > 0

// What drift is measured from: when a rehearsal began, and how many records it moved.
pub data Baseline { at: Moment, records: MovedRecords }

// A change at the very moment of the rehearsal may not have been part of it, so it counts.
pub spec fn amount_since(changes: [Change], kind: Kind, since: Moment) -> Int {
  changes.sum(change => if change.kind == kind and change.at >= since { change.amount } else { 0 })
}

// Drift is a fraction. This is its numerator, and its denominator is `baseline.records`.
pub spec fn exact_drift(policy: Policy, baseline: Baseline, changes: [Change]) -> Int {
  growth = max(amount_since(changes, :growth, baseline.at), 0)
  new_features = amount_since(changes, :new_feature, baseline.at)
  upgrades = amount_since(changes, :upgrade, baseline.at)

  100 * growth * policy.points_per_growth_percent
    + new_features * policy.points_per_new_feature * baseline.records
    + upgrades * policy.points_per_upgrade_unit * baseline.records
}

fn total_since(own: [Change], shared: [Change], kind: Kind, since: Moment) -> i128 {
  claim result == amount_since(own + shared, kind, since)

  var total: i128 = 0
  for change in own {
    if change.kind == kind and change.at >= since { total += change.amount }
  }

  for change in shared {
    if change.kind == kind and change.at >= since { total += change.amount }
  }

  total
}

// Returns the drift from a feature's `own` changes and those `shared` by its whole contract. It's
// rounded up, so it's over a limit just when the exact drift is.
pub fn drift_since(policy: Policy, baseline: Baseline, own: [Change], shared: [Change]) -> i128 {
  claim result == exact_drift(policy, baseline, own + shared).ceil_div(baseline.records)

  growth = max(total_since(own, shared, :growth, baseline.at), 0)
  new_features = total_since(own, shared, :new_feature, baseline.at)
  upgrades = total_since(own, shared, :upgrade, baseline.at)

  divide_up(100 * growth * policy.points_per_growth_percent, baseline.records)
    + new_features * policy.points_per_new_feature
    + upgrades * policy.points_per_upgrade_unit
}

pub fn divide_up(amount: i128, divisor: MovedRecords) -> i128 {
  require amount >= 0
  claim (result - 1) * divisor < amount <= result * divisor

  (amount + divisor - 1) / divisor
}

// Many small changes since a rehearsal give exactly the same drift as one equal large change,
// whatever else has changed. `pieces_give_the_same_standing` in evidence.stet doesn't cover this:
// it's only about the pass that decides a step, and pieces that no other rehearsal falls among.
pub proof fn small_changes_add_up(
  policy: Policy,
  baseline: Baseline,
  others: [Change],
  small: [Change],
  large: Change,
) {
  require large.at >= baseline.at
  require every change in small { change.kind == large.kind and change.at >= baseline.at }
  require small.sum(change => change.amount) == large.amount
  claim drift_since(policy, baseline, others, small)
    == drift_since(policy, baseline, others, [large])
  claim drift_since(policy, baseline, small, others)
    == drift_since(policy, baseline, [large], others)

  pieces_drift_alike(policy, baseline, others, small, large)
}

// The same of the exact drift, and also for changes that all came before the rehearsal.
pub proof fn pieces_drift_alike(
  policy: Policy,
  baseline: Baseline,
  others: [Change],
  small: [Change],
  large: Change,
) {
  require every change in small {
    change.kind == large.kind and (change.at >= baseline.at) == (large.at >= baseline.at)
  }

  require small.sum(change => change.amount) == large.amount
  claim exact_drift(policy, baseline, others + small)
    == exact_drift(policy, baseline, others + [large])
  claim exact_drift(policy, baseline, small + others)
    == exact_drift(policy, baseline, [large] + others)

  all_of_one_kind(small, large, :growth, baseline.at)
  all_of_one_kind(small, large, :new_feature, baseline.at)
  all_of_one_kind(small, large, :upgrade, baseline.at)
}

pub proof fn all_of_one_kind(small: [Change], large: Change, kind: Kind, since: Moment) {
  require every change in small {
    change.kind == large.kind and (change.at >= since) == (large.at >= since)
  }

  claim amount_since(small, kind, since)
    == if kind == large.kind and large.at >= since { small.sum(change => change.amount) } else { 0 }
}

pub proof fn growth_in_any_order(a: [Change], b: [Change], at: Moment) {
  require is_permutation(a, b)
  claim amount_since(a, :growth, at) == amount_since(b, :growth, at)
}

// It doesn't matter in which order changes were logged.
pub proof fn order_is_ignored(policy: Policy, baseline: Baseline, a: [Change], b: [Change]) {
  require is_permutation(a, b)
  claim exact_drift(policy, baseline, a) == exact_drift(policy, baseline, b)
}

// Nobody can lower their drift by logging a change, unless it's a deletion.
pub proof fn only_deletion_lowers_drift(
  policy: Policy,
  baseline: Baseline,
  changes: [Change],
  next: Change,
) {
  require next.amount >= 0
  claim exact_drift(policy, baseline, changes + [next]) >= exact_drift(policy, baseline, changes)
}
