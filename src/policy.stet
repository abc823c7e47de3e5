// The oversight office's policy, which says how fast evidence goes stale.
import json { Json }

pub type Days = Int where 1 <= it <= 36_500
pub type Points = Int where 0 <= it <= 1_000_000
pub type Percent = Int where 0 <= it <= 100

// Evidence is current up to and including both limits.
pub data Policy is Json {
  max_age_days: Days,
  max_drift: Points,
  points_per_growth_percent: Points,
  points_per_new_feature: Points,
  points_per_upgrade_unit: Points,
  min_sample_percent: Percent = 10,
}

// This applies until the office sets its own.
pub const initial_policy = Policy {
  max_age_days: 365,
  max_drift: 100,
  points_per_growth_percent: 2,
  points_per_new_feature: 25,
  points_per_upgrade_unit: 10,
}
