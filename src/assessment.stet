// The verdict on a whole contract: whether its exit is proven, and would fit the notice period.
import ./drift { Change }
import ./evidence {
  Direction, FeatureHistory, Records, Standing, has_current_evidence, is_standing_right,
  small_samples, standing_of,
}
import ./policy { Days, Policy }

const seconds_per_day = 86_400

// `features` are those in use, and `changes` are those that concern all of them. The `retired` ones
// have no part in the verdict. `is_full` says that the contract has reached a quota, so a failure
// or a change may have been refused.
pub data History {
  notice_days: Days,
  features: List<FeatureHistory> = [],
  retired: List<FeatureHistory> = [],
  changes: List<Change> = [],
  is_full: Bool = false,
}

pub data AssessedFeature {
  id: Text,
  name: Text,
  records: Records,
  export: Standing,
  import: Standing,
  small_samples: List<Direction>,
}

pub type Fit = fits | too_slow | unknown

// `exit_seconds` is the time that all steps take, one after another. A step whose evidence is stale
// is still in it. One that has no measurement isn't, and the total is then only a lower bound.
pub data Assessment {
  is_proven: Bool,
  fit: Fit,
  exit_seconds: i128,
  notice_seconds: Int,
  features: List<AssessedFeature>,
}

fn assess_feature(
  policy: Policy,
  feature: FeatureHistory,
  shared: [Change],
  now: Moment,
) -> AssessedFeature {
  AssessedFeature {
    id: feature.id,
    name: feature.name,
    records: feature.records,
    export: standing_of(policy, feature, shared, :export, now),
    import: standing_of(policy, feature, shared, :import, now),
    small_samples: small_samples(policy, feature),
  }
}

fn AssessedFeature.is_current(self) -> Bool { @export.is_current() and @import.is_current() }

fn AssessedFeature.is_measured(self) -> Bool { @export is :passed(_) and @import is :passed(_) }

pub spec fn known_seconds(standing: Standing) -> Int {
  if standing is :passed(evidence) { evidence.scaled_seconds } else { 0 }
}

fn total_seconds(features: [AssessedFeature]) -> i128 {
  claim result
    == features.sum(feature => known_seconds(feature.export) + known_seconds(feature.import))

  var total: i128 = 0
  for feature in features {
    if feature.export is :passed(evidence) { total += evidence.scaled_seconds }
    if feature.import is :passed(evidence) { total += evidence.scaled_seconds }
  }

  total
}

pub fn assess(policy: Policy, history: History, now: Moment) -> Assessment {
  // No feature is left out.
  claim result.features.size == history.features.size
  claim every i, feature in history.features {
    result.features[i].id == feature.id
      and result.features[i].name == feature.name
      and result.features[i].records == feature.records
      and result.features[i].export == standing_of(policy, feature, history.changes, :export, now)
      and result.features[i].import == standing_of(policy, feature, history.changes, :import, now)
      and result.features[i].small_samples == small_samples(policy, feature)
  }

  claim every i, feature in history.features {
    is_standing_right(result.features[i].export, policy, feature, history.changes, :export, now)
      and is_standing_right(
        result.features[i].import,
        policy,
        feature,
        history.changes,
        :import,
        now,
      )
  }

  // An exit is proven only when every feature has current evidence for both steps.
  claim if result.is_proven {
    every feature in history.features {
      has_current_evidence(policy, feature, history.changes, :export, now)
        and has_current_evidence(policy, feature, history.changes, :import, now)
    }
  }

  // Nothing else stands in its way, except a history that's empty or may have gaps.
  spec is_usable = history.features.size > 0 and not history.is_full
  claim result.is_proven
    == (is_usable and every feature in result.features {
      feature.export.is_current() and feature.import.is_current()
    })

  // Leaving fits just when every step has been measured, and they all fit together.
  spec needed =
    result.features.sum(feature => known_seconds(feature.export) + known_seconds(feature.import))
  claim result.exit_seconds == needed
  claim result.notice_seconds == history.notice_days * 24 * 60 * 60
  claim (result.fit is :too_slow) == (needed > history.notice_days * 24 * 60 * 60)
  claim (result.fit is :fits)
    == (is_usable
      and needed <= history.notice_days * 24 * 60 * 60
      and every feature in result.features {
        feature.export is :passed(_) and feature.import is :passed(_)
      })

  features = history.features.map(feature => assess_feature(policy, feature, history.changes, now))
  can_be_judged = not features.is_empty() and not history.is_full
  exit_seconds = total_seconds(features)
  notice_seconds = history.notice_days * seconds_per_day
  fit: Fit = if exit_seconds > notice_seconds {
    :too_slow
  } else if can_be_judged and features.all(feature => feature.is_measured()) {
    :fits
  } else {
    :unknown
  }

  is_proven = can_be_judged and features.all(feature => feature.is_current())
  Assessment { is_proven, fit, exit_seconds, notice_seconds, features }
}
