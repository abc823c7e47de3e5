// The route that reports on a contract's exit.
import json { Json, RawJson }
import server/http { Request, SignedIn }
import server/verbs { Verbs }
import ./access { Viewer }
import ./assessment { assess, AssessedFeature, Fit }
import ./evidence { Direction, Evidence, failed_steps, FeatureHistory, Standing, stands_failed }
import ./history { history_of }
import ./policy { Policy }
import ./state { database, State }

pub fn add_routes(edit router: http.Router<Text>) {
  router.read("GET /contracts/:contract/report", show_report)
}

data Report is Json {
  as_of: Moment,
  is_proven: Bool,
  fit: Fit,
  exit_seconds: RawJson,
  notice_seconds: Int,
  is_full: Bool,
  disputed_entries: Int,
  withdrawn_entries: Int,
  policy: Policy,
  steps: List<Step>,
  retired: List<RetiredView>,
}

type Reason = never_rehearsed | failed | too_old | drifted | small_sample

data Step {
  feature: Text,
  name: Text,
  direction: Direction,
  records: Int,
  needs_repeating: Bool,
  reasons: List<Reason>,
  failed_at: Moment?,
  evidence: EvidenceView?,
}

Step is Json { writes_null = true }

data EvidenceView {
  rehearsed_at: Moment,
  expires_at: Moment,
  drift: RawJson,
  measured_records: Int,
  measured_seconds: Int,
  scaled_seconds: RawJson,
}

data RetiredView {
  feature: Text,
  name: Text,
  records: Int,
  retired_at: Moment,
  note: Text,
  failed_steps: List<Direction>,
}

// The library would put an i128 in quotes, though nearly all of ours are small.
fn number(value: i128) -> RawJson {
  RawJson.read_json("{value}") else panic("an integer is JSON")
}

fn reasons_to_repeat(standing: Standing, is_latest_small: Bool) -> List<Reason> {
  claim result.is_empty() == standing.is_current()

  var reasons = List<Reason>()
  match standing {
    :undecided => if not is_latest_small { reasons.push(:never_rehearsed) }
    :failed(_) => reasons.push(:failed)
    :passed(evidence) => {
      if evidence.is_too_old { reasons.push(:too_old) }
      if evidence.has_drifted { reasons.push(:drifted) }
    }
  }

  if is_latest_small and not standing.is_current() { reasons.push(:small_sample) }
  reasons
}

fn view_of(evidence: Evidence) -> EvidenceView {
  EvidenceView {
    rehearsed_at: evidence.rehearsed_at,
    expires_at: evidence.expires_at,
    drift: number(evidence.drift),
    measured_records: evidence.measured.records,
    measured_seconds: evidence.measured.seconds,
    scaled_seconds: number(evidence.scaled_seconds),
  }
}

// Says that the step shows this standing, and no other.
spec fn shows(step: Step, standing: Standing, is_latest_small: Bool) -> Bool {
  step.needs_repeating == not standing.is_current() and match standing {
    :undecided => step.reasons
        == (if is_latest_small { [:small_sample] } else { [:never_rehearsed] })
      and step.failed_at is none
      and step.evidence is none
    :failed(at) => step.reasons
        == (if is_latest_small { [:failed, :small_sample] } else { [:failed] })
      and step.failed_at == at
      and step.evidence is none
    :passed(evidence) => step.failed_at is none
      and (every i, reason in step.reasons {
        reason is :too_old | :drifted or (reason is :small_sample and i == step.reasons.size - 1)
      })
      and step.reasons.has(:small_sample) == (is_latest_small and step.needs_repeating)
      and step.reasons.has(:too_old) == evidence.is_too_old
      and step.reasons.has(:drifted) == evidence.has_drifted
      and step.evidence is some(view)
      and (view.rehearsed_at, view.expires_at) == (evidence.rehearsed_at, evidence.expires_at)
      and view.measured_records == evidence.measured.records
      and view.measured_seconds == evidence.measured.seconds
      and identical(view.drift, number(evidence.drift))
      and identical(view.scaled_seconds, number(evidence.scaled_seconds))
  }
}

spec fn is_step_of(step: Step, feature: AssessedFeature, direction: Direction) -> Bool {
  (step.feature, step.name, step.direction) == (feature.id, feature.name, direction)
    and step.records == feature.records
    and shows(
      step,
      if direction is :export { feature.export } else { feature.import },
      feature.small_samples.has(direction),
    )
}

fn step_of(feature: AssessedFeature, direction: Direction) -> Step {
  claim is_step_of(result, feature, direction)

  standing = match direction {
    :export => feature.export
    :import => feature.import
  }

  Step {
    feature: feature.id,
    name: feature.name,
    direction,
    records: feature.records,
    needs_repeating: not standing.is_current(),
    reasons: reasons_to_repeat(standing, feature.small_samples.has(direction)),
    failed_at: if standing is :failed(at) { some(at) } else { none },
    evidence: if standing is :passed(evidence) { some(view_of(evidence)) } else { none },
  }
}

fn steps_of(features: [AssessedFeature]) -> List<Step> {
  claim result.size == 2 * features.size
  claim every i, feature in features {
    is_step_of(result[2 * i], feature, :export) and is_step_of(result[2 * i + 1], feature, :import)
  }

  var steps = List<Step>()
  for feature in features {
    steps.push(step_of(feature, :export))
    steps.push(step_of(feature, :import))
  }

  steps
}

spec fn shows_retired(view: RetiredView, policy: Policy, feature: FeatureHistory) -> Bool {
  (view.feature, view.name) == (feature.id, feature.name)
    and view.records == feature.records
    and feature.retired is some(retired)
    and (view.retired_at, view.note) == (retired.at, retired.note)
    and every direction: Direction {
      view.failed_steps.has(direction) == stands_failed(policy, feature, direction)
    }
}

fn retired_view(policy: Policy, feature: FeatureHistory) -> RetiredView {
  claim shows_retired(result, policy, feature)

  retired = feature.retired else panic("the feature has been retired")
  RetiredView {
    feature: feature.id,
    name: feature.name,
    records: feature.records,
    retired_at: retired.at,
    note: retired.note,
    failed_steps: failed_steps(policy, feature),
  }
}

fn report_on(state: State, viewer: Viewer, contract: Str, now: Moment) -> Report {
  // The report is the assessment of the contract's history, under the stored policy.
  claim if history_of(state, viewer, contract) returns past
      and assess(state.policy, past, now) returns verdict {
    succeeds
      and (result.as_of, result.policy, result.is_full) == (now, state.policy, past.is_full)
      and (result.is_proven, result.fit) == (verdict.is_proven, verdict.fit)
      and identical(result.exit_seconds, number(verdict.exit_seconds))
      and result.notice_seconds == verdict.notice_seconds
      and result.retired.size == past.retired.size
      and (every i, feature in past.retired {
        shows_retired(result.retired[i], state.policy, feature)
      })
      and result.steps.size == 2 * verdict.features.size
      and every i, feature in verdict.features {
        is_step_of(result.steps[2 * i], feature, :export)
          and is_step_of(result.steps[2 * i + 1], feature, :import)
      }
  }

  past = history_of(state, viewer, contract)
  verdict = assess(state.policy, past, now)
  Report {
    as_of: now,
    is_proven: verdict.is_proven,
    fit: verdict.fit,
    exit_seconds: number(verdict.exit_seconds),
    notice_seconds: verdict.notice_seconds,
    is_full: past.is_full,
    disputed_entries: state.entries_with(contract, :disputed),
    withdrawn_entries: state.entries_with(contract, :withdrawn),
    policy: state.policy,
    steps: steps_of(verdict.features),
    retired: past.retired.map(feature => retired_view(state.policy, feature)),
  }
}

fn show_report(caller: SignedIn<Text>, request: Request, contract: Str) -> Report {
  now = Clock.now()
  database.read(request, state => {
    report_on(state, access.contract_viewer(state, caller, contract), contract, now)
  })
}
