// The route that reports on a contract's exit.
import json { Json, RawJson }
import server/http { Request, SignedIn }
import server/verbs { Verbs }
import ./access
import ./assessment { assess, AssessedFeature, Fit }
import ./evidence { Direction, Evidence, Standing }
import ./history { history_of }
import ./policy { Policy }
import ./state { database }

pub fn add_routes(edit router: http.Router<Text>) {
  router.read("GET /contracts/:contract/report", show_report)
}

data Report is Json {
  as_of: Moment,
  is_proven: Bool,
  fit: Fit,
  exit_seconds: RawJson,
  notice_seconds: Int,
  is_full: Bool,
  policy: Policy,
  steps: List<Step>,
}

type Reason = never_rehearsed | failed | too_old | drifted

data Step {
  feature: Text,
  name: Text,
  direction: Direction,
  records: Int,
  needs_repeating: Bool,
  reasons: List<Reason>,
  failed_at: Moment?,
  evidence: EvidenceView?,
}

Step is Json { writes_null = true }

data EvidenceView {
  rehearsed_at: Moment,
  expires_at: Moment,
  drift: RawJson,
  measured_records: Int,
  measured_seconds: Int,
  scaled_seconds: RawJson,
}

// The library would put an i128 in quotes, though nearly all of ours are small.
fn number(value: i128) -> RawJson {
  RawJson.read_json("{value}") else panic("an integer is JSON")
}

fn reasons_to_repeat(standing: Standing) -> List<Reason> {
  claim result.is_empty() == standing.is_current()

  match standing {
    :never_rehearsed => [:never_rehearsed]
    :failed(_) => [:failed]
    :passed(evidence) => {
      var reasons = List<Reason>()
      if evidence.is_too_old { reasons.push(:too_old) }
      if evidence.has_drifted { reasons.push(:drifted) }
      reasons
    }
  }
}

fn view_of(evidence: Evidence) -> EvidenceView {
  EvidenceView {
    rehearsed_at: evidence.rehearsed_at,
    expires_at: evidence.expires_at,
    drift: number(evidence.drift),
    measured_records: evidence.measured.records,
    measured_seconds: evidence.measured.seconds,
    scaled_seconds: number(evidence.scaled_seconds),
  }
}

fn step_of(feature: AssessedFeature, direction: Direction) -> Step {
  standing = match direction {
    :export => feature.export
    :import => feature.import
  }

  Step {
    feature: feature.id,
    name: feature.name,
    direction,
    records: feature.records,
    needs_repeating: not standing.is_current(),
    reasons: reasons_to_repeat(standing),
    failed_at: if standing is :failed(at) { some(at) } else { none },
    evidence: if standing is :passed(evidence) { some(view_of(evidence)) } else { none },
  }
}

fn show_report(caller: SignedIn<Text>, request: Request, contract: Str) -> Report {
  now = Clock.now()
  database.read(request, state => {
    viewer = access.contract_viewer(state, caller, contract)
    past = history_of(state, viewer, contract)
    verdict = assess(state.policy, past, now)
    Report {
      as_of: now,
      is_proven: verdict.is_proven,
      fit: verdict.fit,
      exit_seconds: number(verdict.exit_seconds),
      notice_seconds: verdict.notice_seconds,
      is_full: past.is_full,
      policy: state.policy,
      steps: verdict.features.flat_map(
        feature => Direction.all.map(direction => step_of(feature, direction))
      ),
    }
  })
}
