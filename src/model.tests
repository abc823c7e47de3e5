// Compares the server's reports with a slow model, which calls none of the server's code. Entries
// arrive in any order, on so few days that many of them tie.
import json
import server/scenarios { Reply, TestClient, kill, start }
import ./scene {
  dated, failure, growth, new_contract, new_feature, new_team, pass, start_of, upgrade, with_server,
}

type Slot = Int where 0 <= it <= 2
type Day = Int where -5 <= it <= 0
type Small = Int where 1 <= it <= 12
type Delta = Int where -12 <= it <= 12
type Way = export | import
type Days = Int where 1 <= it <= 6
type Weight = Int where 0 <= it <= 30
type Limit = Int where 0 <= it <= 120
type Share = Int where 0 <= it <= 100

data ModelPolicy is json.Json {
  max_age_days: Days,
  max_drift: Limit,
  points_per_growth_percent: Weight,
  points_per_new_feature: Weight,
  points_per_upgrade_unit: Weight,
  min_sample_percent: Share,
}

type Action =
  | adopt(Small, Day)
  | retire(Slot, Day)
  | grow(Slot, Delta, Day)
  | upgrade(Small, Day)
  | pass(Slot, Way, Small, Small, Day)  // records, and then hours
  | pass_both(Slot, Small, Small, Day)
  | fail_step(Slot, Way, Day)
  | set_notice(Days)
  | set_policy(ModelPolicy)
  | crash

type Actions = List<Action> where it.size <= 20

// This accepts evidence from day -4 on, with up to 60 points, on half of the records.
const first_policy = ModelPolicy {
  max_age_days: 5,
  max_drift: 60,
  points_per_growth_percent: 1,
  points_per_new_feature: 20,
  points_per_upgrade_unit: 7,
  min_sample_percent: 50,
}

data ModelFeature {
  path: Text,
  name: Text,
  since: Int,
  adopted_with: Int,
  records: Int,
  retired_on: Int? = none,
}

data ModelRun { slot: Int, way: Way, day: Int, passed: Bool, records: Int = 0, hours: Int = 0 }

data Model {
  policy: ModelPolicy = first_policy,
  notice_days: Int = 1,
  features: List<ModelFeature> = [],
  runs: List<ModelRun> = [],
  growth: List<(Int, Int, Int)> = [],  // slot, day and records
  upgrades: List<(Int, Int)> = [],     // day and size
}

fn Model.accepts(self, slot: Int, day: Int) -> Bool {
  @features.get(slot) is some(feature) and feature.retired_on is none and day > feature.since
}

fn Model.can_retire(self, slot: Int, day: Int) -> Bool {
  @accepts(slot, day)
    and @runs.all(run => run.slot != slot or run.day <= day)
    and @growth.all(((of, grown_on, _)) => of != slot or grown_on <= day)
}

data ModelEvidence is json.Json {
  rehearsed_at: Moment,
  expires_at: Moment,
  drift: Int,
  measured_records: Int,
  measured_seconds: Int,
  scaled_seconds: Int,
}

// What the report should say of a step.
data Verdict { reasons: List<Text>, failed_at: Moment? = none, evidence: ModelEvidence? = none }

fn Model.is_too_small(self, run: ModelRun) -> Bool {
  grown =
    @growth.sum(((of, day, records)) => if of == run.slot and day < run.day { records } else { 0 })
  volume = @features[run.slot].adopted_with + grown
  run.passed and 100 * run.records < @policy.min_sample_percent * volume
}

fn Model.judge(self, slot: Int, way: Way) -> Verdict {
  var runs = List<ModelRun>()
  for run in @runs {
    if run.slot != slot or run.way != way { continue }
    if run.passed {
      runs.retain(earlier => not earlier.passed or earlier.day != run.day)
    }

    runs.push(run)
  }

  runs.sort_by(run => (run.day, not run.passed))
  latest = runs.last() else return Verdict { reasons: ["never_rehearsed"] }
  last = runs.last_where(run => not @is_too_small(run))
    else return Verdict { reasons: ["small_sample"] }

  var verdict = @judge_by(last)
  if @is_too_small(latest) and not verdict.reasons.is_empty() {
    verdict.reasons.push("small_sample")
  }

  verdict
}

fn Model.judge_by(self, last: ModelRun) -> Verdict {
  slot = last.slot
  if not last.passed {
    return Verdict { reasons: ["failed"], failed_at: start_of(last.day) }
  }

  grown =
    @growth.sum(((of, day, records)) => if of == slot and day >= last.day { records } else { 0 })
  adopted = @features.count(feature => feature.since >= last.day)
  upgraded = @upgrades.sum(((day, size)) => if day >= last.day { size } else { 0 })
  drift = (@policy.points_per_growth_percent * 100 * max(grown, 0)).ceil_div(last.records)
    + @policy.points_per_new_feature * adopted
    + @policy.points_per_upgrade_unit * upgraded

  expiry_day = last.day + @policy.max_age_days
  var reasons = List<Text>()
  if expiry_day <= 0 { reasons.push("too_old") }  // Day 0 has already begun.
  if drift > @policy.max_drift { reasons.push("drifted") }

  evidence = ModelEvidence {
    rehearsed_at: start_of(last.day),
    expires_at: start_of(expiry_day),
    drift,
    measured_records: last.records,
    measured_seconds: last.hours * 3_600,
    scaled_seconds: (last.hours * 3_600 * @features[slot].records).ceil_div(last.records),
  }

  Verdict { reasons, evidence }
}

data ModelRetired is json.Json {
  feature: Text,
  name: Text,
  records: Int,
  retired_at: Moment,
  note: Text,
  failed_steps: List<Text>,
}

fn Model.retired(self) -> List<ModelRetired> {
  var retired = List<ModelRetired>()
  for slot, feature in @features {
    day = feature.retired_on else continue
    failed = Way.all.filter(way => @judge(slot, way).reasons.has("failed"))
    retired.push(ModelRetired {
      feature: feature.path.cut_last('/').1 else panic("a path has slashes"),
      name: feature.name,
      records: feature.records,
      retired_at: start_of(day),
      note: "no more {feature.name}",
      failed_steps: failed.map(way => "{way.name}"),
    })
  }

  retired
}

fn Model.compare(self, report: Reply) {
  expect report.json_at("retired") == json.encode(@retired())

  var steps = 0, total = 0, all_current = true, all_measured = true
  for slot, feature in @features {
    if feature.retired_on is not none { continue }
    for way in Way.all {
      Verdict { reasons, failed_at, evidence } = @judge(slot, way)
      step = "steps.{steps}"
      expect feature.path.ends_with("/{report.text_at("{step}.feature")}")
      expect report.text_at("{step}.name") == feature.name
      expect report.int_at("{step}.records") == feature.records
      expect report.text_at("{step}.direction") == way.name
      expect report.json_at("{step}.reasons") == json.encode(reasons)
      expect report.json_at("{step}.needs_repeating") == "{not reasons.is_empty()}"
      expect report.json_at("{step}.failed_at") == json.encode(failed_at)
      expect report.json_at("{step}.evidence") == json.encode(evidence)
      all_current = all_current and reasons.is_empty()
      if evidence is some(known) { total += known.scaled_seconds } else { all_measured = false }
      steps += 1
    }
  }

  notice_seconds = @notice_days * 86_400
  fit = if total > notice_seconds {
    "too_slow"
  } else if steps > 0 and all_measured {
    "fits"
  } else {
    "unknown"
  }

  expect report.int_at("steps.size") == steps and report.int_at("exit_seconds") == total
  expect report.int_at("notice_seconds") == notice_seconds and report.text_at("fit") == fit
  expect report.json_at("policy") == json.encode(@policy) and report.json_at("is_full") == "false"
  expect report.json_at("is_proven") == "{steps > 0 and all_current}"
}

// Logs a rehearsal with both the server and the model.
fn Model.rehearse(edit self, member: TestClient, run: ModelRun) {
  feature = @features.get(run.slot) else return
  body = if run.passed {
    pass(run.day, run.way.name, run.records, run.hours * 3_600)
  } else {
    failure(run.day, run.way.name)
  }

  has_ended = 24 * run.day + run.hours <= 9  // It's just after 09:00 on day 0.
  is_valid = @accepts(run.slot, run.day) and has_ended
  expect (member.post("{feature.path}/rehearsals", body).status() == 201) == is_valid
  if is_valid { @runs.push(run) }
}

fn run_on_both(actions: [Action]) {
  with_server(() => {
    team = new_team("ann")
    expect team.office.put("/policy", json.encode(first_policy)).status() == 200
    contract = new_contract(team, notice_days: 1)
    first = ModelFeature {
      path: new_feature(team, contract, "first", 10, day: -9),
      name: "first",
      since: -9,
      adopted_with: 10,
      records: 10,
    }

    var model = Model { features: [first] }
    for i, action in actions {
      match action {
        :adopt(records, since) => {
          name = "feature {i}"
          path = new_feature(team, contract, name, records, since)
          model.features.push(ModelFeature { path, name, since, adopted_with: records, records })
        }
        :retire(slot, day) => if slot < model.features.size {
          is_valid = model.can_retire(slot, day)
          body = dated(day).put("note", "no more {model.features[slot].name}").finish()
          reply = team.member.post("{model.features[slot].path}/retirement", body)
          expect (reply.status() == 201) == is_valid
          if is_valid { model.features[slot].retired_on = day }
        }
        :grow(slot, records, day) => if slot < model.features.size {
          is_valid = model.accepts(slot, day) and model.features[slot].records + records >= 0
          reply = team.member.post("{model.features[slot].path}/growth", growth(day, records))
          expect (reply.status() == 201) == is_valid
          if is_valid {
            model.growth.push((slot, day, records))
            model.features[slot].records += records
          }
        }
        :upgrade(size, day) => {
          expect team.member.post("{contract}/upgrades", upgrade(day, size)).status() == 201
          model.upgrades.push((day, size))
        }
        :pass(slot, way, records, hours, day) =>
          model.rehearse(team.member, ModelRun { slot, way, day, passed: true, records, hours })
        :pass_both(slot, records, hours, day) => for way in Way.all {
          model.rehearse(team.member, ModelRun { slot, way, day, passed: true, records, hours })
        }
        :fail_step(slot, way, day) =>
          model.rehearse(team.member, ModelRun { slot, way, day, passed: false })
        :set_notice(days) => {
          body = json.object().put("notice_days", days).finish()
          expect team.member.post("{contract}/notice", body).status() == 201
          model.notice_days = days
        }
        :set_policy(policy) => {
          expect team.office.put("/policy", json.encode(policy)).status() == 200
          model.policy = policy
        }
        :crash => {
          kill()
          start([])
        }
      }

      model.compare(team.office.get("{contract}/report"))
    }
  })
}

test "reports agree with a plain model" (actions: Actions) with scenarios { run_on_both(actions) }

// Generated actions seldom do this.
test "a correction counts, and still does after a restart" with scenarios {
  run_on_both([
    :pass_both(0, 10, 2, -3),
    :grow(0, 5, -3),
    :pass(0, :export, 5, 7, -3),
    :crash,
    :pass(0, :export, 12, 1, -3),
    :fail_step(0, :import, -3),
    :pass(0, :import, 10, 2, -3),
    :crash,
  ])
}

test "retired features are listed as they were registered, each with what stood failed"
    with scenarios {
  run_on_both([
    :adopt(5, -5),
    :adopt(7, -5),
    :fail_step(2, :import, -3),
    :fail_step(2, :export, -3),
    :retire(2, -4),
    :retire(2, -3),
    :grow(1, 4, -2),
    :retire(1, -3),
    :retire(1, -2),
    :fail_step(0, :export, -4),
    :fail_step(0, :import, -4),
    :pass(0, :export, 10, 1, -1),
    :crash,
    :retire(0, -2),
    :retire(0, -1),
  ])
}

test "a small sample is judged by the volume on its day, whatever is logged later" with scenarios {
  run_on_both([
    :pass_both(0, 10, 1, -5),
    :pass_both(0, 5, 2, -3),
    :grow(0, 1, -3),
    :grow(0, 1, -4),
    :fail_step(0, :import, -3),
    :pass(0, :import, 1, 1, -2),
    :grow(0, -12, -4),
    :grow(0, 12, -4),
    :pass(0, :export, 12, 1, -3),
    :pass(0, :export, 1, 1, -3),
    :retire(0, 0),
  ])
}
