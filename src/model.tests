// Compares the server's reports with a slow model, which calls none of the server's code. Entries
// arrive in any order, on so few days that many of them tie. The model never undoes an entry. It
// starts again from the entries that remain.
import json
import server/scenarios { Reply, kill, start }
import ./scene {
  adopt, ask, dated, failure, growth, last_entry, new_contract, new_team, pass, rename, rule_on,
  start_of, Team, upgrade, with_server, withdraw,
}

type Slot = Int where 0 <= it <= 2
type Day = Int where -5 <= it <= 0
type Small = Int where 1 <= it <= 12
type Delta = Int where -12 <= it <= 12
type Way = export | import
type Label = first | second | third
type Days = Int where 1 <= it <= 6
type Weight = Int where 0 <= it <= 30
type Limit = Int where 0 <= it <= 120
type Share = Int where 0 <= it <= 100
type Back = Int where 0 <= it <= 5  // how far an entry is from the latest

data ModelPolicy is json.Json {
  max_age_days: Days,
  max_drift: Limit,
  points_per_growth_percent: Weight,
  points_per_new_feature: Weight,
  points_per_upgrade_unit: Weight,
  min_sample_percent: Share,
}

type Action =
  | adopt(Small, Day)
  | adopt_namesake(Small, Day)
  | rename(Slot, Label)
  | retire(Slot, Day)
  | grow(Slot, Delta, Day)
  | upgrade(Small, Day)
  | pass(Slot, Way, Small, Small, Day)  // records, and then hours
  | pass_both(Slot, Small, Small, Day)
  | fail_step(Slot, Way, Day)
  | set_notice(Days)
  | set_policy(ModelPolicy)
  | request(Back)
  | decide(Back, Bool)  // whether to approve
  | withdraw(Back)
  | crash

type Actions = List<Action> where it.size <= 20

// This accepts evidence from day -4 on, with up to 60 points, on half of the records.
const first_policy = ModelPolicy {
  max_age_days: 5,
  max_drift: 60,
  points_per_growth_percent: 1,
  points_per_new_feature: 20,
  points_per_upgrade_unit: 7,
  min_sample_percent: 50,
}

data ModelFeature {
  path: Text,
  name: Text,
  since: Int,
  adopted_with: Int,
  records: Int,
  retired_on: Int? = none,
  former_names: List<Text> = [],
  named_by: Int = 0,  // the place in the log of its adoption, or its latest rename
}

data ModelRun { slot: Int, way: Way, day: Int, passed: Bool, records: Int = 0, hours: Int = 0 }

// Each text is a feature's path. A run's slot is looked up again, since a withdrawal can move it.
type Fact =
  | adopted(ModelFeature)
  | renamed(Text, Text)   // the new name
  | retired(Text, Int)    // day
  | grew(Text, Int, Int)  // day and records
  | upgraded(Int, Int)    // day and size
  | ran(Text, ModelRun)

data ModelEntry { path: Text, fact: Fact, is_asked: Bool = false, is_gone: Bool = false }

data Model {
  policy: ModelPolicy = first_policy,
  notice_days: Int = 1,
  log: List<ModelEntry> = [],

  // `replay` works these out from the log.
  features: List<ModelFeature> = [],
  runs: List<ModelRun> = [],
  growth: List<(Int, Int, Int)> = [],  // slot, day and records
  upgrades: List<(Int, Int)> = [],     // day and size
}

// Returns none if an entry other than a rename is left without its feature, or a volume is
// negative.
fn Model.replay(self) -> Model? {
  var fresh = Model { policy: @policy, notice_days: @notice_days, log: @log }
  for position, entry in @log {
    if entry.is_gone { continue }
    match entry.fact {
      :adopted(feature) => fresh.features.push(ModelFeature { ..feature, named_by: position })
      :renamed(path, name) => if fresh.slot_of(path) is some(slot) {
        edit feature = fresh.features[slot]
        feature.former_names.push(replace(edit feature.name, name))
        feature.named_by = position
      }
      :retired(path, day) => {
        slot = try fresh.slot_of(path)
        fresh.features[slot].retired_on = day
      }
      :grew(path, day, records) => {
        slot = try fresh.slot_of(path)
        fresh.growth.push((slot, day, records))
        fresh.features[slot].records += records
      }
      :upgraded(day, size) => fresh.upgrades.push((day, size))
      :ran(path, run) => fresh.runs.push(ModelRun { ..run, slot: try fresh.slot_of(path) })
    }
  }

  if fresh.features.all(feature => feature.records >= 0) { fresh } else { none }
}

fn Model.slot_of(self, path: Str) -> Int? { @features.find_where(feature => feature.path == path) }

// Adds what the server has just logged.
fn Model.record(edit self, team: Team, contract: Str, take fact: Fact) {
  @log.push(ModelEntry { path: last_entry(team, contract), fact })
  self = @replay() else panic("the entry was valid")
}

// Says whether each feature but the last to take its name is retired.
fn Model.has_names_in_turn(self) -> Bool {
  for feature in @features {
    is_followed =
      @features.any(other => other.name == feature.name and other.named_by > feature.named_by)
    if is_followed and feature.retired_on is none { return false }
  }

  true
}

fn Model.accepts(self, slot: Int, day: Int) -> Bool {
  @features.get(slot) is some(feature) and feature.retired_on is none and day > feature.since
}

fn Model.can_retire(self, slot: Int, day: Int) -> Bool {
  @accepts(slot, day) and @is_quiet_after(slot, day)
}

fn ModelFeature.gave_up(self, name: Str) -> Bool { @name != name and @former_names.has(name) }

// Says whether a feature that was adopted on this day can take the name. Every rename here is dated
// after all adoptions, so a name that another feature gave up is never free.
fn Model.can_take(self, name: Str, day: Int, own_slot: Int? = none) -> Bool {
  for slot, feature in @features {
    if slot == own_slot { continue }
    if feature.gave_up(name) { return false }
    if feature.name == name and (feature.retired_on is none or not @is_quiet_after(slot, day)) {
      return false
    }
  }

  true
}

fn Model.can_bring_back(self, path: Str) -> Bool {
  feature = @features[@slot_of(path) else panic("a retired feature was adopted")]
  not @features.any(other => other.gave_up(feature.name))
}

fn Model.is_quiet_after(self, slot: Int, day: Int) -> Bool {
  @runs.all(run => run.slot != slot or run.day <= day)
    and @growth.all(((of, grown_on, _)) => of != slot or grown_on <= day)
}

data ModelEvidence is json.Json {
  rehearsed_at: Moment,
  expires_at: Moment,
  drift: Int,
  measured_records: Int,
  measured_seconds: Int,
  scaled_seconds: Int,
}

// What the report should say of a step.
data Verdict { reasons: List<Text>, failed_at: Moment? = none, evidence: ModelEvidence? = none }

fn Model.is_too_small(self, run: ModelRun) -> Bool {
  grown =
    @growth.sum(((of, day, records)) => if of == run.slot and day < run.day { records } else { 0 })
  volume = @features[run.slot].adopted_with + grown
  run.passed and 100 * run.records < @policy.min_sample_percent * volume
}

fn Model.judge(self, slot: Int, way: Way) -> Verdict {
  var runs = List<ModelRun>()
  for run in @runs {
    if run.slot != slot or run.way != way { continue }
    if run.passed {
      runs.retain(earlier => not earlier.passed or earlier.day != run.day)
    }

    runs.push(run)
  }

  runs.sort_by(run => (run.day, not run.passed))
  latest = runs.last() else return Verdict { reasons: ["never_rehearsed"] }
  last = runs.last_where(run => not @is_too_small(run))
    else return Verdict { reasons: ["small_sample"] }

  var verdict = @judge_by(last)
  if @is_too_small(latest) and not verdict.reasons.is_empty() {
    verdict.reasons.push("small_sample")
  }

  verdict
}

fn Model.judge_by(self, last: ModelRun) -> Verdict {
  slot = last.slot
  if not last.passed {
    return Verdict { reasons: ["failed"], failed_at: start_of(last.day) }
  }

  grown =
    @growth.sum(((of, day, records)) => if of == slot and day >= last.day { records } else { 0 })
  adopted = @features.count(feature => feature.since >= last.day)
  upgraded = @upgrades.sum(((day, size)) => if day >= last.day { size } else { 0 })
  drift = (@policy.points_per_growth_percent * 100 * max(grown, 0)).ceil_div(last.records)
    + @policy.points_per_new_feature * adopted
    + @policy.points_per_upgrade_unit * upgraded

  expiry_day = last.day + @policy.max_age_days
  var reasons = List<Text>()
  if expiry_day <= 0 { reasons.push("too_old") }  // Day 0 has already begun.
  if drift > @policy.max_drift { reasons.push("drifted") }

  evidence = ModelEvidence {
    rehearsed_at: start_of(last.day),
    expires_at: start_of(expiry_day),
    drift,
    measured_records: last.records,
    measured_seconds: last.hours * 3_600,
    scaled_seconds: (last.hours * 3_600 * @features[slot].records).ceil_div(last.records),
  }

  Verdict { reasons, evidence }
}

data ModelRetired is json.Json {
  feature: Text,
  name: Text,
  records: Int,
  retired_at: Moment,
  note: Text,
  failed_steps: List<Text>,
}

fn Model.retired(self) -> List<ModelRetired> {
  var retired = List<ModelRetired>()
  for slot, feature in @features {
    day = feature.retired_on else continue
    failed = Way.all.filter(way => @judge(slot, way).reasons.has("failed"))
    retired.push(ModelRetired {
      feature: feature.path.cut_last('/').1 else panic("a path has slashes"),
      name: feature.name,
      records: feature.records,
      retired_at: start_of(day),
      note: "no more {feature.name}",
      failed_steps: failed.map(way => "{way.name}"),
    })
  }

  retired
}

fn Model.compare(self, report: Reply) {
  expect report.json_at("retired") == json.encode(@retired())
  expect report.int_at("disputed_entries") == @log.count(entry => entry.is_asked)
  expect report.int_at("withdrawn_entries") == @log.count(entry => entry.is_gone)

  var steps = 0, total = 0, all_current = true, all_measured = true
  for slot, feature in @features {
    if feature.retired_on is not none { continue }
    for way in Way.all {
      Verdict { reasons, failed_at, evidence } = @judge(slot, way)
      step = "steps.{steps}"
      expect feature.path.ends_with("/{report.text_at("{step}.feature")}")
      expect report.text_at("{step}.name") == feature.name
      expect report.int_at("{step}.records") == feature.records
      expect report.text_at("{step}.direction") == way.name
      expect report.json_at("{step}.reasons") == json.encode(reasons)
      expect report.json_at("{step}.needs_repeating") == "{not reasons.is_empty()}"
      expect report.json_at("{step}.failed_at") == json.encode(failed_at)
      expect report.json_at("{step}.evidence") == json.encode(evidence)
      all_current = all_current and reasons.is_empty()
      if evidence is some(known) { total += known.scaled_seconds } else { all_measured = false }
      steps += 1
    }
  }

  notice_seconds = @notice_days * 86_400
  fit = if total > notice_seconds {
    "too_slow"
  } else if steps > 0 and all_measured {
    "fits"
  } else {
    "unknown"
  }

  expect report.int_at("steps.size") == steps and report.int_at("exit_seconds") == total
  expect report.int_at("notice_seconds") == notice_seconds and report.text_at("fit") == fit
  expect report.json_at("policy") == json.encode(@policy) and report.json_at("is_full") == "false"
  expect report.json_at("is_proven") == "{steps > 0 and all_current}"
}

// Logs a rehearsal with both the server and the model.
fn Model.rehearse(edit self, team: Team, contract: Str, run: ModelRun) {
  feature = @features.get(run.slot) else return
  body = if run.passed {
    pass(run.day, run.way.name, run.records, run.hours * 3_600)
  } else {
    failure(run.day, run.way.name)
  }

  has_ended = 24 * run.day + run.hours <= 9  // It's just after 09:00 on day 0.
  is_valid = @accepts(run.slot, run.day) and has_ended
  expect (team.member.post("{feature.path}/rehearsals", body).status() == 201) == is_valid
  if is_valid { @record(team, contract, :ran(feature.path, run)) }
}

fn Model.adopt(edit self, team: Team, contract: Str, name: Str, records: Int, since: Int) {
  reply = adopt(team, contract, name, since, records)
  is_valid = @can_take(name, since)
  expect (reply.status() == 201) == is_valid
  if not is_valid { return }

  path = "{contract}/features/{reply.text_at("id")}"
  feature = ModelFeature { path, name, since, adopted_with: records, records }
  @record(team, contract, :adopted(feature))
}

fn Model.rename(edit self, team: Team, contract: Str, slot: Int, name: Str) {
  feature = @features.get(slot) else return
  reply = rename(team.member, feature.path, name)
  is_free = feature.name == name or @can_take(name, feature.since, slot)
  if feature.retired_on is none and is_free {
    expect (reply.text_at("event.from_name"), reply.text_at("event.to_name"))
      == (feature.name, name)
    @record(team, contract, :renamed(feature.path, name))
  } else {
    expect reply.text_at("error") == if feature.retired_on is none { "taken" } else { "retired" }
  }
}

fn Model.position(self, back: Back) -> Int { @log.size - 1 - back % @log.size }

fn Model.request(edit self, team: Team, back: Back) {
  position = @position(back)
  edit entry = @log[position]
  is_valid = not entry.is_asked and not entry.is_gone and entry.fact is not :renamed(_, _)
  expect ask(team.member, entry.path).status() == if is_valid { 201 } else { 409 }
  if is_valid { entry.is_asked = true }
}

fn Model.decide(edit self, team: Team, back: Back, approves: Bool) {
  position = @position(back)
  entry = @log[position]
  reply = rule_on(team.office, entry.path, if approves { "approved" } else { "rejected" })
  var decided = copy self
  decided.log[position] = ModelEntry { ..entry, is_asked: false, is_gone: approves }
  is_blocked =
    approves and entry.fact is :retired(path, _) and not entry.is_gone and not @can_bring_back(path)
  if entry.is_asked
      and not is_blocked
      and decided.replay() is some(rest)
      and rest.has_names_in_turn() {
    expect reply.status() == 201
    self = rest
  } else {
    expect reply.status() == 409
  }
}

fn run_on_both(actions: [Action]) {
  with_server(() => {
    team = new_team("ann")
    expect team.office.put("/policy", json.encode(first_policy)).status() == 200
    contract = new_contract(team, notice_days: 1)
    var model = Model {}
    model.adopt(team, contract, "first", 10, -9)
    for i, action in actions {
      match action {
        :adopt(records, since) => model.adopt(team, contract, "feature {i}", records, since)
        :adopt_namesake(records, since) => model.adopt(team, contract, "first", records, since)
        :rename(slot, label) => model.rename(team, contract, slot, label.name)
        :retire(slot, day) => if slot < model.features.size {
          is_valid = model.can_retire(slot, day)
          body = dated(day).put("note", "no more {model.features[slot].name}").finish()
          reply = team.member.post("{model.features[slot].path}/retirement", body)
          expect (reply.status() == 201) == is_valid
          if is_valid {
            model.record(team, contract, :retired(model.features[slot].path, day))
          }
        }
        :grow(slot, records, day) => if slot < model.features.size {
          is_valid = model.accepts(slot, day) and model.features[slot].records + records >= 0
          reply = team.member.post("{model.features[slot].path}/growth", growth(day, records))
          expect (reply.status() == 201) == is_valid
          if is_valid {
            model.record(team, contract, :grew(model.features[slot].path, day, records))
          }
        }
        :upgrade(size, day) => {
          expect team.member.post("{contract}/upgrades", upgrade(day, size)).status() == 201
          model.record(team, contract, :upgraded(day, size))
        }
        :pass(slot, way, records, hours, day) =>
          model.rehearse(team, contract, ModelRun { slot, way, day, passed: true, records, hours })
        :pass_both(slot, records, hours, day) => for way in Way.all {
          model.rehearse(team, contract, ModelRun { slot, way, day, passed: true, records, hours })
        }
        :fail_step(slot, way, day) =>
          model.rehearse(team, contract, ModelRun { slot, way, day, passed: false })
        :set_notice(days) => {
          body = json.object().put("notice_days", days).finish()
          expect team.member.post("{contract}/notice", body).status() == 201
          model.notice_days = days
        }
        :set_policy(policy) => {
          expect team.office.put("/policy", json.encode(policy)).status() == 200
          model.policy = policy
        }
        :request(back) => model.request(team, back)
        :decide(back, approves) => model.decide(team, back, approves)
        :withdraw(back) => {
          model.request(team, back)
          model.decide(team, back, true)
        }
        :crash => {
          kill()
          start([])
        }
      }

      model.compare(team.office.get("{contract}/report"))
    }
  })
}

test "reports agree with a plain model" (actions: Actions) with scenarios { run_on_both(actions) }

// Generated actions seldom do this.
test "a correction counts, and still does after a restart" with scenarios {
  run_on_both([
    :pass_both(0, 10, 2, -3),
    :grow(0, 5, -3),
    :pass(0, :export, 5, 7, -3),
    :crash,
    :pass(0, :export, 12, 1, -3),
    :fail_step(0, :import, -3),
    :pass(0, :import, 10, 2, -3),
    :crash,
  ])
}

test "retired features are listed as they were registered, each with what stood failed"
    with scenarios {
  run_on_both([
    :adopt(5, -5),
    :adopt(7, -5),
    :fail_step(2, :import, -3),
    :fail_step(2, :export, -3),
    :retire(2, -4),
    :retire(2, -3),
    :grow(1, 4, -2),
    :retire(1, -3),
    :retire(1, -2),
    :fail_step(0, :export, -4),
    :fail_step(0, :import, -4),
    :pass(0, :export, 10, 1, -1),
    :crash,
    :retire(0, -2),
    :retire(0, -1),
  ])
}

test "a small sample is judged by the volume on its day, whatever is logged later" with scenarios {
  run_on_both([
    :pass_both(0, 10, 1, -5),
    :pass_both(0, 5, 2, -3),
    :grow(0, 1, -3),
    :grow(0, 1, -4),
    :fail_step(0, :import, -3),
    :pass(0, :import, 1, 1, -2),
    :grow(0, -12, -4),
    :grow(0, 12, -4),
    :pass(0, :export, 12, 1, -3),
    :pass(0, :export, 1, 1, -3),
    :retire(0, 0),
  ])
}

test "any two of a name's entries can be asked for, in either order" with scenarios {
  set_time_limit(120s)
  run_on_both([
    :pass_both(0, 10, 1, -5),
    :grow(0, 12, -4),
    :grow(0, -11, -4),
    :fail_step(0, :export, -3),
    :retire(0, -3),
    :adopt_namesake(5, -3),
    :retire(1, -2),
    :withdraw(each(0..=5)),
    :withdraw(each(0..=5)),
    :adopt_namesake(5, -4),
  ])
}

test "a contract can be taken back to nothing, one entry at a time" with scenarios {
  run_on_both([
    :grow(0, 2, -4),
    :fail_step(0, :export, -3),
    :retire(0, -3),
    :adopt_namesake(5, -3),
    :upgrade(3, -1),
    :withdraw(2),
    :withdraw(1),
    :crash,
    :decide(2, true),
    :withdraw(5),
    :withdraw(4),
    :withdraw(3),
    :crash,
    :decide(5, true),
    :withdraw(0),
    :adopt_namesake(5, -5),
  ])
}

test "a name can pass between features, and any of the last entries can be asked for"
    with scenarios {
  set_time_limit(120s)
  run_on_both([
    :adopt(5, -5),
    :pass_both(1, 5, 1, -4),
    :retire(0, -3),
    :rename(1, :first),
    :fail_step(1, :export, -2),
    each(:rename(1, :second), :retire(1, -1)),
    :adopt_namesake(5, each(-3, -2)),
    :withdraw(each(0..=5)),
    :rename(0, :second),
  ])
}
