// Compares the server's reports with a slow model, which calls none of the server's code. Entries
// arrive in any order, on so few days that many of them tie.
import json
import server/scenarios { Reply, TestClient, kill, start }
import ./scene {
  dated, failure, growth, new_contract, new_feature, new_team, pass, upgrade, with_server,
}

type Slot = Int where 0 <= it <= 2
type Day = Int where -5 <= it <= -1
type Small = Int where 1 <= it <= 12
type Delta = Int where -12 <= it <= 12
type Way = export | import

type Action =
  | adopt(Small, Day)
  | retire(Slot)
  | grow(Slot, Delta, Day)
  | upgrade(Small, Day)
  | pass(Slot, Way, Small, Small, Day)  // records, and then hours
  | pass_both(Slot, Small, Small, Day)
  | fail_step(Slot, Way, Day)
  | crash

type Actions = List<Action> where it.size <= 20

// The policy accepts evidence from day -4 on, with up to 60 points.
const policy = `{"max_age_days":5,"max_drift":60,"points_per_growth_percent":1,`
  + `"points_per_new_feature":20,"points_per_upgrade_unit":7}`

data ModelFeature { path: Text, since: Int, records: Int, is_retired: Bool = false }
data ModelRun { slot: Int, way: Way, day: Int, passed: Bool, records: Int = 0, hours: Int = 0 }

data Model {
  features: List<ModelFeature> = [],
  runs: List<ModelRun> = [],
  growth: List<(Int, Int, Int)> = [],  // slot, day and records
  upgrades: List<(Int, Int)> = [],     // day and size
}

fn Model.accepts(self, slot: Int, day: Int) -> Bool {
  @features.get(slot) is some(feature) and not feature.is_retired and day > feature.since
}

// Returns why the step has to be repeated, and how many seconds it would take if that's known.
fn Model.judge(self, slot: Int, way: Way) -> (List<Text>, Int?) {
  runs = @runs.filter(run => run.slot == slot and run.way == way)
  last =
    runs.sorted_by(run => (run.day, not run.passed)).last() else return (["never_rehearsed"], none)
  if not last.passed { return (["failed"], none) }

  grown =
    @growth.sum(((of, day, records)) => if of == slot and day >= last.day { records } else { 0 })
  points = 20 * @features.count(feature => feature.since >= last.day)
    + 7 * @upgrades.sum(((day, size)) => if day >= last.day { size } else { 0 })

  var reasons = List<Text>()
  if last.day < -4 { reasons.push("too_old") }
  if points > 60 or grown * 100 > (60 - points) * last.records { reasons.push("drifted") }
  (reasons, (last.hours * 3_600 * @features[slot].records).ceil_div(last.records))
}

fn Model.compare(self, report: Reply) {
  var steps = 0, total = 0, all_current = true, all_measured = true
  for slot, feature in @features {
    if feature.is_retired { continue }
    for way in Way.all {
      (reasons, seconds) = @judge(slot, way)
      expect feature.path.ends_with(report.text_at("steps.{steps}.feature"))
      expect report.text_at("steps.{steps}.direction") == way.name
      expect report.json_at("steps.{steps}.reasons") == json.encode(reasons)
      expect report.json_at("steps.{steps}.needs_repeating") == "{not reasons.is_empty()}"
      all_current = all_current and reasons.is_empty()
      if seconds is some(known) { total += known } else { all_measured = false }
      steps += 1
    }
  }

  fit = if total > 86_400 {
    "too_slow"
  } else if steps > 0 and all_measured {
    "fits"
  } else {
    "unknown"
  }

  expect report.int_at("steps.size") == steps and report.int_at("exit_seconds") == total
  expect report.text_at("fit") == fit
  expect report.json_at("is_proven") == "{steps > 0 and all_current}"
}

// Logs a rehearsal with both the server and the model.
fn Model.rehearse(edit self, member: TestClient, run: ModelRun) {
  feature = @features.get(run.slot) else return
  body = if run.passed {
    pass(run.day, run.way.name, run.records, run.hours * 3_600)
  } else {
    failure(run.day, run.way.name)
  }

  is_valid = @accepts(run.slot, run.day)
  expect (member.post("{feature.path}/rehearsals", body).status() == 201) == is_valid
  if is_valid { @runs.push(run) }
}

test "reports agree with a plain model" (actions: Actions) with scenarios {
  with_server(() => {
    team = new_team("ann")
    expect team.office.put("/policy", policy).status() == 200
    contract = new_contract(team, notice_days: 1)
    first = ModelFeature {
      path: new_feature(team, contract, "first", 10, day: -9),
      since: -9,
      records: 10,
    }

    var model = Model { features: [first] }
    for i, action in actions {
      match action {
        :adopt(records, since) => {
          path = new_feature(team, contract, "feature {i}", records, since)
          model.features.push(ModelFeature { path, since, records })
        }
        :retire(slot) => if model.accepts(slot, 0) {
          expect team.member.post("{model.features[slot].path}/retirement", dated(0).finish())
              .status()
            == 201
          model.features[slot].is_retired = true
        }
        :grow(slot, records, day) => if slot < model.features.size {
          is_valid = model.accepts(slot, day) and model.features[slot].records + records >= 0
          reply = team.member.post("{model.features[slot].path}/growth", growth(day, records))
          expect (reply.status() == 201) == is_valid
          if is_valid {
            model.growth.push((slot, day, records))
            model.features[slot].records += records
          }
        }
        :upgrade(size, day) => {
          expect team.member.post("{contract}/upgrades", upgrade(day, size)).status() == 201
          model.upgrades.push((day, size))
        }
        :pass(slot, way, records, hours, day) =>
          model.rehearse(team.member, ModelRun { slot, way, day, passed: true, records, hours })
        :pass_both(slot, records, hours, day) => for way in Way.all {
          model.rehearse(team.member, ModelRun { slot, way, day, passed: true, records, hours })
        }
        :fail_step(slot, way, day) =>
          model.rehearse(team.member, ModelRun { slot, way, day, passed: false })
        :crash => {
          kill()
          start([])
        }
      }

      model.compare(team.office.get("{contract}/report"))
    }
  })
}
