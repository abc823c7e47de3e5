// Searches for a way to shed a failure by reusing a name. The claims follow a feature by its id,
// but the office knows it by its name. These judge by the reports, and don't restate the rule.
import server/scenarios { Reply, move_clock }
import ./scene {
  adopt, ask, dated, failure, growth, last_entry, new_contract, new_feature, new_team, pass, rename,
  rule_on, start_of, step_names, time_at, with_server,
}

with scenarios

type PastDay = Int where -6 <= it <= -1
type Spelling = mail | upper | padded

table spelled(spelling: Spelling) -> Str {
  :mail   => "mail"
  :upper  => "MAIL"
  :padded => " Mail "
}

// One feature's time under the name. Any of its requests may be refused.
data Stint {
  spelling: Spelling,
  adopted: PastDay,
  failed: PastDay?,
  grown: PastDay?,
  passed: PastDay,
  retired: PastDay,
}

type Stints = List<Stint> where it.size <= 5

test "evidence for a name overlooks no failure or growth under that name" (stints: Stints) {
  with_server(() => {
    team = new_team("ann")
    contract = new_contract(team)
    var failures = List<PastDay>(), growths = List<PastDay>()
    for stint in stints {
      adopted = adopt(team, contract, spelled(stint.spelling), stint.adopted, records: 100)
      if adopted.status() != 201 { continue }

      mail = "{contract}/features/{adopted.text_at("id")}"
      if stint.failed is some(day)
          and team.member.post("{mail}/rehearsals", failure(day, "export")).status() == 201 {
        failures.push(day)
      }

      if stint.grown is some(day)
          and team.member.post("{mail}/growth", growth(day, 1)).status() == 201 {
        growths.push(day)
      }

      _ = team.member.post("{mail}/rehearsals", pass(stint.passed, "export", 100, 60))
      report = team.office.get("{contract}/report")
      if report.json_at("steps.0.evidence") != "null" {
        expect report.text_at("steps.0.evidence.rehearsed_at") == "{start_of(stint.passed)}"
        expect failures.all(day => day < stint.passed)
        expect report.int_at("steps.0.evidence.drift")
          >= 2 * growths.count(day => day >= stint.passed)
      }

      // The second is for when the first is dated too early.
      for day in [Int(stint.retired), 0] {
        _ = team.member.post("{mail}/retirement", dated(day).finish())
      }
    }
  })
}

type Label = mail | post
type Slot = Int where 0 <= it <= 2
type Day = Int where -6 <= it <= 0

// Any of these may be refused.
type Move =
  | adopt(Label, Day)
  | rename(Slot, Label)
  | move_aside(Slot)  // to a name that no other feature has
  | fail_step(Slot, Day)
  | pass(Slot, Day)
  | retire(Slot)
  | bring_back(Slot)
  | set_clock(Day)

type Moves = List<Move> where it.size <= 30

// Returns each failure's date, with the name that the log says its feature had until then, if it
// has been renamed since.
fn failures_by_former_name(log: Reply) -> List<(Text, Moment)> {
  items = List.filled_by(log.int_at("items.size"), i => "items.{i}")
  renames = items.filter(item => log.text_at("{item}.event.type") == "rename")
  items.filter(item => log.text_at("{item}.event.type") == "rehearsal_failed").filter_map(item => {
    (feature, at) = (log.text_at("{item}.event.feature"), time_at(log, "{item}.at"))
    next = try renames.first_where(other => {
      log.text_at("{other}.event.feature") == feature and time_at(log, "{other}.at") >= at
    })

    (log.text_at("{next}.event.from_name"), at)
  })
}

// A failure is under each name that a report has shown it with, and under the one that its feature
// had at the time.
fn expect_no_failure_shed(moves: [Move]) {
  with_server(() => {
    team = new_team("ann")
    contract = new_contract(team)
    var paths = List.filled_by(3, i => new_feature(team, contract, ["mail", "post", "fax"][i], 500))
    var retirements = Map<Text, Text>(), shown = List<(Text, Moment)>(), today = 0
    for i, move in moves {
      match move {
        :adopt(label, day) => {
          reply = adopt(team, contract, label.name, day)
          if reply.status() == 201 { paths[i % 3] = "{contract}/features/{reply.text_at("id")}" }
        }
        :rename(slot, label) => _ = rename(team.member, paths[slot], label.name)
        :move_aside(slot) => _ = rename(team.member, paths[slot], "aside {i}")
        :fail_step(slot, day) =>
          _ = team.member.post("{paths[slot]}/rehearsals", failure(day, "export"))
        :pass(slot, day) =>
          _ = team.member.post("{paths[slot]}/rehearsals", pass(day, "export", 500, 60))
        :retire(slot) => {
          reply = team.member.post("{paths[slot]}/retirement", dated(today).finish())
          if reply.status() == 201 { retirements[paths[slot]] = last_entry(team, contract) }
        }
        :bring_back(slot) => if retirements.get(paths[slot]) is some(entry) {
          _ = ask(team.member, entry)
          _ = rule_on(team.office, entry, "approved")
        }
        :set_clock(day) => {
          move_clock(24h * (day - today))
          today = day
        }
      }

      report = team.office.get("{contract}/report")
      earlier = failures_by_former_name(team.office.get("{contract}/log?limit=200"))
      names = step_names(report)
      for step, name in names {
        expect names.count(other => other == name) == 2
        if report.json_at("steps.{step}.failed_at") != "null" {
          shown.push((name, time_at(report, "steps.{step}.failed_at")))
        } else if report.json_at("steps.{step}.evidence") != "null" {
          passed_at = time_at(report, "steps.{step}.evidence.rehearsed_at")
          expect (shown + earlier).all(((under, at)) => under != name or at < passed_at)
        }
      }
    }
  })
}

test "no pass counts under a name that has failed since" (fails_first: Bool, moves: Moves) {
  // With these, the harm is only two or three moves away.
  failing: List<Move> = if fails_first { [:fail_step(0, -3)] } else { [] }
  expect_no_failure_shed(failing + [:pass(1, -5), :pass(2, -5)] + moves)
}

// Drawn moves seldom line up like this.
test "no failure is shed, wherever it's logged among renames and changes of the clock" {
  set_time_limit(120s)
  var moves: List<Move> = [
    :pass(1, -4),
    :set_clock(each(0, -6)),
    :move_aside(0),
    :rename(0, :mail),
    :set_clock(each(0, -6)),
    :move_aside(0),
    :set_clock(0),
    each(:rename(1, :mail), :adopt(:mail, -5)),
  ]
  moves.insert(each(0..=moves.size), :fail_step(0, -3))
  expect_no_failure_shed(moves + [:pass(1, -4), :pass(2, -4)])
}
