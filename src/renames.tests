import tasks
import server/scenarios { Reply, TestClient, kill, move_clock, start, wait }
import ./scene {
  adopt, adopt_at, ask, dated, drifts, failure, failure_at, growth, is_bad, is_conflict, is_proven,
  large_mail, last_entry, log_entry, new_contract, new_feature, new_team, pass, proven_mail, rename,
  rule_on, start_of, Team, time_at, with_server, withdraw,
}

with scenarios

fn step_names(report: Reply) -> List<Text> {
  List.filled_by(report.int_at("steps.size"), i => report.text_at("steps.{i}.name"))
}

fn log_size(team: Team, contract: Str) -> Int {
  team.member.get("{contract}/log").int_at("items.size")
}

// Renames the feature with the server's clock set back to this day, some hours after its start.
fn rename_on(team: Team, day: Int, feature: Str, name: Str) {
  move_clock(24h * day)
  expect rename(team.member, feature, name).status() == 201
  move_clock(24h * -day)
}

test "a renamed feature keeps its id and its evidence, and the log shows both names" {
  with_server(() => {
    (team, contract, mail) = proven_mail()
    _ = log_entry(team, contract, "{mail}/growth", growth(-10, 200_000))
    id = team.office.get("{contract}/report").json_at("steps.0.feature")
    with_key = team.member.with_header("idempotency-key", "once")
    body = `{"name":"post","note":"It's sold as that now."}`
    renamed = with_key.post("{mail}/name", body)
    expect renamed.status() == 201 and renamed.text_at("note") == "It's sold as that now."
    expect renamed.text_at("at") == renamed.text_at("logged_at")
    expect renamed.json_at("event")
      == `{"type":"rename","feature":` + id + `,"from_name":"mail","to_name":"post"}`
    if each(false, true) {
      kill()
      start([])
    }

    report = team.office.get("{contract}/report")
    expect step_names(report) == ["post", "post"] and drifts(report) == [40, 40]
    for step in 0..2 { expect report.json_at("steps.{step}.feature") == id }
    expect is_proven(report) and report.int_at("exit_seconds") == 8_640
    listed = team.member.get("{contract}/features")
    expect listed.int_at("items.size") == 1 and listed.text_at("items.0.name") == "post"

    retry = with_key.post("{mail}/name", body)
    expect retry.status() == 201 and retry.body == renamed.body
    expect log_size(team, contract) == 5
    expect team.office.get("{contract}/log").json_at("items.4") == renamed.body
  })
}

test "a rename limits no dates, and a retired feature keeps its last name" {
  with_server(() => {
    (team, contract, mail) = proven_mail()
    expect rename(team.member, mail, "post").status() == 201
    _ = log_entry(team, contract, "{mail}/growth", growth(-10, 100_000))
    expect drifts(team.office.get("{contract}/report")) == [20, 20]
    _ = log_entry(team, contract, "{mail}/rehearsals", failure(-7, "export"))
    _ = log_entry(team, contract, "{mail}/retirement", dated(-5).finish())
    expect is_conflict(rename(team.member, mail, each("post", "letters")), "retired")

    report = team.office.get("{contract}/report")
    expect report.int_at("retired.size") == 1 and report.text_at("retired.0.name") == "post"
    expect report.int_at("retired.0.records") == 1_100_000
    expect team.member.get("{contract}/features").text_at("items.0.name") == "post"
  })
}

test "a feature can take its own name in any case, but not that of another in use" {
  with_server(() => {
    (team, contract, mail) = proven_mail()
    _ = new_feature(team, contract, "files", 500, day: -100)
    expect is_conflict(rename(team.member, mail, "FILES"), "taken")
    expect log_size(team, contract) == 4

    for from_name in ["mail", "Mail"] {
      expect rename(team.member, mail, "Mail").text_at("event.from_name") == from_name
      expect step_names(team.office.get("{contract}/report")) == ["Mail", "Mail", "files", "files"]
    }
  })
}

test "a rename frees the old name for a new feature, which starts without evidence" {
  with_server(() => {
    (team, contract, mail) = proven_mail()
    renamed_at = time_at(rename(team.member, mail, "post"), "at")
    expect is_conflict(adopt(team, contract, "Post", -1), "taken")
    adopted = adopt_at(team, contract, "mail", renamed_at)
    expect adopted.status() == 201 and not mail.ends_with(adopted.text_at("id"))

    report = team.office.get("{contract}/report")
    expect step_names(report) == ["post", "post", "mail", "mail"]
    for step in 0..2 {
      expect report.int_at("steps.{step}.evidence.drift") == 25
      expect report.json_at("steps.{step + 2}.reasons") == `["never_rehearsed"]`
    }
  })
}

test "a rename needs a valid name, a member and one of the contract's own features" {
  with_server(() => {
    (team, contract, mail) = proven_mail()
    for name in ["", " ", "x".repeat(201)] {
      expect is_bad(rename(team.member, mail, name), "name")
    }

    other = new_team("bo")
    expect rename(team.office, mail, "post").status() == 403
    expect rename(other.member, mail, "post").status() == 404
    expect rename(other.member, mail.replace(contract, new_contract(other)), "post").status() == 404
    expect log_size(team, contract) == 3
    expect rename(team.member, mail, "x".repeat(200)).status() == 201
  })
}

test "a rename is undone by another, and not by a withdrawal" {
  with_server(() => {
    (team, contract, mail) = proven_mail()
    expect rename(team.member, mail, "post").status() == 201
    expect is_conflict(ask(team.member, last_entry(team, contract)), "not_withdrawable")
    expect rename(team.member, mail, "mail").status() == 201
    report = team.office.get("{contract}/report")
    expect step_names(report) == ["mail", "mail"] and is_proven(report) and drifts(report) == [0, 0]
  })
}

test "a rename doesn't hold up the withdrawal of its feature's adoption" {
  with_server(() => {
    (team, contract, _) = proven_mail()
    files = new_feature(team, contract, "fiels", 500, day: -10)
    adoption = last_entry(team, contract)
    for is_renamed in [false, true] {
      if is_renamed { expect rename(team.member, files, "files").status() == 201 }
      report = team.office.get("{contract}/report")
      for step in 0..2 { expect report.int_at("steps.{step}.evidence.drift") == 25 }
    }

    withdraw(team, adoption)
    report = team.office.get("{contract}/report")
    expect is_proven(report) and drifts(report) == [0, 0]
    expect rename(team.member, files, "documents").status() == 404
    for name in ["files", "fiels"] { expect adopt(team, contract, name, -1).status() == 201 }
  })
}

test "a retired feature's name isn't given to one that could have passed before its failure" {
  with_server(() => {
    (team, contract, mail) = proven_mail()
    _ = log_entry(team, contract, "{mail}/rehearsals", failure(-10, "export"))
    _ = log_entry(team, contract, "{mail}/retirement", dated(-9).finish())
    early = new_feature(team, contract, "early", 1_000_000, day: -11)
    expect is_conflict(rename(team.member, early, "Mail"), "taken")
    in_time = new_feature(team, contract, "in time", 1_000_000, day: -10)
    expect rename(team.member, in_time, "Mail").status() == 201
  })
}

test "an old name is free from the rename, and from each rehearsal or growth logged before that" {
  with_server(() => {
    team = new_team("ann")
    contract = new_contract(team)
    mail = new_feature(team, contract, "mail", 1_000)
    (path, body) = each(
      ("rehearsals", pass(-10, "export", 1_000, 60)),
      ("rehearsals", failure(-10, "import")),
      ("growth", growth(-10, 1)),
    )
    is_logged_first = each(true, false)
    if is_logged_first { _ = log_entry(team, contract, "{mail}/{path}", body) }
    for name in ["post", "letters"] { rename_on(team, -15, mail, name) }
    if not is_logged_first { _ = log_entry(team, contract, "{mail}/{path}", body) }
    if each(false, true) {
      _ = log_entry(team, contract, "{mail}/retirement", dated(-9).finish())
    }

    kill()
    start([])

    first_day = if is_logged_first { -10 } else { -14 }
    early = new_feature(team, contract, "early", 1_000, day: first_day - 1)
    for name in [" Mail", "POST"] {
      expect is_bad(adopt(team, contract, name, first_day - 1), "at")
      expect is_conflict(rename(team.member, early, name), "taken")
    }

    expect adopt(team, new_contract(team), "mail", first_day - 1).status() == 201
    in_time = new_feature(team, contract, "Mail", 1_000, day: first_day)
    expect rename(team.member, in_time, "post").status() == 201
  })
}

test "each feature that has given up a name is looked at, and not just the latest" {
  with_server(() => {
    team = new_team("ann")
    contract = new_contract(team)
    paths = List.filled_by(3, i => new_feature(team, contract, "{i}", 1_000, day: -20))
    for i, path in paths {
      for name in ["mail", "{i}", "Mail", "{i}"] { rename_on(team, -21, path, name) }
    }

    last_holder = paths[each(0..3)]
    rename_on(team, -21, last_holder, "mail")
    rename_on(team, -11, last_holder, "post")
    expect adopt(team, contract, "mail", -11).status() == 400
    expect adopt(team, contract, "mail", -10).status() == 201
  })
}

test "each time that a feature gave up a name counts, in whatever order they're dated" {
  with_server(() => {
    (team, contract, mail) = proven_mail()
    (first, second, has_failed) = (each(-15, -11), each(-15, -11), each(false, true))
    rename_on(team, first, mail, "post")
    if has_failed {
      _ = log_entry(team, contract, "{mail}/rehearsals", failure(-5, "export"))
    }

    for name in ["mail", "post"] { rename_on(team, second, mail, name) }

    first_day = if has_failed { -5 } else { max(first, second) + 1 }
    expect adopt(team, contract, "mail", first_day - 1).status() == 400
    expect adopt(team, contract, "mail", first_day).status() == 201
  })
}

test "a change of case doesn't give up a name" {
  with_server(() => {
    (team, contract, mail) = large_mail()
    expect rename(team.member, mail, "Mail").status() == 201
    rename_on(team, -11, mail, "post")
    expect adopt(team, contract, "mail", -10).status() == 201
  })
}

test "a failure that was logged before a rename holds the old name, until it's withdrawn" {
  with_server(() => {
    (team, contract, mail) = proven_mail()
    failed = log_entry(team, contract, "{mail}/rehearsals", failure(-5, "export"))
    rename_on(team, -11, mail, "post")
    _ = log_entry(team, contract, "{mail}/growth", growth(-7, 1))
    expect adopt(team, contract, "mail", -10).status() == 400
    withdraw(team, failed)
    expect adopt(team, contract, "mail", -10).status() == 201
  })
}

test "a feature can't go back to a name under which another has failed, but can keep its own" {
  with_server(() => {
    (team, contract, first) = proven_mail()
    rename_on(team, -20, first, "post")
    second = new_feature(team, contract, "mail", 1_000, day: -19)
    _ = log_entry(team, contract, "{second}/rehearsals", failure(-10, "export"))
    _ = log_entry(team, contract, "{first}/growth", growth(-5, 1))
    expect rename(team.member, second, "MAIL").status() == 201
    _ = log_entry(team, contract, "{second}/retirement", dated(-9).finish())
    expect is_conflict(rename(team.member, first, "mail"), "taken")
  })
}

test "a retirement isn't withdrawn while an older feature has taken its name" {
  with_server(() => {
    team = new_team("ann")
    contract = new_contract(team)
    older = new_feature(team, contract, "post", 1_000)
    mail = new_feature(team, contract, "mail", 1_000, day: -20)
    retirement = log_entry(team, contract, "{mail}/retirement", dated(-9).finish())
    expect rename(team.member, older, "Mail").status() == 201
    expect ask(team.member, retirement).status() == 201
    expect is_conflict(rule_on(team.office, retirement, "approved"), "taken")

    // It's the later of the two under that name, so it can come back.
    second_retirement = log_entry(team, contract, "{older}/retirement", dated(-8).finish())
    expect is_conflict(rule_on(team.office, retirement, "approved"), "taken")
    withdraw(team, second_retirement)

    // Giving the name up only helps if that's dated no later than mail's adoption.
    day = each(-21, -20)
    rename_on(team, day, older, "post")
    approval = rule_on(team.office, retirement, "approved")
    if day == -21 {
      expect approval.status() == 201
      expect step_names(team.office.get("{contract}/report")) == ["post", "post", "mail", "mail"]
    } else {
      expect is_conflict(approval, "taken")
    }
  })
}

test "renaming a namesake that failed doesn't bring back the passes from before it" {
  with_server(() => {
    (team, contract, mail) = proven_mail()
    retirement = log_entry(team, contract, "{mail}/retirement", dated(-15).finish())
    namesake = new_feature(team, contract, "mail", 1_000_000, day: -14)
    adoption = last_entry(team, contract)
    failed = log_entry(team, contract, "{namesake}/rehearsals", failure(-10, "export"))
    expect rename(team.member, namesake, "post").status() == 201
    expect ask(team.member, retirement).status() == 201
    for entry in [failed, adoption] {
      expect is_conflict(rule_on(team.office, retirement, "approved"), "taken")
      withdraw(team, entry)
    }

    expect rule_on(team.office, retirement, "approved").status() == 201
  })
}

test "a failure that's logged after a rename can't be shed by adopting the old name" {
  with_server(() => {
    (team, contract, old_mail) = large_mail()
    renamed_at = time_at(rename(team.member, old_mail, "old"), "at")
    for at in [start_of(-200), start_of(-1), renamed_at - 1us] {
      expect is_bad(adopt_at(team, contract, "mail", at), "at")
    }

    adopted = adopt_at(team, contract, "mail", renamed_at)
    expect adopted.status() == 201
    mail = "{contract}/features/{adopted.text_at("id")}"
    expect is_bad(team.member.post("{mail}/rehearsals", pass(-20, "export", 500, 60)), "at")
    _ = log_entry(team, contract, "{old_mail}/rehearsals", failure(-10, "export"))
    _ = log_entry(team, contract, "{old_mail}/retirement", dated(-5).finish())

    report = team.office.get("{contract}/report")
    expect not is_proven(report) and step_names(report) == ["mail", "mail"]
    for step in 0..2 {
      expect report.json_at("steps.{step}.reasons") == `["never_rehearsed"]`
    }

    expect report.text_at("retired.0.name") == "old"
    expect report.json_at("retired.0.failed_steps") == `["export"]`
  })
}

test "an older feature gets a name that another gave up by neither a rename nor an approval" {
  with_server(() => {
    (team, contract, mail) = large_mail()
    files = new_feature(team, contract, "files", 500, day: -100)
    expect rename(team.member, mail, "old").status() == 201
    expect is_conflict(rename(team.member, files, "MAIL"), "taken")
    expect rename(team.member, mail, "mail").status() == 201

    // It has taken the name back, so that's now free as any retired feature's is.
    retirement = log_entry(team, contract, "{mail}/retirement", dated(-50).finish())
    second = new_feature(team, contract, "mail", 500, day: -40)
    adoption = last_entry(team, contract)
    expect rename(team.member, second, "post").status() == 201
    expect ask(team.member, retirement).status() == 201
    expect is_conflict(rule_on(team.office, retirement, "approved"), "taken")
    withdraw(team, adoption)
    expect rule_on(team.office, retirement, "approved").status() == 201
  })
}

test "setting the clock back before a rename doesn't shed a failure" {
  with_server(() => {
    (team, contract, mail) = large_mail()
    failed_at = Clock.now() - 1m
    _ = log_entry(team, contract, "{mail}/rehearsals", failure_at(failed_at, "export"))
    move_clock(-10m)
    renamed_at = time_at(rename(team.member, mail, "old"), "at")
    move_clock(1h)
    for at in [start_of(-200), renamed_at + 1m, failed_at - 1us] {
      expect is_bad(adopt_at(team, contract, "mail", at), "at")
    }

    expect adopt_at(team, contract, "mail", failed_at).status() == 201
  })
}

type Label = mail | post
type Slot = Int where 0 <= it <= 2
type Day = Int where -6 <= it <= 0

// Any of these may be refused.
type Move =
  | adopt(Label, Day)
  | rename(Slot, Label)
  | move_aside(Slot)  // to a name that no other feature has
  | fail_step(Slot, Day)
  | pass(Slot, Day)
  | retire(Slot)
  | bring_back(Slot)
  | set_clock(Day)

type Moves = List<Move> where it.size <= 30

// Returns each failure's date, with the name that the log says its feature had until then, if it
// has been renamed since.
fn failures_by_former_name(log: Reply) -> List<(Text, Moment)> {
  items = List.filled_by(log.int_at("items.size"), i => "items.{i}")
  renames = items.filter(item => log.text_at("{item}.event.type") == "rename")
  items.filter(item => log.text_at("{item}.event.type") == "rehearsal_failed").filter_map(item => {
    (feature, at) = (log.text_at("{item}.event.feature"), time_at(log, "{item}.at"))
    next = try renames.first_where(other => {
      log.text_at("{other}.event.feature") == feature and time_at(log, "{other}.at") >= at
    })

    (log.text_at("{next}.event.from_name"), at)
  })
}

// The claims follow a feature by its id, but the office knows it by its name. A failure is under
// each name that a report has shown it with, and under the one that its feature had at the time.
fn expect_no_failure_shed(moves: [Move]) {
  with_server(() => {
    team = new_team("ann")
    contract = new_contract(team)
    var paths = List.filled_by(3, i => new_feature(team, contract, ["mail", "post", "fax"][i], 500))
    var retirements = Map<Text, Text>(), shown = List<(Text, Moment)>(), today = 0
    for i, move in moves {
      match move {
        :adopt(label, day) => {
          reply = adopt(team, contract, label.name, day)
          if reply.status() == 201 { paths[i % 3] = "{contract}/features/{reply.text_at("id")}" }
        }
        :rename(slot, label) => _ = rename(team.member, paths[slot], label.name)
        :move_aside(slot) => _ = rename(team.member, paths[slot], "aside {i}")
        :fail_step(slot, day) =>
          _ = team.member.post("{paths[slot]}/rehearsals", failure(day, "export"))
        :pass(slot, day) =>
          _ = team.member.post("{paths[slot]}/rehearsals", pass(day, "export", 500, 60))
        :retire(slot) => {
          reply = team.member.post("{paths[slot]}/retirement", dated(today).finish())
          if reply.status() == 201 { retirements[paths[slot]] = last_entry(team, contract) }
        }
        :bring_back(slot) => if retirements.get(paths[slot]) is some(entry) {
          _ = ask(team.member, entry)
          _ = rule_on(team.office, entry, "approved")
        }
        :set_clock(day) => {
          move_clock(24h * (day - today))
          today = day
        }
      }

      report = team.office.get("{contract}/report")
      earlier = failures_by_former_name(team.office.get("{contract}/log?limit=200"))
      names = step_names(report)
      for step, name in names {
        expect names.count(other => other == name) == 2
        if report.json_at("steps.{step}.failed_at") != "null" {
          shown.push((name, time_at(report, "steps.{step}.failed_at")))
        } else if report.json_at("steps.{step}.evidence") != "null" {
          passed_at = time_at(report, "steps.{step}.evidence.rehearsed_at")
          expect (shown + earlier).all(((under, at)) => under != name or at < passed_at)
        }
      }
    }
  })
}

test "no pass counts under a name that has failed since" (fails_first: Bool, moves: Moves) {
  // With these, the harm is only two or three moves away.
  failing: List<Move> = if fails_first { [:fail_step(0, -3)] } else { [] }
  expect_no_failure_shed(failing + [:pass(1, -5), :pass(2, -5)] + moves)
}

// Drawn moves seldom line up like this.
test "no failure is shed, wherever it's logged among renames and changes of the clock" {
  set_time_limit(120s)
  var moves: List<Move> = [
    :pass(1, -4),
    :set_clock(each(0, -6)),
    :move_aside(0),
    :rename(0, :mail),
    :set_clock(each(0, -6)),
    :move_aside(0),
    :set_clock(0),
    each(:rename(1, :mail), :adopt(:mail, -5)),
  ]
  moves.insert(each(0..=moves.size), :fail_step(0, -3))
  expect_no_failure_shed(moves + [:pass(1, -4), :pass(2, -4)])
}

test "of several features that ask for a name at the same time, just one gets it" {
  with_server(() => {
    team = new_team("ann")
    contract = new_contract(team)
    paths = ["mail", "files"].map(name => new_feature(team, contract, name, 500))
    replies = simulate(only: [], () => {
      tasks.map_index(3, i => if i < 2 {
        rename(team.member, paths[i], "post").status()
      } else {
        adopt(team, contract, "post", -1).status()
      })
    })

    expect replies.sorted() == [201, 409, 409] and log_size(team, contract) == 3
    expect step_names(team.office.get("{contract}/report")).count(name => name == "post") == 2
  })
}

fn rename_once(member: TestClient, feature: Str, i: Int) -> Reply {
  rename(member.with_header("idempotency-key", "key-{i}"), feature, "post {i}")
}

// Follows the names through a log that has only renames after mail's adoption.
fn expect_unbroken_names(team: Team, contract: Str) {
  log = team.member.get("{contract}/log")
  var name = "mail"
  for i in 1..log.int_at("items.size") {
    expect log.text_at("items.{i}.event.from_name") == name
    name = log.text_at("items.{i}.event.to_name")
  }

  expect team.member.get("{contract}/features").text_at("items.0.name") == name
}

test "whatever fails, renames at the same time follow on in the log, and no retry repeats one" {
  with_server(() => {
    (team, contract, mail) = large_mail()
    replies = simulate(() => tasks.map_index(2, i => rename_once(team.member, mail, i)))
    expect_unbroken_names(team, contract)

    for i, first in replies {
      retry = rename_once(team.member, mail, i)
      expect retry.status() == 201
      if first.end is :status(201) { expect retry.body == first.body }
    }

    expect log_size(team, contract) == 3
    expect_unbroken_names(team, contract)
  })
}
