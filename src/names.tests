// What a name may be, and when it's free. name_searches.tests looks for ways around that rule.
import json
import tasks
import server/scenarios { kill, move_clock, start }
import ./scene {
  adopt, adopt_at, ask, dated, failure, failure_at, growth, is_bad, is_conflict, is_proven,
  large_mail, last_entry, log_entry, log_size, new_contract, new_feature, new_team, pass,
  proven_mail, rename, rule_on, start_of, step_names, Team, time_at, with_server, withdraw,
}

with scenarios

// Renames the feature with the server's clock set back to this day, some hours after its start.
fn rename_on(team: Team, day: Int, feature: Str, name: Str) {
  move_clock(24h * day)
  expect rename(team.member, feature, name).status() == 201
  move_clock(24h * -day)
}

// What a new name may be.

test "a new name can't have a character that isn't seen" {
  with_server(() => {
    (team, contract, mail) = large_mail()
    for name in ["mail\u{200b}", "ma\u{ad}il", "\u{0}", "\u{200e}", "a\nb", "a\u{2028}b"] {
      expect is_bad(adopt(team, contract, name, -200), "name")
      expect is_bad(rename(team.member, mail, name), "name")
      terms = json.object().put("supplier", name).put("notice_days", 90).finish()
      expect is_bad(team.member.post("{team.path}/contracts", terms), "supplier")
      department = json.object().put("name", name).finish()
      expect is_bad(team.office.post("/departments", department), "name")
    }

    for list in ["{contract}/log", "{team.path}/contracts", "/departments"] {
      expect team.office.get(list).int_at("items.size") == 1
    }

    // The second has a Cyrillic letter.
    for name in ["Bürger-Post 2", "m\u{430}il"] {
      expect adopt(team, contract, name, -200).status() == 201
    }
  })
}

// The controls, the two separators, and Unicode's list of Default_Ignorable_Code_Point.
const unseen_ranges: List<(Int, Int)> = [
  (0x0, 0x1f),
  (0x7f, 0x9f),
  (0x2028, 0x2029),
  (0xad, 0xad),
  (0x34f, 0x34f),
  (0x61c, 0x61c),
  (0x115f, 0x1160),
  (0x17b4, 0x17b5),
  (0x180b, 0x180f),
  (0x200b, 0x200f),
  (0x202a, 0x202e),
  (0x2060, 0x206f),
  (0x3164, 0x3164),
  (0xfe00, 0xfe0f),
  (0xfeff, 0xfeff),
  (0xffa0, 0xffa0),
  (0xfff0, 0xfff8),
  (0x1bca0, 0x1bca3),
  (0x1d173, 0x1d17a),
  (0xe0000, 0xe0fff),
]

test "of all the characters, just the unseen ones make a name illegible" {
  set_time_limit(120s)
  for code in 0..=0x10ffff {
    c = Char.of(u32(code)) else continue
    is_listed = unseen_ranges.any(((first, last)) => first <= code <= last)
    expect is_legible("a{c}b") == not is_listed
  }
}

test "a name's limit is in bytes" {
  with_server(() => {
    (team, contract, _) = large_mail()
    expect adopt(team, contract, "\u{e9}".repeat(100), -1).status() == 201
    expect is_bad(adopt(team, contract, "\u{e9}".repeat(101), -1), "name")
  })
}

// Names that are in use.

test "names are the same whatever their case or how an accent is typed, but an accent counts" {
  with_server(() => {
    (team, contract, _) = large_mail(name: "Büro")
    for name in ["BÜRO", "Bu\u{308}ro"] {
      expect is_conflict(adopt(team, contract, name, -1), "taken")
    }

    expect adopt(team, contract, "Buro", -1).status() == 201
  })
}

test "a name is taken while its feature is in use" {
  with_server(() => {
    team = new_team("ann")
    contract = new_contract(team)
    mail = new_feature(team, contract, "mail", 1_000)
    expect adopt(team, contract, "Mail", -1, records: 0).text_at("error") == "taken"

    expect team.member.post("{mail}/retirement", dated(-2).finish()).status() == 201
    expect adopt(team, contract, "Mail", -1, records: 0).status() == 201
  })
}

test "a feature can take its own name in any case, but not that of another in use" {
  with_server(() => {
    (team, contract, mail) = proven_mail()
    _ = new_feature(team, contract, "files", 500, day: -100)
    expect is_conflict(rename(team.member, mail, "FILES"), "taken")
    expect log_size(team, contract) == 4

    for from_name in ["mail", "Mail"] {
      expect rename(team.member, mail, "Mail").text_at("event.from_name") == from_name
      expect step_names(team.office.get("{contract}/report")) == ["Mail", "Mail", "files", "files"]
    }
  })
}

test "of several features that ask for a name at the same time, just one gets it" {
  with_server(() => {
    team = new_team("ann")
    contract = new_contract(team)
    paths = ["mail", "files"].map(name => new_feature(team, contract, name, 500))
    replies = simulate(only: [], () => {
      tasks.map_index(3, i => if i < 2 {
        rename(team.member, paths[i], "post").status()
      } else {
        adopt(team, contract, "post", -1).status()
      })
    })

    expect replies.sorted() == [201, 409, 409] and log_size(team, contract) == 3
    expect step_names(team.office.get("{contract}/report")).count(name => name == "post") == 2
  })
}

// A retired feature's name.

test "a name is free again from its last rehearsal or growth, even after a restart" {
  with_server(() => {
    team = new_team("ann")
    (contract, other) = (new_contract(team), new_contract(team))
    mail = new_feature(team, contract, "mail", 1_000)
    (path, body) = each(
      ("rehearsals", pass(-10, "export", 1_000, 60)),
      ("rehearsals", failure(-10, "import")),
      ("growth", growth(-10, 1)),
    )
    expect team.member.post("{mail}/{path}", body).status() == 201
    expect team.member.post("{mail}/retirement", dated(-5).finish()).status() == 201

    // Another feature's entries don't matter.
    chat = new_feature(team, contract, "chat", 1_000)
    expect team.member.post("{chat}/growth", growth(-1, 1)).status() == 201
    kill()
    start([])

    expect is_bad(adopt(team, contract, "Mail", -11), "at")
    expect adopt(team, other, "Mail", -11).status() == 201
    expect adopt(team, contract, "Mail", -10).status() == 201
  })
}

test "a feature with a wrong date can be replaced while nothing is logged of it" {
  with_server(() => {
    team = new_team("ann")
    contract = new_contract(team)
    mail = new_feature(team, contract, "mail", 1_000, day: -10)
    expect team.member.post("{mail}/retirement", dated(-1).finish()).status() == 201
    expect adopt(team, contract, "mail", -1_000).status() == 201
  })
}

test "retiring a feature and adopting it again doesn't bring back its old passes" {
  with_server(() => {
    (team, contract, mail) = proven_mail(day: -100)
    (path, body) = each(("rehearsals", failure(-10, "import")), ("growth", growth(-10, 500_001)))
    expect team.member.post("{mail}/{path}", body).status() == 201
    expect not is_proven(team.office.get("{contract}/report"))

    expect team.member.post("{mail}/retirement", dated(-199).finish()).status() == 400
    expect team.member.post("{mail}/retirement", dated(each(-10, -1)).finish()).status() == 201
    again = adopt(team, contract, "mail", -150, records: 1_500_001)
    if again.status() == 201 {
      for direction in ["export", "import"] {
        old_pass = pass(-100, direction, 1_000_000, 3_600)
        _ = team.member.post("{contract}/features/{again.text_at("id")}/rehearsals", old_pass)
      }
    }

    expect not is_proven(team.office.get("{contract}/report"))
  })
}

test "a retired feature's name isn't given to one that could have passed before its failure" {
  with_server(() => {
    (team, contract, mail) = proven_mail()
    _ = log_entry(team, contract, "{mail}/rehearsals", failure(-10, "export"))
    _ = log_entry(team, contract, "{mail}/retirement", dated(-9).finish())
    early = new_feature(team, contract, "early", 1_000_000, day: -11)
    expect is_conflict(rename(team.member, early, "Mail"), "taken")
    in_time = new_feature(team, contract, "in time", 1_000_000, day: -10)
    expect rename(team.member, in_time, "Mail").status() == 201
  })
}

test "a feature can't go back to a name under which another has failed, but can keep its own" {
  with_server(() => {
    (team, contract, first) = proven_mail()
    rename_on(team, -20, first, "post")
    second = new_feature(team, contract, "mail", 1_000, day: -19)
    _ = log_entry(team, contract, "{second}/rehearsals", failure(-10, "export"))
    _ = log_entry(team, contract, "{first}/growth", growth(-5, 1))
    expect rename(team.member, second, "MAIL").status() == 201
    _ = log_entry(team, contract, "{second}/retirement", dated(-9).finish())
    expect is_conflict(rename(team.member, first, "mail"), "taken")
  })
}

// Names that were given up.

test "a rename frees the old name for a new feature, which starts without evidence" {
  with_server(() => {
    (team, contract, mail) = proven_mail()
    renamed_at = time_at(rename(team.member, mail, "post"), "at")
    expect is_conflict(adopt(team, contract, "Post", -1), "taken")
    adopted = adopt_at(team, contract, "mail", renamed_at)
    expect adopted.status() == 201 and not mail.ends_with(adopted.text_at("id"))

    report = team.office.get("{contract}/report")
    expect step_names(report) == ["post", "post", "mail", "mail"]
    for step in 0..2 {
      expect report.int_at("steps.{step}.evidence.drift") == 25
      expect report.json_at("steps.{step + 2}.reasons") == `["never_rehearsed"]`
    }
  })
}

test "a name that was given up is held in each spelling, and each refusal says why" {
  with_server(() => {
    (team, contract, bureau) = large_mail(name: "Büro")
    files = new_feature(team, contract, "files", 500, day: -100)
    expect rename(team.member, bureau, "old").status() == 201
    for name in ["BÜRO", "Bu\u{308}ro"] {
      adopted = adopt(team, contract, name, -1)
      expect is_bad(adopted, "at")
      expect adopted.text_at("message")
        == "at: can't be before another feature's last use of that name"

      renamed = rename(team.member, files, name)
      expect is_conflict(renamed, "taken")
      expect renamed.text_at("message")
        == "Another feature used that name after this one's adoption."
    }

    in_use = rename(team.member, files, "OLD")
    expect is_conflict(in_use, "taken")
    expect in_use.text_at("message") == "A feature with that name is in use."
  })
}

test "an old name is free from the rename, and from each rehearsal or growth logged before that" {
  with_server(() => {
    team = new_team("ann")
    contract = new_contract(team)
    mail = new_feature(team, contract, "mail", 1_000)
    (path, body) = each(
      ("rehearsals", pass(-10, "export", 1_000, 60)),
      ("rehearsals", failure(-10, "import")),
      ("growth", growth(-10, 1)),
    )
    is_logged_first = each(true, false)
    if is_logged_first { _ = log_entry(team, contract, "{mail}/{path}", body) }
    for name in ["post", "letters"] { rename_on(team, -15, mail, name) }
    if not is_logged_first { _ = log_entry(team, contract, "{mail}/{path}", body) }
    if each(false, true) {
      _ = log_entry(team, contract, "{mail}/retirement", dated(-9).finish())
    }

    kill()
    start([])

    first_day = if is_logged_first { -10 } else { -14 }
    early = new_feature(team, contract, "early", 1_000, day: first_day - 1)
    for name in [" Mail", "POST"] {
      expect is_bad(adopt(team, contract, name, first_day - 1), "at")
      expect is_conflict(rename(team.member, early, name), "taken")
    }

    expect adopt(team, new_contract(team), "mail", first_day - 1).status() == 201
    in_time = new_feature(team, contract, "Mail", 1_000, day: first_day)
    expect rename(team.member, in_time, "post").status() == 201
  })
}

test "each feature that has given up a name is looked at, and not just the latest" {
  with_server(() => {
    team = new_team("ann")
    contract = new_contract(team)
    paths = List.filled_by(3, i => new_feature(team, contract, "{i}", 1_000, day: -20))
    for i, path in paths {
      for name in ["mail", "{i}", "Mail", "{i}"] { rename_on(team, -21, path, name) }
    }

    last_holder = paths[each(0..3)]
    rename_on(team, -21, last_holder, "mail")
    rename_on(team, -11, last_holder, "post")
    expect adopt(team, contract, "mail", -11).status() == 400
    expect adopt(team, contract, "mail", -10).status() == 201
  })
}

test "each time that a feature gave up a name counts, in whatever order they're dated" {
  with_server(() => {
    (team, contract, mail) = proven_mail()
    (first, second, has_failed) = (each(-15, -11), each(-15, -11), each(false, true))
    rename_on(team, first, mail, "post")
    if has_failed {
      _ = log_entry(team, contract, "{mail}/rehearsals", failure(-5, "export"))
    }

    for name in ["mail", "post"] { rename_on(team, second, mail, name) }

    first_day = if has_failed { -5 } else { max(first, second) + 1 }
    expect adopt(team, contract, "mail", first_day - 1).status() == 400
    expect adopt(team, contract, "mail", first_day).status() == 201
  })
}

test "a change of case doesn't give up a name" {
  with_server(() => {
    (team, contract, mail) = large_mail()
    expect rename(team.member, mail, "Mail").status() == 201
    rename_on(team, -11, mail, "post")
    expect adopt(team, contract, "mail", -10).status() == 201
  })
}

test "a failure that was logged before a rename holds the old name, until it's withdrawn" {
  with_server(() => {
    (team, contract, mail) = proven_mail()
    failed = log_entry(team, contract, "{mail}/rehearsals", failure(-5, "export"))
    rename_on(team, -11, mail, "post")
    _ = log_entry(team, contract, "{mail}/growth", growth(-7, 1))
    expect adopt(team, contract, "mail", -10).status() == 400
    withdraw(team, failed)
    expect adopt(team, contract, "mail", -10).status() == 201
  })
}

test "a failure that's logged after a rename can't be shed by adopting the old name" {
  with_server(() => {
    (team, contract, old_mail) = large_mail()
    renamed_at = time_at(rename(team.member, old_mail, "old"), "at")
    for at in [start_of(-200), start_of(-1), renamed_at - 1us] {
      expect is_bad(adopt_at(team, contract, "mail", at), "at")
    }

    adopted = adopt_at(team, contract, "mail", renamed_at)
    expect adopted.status() == 201
    mail = "{contract}/features/{adopted.text_at("id")}"
    expect is_bad(team.member.post("{mail}/rehearsals", pass(-20, "export", 500, 60)), "at")
    _ = log_entry(team, contract, "{old_mail}/rehearsals", failure(-10, "export"))
    _ = log_entry(team, contract, "{old_mail}/retirement", dated(-5).finish())

    report = team.office.get("{contract}/report")
    expect not is_proven(report) and step_names(report) == ["mail", "mail"]
    for step in 0..2 {
      expect report.json_at("steps.{step}.reasons") == `["never_rehearsed"]`
    }

    expect report.text_at("retired.0.name") == "old"
    expect report.json_at("retired.0.failed_steps") == `["export"]`
  })
}

test "setting the clock back before a rename doesn't shed a failure" {
  with_server(() => {
    (team, contract, mail) = large_mail()
    failed_at = Clock.now() - 1m
    _ = log_entry(team, contract, "{mail}/rehearsals", failure_at(failed_at, "export"))
    move_clock(-10m)
    renamed_at = time_at(rename(team.member, mail, "old"), "at")
    move_clock(1h)
    for at in [start_of(-200), renamed_at + 1m, failed_at - 1us] {
      expect is_bad(adopt_at(team, contract, "mail", at), "at")
    }

    expect adopt_at(team, contract, "mail", failed_at).status() == 201
  })
}

// Withdrawing a retirement, which brings its feature back under its name.

test "a retirement is withdrawn only while no later feature has the name" {
  with_server(() => {
    (team, contract, mail) = proven_mail()
    _ = log_entry(team, contract, "{mail}/rehearsals", failure(-10, "export"))
    retirement = log_entry(team, contract, "{mail}/retirement", dated(-9).finish())
    namesake = new_feature(team, contract, "Mail", 1_000_000, day: each(-8, -10))
    second_adoption = last_entry(team, contract)
    second_retirement = log_entry(team, contract, "{namesake}/retirement", dated(-7).finish())
    expect ask(team.member, retirement).status() == 201
    for entry in [second_retirement, second_adoption] {
      expect is_conflict(rule_on(team.office, retirement, "approved"), "taken")
      withdraw(team, entry)
    }

    expect rule_on(team.office, retirement, "approved").status() == 201
    report = team.office.get("{contract}/report")
    expect report.json_at("steps.0.reasons") == `["failed"]` and report.json_at("retired") == "[]"
    expect report.json_at("steps.1.reasons") == "[]"
      and report.int_at("steps.1.evidence.drift") == 0

    _ = log_entry(team, contract, "{mail}/rehearsals", pass(-2, "export", 1_000_000, 3_600))
    expect is_proven(team.office.get("{contract}/report"))
  })
}

test "a retirement isn't withdrawn while an older feature has taken its name" {
  with_server(() => {
    team = new_team("ann")
    contract = new_contract(team)
    older = new_feature(team, contract, "post", 1_000)
    mail = new_feature(team, contract, "mail", 1_000, day: -20)
    retirement = log_entry(team, contract, "{mail}/retirement", dated(-9).finish())
    expect rename(team.member, older, "Mail").status() == 201
    expect ask(team.member, retirement).status() == 201
    expect is_conflict(rule_on(team.office, retirement, "approved"), "taken")

    // It's the later of the two under that name, so it can come back.
    second_retirement = log_entry(team, contract, "{older}/retirement", dated(-8).finish())
    expect is_conflict(rule_on(team.office, retirement, "approved"), "taken")
    withdraw(team, second_retirement)

    // Giving the name up only helps if that's dated no later than mail's adoption.
    day = each(-21, -20)
    rename_on(team, day, older, "post")
    approval = rule_on(team.office, retirement, "approved")
    if day == -21 {
      expect approval.status() == 201
      expect step_names(team.office.get("{contract}/report")) == ["post", "post", "mail", "mail"]
    } else {
      expect is_conflict(approval, "taken")
    }
  })
}

test "renaming a namesake that failed doesn't bring back the passes from before it" {
  with_server(() => {
    (team, contract, mail) = proven_mail()
    retirement = log_entry(team, contract, "{mail}/retirement", dated(-15).finish())
    namesake = new_feature(team, contract, "mail", 1_000_000, day: -14)
    adoption = last_entry(team, contract)
    failed = log_entry(team, contract, "{namesake}/rehearsals", failure(-10, "export"))
    expect rename(team.member, namesake, "post").status() == 201
    expect ask(team.member, retirement).status() == 201
    for entry in [failed, adoption] {
      expect is_conflict(rule_on(team.office, retirement, "approved"), "taken")
      withdraw(team, entry)
    }

    expect rule_on(team.office, retirement, "approved").status() == 201
  })
}

test "an older feature gets a name that another gave up by neither a rename nor an approval" {
  with_server(() => {
    (team, contract, mail) = large_mail()
    files = new_feature(team, contract, "files", 500, day: -100)
    expect rename(team.member, mail, "old").status() == 201
    expect is_conflict(rename(team.member, files, "MAIL"), "taken")
    expect rename(team.member, mail, "mail").status() == 201

    // It has taken the name back, so that's now free as any retired feature's is.
    retirement = log_entry(team, contract, "{mail}/retirement", dated(-50).finish())
    second = new_feature(team, contract, "mail", 500, day: -40)
    adoption = last_entry(team, contract)
    expect rename(team.member, second, "post").status() == 201
    expect ask(team.member, retirement).status() == 201
    expect is_conflict(rule_on(team.office, retirement, "approved"), "taken")
    withdraw(team, adoption)
    expect rule_on(team.office, retirement, "approved").status() == 201
  })
}
