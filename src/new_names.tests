import json
import server/scenarios
import ./scene { adopt, is_bad, is_conflict, large_mail, new_feature, rename, with_server }

with scenarios

test "a new name can't have a character that isn't seen" {
  with_server(() => {
    (team, contract, mail) = large_mail()
    for name in ["mail\u{200b}", "ma\u{ad}il", "\u{0}", "\u{200e}", "a\nb", "a\u{2028}b"] {
      expect is_bad(adopt(team, contract, name, -200), "name")
      expect is_bad(rename(team.member, mail, name), "name")
      terms = json.object().put("supplier", name).put("notice_days", 90).finish()
      expect is_bad(team.member.post("{team.path}/contracts", terms), "supplier")
      department = json.object().put("name", name).finish()
      expect is_bad(team.office.post("/departments", department), "name")
    }

    for list in ["{contract}/log", "{team.path}/contracts", "/departments"] {
      expect team.office.get(list).int_at("items.size") == 1
    }

    // The second has a Cyrillic letter.
    for name in ["Bürger-Post 2", "m\u{430}il"] {
      expect adopt(team, contract, name, -200).status() == 201
    }
  })
}

test "names are the same whatever their case or how an accent is typed, but an accent counts" {
  with_server(() => {
    (team, contract, _) = large_mail(name: "Büro")
    for name in ["BÜRO", "Bu\u{308}ro"] {
      expect is_conflict(adopt(team, contract, name, -1), "taken")
    }

    expect adopt(team, contract, "Buro", -1).status() == 201
  })
}

test "a name that was given up is held in each spelling, and each refusal says why" {
  with_server(() => {
    (team, contract, bureau) = large_mail(name: "Büro")
    files = new_feature(team, contract, "files", 500, day: -100)
    expect rename(team.member, bureau, "old").status() == 201
    for name in ["BÜRO", "Bu\u{308}ro"] {
      adopted = adopt(team, contract, name, -1)
      expect is_bad(adopted, "at")
      expect adopted.text_at("message")
        == "at: can't be before another feature's last use of that name"

      renamed = rename(team.member, files, name)
      expect is_conflict(renamed, "taken")
      expect renamed.text_at("message")
        == "Another feature used that name after this one's adoption."
    }

    in_use = rename(team.member, files, "OLD")
    expect is_conflict(in_use, "taken")
    expect in_use.text_at("message") == "A feature with that name is in use."
  })
}

test "a name's limit is in bytes" {
  with_server(() => {
    (team, contract, _) = large_mail()
    expect adopt(team, contract, "\u{e9}".repeat(100), -1).status() == 201
    expect is_bad(adopt(team, contract, "\u{e9}".repeat(101), -1), "name")
  })
}
