import json
import server/scenarios
import ./scene { adopt, is_bad, large_mail, rename, with_server }

with scenarios

test "a new name can't have a character that isn't seen" {
  with_server(() => {
    (team, contract, mail) = large_mail()
    for name in ["mail\u{200b}", "ma\u{ad}il", "\u{0}", "\u{200e}", "a\nb", "a\u{2028}b"] {
      expect is_bad(adopt(team, contract, name, -200), "name")
      expect is_bad(rename(team.member, mail, name), "name")
      terms = json.object().put("supplier", name).put("notice_days", 90).finish()
      expect is_bad(team.member.post("{team.path}/contracts", terms), "supplier")
      department = json.object().put("name", name).finish()
      expect is_bad(team.office.post("/departments", department), "name")
    }

    for list in ["{contract}/log", "{team.path}/contracts", "/departments"] {
      expect team.office.get(list).int_at("items.size") == 1
    }

    // The second has a Cyrillic letter.
    for name in ["Bürger-Post 2", "m\u{430}il"] {
      expect adopt(team, contract, name, -200).status() == 201
    }
  })
}
