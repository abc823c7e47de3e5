import json
import server/saved_state
import server/scenarios { kill, start }
import ./scene {
  adoption_at, dated, failure_at, is_bad, large_mail, new_contract, new_feature, new_team, pass_at,
  start_of, time_at, timed, with_server,
}
import ./entry { Pass, Rename, Upgrade }
import ./state { Contract, Seat }

const small_upgrade = Event.upgrade(Upgrade { size: 1 })

const hour_long_pass =
  Event.rehearsal_passed(Pass { feature: "mail", direction: :export, records: 1, seconds: 3_600 })

// The entry is dated at the start of 1970. Returns the refusal, if there is one.
fn try_to_log(edit state: State, edit tx: Tx, event: Event, note: Note = "") -> error.Error? {
  writer = access.contract_writer(state, tx, "acme")
  sent = SentTime { at: Moment.epoch() }
  _ = append(edit state, edit tx, writer, "acme", sent, event, note) catch e { return e }
  none
}

fn anns_contract() -> State {
  var state = State {}
  state.seats.put(("tax", "ann"), Seat { name: "ann" })
  state.contracts.put("acme", Private("tax", Contract { supplier: "Acme", notice_days: 30 }))
  state
}

test "a pass may end at this very moment" {
  since_it_began = each(1h - 1us, 1h)
  var state = anns_contract(), tx = saved_state.fake_tx("ann", Moment.epoch() + since_it_began, 0)
  expect try_to_log(edit state, edit tx, hour_long_pass)?.status
    == if since_it_began < 1h { some(400) } else { none }
}

test "the allowance and the quota refuse a pass before its end does" {
  set_time_limit(120s)
  (entries, note_size, status) = each((24_000, 2_000, 429), (100_000, 0, 409))
  var state = anns_contract(), tx = saved_state.fake_tx("ann", Moment.epoch(), 0)
  for _ in 0..entries {
    expect try_to_log(edit state, edit tx, small_upgrade, "x".repeat(note_size)) is none
  }

  expect try_to_log(edit state, edit tx, hour_long_pass)?.status == status
}

test "an account that has used its allowance is told to wait until midnight" {
  set_time_limit(120s)
  var state = anns_contract()
  var tx = saved_state.fake_tx("ann", Moment.epoch() + 23h, 0)
  for _ in 0..24_000 {
    expect try_to_log(edit state, edit tx, small_upgrade, "x".repeat(2_000)) is none
  }

  expect try_to_log(edit state, edit tx, small_upgrade) is some(refusal)
    and refusal.status == 429
    and refusal.wait() == 1h

  tx = saved_state.fake_tx("ann", Moment.epoch() + 24h, 0)
  expect try_to_log(edit state, edit tx, small_upgrade) is none
}

type Count = Int where 1 <= it <= 2_000

// A text that has one character over and over.
data Filler { char: Char, count: Count }

fn Filler.text(self, max_size: Size) -> Text { "{@char}".repeat(@count).first_bytes(max_size) }

// The server keeps that reply for a day if the request had a retry key. So any text that the
// allowance overlooks, or that grows in JSON, would let one account fill the server.
test "an entry counts for at least its reply" (note: Filler?, names: (Filler, Filler)?) {
  id = "0".repeat(32)
  event: Event = if names is some((from, to)) {
    :rename(Rename { feature: id, from_name: from.text(200), to_name: to.text(200) })
  } else {
    :rehearsal_passed(Pass { feature: id, direction: :export, records: 1, seconds: 1 })
  }

  at = Moment.epoch()
  added = Entry { at, event, note: note?.text(2_000) else "", logged_at: at, logged_by: id }
  var state = State {}
  state.log.put(("acme", id), Private("tax", added))
  expect state.log.sum_by(it => it.bytes, (id, at)) >= json.encode(view_of(id, added)).size
}

test "each route logs just what was sent, even after a restart" with scenarios {
  with_server(() => {
    team = new_team("ann")
    contract = new_contract(team)
    new = adoption_at(start_of(-9), "mail", 7).put("note", "note 0").finish()
    id = team.member.post("{contract}/features", new).text_at("id")
    (mail, about) = ("{contract}/features/{id}", `"feature":` + json.quote(id))

    // Each has a path, the fields that are sent, and the event that's logged.
    sent: List<(Text, Text, Text)> = [
      (
        "{mail}/rehearsals",
        `"direction":"import","outcome":"passed","records":5,"seconds":6`,
        `"rehearsal_passed",` + about + `,"direction":"import","records":5,"seconds":6`,
      ),
      (
        "{mail}/rehearsals",
        `"direction":"export","outcome":"failed"`,
        `"rehearsal_failed",` + about + `,"direction":"export"`,
      ),
      ("{mail}/growth", `"records":-3`, `"growth",` + about + `,"records":-3`),
      ("{contract}/upgrades", `"size":4`, `"upgrade","size":4`),
      ("{mail}/retirement", "", `"retirement",` + about),
    ]
    for i, (path, fields, _) in sent {
      common = dated(i - 8).put("note", "note {i + 1}").finish()
      body = if fields.is_empty() { common } else { common.replace("}", ",{fields}}") }
      expect team.member.post(path, body).status() == 201
    }

    notice = team.member.post("{contract}/notice", `{"notice_days":9,"note":"note 6"}`)
    expect notice.text_at("at") == notice.text_at("logged_at")
    kill()
    start([])

    log = team.office.get("{contract}/log")
    expect log.int_at("items.size") == 7
    for i in 0..7 { expect log.text_at("items.{i}.note") == "note {i}" }
    for i in 0..6 { expect log.text_at("items.{i}.at") == "{start_of(i - 9)}" }
    for i, (_, _, event) in sent {
      expect log.json_at("items.{i + 1}.event") == `{"type":` + event + "}"
    }

    expect team.office.get("{contract}/report").text_at("as_of").starts_with("2027-03-01T09:0")
  })
}

test "a note's limit is in bytes, and it may have characters that a name can't" with scenarios {
  with_server(() => {
    (team, contract, _) = large_mail()
    notes: List<Text> = ["\u{e9}".repeat(1_000), "\u{e9}".repeat(1_001), "a\nb\u{200b}"]
    replies = notes.map(note => {
      team.member.post("{contract}/upgrades", dated(-1).put("size", 1).put("note", note).finish())
    })

    expect replies[0].status() == 201 and is_bad(replies[1], "note") and replies[2].status() == 201
    log = team.member.get("{contract}/log")
    expect (log.text_at("items.1.note"), log.text_at("items.2.note")) == (notes[0], notes[2])
  })
}

type Dated = adoption | retirement | growth | upgrade | failure | pass
type Micros = Int where -1_000 <= it <= 12_000  // A request takes up to 10 ms here.
type Attempts = List<(Dated, Micros)> where it.size <= 20

// Each entry ends this long after its request is sent.
test "to the microsecond, the past is accepted and the future isn't" (attempts: Attempts)
    with scenarios {
  with_server(() => {
    team = new_team("ann")
    for (kind, ahead) in attempts {
      contract = new_contract(team)
      mail = new_feature(team, contract, "mail", 1)
      end = Clock.now() + 1us * ahead
      at = if kind is :pass { end - 60s } else { end }
      (path, body): (Text, Text) = match kind {
        :adoption => ("{contract}/features", adoption_at(at, "fax", 1).finish())
        :retirement => ("{mail}/retirement", timed(at).finish())
        :growth => ("{mail}/growth", timed(at).put("records", 1).finish())
        :upgrade => ("{contract}/upgrades", timed(at).put("size", 1).finish())
        :failure => ("{mail}/rehearsals", failure_at(at, "export"))
        :pass => ("{mail}/rehearsals", pass_at(at, "export", 1, 60))
      }

      reply = team.member.post(path, body)
      answered_at = Clock.now()
      if reply.status() == 201 {
        log = team.member.get("{contract}/log")
        expect time_at(log, "items.1.at") == at
        expect end <= time_at(log, "items.1.logged_at") <= answered_at
      } else {
        expect ahead > 0 and is_bad(reply, if kind is :pass { "seconds" } else { "at" })
      }
    }
  })
}

test "a pass that has just begun is refused for its length, and not its date" with scenarios {
  with_server(() => {
    (team, _, mail) = large_mail()
    for _ in 0..20 {
      body = pass_at(Clock.now(), "export", 1, 60)
      expect is_bad(team.member.post("{mail}/rehearsals", body), "seconds")
    }
  })
}
