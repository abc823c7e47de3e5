// What the floods share. One member logs entries for as long as a 256 MB server takes them, and
// another department then has to be able to log its failures.
//
// Each flood takes about 15 seconds while the other scripts run. They're split over two scripts,
// which run side by side, to keep each under a minute.
import json
import tasks
import web
import ./program {
  add_contract, adopt, adoption, days_ago, failure, log_in_office, longest_note, Made,
  new_department, pass, start, stop, timed,
}

// Each text is a name or a note. A name is varied, so that it's new.
pub type Flood = adoptions(Text) | renames(Text) | passes(Text) | upgrades(Text)

const task_count = 32

// With this, the allowance ends a flood just before the limit of 100,000 retry keys would.
const short_note = "x".repeat(101)

// Returns a name of the same size, which differs from the last one's.
fn varied(name: Str, number: Int) -> Text {
  digits = "{number}".last_bytes(name.size)
  digits + name[digits.size..]
}

// Returns the error that ended it, such as "429 daily_allowance".
fn keep_logging(member: web.Client, department: Str, flood: Flood, key: Str?) -> Text {
  var contract = add_contract(member, department), number = 0
  mail = adopt(member, contract, "mail")
  loop {
    number += 1
    if flood is :adoptions(_) and number % 400 == 0 { contract = add_contract(member, department) }
    (path, body): (Url, json.Writer) = match flood {
      :adoptions(name) => (
        "/contracts/{contract}/features",
        adoption(days_ago(1), varied(name, number), 1_000).put("note", short_note),
      )
      :renames(name) => (
        "/contracts/{contract}/features/{mail}/name",
        json.object().put("name", varied(name, number)),
      )
      :passes(note) => (
        "/contracts/{contract}/features/{mail}/rehearsals",
        pass(days_ago(1), "export", 1_000).put("note", note),
      )
      :upgrades(note) =>
        ("/contracts/{contract}/upgrades", timed(days_ago(1)).put("size", 1).put("note", note))
    }

    var sender = copy member
    if key is some(prefix) {
      sender.headers.push(("idempotency-key", "{prefix}-{number}"))
    }

    :response(reply) = sender.send(path, web.Request { method: "POST", body: :json(body.finish()) })
      else panic("the server didn't answer")
    if reply.status != 201 {
      return "{reply.status} {json.parse(reply.body).at("error").text()}"
    }
  }
}

// `title` also names the server's folder.
pub fn expect_room_after(title: Str, flood: Flood, has_keys: Bool = true) {
  server = start(memory: "256M", folder: title)
  office = log_in_office()
  (ann, anns) = new_department(office, "ann")
  (bo, bos) = new_department(office, "bo")
  contract = add_contract(bo, bos)
  mail = adopt(bo, contract, "mail")

  refusals = tasks.map_index(task_count, max_tasks: task_count, i => {
    keep_logging(ann, anns, flood, if has_keys { some("{i}") } else { none })
  })

  Console.print("The flood of {title} ended in {Set.of(refusals).keys()}.")
  if refusals.any(refusal => refusal != "429 daily_allowance") {
    panic("the flood didn't end at the allowance")
  }

  failed = failure(days_ago(1), "export").put("note", longest_note).finish()
  for _ in 0..1_000 {
    _ = bo.post_json<Made>("/contracts/{contract}/features/{mail}/rehearsals", failed) catch e {
      panic("another department's failure was refused with {e.code}")
    }
  }

  stop(server)
}
