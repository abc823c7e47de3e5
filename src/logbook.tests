import server/saved_state
import ./entry { Upgrade }
import ./state { Contract, Seat }

fn try_to_log(edit state: State, edit tx: Tx, note: Note) -> error.Error? {
  writer = access.contract_writer(state, tx, "acme")
  event = Event.upgrade(Upgrade { size: 1 })
  _ = append(edit state, edit tx, writer, "acme", Moment.epoch(), event, note) catch e { return e }
  none
}

test "an account that has used its allowance is told to wait until midnight" {
  set_time_limit(120s)
  var state = State {}
  state.seats.put(("tax", "ann"), Seat { name: "ann" })
  state.contracts.put("acme", Private("tax", Contract { supplier: "Acme", notice_days: 30 }))

  var tx = saved_state.fake_tx("ann", Moment.epoch() + 23h, 0)
  for _ in 0..24_000 {
    expect try_to_log(edit state, edit tx, "x".repeat(2_000)) is none
  }

  expect try_to_log(edit state, edit tx, "") is some(refusal)
    and refusal.status == 429
    and refusal.wait() == 1h

  tx = saved_state.fake_tx("ann", Moment.epoch() + 24h, 0)
  expect try_to_log(edit state, edit tx, "") is none
}
