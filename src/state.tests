// These tests break each rule in `State.rules` on purpose. The routes never do, so nothing else
// would notice if a rule were weakened or removed.

// Returns whether the rules let this account make the edit. Only "office" has the office's role.
fn is_allowed(user_id: Str, make_edit: fn(edit State)) -> Bool {
  before = State {}
  role = if user_id == "office" { office_role } else { 0 }
  var after = copy before, tx = saved_state.fake_tx(user_id, Moment.epoch(), role)
  make_edit(edit after)
  saved_state.run_rules(before, after, edit tx)
  tx.broken_rule is none
}

test "only the office changes departments" {
  who = each("office", "ann")
  allowed = is_allowed(who, state => state.departments.put("tax", Department { name: "Tax" }))
  expect allowed == (who == "office")
}

test "only the office gives out seats" {
  who = each("office", "ann")
  allowed = is_allowed(who, state => state.seats.put(("tax", "bo"), Seat { name: "bo" }))
  expect allowed == (who == "office")
}

test "only the office sets the policy" {
  who = each("office", "ann")
  expect is_allowed(who, state => { state.policy.max_drift += 1 }) == (who == "office")
}
