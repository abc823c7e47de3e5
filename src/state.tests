// These tests break each rule in `State.rules` on purpose. The routes never do, so nothing else
// would notice if a rule were weakened or removed.
import ./entry { Event, Retirement }

fn contract_of(department: Str) -> Private<Contract> {
  Private(department, Contract { supplier: "Acme", notice_days: 30 })
}

fn log_entry(edit state: State, id: Int, department: Str = "tax", note: Str = "") {
  at = Moment.epoch()
  event = Event.retirement(Retirement { feature: "1" })
  state.log.put(("acme", "{id}"), Private(department, Entry {
    at,
    event,
    note,
    logged_at: at,
    logged_by: "ann",
  }))
}

fn add_feature(edit state: State, id: Int, department: Str = "tax") {
  feature = Feature { name: "mail", records: 0, adopted_at: Moment.epoch() }
  state.features.put(("acme", "{id}"), Private(department, feature))
}

// Ann is in the tax department, which has the contract "acme", and Bo is in the police.
fn sample_state() -> State {
  var state = State {}
  state.seats.put(("tax", "ann"), Seat { name: "ann" })
  state.seats.put(("police", "bo"), Seat { name: "bo" })
  state.contracts.put("acme", contract_of("tax"))
  add_feature(edit state, 0)
  log_entry(edit state, 0)
  state
}

// Returns whether the rules let this account make the edit. Only "office" has the office's role.
fn is_allowed(user_id: Str, make_edit: fn(edit State)) -> Bool {
  before = sample_state()
  role = if user_id == "office" { office_role } else { 0 }
  var after = copy before, tx = saved_state.fake_tx(user_id, Moment.epoch(), role)
  make_edit(edit after)
  saved_state.run_rules(before, after, edit tx)
  tx.broken_rule is none
}

test "only the office changes departments" {
  who = each("office", "ann")
  allowed = is_allowed(who, state => state.departments.put("tax", Department { name: "Tax" }))
  expect allowed == (who == "office")
}

test "only the office gives out seats" {
  who = each("office", "ann")
  allowed = is_allowed(who, state => state.seats.put(("tax", "bo"), Seat { name: "bo" }))
  expect allowed == (who == "office")
}

test "only the office sets the policy" {
  who = each("office", "ann")
  expect is_allowed(who, state => { state.policy.max_drift += 1 }) == (who == "office")
}

test "a contract stays with its department, and only its members change it" {
  who = each("office", "ann", "bo")
  expect is_allowed(who, state => state.contracts.put("new", contract_of("tax"))) == (who == "ann")
  expect not is_allowed(who, state => state.contracts.put("acme", contract_of("police")))
  expect not is_allowed(who, state => state.contracts.remove("acme"))
}

test "a department has at most 1,000 contracts" {
  total = each(1_000, 1_001)
  allowed =
    is_allowed("ann", state => for i in 1..total { state.contracts.put("{i}", contract_of("tax")) })
  expect allowed == (total == 1_000)
}

test "only members write a contract's features and log" {
  (who, owner) = (each("office", "ann", "bo"), each("tax", "police"))
  is_own = who == "ann" and owner == "tax"
  expect is_allowed(who, state => add_feature(edit state, 1, owner)) == is_own
  expect is_allowed(who, state => log_entry(edit state, 1, owner)) == is_own
  expect not is_allowed(who, state => state.features.remove(("acme", "0")))
}

test "an entry is never edited or removed" {
  expect not is_allowed("ann", state => log_entry(edit state, 0, note: "edited"))
  expect not is_allowed("ann", state => state.log.remove(("acme", "0")))
}

fn fill(edit state: State, features: Int, entries: Int) {
  for i in 1..features { add_feature(edit state, i) }
  for i in 1..entries { log_entry(edit state, i) }
}

test "a contract has at most 500 features and 100,000 entries" {
  set_time_limit(120s)
  expect is_allowed("ann", state => fill(edit state, features: 500, entries: 100_000))
  expect not is_allowed("ann", state => fill(edit state, features: 501, entries: 501))
  expect not is_allowed("ann", state => fill(edit state, features: 1, entries: 100_001))
}

test "a contract is full once it has reached either quota" {
  set_time_limit(120s)
  (features, entries, is_full) = each((499, 99_999, false), (500, 500, true), (1, 100_000, true))
  var state = sample_state()
  fill(edit state, features, entries)
  expect state.is_full("acme") == is_full
}
