// These tests break each rule in `State.rules` on purpose. The routes never do, so nothing else
// would notice if a rule were weakened or removed.
import ./entry {
  Adoption, Failure, Growth, NoticeChange, Pass, Retirement, Upgrade, WithdrawalRequest,
  WithdrawalDecision, Ruling,
}

fn contract_of(department: Str) -> Private<Contract> {
  Private(department, Contract { supplier: "Acme", notice_days: 30 })
}

// An entry that Ann logs at the tests' present, which is the start of 1970.
fn entry_of(event: Event, note: Str = "") -> Entry {
  Entry { at: Moment.epoch(), event, note, logged_at: Moment.epoch(), logged_by: "ann" }
}

fn put_entry(edit state: State, id: Str, added: Entry, department: Str = "tax") {
  state.log.put(("acme", id), Private(department, added))
}

fn log_event(edit state: State, id: Str, event: Event) {
  put_entry(edit state, id, entry_of(event))
}

const small_upgrade = Event.upgrade(Upgrade { size: 1 })

fn log_upgrade(edit state: State, id: Int, department: Str = "tax", note: Str = "") {
  put_entry(edit state, "{id}", entry_of(small_upgrade, note), department)
}

const mail = Feature { name: "mail", records: 10, adopted_at: Moment.epoch() }

fn put_feature(edit state: State, id: Str, feature: Feature, department: Str = "tax") {
  state.features.put(("acme", id), Private(department, feature))
}

// This also logs its adoption.
fn add_feature(edit state: State, id: Int, department: Str = "tax") {
  put_feature(edit state, "{id}", mail, department)
  log_event(edit state, "adoption {id}", :adoption(Adoption { feature: "{id}", records: 10 }))
}

fn log_rename(edit state: State, feature: Str, from_name: Str, to_name: Str) {
  log_event(edit state, "rename", :rename(Rename { feature, from_name, to_name }))
}

// Ann is in the tax department, which has the contract "acme", and Bo is in the police.
fn sample_state() -> State {
  var state = State {}
  state.seats.put(("tax", "ann"), Seat { name: "ann" })
  state.seats.put(("police", "bo"), Seat { name: "bo" })
  state.contracts.put("acme", contract_of("tax"))
  add_feature(edit state, 0)
  log_upgrade(edit state, 0)
  state
}

// Returns whether the rules let this account make the edit. Only "office" has the office's role.
fn is_allowed(user_id: Str, make_edit: fn(edit State)) -> Bool {
  is_allowed_from(sample_state(), user_id, make_edit)
}

fn is_allowed_from(before: State, user_id: Str, make_edit: fn(edit State)) -> Bool {
  role = if user_id == "office" { office_role } else { 0 }
  var after = copy before, tx = saved_state.fake_tx(user_id, Moment.epoch(), role)
  make_edit(edit after)
  saved_state.run_rules(before, after, edit tx)
  tx.broken_rule is none
}

test "only the office changes departments" {
  who = each("office", "ann")
  allowed = is_allowed(who, state => state.departments.put("tax", Department { name: "Tax" }))
  expect allowed == (who == "office")
}

test "only the office gives out seats" {
  who = each("office", "ann")
  allowed = is_allowed(who, state => state.seats.put(("tax", "bo"), Seat { name: "bo" }))
  expect allowed == (who == "office")
}

test "only the office sets the policy" {
  who = each("office", "ann")
  expect is_allowed(who, state => { state.policy.max_drift += 1 }) == (who == "office")
}

test "a contract stays with its department, and only its members change it" {
  who = each("office", "ann", "bo")
  expect is_allowed(who, state => state.contracts.put("new", contract_of("tax"))) == (who == "ann")
  expect not is_allowed(who, state => state.contracts.put("acme", contract_of("police")))
  expect not is_allowed(who, state => state.contracts.remove("acme"))
}

test "a department has at most 1,000 contracts" {
  total = each(1_000, 1_001)
  allowed =
    is_allowed("ann", state => for i in 1..total { state.contracts.put("{i}", contract_of("tax")) })
  expect allowed == (total == 1_000)
}

test "only members write a contract's features and log" {
  (who, owner) = (each("office", "ann", "bo"), each("tax", "police"))
  is_own = who == "ann" and owner == "tax"
  expect is_allowed(who, state => add_feature(edit state, 1, owner)) == is_own
  expect is_allowed(who, state => log_upgrade(edit state, 1, owner)) == is_own

  renamed = Feature { ..mail, name: "post", name_source: "rename" }
  allowed = is_allowed(who, state => {
    put_feature(edit state, "0", renamed, owner)
    log_rename(edit state, "0", "mail", "post")
  })

  expect allowed == is_own
  redated = Feature { ..mail, adopted_at: Moment.from_ms(-1) }
  expect is_allowed(who, state => put_feature(edit state, "0", redated, owner)) == is_own
  expect not is_allowed(who, state => state.features.remove(("acme", "0")))
}

test "an entry is never edited or removed" {
  expect not is_allowed("ann", state => log_upgrade(edit state, 0, note: "edited"))
  expect not is_allowed("ann", state => state.log.remove(("acme", "0")))
}

fn set_status(edit state: State, id: Str, status: Status, source: Str) {
  was = opened(state.log.get(("acme", id)) else panic("the entry was logged"))
  put_entry(edit state, id, Entry { ..was, status, status_source: source })
}

fn log_request(edit state: State, target: Str) {
  log_event(edit state, "request", :withdrawal_request(WithdrawalRequest { entry: target }))
}

fn dispute(edit state: State, id: Str) {
  log_request(edit state, id)
  set_status(edit state, id, :disputed, "request")
}

test "an entry is disputed just when a request for that very entry is logged" {
  asked: Text? = each(none, "0", "adoption 0", "missing")
  is_disputed = each(false, true)
  allowed = is_allowed("ann", state => {
    if asked is some(target) { log_request(edit state, target) }
    if is_disputed { set_status(edit state, "0", :disputed, "request") }
  })

  expect allowed == if is_disputed { asked == "0" } else { asked is none }
}

test "a request edits nothing else of its entry, and isn't for a notice change or a rename" {
  expect not is_allowed("ann", state => {
    log_upgrade(edit state, 0, note: "edited")
    dispute(edit state, "0")
  })

  var before = sample_state()
  log_event(edit before, "notice", :notice_change(NoticeChange { from_days: 30, to_days: 30 }))
  log_rename(edit before, "0", "mail", "mail")
  for id in ["notice", "rename"] {
    expect not is_allowed_from(before, "ann", state => dispute(edit state, id))
  }
}

test "a pass that was stored before it had ended can be disputed" {
  var before = sample_state()
  pass = Pass { feature: "0", direction: :export, records: 10, seconds: 60 }
  log_event(edit before, "pass", :rehearsal_passed(pass))
  expect is_allowed_from(before, "ann", state => dispute(edit state, "pass"))
}

fn log_decision(edit state: State, who: Str, target: Str, outcome: Ruling) {
  event = Event.withdrawal_decision(WithdrawalDecision { entry: target, outcome })
  put_entry(edit state, "decision", Entry { ..entry_of(event), logged_by: who })
}

test "only the office's decision on an open request settles an entry, as its outcome says" {
  (who, was_asked) = (each("office", "ann"), each(false, true))
  outcome: Ruling? = each(none, :approved, :rejected)
  status = each(Status.all)
  var before = sample_state()
  if was_asked { dispute(edit before, "0") }
  allowed = is_allowed_from(before, who, state => {
    if outcome is some(ruling) { log_decision(edit state, who, "0", ruling) }
    set_status(edit state, "0", status, "decision")
  })

  is_as_decided = (outcome, status) is (some(:approved), :withdrawn) | (some(:rejected), :stands)
  expect allowed == (who == "office" and was_asked and is_as_decided)
}

test "an approval moves a feature's row by just its entry, and leaves no entry without a feature" {
  (records, is_withdrawn) = (each(0, 10), each(false, true))
  (name, has_failure) = (each("mail", "post"), each(false, true))
  var before = sample_state()
  dispute(edit before, "adoption 0")
  if has_failure {
    log_event(edit before, "failure", :rehearsal_failed(Failure {
      feature: "0",
      direction: :export,
    }))
  }

  allowed = is_allowed_from(before, "office", state => {
    log_decision(edit state, "office", "adoption 0", :approved)
    set_status(edit state, "adoption 0", :withdrawn, "decision")
    put_feature(edit state, "0", Feature { ..mail, name, records, is_withdrawn })
  })

  expect allowed == (records == 0 and is_withdrawn and name == "mail" and not has_failure)
}

test "a withdrawn entry stays withdrawn" {
  var before = sample_state()
  set_status(edit before, "0", :withdrawn, "earlier")
  expect not is_allowed_from(before, "ann", state => dispute(edit state, "0"))
  expect not is_allowed_from(before, "office", state => {
    log_decision(edit state, "office", "0", :rejected)
    set_status(edit state, "0", :stands, "decision")
  })
}

test "a feature's volume moves by just its logged growth" {
  stored = each(5, 10, 15)
  grown: List<Int> = each([], [5], [-5], [2, 3], [5, 5], [5, -5])
  allowed = is_allowed("ann", state => {
    put_feature(edit state, "0", Feature { ..mail, records: stored })
    for i, records in grown {
      log_event(edit state, "growth {i}", :growth(Growth { feature: "0", records }))
    }
  })

  expect allowed == (stored == 10 + grown.sum())
}

test "a feature is retired just when its log says so, and stays retired" {
  (is_retired, times_logged) = (each(false, true), each(0..=2))
  allowed = is_allowed("ann", state => {
    put_feature(edit state, "0", Feature { ..mail, is_retired })
    for i in 0..times_logged {
      log_event(edit state, "retirement {i}", :retirement(Retirement { feature: "0" }))
    }
  })

  expect allowed == (times_logged == if is_retired { 1 } else { 0 })

  var retired = sample_state()
  put_feature(edit retired, "0", Feature { ..mail, is_retired: true })
  expect not is_allowed_from(retired, "ann", state => put_feature(edit state, "0", mail))
}

test "a feature comes with its adoption, and no entry is about a feature that has none" {
  expect not is_allowed("ann", state => put_feature(edit state, "1", Feature {
    ..mail,
    records: 0,
  }))

  feature = each("0", "1")
  adoption = Event.adoption(Adoption { feature, records: 0 })
  expect not is_allowed("ann", state => log_event(edit state, "new", adoption))

  failure = Event.rehearsal_failed(Failure { feature, direction: :export })
  expect is_allowed("ann", state => log_event(edit state, "new", failure)) == (feature == "0")
}

test "an entry is in the past, and says when and by whom it was logged" {
  (at, logged_at, logged_by) = (each(-1, 0, 1), each(-1, 0, 1), each("ann", "bo"))
  added = Entry {
    ..entry_of(small_upgrade),
    at: Moment.from_ms(at),
    logged_at: Moment.from_ms(logged_at),
    logged_by,
  }

  allowed = is_allowed("ann", state => put_entry(edit state, "new", added))
  expect allowed == (at <= 0 and logged_at == 0 and logged_by == "ann")
}

test "a pass has ended when it's logged" {
  since_it_began = each(0s, 60s - 1us, 60s, 61s)
  pass = Pass { feature: "0", direction: :export, records: 10, seconds: 60 }
  added = Entry { ..entry_of(:rehearsal_passed(pass)), at: Moment.epoch() - since_it_began }
  allowed = is_allowed("ann", state => put_entry(edit state, "new", added))
  expect allowed == (since_it_began >= 60s)
}

test "a notice period changes only along with an entry that shows both periods" {
  days: Days = each(30, 90)
  logged: (Days, Days)? = each(none, (30, 30), (30, 90), (60, 90))
  allowed = is_allowed("ann", state => {
    state.contracts.put("acme", Private("tax", Contract { supplier: "Acme", notice_days: days }))
    if logged is some((from_days, to_days)) {
      log_event(edit state, "notice", :notice_change(NoticeChange { from_days, to_days }))
    }
  })

  expect allowed == ((logged else (30, 30)) == (30, days))

  // Another kind of entry won't do.
  expect not is_allowed("ann", state => {
    state.contracts.put("acme", Private("tax", Contract { supplier: "Acme", notice_days: 90 }))
    log_upgrade(edit state, 1)
  })
}

test "a name changes only along with a new entry that shows both of that feature's names" {
  name = each("mail", "Mail", "post")
  logged: (Text, Text, Text)? = each(
    none,
    ("0", "mail", "mail"),
    ("0", "mail", "post"),
    ("0", "fax", "post"),
    ("1", "mail", "post"),
  )
  var before = sample_state()
  add_feature(edit before, 1)
  allowed = is_allowed_from(before, "ann", state => {
    put_feature(edit state, "0", Feature { ..mail, name, name_source: logged.map(_ => "rename") })
    if logged is some((id, from_name, to_name)) { log_rename(edit state, id, from_name, to_name) }
  })

  expect allowed == ((logged else ("0", "mail", "mail")) == ("0", "mail", name))
}

test "no rename is logged without being made, and an earlier one can't be used again" {
  expect not is_allowed("ann", state => log_rename(edit state, "0", "mail", "post"))

  var before = sample_state()
  log_rename(edit before, "0", "mail", "post")
  renamed = Feature { ..mail, name: "post", name_source: "rename" }
  expect not is_allowed_from(before, "ann", state => put_feature(edit state, "0", renamed))
}

test "a new name has to be legible, and a stored one may stay" {
  name = each("post", "post\u{200b}")
  is_valid = name == "post"
  expect is_allowed("office", state => state.departments.put("tax", Department { name }))
    == is_valid
  terms = Private("tax", Contract { supplier: name, notice_days: 30 })
  expect is_allowed("ann", state => state.contracts.put("new", terms)) == is_valid
  renamed = Feature { ..mail, name, name_source: "rename" }
  allowed = is_allowed("ann", state => {
    put_feature(edit state, "0", renamed)
    log_rename(edit state, "0", "mail", name)
  })

  expect allowed == is_valid

  var before = sample_state()
  put_feature(edit before, "0", renamed)
  before.contracts.put("acme", terms)
  expect is_allowed_from(before, "ann", state => {
    put_feature(edit state, "0", Feature { ..renamed, records: 11 })
    log_event(edit state, "growth", :growth(Growth { feature: "0", records: 1 }))
  })

  expect is_allowed_from(before, "ann", state => {
    state.contracts.put("acme", Private("tax", Contract { supplier: name, notice_days: 90 }))
    log_event(edit state, "notice", :notice_change(NoticeChange { from_days: 30, to_days: 90 }))
  })
}

// Returns the sample, with this many features and entries in all.
fn filled(features: Int, entries: Int) -> State {
  var state = sample_state()
  for i in 1..features { add_feature(edit state, i) }
  for i in 1..entries - features { log_upgrade(edit state, i) }
  state
}

test "a contract has at most 500 features and 100,000 entries" {
  set_time_limit(120s)
  nearly_full = filled(features: 499, entries: 99_999)
  expect is_allowed_from(nearly_full, "ann", state => add_feature(edit state, -1))
  expect not is_allowed_from(filled(500, 501), "ann", state => add_feature(edit state, -1))
  expect not is_allowed_from(filled(1, 100_000), "ann", state => log_upgrade(edit state, -1))
}

test "a full contract takes a decision, but no request" {
  set_time_limit(120s)
  var full = filled(features: 1, entries: 99_999)
  dispute(edit full, "0")
  expect is_allowed_from(full, "office", state => {
    log_decision(edit state, "office", "0", :rejected)
    set_status(edit state, "0", :stands, "decision")
  })

  expect not is_allowed_from(full, "ann", state => {
    log_event(edit state, "another", :withdrawal_request(WithdrawalRequest { entry: "1" }))
    set_status(edit state, "1", :disputed, "another")
  })
}

test "a contract is full once it has reached either quota" {
  set_time_limit(120s)
  (features, entries, is_full) = each((499, 99_999, false), (500, 501, true), (1, 100_000, true))
  expect filled(features, entries).is_full("acme") == is_full
}

test "a rename counts both of its names, and each text counts as JSON has it" {
  var state = State {}
  event = Event.rename(Rename { feature: "0", from_name: "Bür", to_name: `"a"` })
  put_entry(edit state, "rename", entry_of(event, note: "1\n"))
  expect state.log.sum_by(it => it.bytes, ("ann", Moment.epoch())) == 500 + 104 + 105 + 3
}

test "an account logs at most 60 MB in a day" {
  set_time_limit(120s)

  // With the sample's two entries, this leaves Ann 1,500 bytes. Cy is her colleague.
  var busy = sample_state()
  busy.seats.put(("tax", "cy"), Seat { name: "cy" })
  for i in 1..24_000 { log_upgrade(edit busy, i, note: "x".repeat(2_000)) }

  cases: List<(Text, Duration, Size, Bool)> = [
    ("ann", 0s, 1_000, true),
    ("ann", 0s, 1_001, false),
    ("ann", 24h - 1ms, 1_001, false),
    ("ann", 24h, 2_000, true),
    ("cy", 0s, 2_000, true),
  ]
  for (who, later, note_size, is_expected) in cases {
    now = Moment.epoch() + later
    var after = copy busy, tx = saved_state.fake_tx(who, now, 0)
    added = entry_of(small_upgrade, "x".repeat(note_size))
    put_entry(edit after, "new", Entry { ..added, logged_at: now, logged_by: who })
    saved_state.run_rules(busy, after, edit tx)
    expect (tx.broken_rule is none) == is_expected
  }
}
