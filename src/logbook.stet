// Adding to a contract's log, and reading it.
import error
import json { Json }
import tasks
import server/http { Created, Reply, Request, Response, SignedIn }
import server/marks
import server/private_rows { Private }
import server/saved_state { Author, Edit, Tx }
import server/verbs { Verbs }
import ./access { Viewer }
import ./entry { Entry, Event, Note, Status }
import ./evidence { Seconds }
import ./paging { Page, Wanted }
import ./state {
  content, counts_once, database, new_entry_counts_once, no_row_moves, over_quota, State,
}

pub fn add_routes(edit router: http.Router<Text>) {
  router.read("GET /contracts/:contract/log", list)
}

pub data EntryView is Json {
  id: Text,
  at: Moment,
  event: Event,
  note: Text,
  logged_at: Moment,
  logged_by: Text,
  status: Status,
}

pub fn view_of(id: Str, stored: Entry) -> EntryView {
  Entry { at, event, note, logged_at, logged_by, status, .. } = stored
  EntryView { id, at, event, note, logged_at, logged_by, status }
}

pub fn bad_field(field: Str, reason: error.Sentence) -> error.Error {
  error.with_field(error.bad_request(reason), field)
}

fn over_allowance(now: Moment) -> error.Error {
  refusal =
    error.new(429, "This account has logged all that it may today.", code: "daily_allowance")
  error.with_retry_after(refusal, now.round_down(24h) + 24h - now)
}

// A change's `tx.now` is in whole milliseconds, so a moment that has only just passed can be after
// it. This then waits for the next millisecond.
fn catch_up_with(moment: Moment) {
  loop {
    now = Clock.now()
    if not (now.round_down(1ms) < moment <= now) { return }

    // The write saves nothing if the request has been canceled.
    if tasks.sleep(now.round_up(1ms) - now) is not :woke { return }
  }
}

// A time that a request sent, and that `tx.now` has reached unless it's in the future. `append`
// needs one and only `write_dated` makes one, so no route can forget to wait.
pub check SentTime { pub at: Moment }

// Makes a route's change to a log, and replies 201 with what that returns.
pub inline fn write<T: Json>(request: Request, by: any Author, change: Edit<State, T>) -> Response {
  database.write(request, by, (state, tx) => Created(change(edit state, edit tx)).respond())
}

// The same, for a request that says when something happened, and for a pass how long it took.
pub inline fn write_dated<T: Json>(
  request: Request,
  caller: SignedIn<Text>,
  at: Moment,
  seconds: Seconds? = none,
  change: pure fn(edit State, edit Tx, SentTime) -> T fails error.Error allowing marks.InTx,
) -> Response {
  catch_up_with(at)
  if seconds is some(length) { catch_up_with(at + 1s * length) }
  write(request, caller, (state, tx) => change(edit state, edit tx, SentTime { at }))
}

// Adds an entry that's dated as its request says.
pub fn append(
  edit state: State,
  edit tx: Tx,
  writer: Viewer,
  contract: Str,
  sent: SentTime,
  event: Event,
  note: Note,
) -> EntryView {
  id = tx.new_id()
  insert(edit state, tx, writer, contract, id, sent.at, event, note)
}

// Adds an entry that's dated at the present. The caller makes its id, since a row may have to name
// it.
pub inline fn append_now(
  edit state: State,
  tx: Tx,
  writer: Viewer,
  contract: Str,
  id: Str,
  event: Event,
  note: Note,
) -> EntryView {
  insert(edit state, tx, writer, contract, id, tx.now, event, note)
}

fn insert(
  edit state: State,
  tx: Tx,
  writer: Viewer,
  contract: Str,
  id: Str,
  at: Moment,
  event: Event,
  note: Note,
) -> EntryView {
  // A pass that was dated ahead would outlive the policy, and outrank every failure until then.
  claim if succeeds { at <= tx.now }
  claim if succeeds and event is :rehearsal_passed(pass) { tx.now - at >= 1s * pass.seconds }

  claim if succeeds { state.is_within_allowance(tx.user_id, tx.now) }

  // The log gains just this entry.
  claim if succeeds {
    result.id == id
      and (old state).log.row((contract, result.id)) is none
      and state.log.differs_only_at((old state).log, (contract, result.id))
      and state.log.row((contract, result.id)) is some(row)
      and content(row) == Entry { at, event, note, logged_at: tx.now, logged_by: tx.user_id }
      and row.owner == writer.department()
  }

  claim if succeeds { counts_once((old state).log, state.log, contract, event) }

  // With these three events, the caller has to move the feature's row too.
  claim if succeeds and (old state).matches_log() {
    state.matches_log() or event is :adoption(_) | :growth(_) | :retirement(_)
  }

  if at > tx.now { fail bad_field("at", "can't be in the future") }
  if at < Moment.epoch() { fail bad_field("at", "can't be before 1970") }

  added = Entry { at, event, note, logged_at: tx.now, logged_by: tx.user_id }
  state.log.insert((contract, id), Private(writer.department(), added))
  if not state.is_within_allowance(tx.user_id, tx.now) { fail over_allowance(tx.now) }

  // A full contract takes no more requests, so its decisions are bounded too.
  if event is not :withdrawal_decision(_) and not state.is_within_quotas(contract) {
    fail error.conflict("{over_quota}")
  }

  // Every other refusal comes before this one.
  if event is :rehearsal_passed(pass) and at + 1s * pass.seconds > tx.now {
    fail bad_field("seconds", "can't end in the future")
  }

  proof new_entry_counts_once((old state).log, state.log, (contract, id), event)
  proof no_row_moves(old state, state, contract, event)
  view_of(id, added)
}

fn list(
  caller: SignedIn<Text>,
  request: Request,
  contract: Str,
  wanted: Wanted,
) -> Page<EntryView> {
  database.read(request, state => {
    viewer = access.contract_viewer(state, caller, contract)
    rows = state.log.all().under(contract)
    page =
      rows.page(wanted.from, wanted.limit, ((_, id), stored) => view_of(id, viewer.open(stored)))
    Page { items: page.items, next: page.next }
  })
}
