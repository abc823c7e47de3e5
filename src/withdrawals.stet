// The routes that take back a wrong entry. Its department asks, and the office decides.
import error
import json { Json }
import server/http { Request, Response, SignedIn, Staff }
import server/private_rows { Private }
import server/saved_state { Tx }
import server/verbs { Verbs }
import ./access { Viewer }
import ./entry { Entry, Event, Note, Ruling, Status, WithdrawalDecision, WithdrawalRequest }
import ./features
import ./logbook { EntryView }
import ./paging { Page, Wanted }
import ./state {
  content, counts_as, database, keeps_names, row_moves_back, row_shows_entry, State,
  status_decides_count,
}

pub fn add_routes(edit router: http.Router<Text>) {
  router.write("POST /contracts/:contract/log/:entry/withdrawal", log_request)
  router.write("POST /contracts/:contract/log/:entry/decision", log_decision)
  router.read("GET /withdrawals", list_open)
}

type Reason = Note where not it.is_blank(), "can't be blank"

data NewRequest is Json { note: Reason }
data NewDecision is Json { outcome: Ruling, note: Note = "" }

data OpenRequest is Json {
  department: Text,
  contract: Text,
  supplier: Text,
  request: EntryView,
  entry: EntryView,
}

fn entry_of(state: State, viewer: Viewer, contract: Str, id: Str) -> Entry {
  viewer.open(error.found(state.log.get((contract, id))))
}

// Logs a request or a decision, and gives its target the status that follows from it.
fn move_status(
  edit state: State,
  edit tx: Tx,
  viewer: Viewer,
  contract: Str,
  id: Str,
  event: Event,
  note: Note,
  status: Status,
) -> EntryView {
  claim if succeeds {
    (old state).log.row((contract, id)) is some(old_row)
      and state.log.row((contract, id)) is some(new_row)
      and content(new_row) == Entry { ..content(old_row), status, status_source: result.id }
      and new_row.owner == viewer.department()
  }

  claim if succeeds {
    (old state).log.row((contract, result.id)) is none
      and state.log.row((contract, result.id)) is some(row)
      and content(row)
        == Entry { at: tx.now, event, note, logged_at: tx.now, logged_by: tx.user_id }
      and row.owner == viewer.department()
  }

  claim every key: (Text, Text) {
    if succeeds and (key.0 != contract or (key.1 != id and key.1 != result.id)) {
      identical(state.log.row(key), (old state).log.row(key))
    }
  }

  claim if succeeds
      and event.feature() is none
      and (old state).log.row((contract, id)) is some(row)
      and content(row).status is not :withdrawn {
    counts_as((old state).log, state.log, contract, content(row).event, status)
  }

  target = entry_of(state, viewer, contract, id)
  spec was = target
  source = tx.new_id()
  moved = Entry { ..target, status, status_source: source }
  state.log.put((contract, id), Private(viewer.department(), moved))
  spec marked = state.log
  added = logbook.append_now(edit state, tx, viewer, contract, source, event, note)
  prove if event.feature() is none and was.status is not :withdrawn {
    counts_as((old state).log, state.log, contract, was.event, status)
  } by {
    status_decides_count(
      (old state).log,
      marked,
      state.log,
      (contract, id),
      event,
      was.event,
      status,
    )
  }

  added
}

fn dispute(edit state: State, edit tx: Tx, contract: Str, id: Str, note: Note) -> EntryView {
  claim if succeeds and (old state).matches_log() { state.matches_log() }

  writer = access.contract_writer(state, tx, contract)
  target = entry_of(state, writer, contract, id)
  if target.status is not :stands or not target.event.is_withdrawable() {
    fail error.conflict("The entry can't be withdrawn.", code: "not_withdrawable")
  }

  event = Event.withdrawal_request(WithdrawalRequest { entry: id })
  added = move_status(edit state, edit tx, writer, contract, id, event, note, :disputed)
  prove if (old state).matches_log() { state.matches_log() } by {
    row_moves_back(old state, state, contract, target.event, :disputed)
  }

  added
}

fn log_request(
  caller: SignedIn<Text>,
  request: Request,
  contract: Str,
  entry: Str,
  new: NewRequest,
) -> Response {
  logbook.write(request, caller, (state, tx) => {
    dispute(edit state, edit tx, contract, entry, new.note)
  })
}

fn decide(
  edit state: State,
  edit tx: Tx,
  viewer: Viewer,
  contract: Str,
  id: Str,
  new: NewDecision,
) -> EntryView {
  claim if succeeds and (old state).matches_log() { state.matches_log() }
  claim if succeeds { keeps_names(old state, state) }

  // No feature is added or given another date, and only this contract's are touched.
  claim every key: (Text, Text) {
    if succeeds and not identical(state.features.row(key), (old state).features.row(key)) {
      key.0 == contract
        and (old state).features.row(key) is some(old_row)
        and state.features.row(key) is some(new_row)
        and new_row.owner == viewer.department()
        and content(new_row).adopted_at == content(old_row).adopted_at
    }
  }

  target = entry_of(state, viewer, contract, id)
  if target.status is not :disputed {
    fail error.conflict("The entry has no open request.", code: "no_request")
  }

  if new.outcome is :approved and target.event.feature() is some(feature) {
    undone = features.without(state, viewer, contract, feature, target.event)
    state.features.put((contract, feature), Private(viewer.department(), undone))
  }

  event = Event.withdrawal_decision(WithdrawalDecision { entry: id, outcome: new.outcome })
  status: Status = if new.outcome is :approved { :withdrawn } else { :stands }
  added = move_status(edit state, edit tx, viewer, contract, id, event, new.note, status)
  prove if (old state).matches_log() { state.matches_log() } by {
    if target.event.feature() is some(feature) {
      row_shows_entry(old state, (contract, id), feature, target)
    }

    row_moves_back(old state, state, contract, target.event, status)
  }

  added
}

fn log_decision(
  office: Staff<Text>,
  request: Request,
  contract: Str,
  entry: Str,
  new: NewDecision,
) -> Response {
  caller = http.caller_of_staff(office)
  logbook.write(request, office, (state, tx) => {
    viewer = access.contract_viewer(state, caller, contract)
    decide(edit state, edit tx, viewer, contract, entry, new)
  })
}

fn list_open(office: Staff<Text>, request: Request, wanted: Wanted) -> Page<OpenRequest> {
  caller = http.caller_of_staff(office)
  database.read(request, state => {
    rows = state.log.all_by(it => it.open_requests)
    page = rows.page(wanted.from, wanted.limit, ((contract, id), stored) => {
      viewer = access.contract_viewer(state, caller, contract)
      disputed = viewer.open(stored)
      request_id = disputed.status_source else panic("a disputed entry has a request")
      asked = state.log.get((contract, request_id)) else panic("a request stays in the log")
      OpenRequest {
        department: viewer.department(),
        contract,
        supplier: viewer.open(error.found(state.contracts.get(contract))).supplier,
        request: logbook.view_of(request_id, viewer.open(asked)),
        entry: logbook.view_of(id, disputed),
      }
    })

    Page { items: page.items, next: page.next }
  })
}
