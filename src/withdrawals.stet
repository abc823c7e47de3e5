// The routes that take back a wrong entry. Its department asks, and the office decides.
import error
import json { Json }
import server/http { Created, Reply, Request, Response, SignedIn, Staff }
import server/private_rows { Private }
import server/saved_state { Tx }
import server/verbs { Verbs }
import ./access { Viewer }
import ./entry { Entry, Event, Note, Ruling, Status, WithdrawalDecision, WithdrawalRequest }
import ./features
import ./logbook { EntryView }
import ./paging { Page, Wanted }
import ./state { database, State }

pub fn add_routes(edit router: http.Router<Text>) {
  router.write("POST /contracts/:contract/log/:entry/withdrawal", log_request)
  router.write("POST /contracts/:contract/log/:entry/decision", log_decision)
  router.read("GET /withdrawals", list_open)
}

type Reason = Note where not it.is_blank(), "can't be blank"

data NewRequest is Json { note: Reason }
data NewDecision is Json { outcome: Ruling, note: Note = "" }

data OpenRequest is Json {
  department: Text,
  contract: Text,
  supplier: Text,
  request: EntryView,
  entry: EntryView,
}

fn dispute(edit state: State, edit tx: Tx, contract: Str, id: Str, note: Note) -> EntryView {
  writer = access.contract_writer(state, tx, contract)
  target = writer.open(error.found(state.log.get((contract, id))))
  if target.status is not :stands or not target.event.is_withdrawable() {
    fail error.conflict("The entry can't be withdrawn.", code: "not_withdrawable")
  }

  now = tx.now
  event = Event.withdrawal_request(WithdrawalRequest { entry: id })
  added = logbook.append(edit state, edit tx, writer, contract, now, event, note)
  disputed = Entry { ..target, status: :disputed, status_source: added.id }
  state.log.put((contract, id), Private(writer.department(), disputed))
  added
}

fn log_request(
  caller: SignedIn<Text>,
  request: Request,
  contract: Str,
  entry: Str,
  new: NewRequest,
) -> Response {
  database.write(request, caller, (state, tx) => {
    Created(dispute(edit state, edit tx, contract, entry, new.note)).respond()
  })
}

fn decide(
  edit state: State,
  edit tx: Tx,
  viewer: Viewer,
  contract: Str,
  id: Str,
  new: NewDecision,
) -> EntryView {
  target = viewer.open(error.found(state.log.get((contract, id))))
  if target.status is not :disputed {
    fail error.conflict("The entry has no open request.", code: "no_request")
  }

  if new.outcome is :approved and target.event.feature() is some(feature) {
    undone = features.without(state, viewer, contract, feature, target.event)
    state.features.put((contract, feature), Private(viewer.department(), undone))
  }

  now = tx.now
  event = Event.withdrawal_decision(WithdrawalDecision { entry: id, outcome: new.outcome })
  added = logbook.append(edit state, edit tx, viewer, contract, now, event, new.note)
  status: Status = if new.outcome is :approved { :withdrawn } else { :stands }
  settled = Entry { ..target, status, status_source: added.id }
  state.log.put((contract, id), Private(viewer.department(), settled))
  added
}

fn log_decision(
  office: Staff<Text>,
  request: Request,
  contract: Str,
  entry: Str,
  new: NewDecision,
) -> Response {
  caller = http.caller_of_staff(office)
  database.write(request, office, (state, tx) => {
    viewer = access.contract_viewer(state, caller, contract)
    Created(decide(edit state, edit tx, viewer, contract, entry, new)).respond()
  })
}

fn list_open(office: Staff<Text>, request: Request, wanted: Wanted) -> Page<OpenRequest> {
  caller = http.caller_of_staff(office)
  database.read(request, state => {
    rows = state.log.all_by(it => it.open_requests)
    page = rows.page(wanted.from, wanted.limit, ((contract, id), stored) => {
      viewer = access.contract_viewer(state, caller, contract)
      disputed = viewer.open(stored)
      request_id = disputed.status_source else panic("a disputed entry has a request")
      asked = state.log.get((contract, request_id)) else panic("a request stays in the log")
      OpenRequest {
        department: viewer.department(),
        contract,
        supplier: viewer.open(error.found(state.contracts.get(contract))).supplier,
        request: logbook.view_of(request_id, viewer.open(asked)),
        entry: logbook.view_of(id, disputed),
      }
    })

    Page { items: page.items, next: page.next }
  })
}
