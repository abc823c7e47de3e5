// The routes that take back a wrong entry. Its department asks, and the office decides.
import error
import json { Json }
import server/http { Created, Reply, Request, Response, SignedIn }
import server/private_rows { Private }
import server/saved_state { Tx }
import server/verbs { Verbs }
import ./access
import ./entry { Entry, Event, Note, WithdrawalRequest }
import ./logbook { EntryView }
import ./state { database, State }

pub fn add_routes(edit router: http.Router<Text>) {
  router.write("POST /contracts/:contract/log/:entry/withdrawal", log_request)
}

type Reason = Note where not it.is_blank(), "can't be blank"

data NewRequest is Json { note: Reason }

fn dispute(edit state: State, edit tx: Tx, contract: Str, id: Str, note: Note) -> EntryView {
  writer = access.contract_writer(state, tx, contract)
  target = writer.open(error.found(state.log.get((contract, id))))
  if target.status is not :stands or not target.event.is_withdrawable() {
    fail error.conflict("The entry can't be withdrawn.", code: "not_withdrawable")
  }

  now = tx.now
  event = Event.withdrawal_request(WithdrawalRequest { entry: id })
  added = logbook.append(edit state, edit tx, writer, contract, now, event, note)
  disputed = Entry { ..target, status: :disputed, status_source: added.id }
  state.log.put((contract, id), Private(writer.department(), disputed))
  added
}

fn log_request(
  caller: SignedIn<Text>,
  request: Request,
  contract: Str,
  entry: Str,
  new: NewRequest,
) -> Response {
  database.write(request, caller, (state, tx) => {
    Created(dispute(edit state, edit tx, contract, entry, new.note)).respond()
  })
}
