// The routes that log what has changed under a contract: growth, upgrades and the notice period.
import error
import json { Json }
import server/http { Request, Response, SignedIn }
import server/private_rows { Private }
import server/saved_state { Tx }
import server/verbs { Verbs }
import ./access
import ./drift { Amount }
import ./entry { Event, Growth, Note, NoticeChange, Upgrade, UpgradeSize }
import ./features
import ./logbook { EntryView, SentTime }
import ./policy { Days }
import ./state { keeps_names, row_moves_with_log, State }

pub fn add_routes(edit router: http.Router<Text>) {
  router.write("POST /contracts/:contract/features/:feature/growth", log_growth)
  router.write("POST /contracts/:contract/upgrades", log_upgrade)
  router.write("POST /contracts/:contract/notice", change_notice)
}

data NewGrowth is Json { at: Moment, records: Amount, note: Note = "" }
data NewUpgrade is Json { at: Moment, size: UpgradeSize, note: Note = "" }
data NewNotice is Json { notice_days: Days, note: Note = "" }

fn grow(
  edit state: State,
  edit tx: Tx,
  contract: Str,
  feature: Str,
  new: NewGrowth,
  sent: SentTime,
) -> EntryView {
  claim if succeeds and (old state).matches_log() { state.matches_log() }
  claim if succeeds { keeps_names(old state, state) }

  writer = access.contract_writer(state, tx, contract)
  var grown = features.in_use_at(state, writer, contract, feature, new.at)
  grown.records = features.checked_volume(grown.records + new.records)
  state.features.put((contract, feature), Private(writer.department(), grown))

  event = Event.growth(Growth { feature, records: new.records })
  added = logbook.append(edit state, edit tx, writer, contract, sent, event, new.note)
  proof row_moves_with_log(old state, state, (contract, feature), event)
  added
}

fn log_growth(
  caller: SignedIn<Text>,
  request: Request,
  contract: Str,
  feature: Str,
  new: NewGrowth,
) -> Response {
  logbook.write_dated(request, caller, new.at, (state, tx, sent) => {
    grow(edit state, edit tx, contract, feature, new, sent)
  })
}

fn log_upgrade(
  caller: SignedIn<Text>,
  request: Request,
  contract: Str,
  new: NewUpgrade,
) -> Response {
  logbook.write_dated(request, caller, new.at, (state, tx, sent) => {
    writer = access.contract_writer(state, tx, contract)
    event = Event.upgrade(Upgrade { size: new.size })
    logbook.append(edit state, edit tx, writer, contract, sent, event, new.note)
  })
}

// A longer period can make an exit fit, so the log shows the office each change of it.
fn change_notice(
  caller: SignedIn<Text>,
  request: Request,
  contract: Str,
  new: NewNotice,
) -> Response {
  logbook.write(request, caller, (state, tx) => {
    writer = access.contract_writer(state, tx, contract)
    var terms = writer.open(error.found(state.contracts.get(contract)))
    event =
      Event.notice_change(NoticeChange { from_days: terms.notice_days, to_days: new.notice_days })
    terms.notice_days = new.notice_days
    state.contracts.put(contract, Private(writer.department(), terms))

    id = tx.new_id()
    logbook.append_now(edit state, tx, writer, contract, id, event, new.note)
  })
}
