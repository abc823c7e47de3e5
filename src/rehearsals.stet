// The route that logs a rehearsal.
import error
import json { Json }
import server/http { Request, Response, SignedIn }
import server/verbs { Verbs }
import ./access
import ./drift { MovedRecords }
import ./entry { Event, Failure, Note, Pass }
import ./evidence { Direction, Seconds }
import ./features
import ./logbook { bad_field }

pub fn add_routes(edit router: http.Router<Text>) {
  router.write("POST /contracts/:contract/features/:feature/rehearsals", log_rehearsal)
}

type SentOutcome = passed | failed

// `at` has no default. If it were the present, a pass that was logged late would quietly outrank a
// failure that came after it.
data NewRehearsal is Json {
  at: Moment,
  direction: Direction,
  outcome: SentOutcome,
  records: MovedRecords? = none,
  seconds: Seconds? = none,
  note: Note = "",
}

fn NewRehearsal.event(self, feature: Str) -> Event {
  // A failure that's sent is never turned into a pass, or put down to another step.
  claim if succeeds {
    match result {
      :rehearsal_passed(pass) => @outcome is :passed
        and (pass.feature, pass.direction) == (feature, @direction)
        and @records == pass.records
        and @seconds == pass.seconds
      :rehearsal_failed(failure) => @outcome is :failed
        and failure == Failure { feature, direction: @direction }
      else => false
    }
  }

  match @outcome {
    :passed => {
      records = error.check_field("records", @records, "is needed for a pass")
      seconds = error.check_field("seconds", @seconds, "is needed for a pass")
      :rehearsal_passed(Pass { feature, direction: @direction, records, seconds })
    }
    :failed => {
      if @records is not none { fail bad_field("records", "is only for a pass") }
      if @seconds is not none { fail bad_field("seconds", "is only for a pass") }
      :rehearsal_failed(Failure { feature, direction: @direction })
    }
  }
}

fn log_rehearsal(
  caller: SignedIn<Text>,
  request: Request,
  contract: Str,
  feature: Str,
  new: NewRehearsal,
) -> Response {
  logbook.write_dated(request, caller, new.at, new.seconds, (state, tx, sent) => {
    event = new.event(feature)
    writer = access.contract_writer(state, tx, contract)
    _ = features.in_use_at(state, writer, contract, feature, new.at)
    logbook.append(edit state, edit tx, writer, contract, sent, event, new.note)
  })
}
