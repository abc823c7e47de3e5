// An entry's row keeps its status, which the requests and decisions in its log also tell. This is
// what holds the two together: a rule for each change, and the fact that it's meant to keep.
part of state

// Says whether `source` is a new entry about `target`, whose status has moved just as it says.
fn State.status_follows(self, before: State, contract: Str, target: Str, source: Str) -> Bool {
  was = opened(before.log.get((contract, target)) else return false)
  now = opened(@log.get((contract, target)) else return false)
  cause = opened(@log.get((contract, source)) else return false)
  not before.log.has((contract, source))
    and cause.event.target() == target
    and now.status_source == source
    and match (cause.event, was.status, now.status) {
      (:withdrawal_request(_), :stands, :disputed) => was.event.is_withdrawable()
      (:withdrawal_decision(decision), :disputed, :stands) => decision.outcome is :rejected
      (:withdrawal_decision(decision), :disputed, :withdrawn) => decision.outcome is :approved
      else => false
    }
}

// A status never moves without such an entry, and no such entry leaves its target as it was.
fn statuses_follow_log(before: State, after: State, edit tx: Tx) {
  holds = after.log.all_changes(before.log, ((contract, id), old_row, new_row) => {
    saved = opened(new_row else return false)
    if old_row is none {
      saved.status is :stands
        and after.status_follows(before, contract, saved.event.target() else return true, id)
    } else {
      after.status_follows(before, contract, id, saved.status_source else return false)
    }
  })

  kept = tx.keeps_rule("an entry's status follows its log", holds)
  proved require kept
}

// Says whether this change to a row of the log is a new decision, or settles a disputed entry.
fn is_part_of_decision(old_row: Private<Entry>?, new_row: Private<Entry>?) -> Bool {
  if old_row is some(row) { return opened(row).status is :disputed }
  new_row is some(added) and opened(added).event is :withdrawal_decision(_)
}

spec fn has_logged(log: Log, contract: Text, event: Event) -> Bool {
  any id: Text {
    log.row((contract, id)) is some(row) and content(row).event == event
  }
}

// Says that no entry is disputed or withdrawn unless its contract's log has a request for that very
// entry, nor withdrawn unless it has an approval too.
spec fn State.shows_consent(self) -> Bool {
  every key: (Text, Text) { has_consent(@log, key) }
}

spec fn has_consent(log: Log, key: (Text, Text)) -> Bool {
  row = log.row(key) else return true
  status = content(row).status
  request = Event.withdrawal_request(WithdrawalRequest { entry: key.1 })
  approval = Event.withdrawal_decision(WithdrawalDecision { entry: key.1, outcome: :approved })
  (status is :stands or has_logged(log, key.0, request))
    and (status is not :withdrawn or has_logged(log, key.0, approval))
}

// This covers an empty store, and one from before entries had a status.
pub proof fn standing_entries_need_no_consent(state: State) {
  require every key: (Text, Text) {
    if state.log.row(key) is some(row) { content(row).status is :stands }
  }

  claim state.shows_consent()
}
