// An entry's row keeps its status, which the requests and decisions in its log also tell. This is
// the rule that holds the two together.
part of state

// Says whether `source` is a new entry about `target`, whose status has moved just as it says.
fn State.status_follows(self, before: State, contract: Str, target: Str, source: Str) -> Bool {
  was = opened(before.log.get((contract, target)) else return false)
  now = opened(@log.get((contract, target)) else return false)
  cause = opened(@log.get((contract, source)) else return false)
  not before.log.has((contract, source))
    and cause.event.target() == target
    and now.status_source == source
    and match (cause.event, was.status, now.status) {
      (:withdrawal_request(_), :stands, :disputed) => was.event.is_withdrawable()
      (:withdrawal_decision(decision), :disputed, :stands) => decision.outcome is :rejected
      (:withdrawal_decision(decision), :disputed, :withdrawn) => decision.outcome is :approved
      else => false
    }
}

// A status never moves without such an entry, and no such entry leaves its target as it was.
fn State.statuses_follow_log(self, before: State) -> Bool {
  @log.all_changes(before.log, ((contract, id), old_row, new_row) => {
    saved = opened(new_row else return false)
    if old_row is none {
      saved.status is :stands
        and @status_follows(before, contract, saved.event.target() else return true, id)
    } else {
      @status_follows(before, contract, id, saved.status_source else return false)
    }
  })
}

// Says whether this change to a row of the log is a new decision, or settles a disputed entry.
fn is_part_of_decision(old_row: Private<Entry>?, new_row: Private<Entry>?) -> Bool {
  if old_row is some(row) { return opened(row).status is :disputed }
  new_row is some(added) and opened(added).event is :withdrawal_decision(_)
}
