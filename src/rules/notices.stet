// A contract's row keeps its notice period, which the changes in its log also tell. This is what
// holds the two together.
part of state

fn State.notice_days(self, contract: Str) -> Int? {
  opened(try @contracts.get(contract)).notice_days
}

// A longer period can make an exit fit. So it only changes along with an entry that shows the
// office both periods, and no entry tells of a change that wasn't made.
fn notices_follow_log(before: State, after: State, edit tx: Tx) {
  is_logged = after.contracts.all_changes(before.contracts, (id, old_row, _) => {
    old_row is none
      or after.notice_days(id) == before.notice_days(id)
      or after.log.count_under(id) > before.log.count_under(id)
  })

  holds = is_logged and after.log.all_changes(before.log, ((contract, _), old_row, row) => {
    if old_row is not none { return true }
    (old_days, new_days) = (before.notice_days(contract), after.notice_days(contract))
    match opened(row else return true).event {
      :notice_change(change) => old_days == change.from_days and new_days == change.to_days
      else => old_days == new_days
    }
  })

  kept = tx.keeps_rule("a notice period follows its log", holds)
  proved require kept
}
