// A contract's row keeps its notice period, which the changes in its log also tell. This is what
// holds the two together.
part of state

fn State.notice_days(self, contract: Str) -> Int? {
  opened(try @contracts.get(contract)).notice_days
}

// A longer period can make an exit fit. So it only changes along with an entry that shows the
// office both periods, and no entry tells of a change that wasn't made.
fn State.notices_follow_log(self, before: State) -> Bool {
  is_logged = @contracts.all_changes(before.contracts, (id, old_row, _) => {
    old_row is none
      or @notice_days(id) == before.notice_days(id)
      or @log.count_under(id) > before.log.count_under(id)
  })

  is_logged and @log.all_changes(before.log, ((contract, _), old_row, row) => {
    if old_row is not none { return true }
    (old_days, new_days) = (before.notice_days(contract), @notice_days(contract))
    match opened(row else return true).event {
      :notice_change(change) => old_days == change.from_days and new_days == change.to_days
      else => old_days == new_days
    }
  })
}
