// What holds of each entry in the log, whatever it's about.
part of state

fn entries_stay_as_written(before: State, after: State, edit tx: Tx) {
  holds = after.log.all_changes(before.log, (_, old_row, new_row) => {
    was = opened(old_row else return true)
    now = opened(new_row else return false)
    now == Entry { ..was, status: now.status, status_source: now.status_source }
  })

  kept = tx.keeps_rule("an entry is never removed, and only its status changes", holds)
  proved require kept
}

// A pass that was dated ahead would outlive the policy, and outrank every failure until then.
fn entries_are_past_and_signed(before: State, after: State, edit tx: Tx) {
  holds = after.log.all_changes(before.log, (_, old_row, row) => {
    if old_row is not none { return true }
    added = opened(row else return true)
    added.at <= tx.now and added.logged_at == tx.now and added.logged_by == tx.user_id
  })

  kept = tx.keeps_rule("an entry is in the past, and says when and by whom it was logged", holds)
  proved require kept
}

// A rehearsal that's still running may yet fail.
fn passes_have_ended(before: State, after: State, edit tx: Tx) {
  holds = after.log.all_changes(before.log, (_, old_row, row) => {
    if old_row is not none { return true }
    added = opened(row else return true)
    :rehearsal_passed(pass) = added.event else return true
    tx.now - added.at >= 1s * pass.seconds
  })

  kept = tx.keeps_rule("a pass has ended when it's logged", holds)
  proved require kept
}
