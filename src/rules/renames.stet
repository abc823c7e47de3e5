// A feature's row keeps its name, which the renames in its log also tell. This is what holds the
// two together. A change also has to give only legible names.
part of state

// Says whether `source` is a new entry that shows the feature's name before and after this change.
fn State.name_follows(self, before: State, contract: Str, id: Str, source: Str) -> Bool {
  was = opened(before.features.get((contract, id)) else return false)
  now = opened(@features.get((contract, id)) else return false)
  cause = opened(@log.get((contract, source)) else return false)
  not before.log.has((contract, source))
    and now.name_source == source
    and cause.event == :rename(Rename { feature: id, from_name: was.name, to_name: now.name })
}

// A name never changes without such an entry, and no entry tells of a rename that wasn't made.
fn names_follow_log(before: State, after: State, edit tx: Tx) {
  holds = after.features.all_changes(before.features, ((contract, id), old_row, new_row) => {
    was = opened(old_row else return true)
    now = opened(new_row else return false)
    if now.name == was.name and now.name_source == was.name_source { return true }
    after.name_follows(before, contract, id, now.name_source else return false)
  })
    and after.log.all_changes(before.log, ((contract, id), old_row, new_row) => {
      if old_row is not none { return true }
      :rename(rename) = opened(new_row else return true).event else return true
      after.name_follows(before, contract, rename.feature, id)
    })

  kept = tx.keeps_rule("a feature's name follows its log", holds)
  proved require kept
}

// A name that's already stored may stay as it is.
fn new_names_are_legible(before: State, after: State, edit tx: Tx) {
  State { departments, contracts, features, .. } = after
  holds = departments.all_new_values(before.departments, row => row.name, name => is_legible(name))
    and contracts.all_new_values(
      before.contracts,
      row => opened(row).supplier,
      name => is_legible(name),
    )
    and features.all_new_values(before.features, row => opened(row).name, name => is_legible(name))

  kept = tx.keeps_rule("a new name is legible", holds)
  proved require kept
}

// Says that no feature has been renamed since `was`.
pub spec fn keeps_names(was: State, now: State) -> Bool {
  every key: (Text, Text) {
    if was.features.row(key) is some(old_row) {
      now.features.row(key) is some(new_row)
        and content(new_row).name == content(old_row).name
        and content(new_row).name_source == content(old_row).name_source
    }
  }
}
