// A feature's row keeps its name, which the renames in its log also tell. This is what holds the
// two together, and what a new name may be.
part of state

// Says whether `source` is a new entry that shows the feature's name before and after this change.
fn State.name_follows(self, before: State, contract: Str, id: Str, source: Str) -> Bool {
  was = opened(before.features.get((contract, id)) else return false)
  now = opened(@features.get((contract, id)) else return false)
  cause = opened(@log.get((contract, source)) else return false)
  not before.log.has((contract, source))
    and now.name_source == source
    and cause.event == :rename(Rename { feature: id, from_name: was.name, to_name: now.name })
}

// A name never changes without such an entry, and no entry tells of a rename that wasn't made.
fn State.names_follow_log(self, before: State) -> Bool {
  @features.all_changes(before.features, ((contract, id), old_row, new_row) => {
    was = opened(old_row else return true)
    now = opened(new_row else return false)
    if now.name == was.name and now.name_source == was.name_source { return true }
    @name_follows(before, contract, id, now.name_source else return false)
  })
    and @log.all_changes(before.log, ((contract, id), old_row, new_row) => {
      if old_row is not none { return true }
      :rename(rename) = opened(new_row else return true).event else return true
      @name_follows(before, contract, rename.feature, id)
    })
}

// What a request may send. A stored name is just a `Name`, since it may be from before this rule.
pub type LegibleName = Name where is_legible(it), "can't have a control or an invisible character"

// Says whether a reader sees all of the name, on one line. Otherwise it could pass for another.
fn is_legible(name: Str) -> Bool { not name.char_list().any(c => is_unseen(c)) }

fn is_unseen(c: Char) -> Bool {
  unicode.category(c) is :control | :line_separator | :paragraph_separator
    or unicode.is_default_ignorable(c)
}

// A name that's already stored may stay as it is.
fn State.new_names_are_legible(self, before: State) -> Bool {
  @departments.all_new_values(before.departments, row => row.name, name => is_legible(name))
    and @contracts.all_new_values(
      before.contracts,
      row => opened(row).supplier,
      name => is_legible(name),
    )
    and @features.all_new_values(before.features, row => opened(row).name, name => is_legible(name))
}

// An index isn't private, and a name can be long. Names that count as the same have the same hash.
pub type NameHash = [u8; 32]

pub fn name_hash(name: Str) -> NameHash { sha256.sha256(unicode.name_key(name)) }

// Says that no feature has been renamed since `was`.
pub spec fn keeps_names(was: State, now: State) -> Bool {
  every key: (Text, Text) {
    if was.features.row(key) is some(old_row) {
      now.features.row(key) is some(new_row)
        and content(new_row).name == content(old_row).name
        and content(new_row).name_source == content(old_row).name_source
    }
  }
}
