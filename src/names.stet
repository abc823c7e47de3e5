// What a new name may be, when two names are the same, and whether a name is free for a feature.
//
// A feature's rehearsals come after its adoption. If a feature could take a name that another used
// after that adoption, the passes from before the other's failure or growth could be logged again
// under that name, and would count. So a name is free for a feature unless:
// - a feature in use has it,
// - a retired feature has it, and was rehearsed or grew after this one's adoption, or
// - another feature gave it up after this one's adoption, and hasn't taken it back.
// Withdrawn features and entries don't count.
import error
import sha256
import unicode
import ./access { Viewer }
import ./logbook { bad_field }
import ./state { Feature, Name, State }

// What a request may send. A stored name is just a `Name`, since it may be from before this rule.
pub type LegibleName = Name where is_legible(it), "can't have a control or an invisible character"

// Says whether a reader sees all of the name, on one line. Otherwise it could pass for another.
pub fn is_legible(name: Str) -> Bool { not name.char_list().any(c => is_unseen(c)) }

fn is_unseen(c: Char) -> Bool {
  unicode.category(c) is :control | :line_separator | :paragraph_separator
    or unicode.is_default_ignorable(c)
}

// A name, apart from its case, the spaces around it and how its accents were typed.
pub type NameKey { text: Text }

pub fn NameKey.new(name: Str) -> NameKey { NameKey { text: unicode.name_key(name) } }

pub fn NameKey.is_same_as(self, name: Str) -> Bool { self == NameKey(name) }

// The log's index keeps this in place of the key, since an index isn't private and a name can be
// long.
pub type NameHash = [u8; 32]

pub fn NameKey.hash(self) -> NameHash { sha256.sha256(@text) }

// A feature that asks for a name.
data Applicant { contract: Str, id: Str, adopted_at: Moment, name: NameKey }

// Why a name isn't free. `used_since` means since the applicant's adoption.
type Obstacle = in_use | used_since

fn name_in_use() -> error.Error {
  error.conflict("A feature with that name is in use.", code: "taken")
}

// Fails unless the name is free for the new feature `id`.
pub fn check_adoption(state: State, viewer: Viewer, contract: Str, id: Str, name: Str, at: Moment) {
  applicant = Applicant { contract, id, adopted_at: at, name: NameKey(name) }
  match applicant.obstacle(state, viewer) else return {
    :in_use => fail name_in_use()
    :used_since => fail bad_field("at", "can't be before another feature's last use of that name")
  }
}

// Fails unless the name is the feature's own, or is free for it.
pub fn check_rename(
  state: State,
  viewer: Viewer,
  contract: Str,
  id: Str,
  feature: Feature,
  name: Str,
) {
  applicant = Applicant { contract, id, adopted_at: feature.adopted_at, name: NameKey(name) }
  if applicant.name.is_same_as(feature.name) { return }
  match applicant.obstacle(state, viewer) else return {
    :in_use => fail name_in_use()
    :used_since => fail error.conflict(
      "Another feature used that name after this one's adoption.",
      code: "taken",
    )
  }
}

// Fails unless a retired feature can come back into use under its name. One that took the name
// later is in the way even if it's retired too, since this one's passes would outlive its failures.
pub fn check_comeback(state: State, viewer: Viewer, contract: Str, id: Str, feature: Feature) {
  applicant = Applicant {
    contract,
    id,
    adopted_at: feature.adopted_at,
    name: NameKey(feature.name),
  }

  later_holder = applicant.first_other(state, viewer, (other_id, other) => {
    named_by(other_id, other) > named_by(id, feature) and applicant.name.is_same_as(other.name)
  })

  if later_holder is not none or applicant.was_given_up_since(state, viewer) {
    fail error.conflict("Another feature has taken that name.", code: "taken")
  }
}

// A feature has its name from its latest rename or else its adoption. All ids are in the order that
// they were made, so these show which of two features took its name later.
fn named_by(id: Str, feature: Feature) -> Str { feature.name_source else id }

// If several features have the name, the first to be registered that's in the way gives the reason.
fn Applicant.obstacle(self, state: State, viewer: Viewer) -> Obstacle? {
  holder = @first_other(state, viewer, (id, other) => {
    @name.is_same_as(other.name)
      and (not other.is_retired or state.has_activity_after(id, @adopted_at))
  })

  if holder is some(other) {
    return if other.is_retired { :used_since } else { :in_use }
  }

  if @was_given_up_since(state, viewer) { :used_since } else { none }
}

fn Applicant.is_other(self, id: Str, feature: Feature) -> Bool {
  id != @id and not feature.is_withdrawn
}

// Returns the first of the contract's other features that `is_wanted`, given its id and its row.
fn Applicant.first_other(
  self,
  state: State,
  viewer: Viewer,
  is_wanted: fn(Str, Feature) -> Bool,
) -> Feature? {
  for row in state.features.all().under(@contract) {
    (id, other) = (row.key().1, viewer.open(row.value()))
    if @is_other(id, other) and is_wanted(id, other) { return other }
  }

  none
}

// Says whether another feature gave up the name after this one's adoption, and hasn't taken it
// back. Such a feature may yet log a failure from when it had the name.
fn Applicant.was_given_up_since(self, state: State, viewer: Viewer) -> Bool {
  hash = @name.hash()
  var renames = state.log.all_by(it => it.former_names).under((@contract, hash)).reversed()
  loop {
    latest = viewer.open((copy renames).limit(1).values().first() else return false)
    id = latest.event.feature() else panic("a rename has a feature")
    other = viewer.open(state.features.get((@contract, id)) else panic("a feature keeps its row"))
    is_former_holder = @is_other(id, other) and not @name.is_same_as(other.name)
    if is_former_holder and gave_up_after(state, @contract, hash, id, @adopted_at) { return true }

    // It may have given the name up thousands of times, so go straight to the next feature.
    renames = renames.before((@contract, hash, id))
  }
}

// Says whether the feature gave up the name after `at`. If the clock was set back, a rename's date
// may be too early. So one also counts if it was logged after a rehearsal or growth that's dated
// after `at`.
fn gave_up_after(state: State, contract: Str, hash: NameHash, feature: Str, at: Moment) -> Bool {
  renames = state.log.all_by(it => it.former_names).under((contract, hash, feature))
  if (copy renames).after((contract, hash, feature, at)).limit(1).count() > 0 { return true }
  activity = first_activity_after(state, feature, at) else return false
  for row in renames {
    if row.key().1 > activity { return true }
  }

  false
}

// Of the feature's rehearsals and growth that are dated after `at`, returns the id of the one that
// was logged first.
fn first_activity_after(state: State, feature: Str, at: Moment) -> Text? {
  var first: Text? = none
  for row in state.log.all_by(it => it.activity).under(feature).after((feature, at)) {
    id = row.key().1
    if first is not some(earliest) or id < earliest { first = id }
  }

  first
}
