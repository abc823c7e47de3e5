// The routes for the features that a department uses under a contract, such as mail or a calendar.
import error
import json { Json }
import unicode
import server/http { Created, Reply, Request, Response, SignedIn }
import server/private_rows { Private }
import server/saved_state { Tx }
import server/verbs { Verbs }
import ./access { Viewer }
import ./drift { max_records }
import ./entry { Adoption, Event, Note, Rename, Retirement }
import ./evidence { Records }
import ./log_spec { log_of, new_rename_says_nothing, say_the_same }
import ./logbook { bad_field, EntryView }
import ./paging { Page, Wanted }
import ./state {
  content, database, Feature, keeps_names, LegibleName, name_hash, NameHash, row_moves_with_log,
  State,
}

pub fn add_routes(edit router: http.Router<Text>) {
  router.write("POST /contracts/:contract/features", adopt)
  router.read("GET /contracts/:contract/features", list)
  router.write("POST /contracts/:contract/features/:feature/retirement", retire)
  router.write("POST /contracts/:contract/features/:feature/name", rename)
}

data NewFeature is Json { name: LegibleName, records: Records, at: Moment, note: Note = "" }
data NewRetirement is Json { at: Moment, note: Note = "" }
data NewName is Json { name: LegibleName, note: Note = "" }

data FeatureView is Json {
  id: Text,
  name: Text,
  records: Int,
  adopted_at: Moment,
  is_retired: Bool,
}

fn view_of(id: Str, feature: Feature) -> FeatureView {
  Feature { name, records, adopted_at, is_retired, .. } = feature
  FeatureView { id, name, records, adopted_at, is_retired }
}

fn row_of(state: State, viewer: Viewer, contract: Str, id: Str) -> Feature {
  viewer.open(state.features.get((contract, id)) else panic("a feature keeps its row"))
}

fn in_use(state: State, writer: Viewer, contract: Str, id: Str) -> Feature {
  feature = writer.open(error.found(state.features.get((contract, id))))
  if feature.is_withdrawn { fail error.not_found() }
  if feature.is_retired {
    fail error.conflict("The feature has been retired.", code: "retired")
  }

  feature
}

// Returns the feature, if it can take an entry that's dated `at`.
pub fn in_use_at(state: State, writer: Viewer, contract: Str, id: Str, at: Moment) -> Feature {
  feature = in_use(state, writer, contract, id)
  if at <= feature.adopted_at {
    fail bad_field("at", "has to be after the feature came into use")
  }

  feature
}

pub fn checked_volume(records: Int) -> Records {
  Records.of(records)
    else fail error.conflict("A feature holds 0 to {max_records} records.", code: "bad_volume")
}

// Says whether the feature gave up the name after `at`. If the clock was set back, a rename's date
// may be too early, but the log's order still shows what came before it.
fn gave_up_after(state: State, contract: Str, hash: NameHash, feature: Str, at: Moment) -> Bool {
  renames = state.log.all_by(it => it.former_names).under((contract, hash, feature))
  if (copy renames).after((contract, hash, feature, at)).limit(1).count() > 0 { return true }
  activity = state.first_activity_after(feature, at) else return false
  for row in renames {
    if row.key().1 > activity { return true }
  }

  false
}

// Says whether a feature other than `id` gave up the name after `at`, and hasn't taken it back.
// Such a feature may yet log a failure from when it had the name.
fn was_held_after(
  state: State,
  viewer: Viewer,
  contract: Str,
  id: Str,
  name: Str,
  at: Moment,
) -> Bool {
  hash = name_hash(name)
  var renames = state.log.all_by(it => it.former_names).under((contract, hash)).reversed()
  loop {
    latest = viewer.open((copy renames).limit(1).values().first() else return false)
    other_id = latest.event.feature() else panic("a rename has a feature")
    other = row_of(state, viewer, contract, other_id)
    is_former_holder = other_id != id and not other.is_withdrawn and name_hash(other.name) != hash
    if is_former_holder and gave_up_after(state, contract, hash, other_id, at) { return true }

    // It may have given the name up thousands of times, so go straight to the next feature.
    renames = renames.before((contract, hash, other_id))
  }
}

// Fails unless the feature `id`, which was adopted at `at`, can take the name.
//
// A feature's rehearsals come after its adoption. If that could be before a namesake's failure or
// growth, the passes from before those could be logged again, and would count. Renaming the
// namesake mustn't open that way either.
fn check_name_is_free(
  state: State,
  viewer: Viewer,
  contract: Str,
  id: Str,
  name: Str,
  at: Moment,
  take too_early: error.Error,
) {
  key = unicode.name_key(name)
  for row in state.features.all().under(contract) {
    (other_id, other) = (row.key().1, viewer.open(row.value()))
    if other_id == id or other.is_withdrawn or unicode.name_key(other.name) != key { continue }
    if not other.is_retired {
      fail error.conflict("A feature with that name is in use.", code: "taken")
    }

    if state.has_activity_after(other_id, at) { fail too_early }
  }

  if was_held_after(state, viewer, contract, id, name, at) { fail too_early }
}

// Even a retired one counts, since bringing this feature back would revive the passes from before
// that one's failures. So does one that still had the name after this one's adoption.
fn has_later_namesake(
  state: State,
  viewer: Viewer,
  contract: Str,
  id: Str,
  feature: Feature,
) -> Bool {
  key = unicode.name_key(feature.name)
  for row in state.features.all().under(contract) {
    other = viewer.open(row.value())

    // A feature has its name from its latest rename or its adoption, and all ids are in order.
    is_later = (other.name_source else row.key().1) > (feature.name_source else id)
    if is_later and not other.is_withdrawn and unicode.name_key(other.name) == key { return true }
  }

  was_held_after(state, viewer, contract, id, feature.name, feature.adopted_at)
}

// Returns the feature as it would be without this event of its log, or fails if it can't be.
pub fn without(state: State, viewer: Viewer, contract: Str, id: Str, event: Event) -> Feature {
  var feature = row_of(state, viewer, contract, id)
  match event {
    :growth(growth) => feature.records = checked_volume(feature.records - growth.records)
    :retirement(_) => {
      if has_later_namesake(state, viewer, contract, id, feature) {
        fail error.conflict("Another feature has taken that name.", code: "taken")
      }

      feature.is_retired = false
    }
    :adoption(adoption) => {
      if state.has_entries(id, feature) {
        fail error.conflict("Withdraw the feature's other entries first.", code: "has_entries")
      }

      feature.records =
        Records.of(feature.records - adoption.records) else panic("no growth is left")
      feature.is_withdrawn = true
    }
    else => {}
  }

  feature
}

fn add_feature(edit state: State, edit tx: Tx, contract: Str, new: NewFeature) -> FeatureView {
  claim if succeeds and (old state).matches_log() { state.matches_log() }

  // The new feature has the name that was sent, and no other row changes.
  claim if succeeds {
    state.features.differs_only_at((old state).features, (contract, result.id))
      and state.features.row((contract, result.id)) is some(row)
      and content(row).name == new.name
  }

  writer = access.contract_writer(state, tx, contract)
  id = tx.new_id()
  too_early = bad_field("at", "can't be before another feature's last use of that name")
  check_name_is_free(state, writer, contract, id, new.name, new.at, too_early)

  event = Event.adoption(Adoption { feature: id, records: new.records })
  _ = logbook.append(edit state, edit tx, writer, contract, new.at, event, new.note)
  feature = Feature { name: new.name, records: new.records, adopted_at: new.at }
  state.features.insert((contract, id), Private(writer.department(), feature))
  proof row_moves_with_log(old state, state, (contract, id), event)
  view_of(id, feature)
}

fn adopt(caller: SignedIn<Text>, request: Request, contract: Str, new: NewFeature) -> Response {
  logbook.catch_up_with(new.at)
  database.write(request, caller, (state, tx) => {
    Created(add_feature(edit state, edit tx, contract, new)).respond()
  })
}

fn retire_feature(
  edit state: State,
  edit tx: Tx,
  contract: Str,
  feature: Str,
  new: NewRetirement,
) -> EntryView {
  claim if succeeds and (old state).matches_log() { state.matches_log() }
  claim if succeeds { keeps_names(old state, state) }

  writer = access.contract_writer(state, tx, contract)
  retired = Feature { ..in_use_at(state, writer, contract, feature, new.at), is_retired: true }
  if state.has_activity_after(feature, new.at) {
    fail bad_field("at", "can't be before a rehearsal or growth of the feature")
  }

  state.features.put((contract, feature), Private(writer.department(), retired))
  event = Event.retirement(Retirement { feature })
  added = logbook.append(edit state, edit tx, writer, contract, new.at, event, new.note)
  proof row_moves_with_log(old state, state, (contract, feature), event)
  added
}

fn retire(
  caller: SignedIn<Text>,
  request: Request,
  contract: Str,
  feature: Str,
  new: NewRetirement,
) -> Response {
  logbook.catch_up_with(new.at)
  database.write(request, caller, (state, tx) => {
    Created(retire_feature(edit state, edit tx, contract, feature, new)).respond()
  })
}

fn rename_feature(
  edit state: State,
  edit tx: Tx,
  contract: Str,
  feature: Str,
  new: NewName,
) -> EntryView {
  claim if succeeds and (old state).matches_log() { state.matches_log() }

  // The feature has the name that was sent, and no row changes in any other way.
  claim if succeeds {
    state.features.differs_only_at((old state).features, (contract, feature))
      and (old state).features.row((contract, feature)) is some(old_row)
      and state.features.row((contract, feature)) is some(new_row)
      and content(new_row) == Feature { ..content(old_row), name: new.name, name_source: result.id }
  }

  // Nothing changes that a report's figures are worked out from, except the length of the log.
  claim identical(state, State { ..old state, features: state.features, log: state.log })
  claim if succeeds {
    say_the_same(log_of(old state, contract), log_of(state, contract))
  }

  writer = access.contract_writer(state, tx, contract)
  was = in_use(state, writer, contract, feature)
  if unicode.name_key(new.name) != unicode.name_key(was.name) {
    too_early =
      error.conflict("Another feature used that name after this one's adoption.", code: "taken")
    check_name_is_free(state, writer, contract, feature, new.name, was.adopted_at, too_early)
  }

  event = Event.rename(Rename { feature, from_name: was.name, to_name: new.name })
  source = tx.new_id()
  renamed = Feature { ..was, name: new.name, name_source: source }
  state.features.put((contract, feature), Private(writer.department(), renamed))
  added = logbook.append_as(edit state, tx, writer, contract, source, tx.now, event, new.note)
  proof new_rename_says_nothing(old state, state, (contract, source))
  proof row_moves_with_log(old state, state, (contract, feature), event)
  added
}

fn rename(
  caller: SignedIn<Text>,
  request: Request,
  contract: Str,
  feature: Str,
  new: NewName,
) -> Response {
  database.write(request, caller, (state, tx) => {
    Created(rename_feature(edit state, edit tx, contract, feature, new)).respond()
  })
}

fn list(
  caller: SignedIn<Text>,
  request: Request,
  contract: Str,
  wanted: Wanted,
) -> Page<FeatureView> {
  database.read(request, state => {
    viewer = access.contract_viewer(state, caller, contract)
    rows = state.features.all().under(contract)
    page = rows.page(wanted.from, wanted.limit, ((_, id), stored) => {
      feature = viewer.open(stored)
      if feature.is_withdrawn { none } else { some(view_of(id, feature)) }
    })

    Page { items: page.items, next: page.next }
  })
}
