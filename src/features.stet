// The routes for the features that a department uses under a contract, such as mail or a calendar.
import error
import json { Json }
import server/http { Request, Response, SignedIn }
import server/private_rows { Private }
import server/saved_state { Tx }
import server/verbs { Verbs }
import ./access { Viewer }
import ./drift { max_records }
import ./entry { Adoption, Event, Note, Rename, Retirement }
import ./evidence { Records }
import ./log_spec { log_of, new_rename_says_nothing, say_the_same }
import ./logbook { bad_field, EntryView, SentTime }
import ./names { LegibleName }
import ./paging { Page, Wanted }
import ./state { content, database, Feature, keeps_names, row_moves_with_log, State }

pub fn add_routes(edit router: http.Router<Text>) {
  router.write("POST /contracts/:contract/features", adopt)
  router.read("GET /contracts/:contract/features", list)
  router.write("POST /contracts/:contract/features/:feature/retirement", retire)
  router.write("POST /contracts/:contract/features/:feature/name", rename)
}

data NewFeature is Json { name: LegibleName, records: Records, at: Moment, note: Note = "" }
data NewRetirement is Json { at: Moment, note: Note = "" }
data NewName is Json { name: LegibleName, note: Note = "" }

data FeatureView is Json {
  id: Text,
  name: Text,
  records: Int,
  adopted_at: Moment,
  is_retired: Bool,
}

fn view_of(id: Str, feature: Feature) -> FeatureView {
  Feature { name, records, adopted_at, is_retired, .. } = feature
  FeatureView { id, name, records, adopted_at, is_retired }
}

fn in_use(state: State, writer: Viewer, contract: Str, id: Str) -> Feature {
  feature = writer.open(error.found(state.features.get((contract, id))))
  if feature.is_withdrawn { fail error.not_found() }
  if feature.is_retired {
    fail error.conflict("The feature has been retired.", code: "retired")
  }

  feature
}

// Returns the feature, if it can take an entry that's dated `at`.
pub fn in_use_at(state: State, writer: Viewer, contract: Str, id: Str, at: Moment) -> Feature {
  feature = in_use(state, writer, contract, id)
  if at <= feature.adopted_at {
    fail bad_field("at", "has to be after the feature came into use")
  }

  feature
}

pub fn checked_volume(records: Int) -> Records {
  Records.of(records)
    else fail error.conflict("A feature holds 0 to {max_records} records.", code: "bad_volume")
}

// Returns the feature as it would be without this event of its log, or fails if it can't be.
pub fn without(state: State, viewer: Viewer, contract: Str, id: Str, event: Event) -> Feature {
  var feature =
    viewer.open(state.features.get((contract, id)) else panic("a feature keeps its row"))
  match event {
    :growth(growth) => feature.records = checked_volume(feature.records - growth.records)
    :retirement(_) => {
      names.check_comeback(state, viewer, contract, id, feature)
      feature.is_retired = false
    }
    :adoption(adoption) => {
      if state.has_entries(id, feature) {
        fail error.conflict("Withdraw the feature's other entries first.", code: "has_entries")
      }

      feature.records =
        Records.of(feature.records - adoption.records) else panic("no growth is left")
      feature.is_withdrawn = true
    }
    else => {}
  }

  feature
}

fn add_feature(
  edit state: State,
  edit tx: Tx,
  contract: Str,
  new: NewFeature,
  sent: SentTime,
) -> FeatureView {
  claim if succeeds and (old state).matches_log() { state.matches_log() }

  // The new feature has the name that was sent, and no other row changes.
  claim if succeeds {
    state.features.differs_only_at((old state).features, (contract, result.id))
      and state.features.row((contract, result.id)) is some(row)
      and content(row).name == new.name
  }

  writer = access.contract_writer(state, tx, contract)
  id = tx.new_id()
  names.check_adoption(state, writer, contract, id, new.name, new.at)

  event = Event.adoption(Adoption { feature: id, records: new.records })
  _ = logbook.append(edit state, edit tx, writer, contract, sent, event, new.note)
  feature = Feature { name: new.name, records: new.records, adopted_at: new.at }
  state.features.insert((contract, id), Private(writer.department(), feature))
  proof row_moves_with_log(old state, state, (contract, id), event)
  view_of(id, feature)
}

fn adopt(caller: SignedIn<Text>, request: Request, contract: Str, new: NewFeature) -> Response {
  logbook.write_dated(request, caller, new.at, (state, tx, sent) => {
    add_feature(edit state, edit tx, contract, new, sent)
  })
}

fn retire_feature(
  edit state: State,
  edit tx: Tx,
  contract: Str,
  feature: Str,
  new: NewRetirement,
  sent: SentTime,
) -> EntryView {
  claim if succeeds and (old state).matches_log() { state.matches_log() }
  claim if succeeds { keeps_names(old state, state) }

  writer = access.contract_writer(state, tx, contract)
  retired = Feature { ..in_use_at(state, writer, contract, feature, new.at), is_retired: true }
  if state.has_activity_after(feature, new.at) {
    fail bad_field("at", "can't be before a rehearsal or growth of the feature")
  }

  state.features.put((contract, feature), Private(writer.department(), retired))
  event = Event.retirement(Retirement { feature })
  added = logbook.append(edit state, edit tx, writer, contract, sent, event, new.note)
  proof row_moves_with_log(old state, state, (contract, feature), event)
  added
}

fn retire(
  caller: SignedIn<Text>,
  request: Request,
  contract: Str,
  feature: Str,
  new: NewRetirement,
) -> Response {
  logbook.write_dated(request, caller, new.at, (state, tx, sent) => {
    retire_feature(edit state, edit tx, contract, feature, new, sent)
  })
}

fn rename_feature(
  edit state: State,
  edit tx: Tx,
  contract: Str,
  feature: Str,
  new: NewName,
) -> EntryView {
  claim if succeeds and (old state).matches_log() { state.matches_log() }

  // The feature has the name that was sent, and no row changes in any other way.
  claim if succeeds {
    state.features.differs_only_at((old state).features, (contract, feature))
      and (old state).features.row((contract, feature)) is some(old_row)
      and state.features.row((contract, feature)) is some(new_row)
      and content(new_row) == Feature { ..content(old_row), name: new.name, name_source: result.id }
  }

  // Nothing changes that a report's figures are worked out from, except the length of the log.
  claim identical(state, State { ..old state, features: state.features, log: state.log })
  claim if succeeds {
    say_the_same(log_of(old state, contract), log_of(state, contract))
  }

  writer = access.contract_writer(state, tx, contract)
  was = in_use(state, writer, contract, feature)
  names.check_rename(state, writer, contract, feature, was, new.name)

  event = Event.rename(Rename { feature, from_name: was.name, to_name: new.name })
  source = tx.new_id()
  renamed = Feature { ..was, name: new.name, name_source: source }
  state.features.put((contract, feature), Private(writer.department(), renamed))
  added = logbook.append_now(edit state, tx, writer, contract, source, event, new.note)
  proof new_rename_says_nothing(old state, state, (contract, source))
  proof row_moves_with_log(old state, state, (contract, feature), event)
  added
}

fn rename(
  caller: SignedIn<Text>,
  request: Request,
  contract: Str,
  feature: Str,
  new: NewName,
) -> Response {
  logbook.write(request, caller, (state, tx) => {
    rename_feature(edit state, edit tx, contract, feature, new)
  })
}

fn list(
  caller: SignedIn<Text>,
  request: Request,
  contract: Str,
  wanted: Wanted,
) -> Page<FeatureView> {
  database.read(request, state => {
    viewer = access.contract_viewer(state, caller, contract)
    rows = state.features.all().under(contract)
    page = rows.page(wanted.from, wanted.limit, ((_, id), stored) => {
      feature = viewer.open(stored)
      if feature.is_withdrawn { none } else { some(view_of(id, feature)) }
    })

    Page { items: page.items, next: page.next }
  })
}
