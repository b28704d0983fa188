// The routes for collecting events.
import error
import json { Json }
import server/db { Page, Tx }
import server/http { Created }
import server/row_ids { Id }
import server/verbs { Verbs }
import ./access { Curator, Events, Reader }
import ./consensus
import ./event_store { Event, EventFilter }
import ./facts
import ./gazetteer { Gazetteer }
import ./gazetteer_store
import ./grouping { Group, Newcomer }
import ./specimen { Values }
import ./specimen_store { SpecimenFilter }
import ./wire { Changes, Name, Paging, SpecimenView }

pub fn add_routes(edit router: http.Router<Text>) {
  router.query("GET /events/:id", show_event)
  router.query("GET /events/:id/specimens", list_specimens)
  router.with(wire.compares_places, group => {
    group.query("GET /events", list_events)
    group.change("POST /events", accept_group)
    group.change("PATCH /events/:id", correct_event)
    group.change("POST /events/:id/specimens", add_to_event)
    group.change("POST /events/:id/merge", merge_events)
  })
}

data EventView {
  id: Id<Events>,
  collector_id: Int?,
  collector: Text?,
  place_id: Int?,
  place: Text?,
  date: Text?,
  date_read_as: List<Text>,
  specimen_count: Int,
  departments: List<Text>,
}

EventView is Json { writes_null = true }

fn view_of(event: Event) -> EventView {
  EventView {
    id: Id<Events>(event.id),
    collector_id: event.collector_id,
    collector: event.collector,
    place_id: event.place_id,
    place: event.place,
    date: event.date,
    date_read_as: wire.date_read_as(event.date),
    specimen_count: event.specimen_count,
    departments: event.departments,
  }
}

fn event_view(edit tx: Tx, id: Int) -> EventView {
  view_of(error.found(event_store.find_event(edit tx, id)))
}

fn show_event(_: Reader, edit tx: Tx, id: Int) -> EventView { event_view(edit tx, id) }

// An empty `within` is told from one that's left out, since it names no place.
data Search is http.Query {
  collector_id: Int? = none,
  place_id: Int? = none,
  within: Text?? = none,
}

fn list_events(_: Reader, edit tx: Tx, search: Search, paging: Paging) -> Page<EventView> {
  var filter = EventFilter { collector_id: search.collector_id, place_id: search.place_id }
  if search.within is some(sent) {
    region = sent else ""
    if not facts.is_given(:place, region) {
      fail error.with_field(error.bad_request("must name a place"), "within")
    }

    gazetteer = gazetteer_store.load(edit tx)
    filter.among_places = event_store.places_within(edit tx, gazetteer, region)
  }

  page = event_store.page_of_events(edit tx, filter, paging.page())
  Page { items: page.items.map(view_of), next: page.next }
}

data InDepartment is http.Query { department: Text? = none }

fn list_specimens(
  _: Reader,
  edit tx: Tx,
  id: Int,
  only: InDepartment,
  paging: Paging,
) -> Page<SpecimenView> {
  event = error.found(event_store.find_event(edit tx, id))
  filter = SpecimenFilter { event_id: event.id, department: only.department }
  wire.views_of(specimen_store.page_of_specimens(edit tx, filter, paging.page()))
}

type SpecimenIds = List<Int>
  where not it.is_empty() and Set.of(it).size == it.size,
    "must have at least one id, and no repeats"

// A shared value that's left out is chosen from the specimens' own.
data NewEvent is Json {
  specimen_ids: SpecimenIds,
  collector: Name? = none,
  place: Name? = none,
  date: Name? = none,
}

// The group needn't be one that was proposed. It's checked against the catalog as it is now.
fn accept_group(curator: Curator, edit tx: Tx, new: NewEvent) -> Created<EventView> {
  gazetteer = gazetteer_store.load(edit tx)
  newcomers = load_newcomers(edit tx, gazetteer, new.specimen_ids)
  wire.check_typed_date(new.date, newcomers.map(each => each.own.date))
  typed = Values { collector: new.collector, place: new.place, date: new.date }
  group = Group {
    shared: typed.over(consensus.shared_values(gazetteer, newcomers.map(each => each.own))),
  }

  checked = wire.refusing_conflicts(() => group.joined_by(gazetteer, newcomers))
  id = event_store.add_event(edit tx, curator, checked)
  Created(event_view(edit tx, id))
}

data Addition is Json { specimen_ids: SpecimenIds }

fn add_to_event(curator: Curator, edit tx: Tx, id: Int, addition: Addition) -> EventView {
  gazetteer = gazetteer_store.load(edit tx)
  event = error.found(event_store.load_event(edit tx, gazetteer, id))
  newcomers = load_newcomers(edit tx, gazetteer, addition.specimen_ids)
  checked = wire.refusing_conflicts(() => event.group.joined_by(gazetteer, newcomers))
  event_store.save_event(edit tx, curator, event, checked)
  event_view(edit tx, id)
}

fn load_newcomers(edit tx: Tx, gazetteer: Gazetteer, ids: [Int]) -> List<Newcomer> {
  specimens = specimen_store.find_specimens(edit tx, ids)
  found = Set.of(specimens.map(each => each.id))
  if ids.first_where(id => not found.has(id)) is some(id) {
    fail error.not_found("there's no specimen {id}")
  }

  specimens.map(each => {
    if each.membership is some(membership) {
      fail error.conflict(
        "specimen {each.id} is already in event {membership.event_id}",
        code: "already_grouped",
      )
    }

    Newcomer(gazetteer, each)
  })
}

data Merge is Json { event_id: Int }

// The event in the path stays, and the one in the body is gone afterwards.
fn merge_events(curator: Curator, edit tx: Tx, id: Int, merge: Merge) -> EventView {
  if merge.event_id == id {
    fail error.with_field(error.bad_request("must be another event"), "event_id")
  }

  gazetteer = gazetteer_store.load(edit tx)
  kept = error.found(event_store.load_event(edit tx, gazetteer, id))
  other = event_store.load_event(edit tx, gazetteer, merge.event_id)
    else fail error.not_found("there's no event {merge.event_id}")
  checked = wire.refusing_conflicts(() => kept.group.merged_with(gazetteer, other.group))
  event_store.save_merged(edit tx, curator, kept, other, checked)
  event_view(edit tx, id)
}

// A new collector or place is this event's alone. Other events keep the record that it had.
fn correct_event(curator: Curator, edit tx: Tx, id: Int, changes: Changes) -> EventView {
  gazetteer = gazetteer_store.load(edit tx)
  event = error.found(event_store.load_event(edit tx, gazetteer, id))
  wire.check_typed_date(changes.date else none, [event.group.shared.date])
  checked = wire.refusing_conflicts(
    () => event.group.with_shared(gazetteer, changes.applied_to(event.group.shared))
  )
  event_store.save_event(edit tx, curator, event, checked, changes.overrule)
  event_view(edit tx, id)
}
