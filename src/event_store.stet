// Loads and saves events. What's saved is always a group that has passed `grouping.check`.
import sql { Row }
import server/db { Page, Tx }
import server/row
import ./access { Curator }
import ./facts
import ./gazetteer { Gazetteer }
import ./grouping { Compatible, Group, Member }
import ./name_store { Record }
import ./overruling { Overruled }
import ./specimen { Values }
import ./specimen_store

pub data Event {
  id: Int,
  collector_id: Int?,
  collector: Text?,
  place_id: Int?,
  place: Text?,
  date: Text?,
  specimen_count: Int,
  departments: List<Text>,
}

pub Event is Row

fn event_rows() -> sql.Rows<Event> {
  """
    select event.*, collector.name as collector, place.name as place,
      (select count(*) from {access.memberships()} where membership.event_id = event.id) as specimen_count,
      array(
        select distinct specimen.department
        from {access.memberships()} join {access.specimens()} on specimen.id = membership.specimen_id
        where membership.event_id = event.id order by 1) as departments
    from {access.events()}
      left join {access.collectors()} on collector.id = event.collector_id
      left join {access.places()} on place.id = event.place_id
    """
}

pub fn find_event(edit tx: Tx, id: Int) -> Event? { tx.find<Event>(event_rows(), id) }

pub data EventFilter {
  collector_id: Int? = none,
  place_id: Int? = none,
  among_places: List<Int>? = none,
}

pub fn page_of_events(edit tx: Tx, filter: EventFilter, wanted: db.PageRequest) -> Page<Event> {
  var rows = event_rows()
  if filter.collector_id is some(id) { rows = rows.where("collector_id = {id}") }
  if filter.place_id is some(id) { rows = rows.where("place_id = {id}") }
  if filter.among_places is some(ids) { rows = rows.where("place_id = any({ids})") }
  tx.page<Event>(rows, "id", wanted)
}

// Returns the ids of the shared places that say or imply all that `region` does.
pub fn places_within(edit tx: Tx, gazetteer: Gazetteer, region: Str) -> List<Int> {
  wanted = facts.read(gazetteer, :place, region)
  tx.all<Record>("select * from {access.places()}")
    .filter(place => facts.covers(facts.read(gazetteer, :place, place.name), wanted))
    .map(place => place.id)
}

// An event as it was loaded. Pass it to `save_event` along with what it's to become.
pub type Loaded { pub readonly id: Int, pub readonly group: Group }

pub fn load_event(edit tx: Tx, gazetteer: Gazetteer, id: Int) -> Loaded? {
  event = try find_event(edit tx, id)
  members = specimen_store.specimens_in(edit tx, id).map(each => {
    Member(gazetteer, each, each.membership else panic("it was found by its event"))
  })

  shared = Values { collector: event.collector, place: event.place, date: event.date }
  Loaded { id, group: Group { shared, members } }
}

// Whether no member has been taken out or moved. One that was would stay in the event unchecked.
pub spec fn keeps_members(before: Group, after: Group) -> Bool {
  after.members.size >= before.members.size
    and every at, member in before.members { after.members[at].id == member.id }
}

// Writes what's new or has changed. Fails if that overrules a label, unless `may_overrule` is set.
pub fn save_event(
  edit tx: Tx,
  curator: Curator,
  before: Loaded,
  after: Compatible,
  may_overrule: Bool = false,
) {
  proved require keeps_members(before.group, after.group)

  save_displayed(edit tx, curator, before.id, before.group, after)
  save_known(edit tx, curator, corrected_members(before.group, after))
  overruling.check(overruling.in_event(before.group, after.group), may_overrule)
}

// Moves the specimens of `other` into `kept`, and deletes it.
pub fn save_merged(edit tx: Tx, curator: Curator, kept: Loaded, other: Loaded, after: Compatible) {
  proved require keeps_members(kept.group.beside(other.group), after.group)

  tx.execute(
    "update {access.memberships_for(curator)} set event_id = {kept.id} where event_id = {other.id}"
  )
  tx.must_change("delete from {access.events_for(curator)} where id = {other.id}")
  before = kept.group.beside(other.group)
  save_displayed(edit tx, curator, kept.id, before, after)

  // What's known of every member is saved, so that it's next loaded just as it was checked.
  save_known(edit tx, curator, after.group.members)
  overruling.check(overruling.in_event(before, after.group), may_overrule: false)
}

// Writes the shared values and the exceptions that are new or have changed.
fn save_displayed(edit tx: Tx, curator: Curator, id: Int, before: Group, after: Compatible) {
  if after.group.shared != before.shared {
    shared = shared_row(edit tx, curator, after.group.shared)
    tx.must_change("""
      update {access.events_for(curator)}
      set collector_id = {shared.collector_id}, place_id = {shared.place_id}, date = {shared.date}
      where id = {id}
      """)
  }

  unchanged = Set.of(before.members.map(member => (member.id, member.exceptions)))
  changed = after.group.members.filter(member => not unchanged.has((member.id, member.exceptions)))
  save_members(edit tx, curator, id, changed)
}

// Returns the members whose correction has to be saved by `save_known`.
fn corrected_members(before: Group, after: Compatible) -> List<Member> {
  proved require keeps_members(before, after.group)

  var found = List<Member>()
  for at, was in before.members {
    now = after.group.members[at]
    if was.needs_saving(now, before.shared, after.group.shared) { found.push(now) }
  }

  found
}

// Writes what each displayed before it joined, and what's known from its label.
fn save_known(edit tx: Tx, curator: Curator, members: [Member]) {
  for (own, known), alike in members.group_by(each => (each.own, each.label.known)) {
    tx.must_change("""
      update {access.specimens_for(curator)}
      set own_collector = {own.collector}, own_place = {own.place}, own_date = {own.date},
        last_known_place = {known.place}, last_known_date = {known.date}
      where id = any({alike.map(member => member.id)})
      """)
  }
}

// Returns the new event's id.
pub fn add_event(edit tx: Tx, curator: Curator, checked: Compatible) -> Int {
  shared = shared_row(edit tx, curator, checked.group.shared)
  id = row.required(tx.execute_one<Int>("""
    insert into {access.events_for(curator)} (collector_id, place_id, date)
    values ({shared.collector_id}, {shared.place_id}, {shared.date}) returning id
    """))
  save_members(edit tx, curator, id, checked.group.members)
  id
}

fn save_members(edit tx: Tx, curator: Curator, event_id: Int, members: [Member]) {
  _ = tx.insert_all(
    access.memberships_for(curator),
    members.map(member => membership_row(event_id, member)),
    "(specimen_id) do update set collector = excluded.collector, place = excluded.place, date = excluded.date",
  )

  ids = members.map(member => member.id)
  tx.execute(
    "update {access.specimens_for(curator)} set is_detached = false where id = any({ids}) and is_detached"
  )
}

data SharedRow { collector_id: Int?, place_id: Int?, date: Text? }

fn shared_row(edit tx: Tx, curator: Curator, shared: Values) -> SharedRow {
  SharedRow {
    collector_id: shared.collector.map(
      name => name_store.id_for(edit tx, access.collectors_for(curator), name)
    ),
    place_id: shared.place.map(
      name => name_store.id_for(edit tx, access.places_for(curator), name)
    ),
    date: shared.date,
  }
}

data MembershipRow is Row {
  specimen_id: Int,
  event_id: Int,
  collector: Text?,
  place: Text?,
  date: Text?,
}

fn membership_row(event_id: Int, member: Member) -> MembershipRow {
  Values { collector, place, date } = member.exceptions
  MembershipRow { specimen_id: member.id, event_id, collector, place, date }
}

pub fn rename_collector(
  edit tx: Tx,
  curator: Curator,
  collector: Record,
  name: Str,
  may_merge: Bool,
) -> Record {
  name_store.rename(
    edit tx,
    access.collectors_for(curator),
    collector,
    name,
    may_merge,
    (same, id) => {
      same.execute(
        "update {access.events_for(curator)} set collector_id = {id} where collector_id = {collector.id}"
      )
    },
  )
}

// Fails with a Conflict if the new name doesn't fit one of the events at that place.
pub fn rename_place(
  edit tx: Tx,
  curator: Curator,
  gazetteer: Gazetteer,
  place: Record,
  name: Str,
  may_merge: Bool,
  may_overrule: Bool,
) -> Record {
  var overruled = List<Overruled>()
  for id in tx.all<Int>(
    "select id from {access.events()} where place_id = {place.id} order by id"
  ) {
    group = (load_event(edit tx, gazetteer, id) else panic("it was just found")).group
    checked = group.with_shared(gazetteer, Values { ..group.shared, place: name })
    save_known(edit tx, curator, corrected_members(group, checked))
    overruled.append(overruling.in_event(group, checked.group))
  }

  renamed = name_store.rename(
    edit tx,
    access.places_for(curator),
    place,
    name,
    may_merge,
    (same, id) => {
      same.execute(
        "update {access.events_for(curator)} set place_id = {id} where place_id = {place.id}"
      )
    },
  )

  overruling.check(overruled, may_overrule)
  renamed
}
