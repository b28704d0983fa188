// Loads and saves specimens.
import error
import sql { Row }
import server/db { Page, Tx }
import ./access { Curator }
import ./gazetteer { Gazetteer }
import ./overruling
import ./specimen { Membership, Specimen, Values }

data SpecimenRow is Row {
  id: Int,
  department: Text,
  catalog_number: Text,
  taxon: Text?,
  label_collector: Text?,
  label_place: Text?,
  label_date: Text?,
  own_collector: Text?,
  own_place: Text?,
  own_date: Text?,
  last_known_place: Text?,
  last_known_date: Text?,
  is_detached: Bool,
  event_id: Int?,
  shared_collector: Text?,
  shared_place: Text?,
  shared_date: Text?,
  exception_collector: Text?,
  exception_place: Text?,
  exception_date: Text?,
}

fn SpecimenRow.specimen(self) -> Specimen {
  Specimen {
    id: @id,
    department: @department,
    catalog_number: @catalog_number,
    taxon: @taxon,
    label: Values { collector: @label_collector, place: @label_place, date: @label_date },
    own: Values { collector: @own_collector, place: @own_place, date: @own_date },
    last_known: Values { place: @last_known_place, date: @last_known_date },
    is_detached: @is_detached,
    membership: @event_id.map(event_id => Membership {
      event_id,
      shared: Values { collector: @shared_collector, place: @shared_place, date: @shared_date },
      exceptions: Values {
        collector: @exception_collector,
        place: @exception_place,
        date: @exception_date,
      },
    }),
  }
}

fn specimen_rows() -> sql.Rows<SpecimenRow> {
  """
    select specimen.*, membership.event_id,
      collector.name as shared_collector, place.name as shared_place, event.date as shared_date,
      membership.collector as exception_collector, membership.place as exception_place,
      membership.date as exception_date
    from {access.specimens()}
      left join {access.memberships()} on membership.specimen_id = specimen.id
      left join {access.events()} on event.id = membership.event_id
      left join {access.collectors()} on collector.id = event.collector_id
      left join {access.places()} on place.id = event.place_id
    """
}

pub fn find_specimen(edit tx: Tx, id: Int) -> Specimen? {
  tx.find<SpecimenRow>(specimen_rows(), id).map(row => row.specimen())
}

pub fn find_specimens(edit tx: Tx, ids: [Int]) -> List<Specimen> {
  all(edit tx, specimen_rows().where("id = any({ids})"))
}

pub fn specimens_in(edit tx: Tx, event_id: Int) -> List<Specimen> {
  all(edit tx, specimen_rows().where("event_id = {event_id}"))
}

pub fn all_but_detached(edit tx: Tx) -> List<Specimen> {
  all(edit tx, specimen_rows().where("not is_detached"))
}

// Specimens that have the same event, or none, and the same in all that's saved about their place.
pub data Alike { event_id: Int?, ids: List<Int> }
pub Alike is Row

// Those of one event are listed together. A specimen is left out if it's in no event and has never
// had another place than its label's, since the gazetteer has no bearing on it.
pub fn alike_in_place(edit tx: Tx) -> List<Alike> {
  tx.all<Alike>("""
    select event_id, array_agg(id order by id) as ids from {specimen_rows()} found
    where event_id is not null or own_place is distinct from label_place or last_known_place is not null
    group by event_id, label_place, own_place, exception_place, last_known_place
    order by event_id, min(id)
    """)
}

fn all(edit tx: Tx, rows: sql.Rows<SpecimenRow>) -> List<Specimen> {
  tx.all<SpecimenRow>("select * from {rows} found order by id").map(row => row.specimen())
}

pub data SpecimenFilter {
  event_id: Int? = none,
  department: Text? = none,
  catalog_number: Text? = none,
}

pub fn page_of_specimens(
  edit tx: Tx,
  filter: SpecimenFilter,
  wanted: db.PageRequest,
) -> Page<Specimen> {
  var rows = specimen_rows()
  if filter.event_id is some(id) { rows = rows.where("event_id = {id}") }
  if filter.department is some(name) { rows = rows.where("department = {name}") }
  if filter.catalog_number is some(number) { rows = rows.where("catalog_number = {number}") }
  page = tx.page<SpecimenRow>(rows, "id", wanted)
  Page { items: page.items.map(row => row.specimen()), next: page.next }
}

// Saves a specimen that's now in no event. Taking one out can't put the others in conflict. Fails
// if a label that counted in `was` is overruled, unless `may_overrule` is set.
pub fn save_ungrouped(
  edit tx: Tx,
  curator: Curator,
  gazetteer: Gazetteer,
  was: Specimen,
  saved: Specimen,
  may_overrule: Bool = false,
) {
  proved require saved.membership is none

  tx.execute("delete from {access.memberships_for(curator)} where specimen_id = {saved.id}")
  tx.must_change("""
    update {access.specimens_for(curator)}
    set own_collector = {saved.own.collector}, own_place = {saved.own.place},
      own_date = {saved.own.date}, last_known_place = {saved.last_known.place},
      last_known_date = {saved.last_known.date}, is_detached = {saved.is_detached}
    where id = {saved.id}
    """)
  overruling.check(overruling.in_specimen(gazetteer, was, saved), may_overrule)
}

// Writes the one thing that a change to the gazetteer may change about a specimen.
pub fn save_known_place(edit tx: Tx, curator: Curator, ids: [Int], place: Text?) {
  tx.must_change(
    "update {access.specimens_for(curator)} set last_known_place = {place} where id = any({ids})"
  )
}

pub data Accession { department: Text, catalog_number: Text, taxon: Text?, label: Values }

data NewRow is Row {
  department: Text,
  catalog_number: Text,
  taxon: Text?,
  label_collector: Text?,
  label_place: Text?,
  label_date: Text?,
  own_collector: Text?,
  own_place: Text?,
  own_date: Text?,
}

fn Accession.row(self) -> NewRow {
  own = specimen.values_on(@label)
  NewRow {
    department: @department,
    catalog_number: @catalog_number,
    taxon: @taxon,
    label_collector: @label.collector,
    label_place: @label.place,
    label_date: @label.date,
    own_collector: own.collector,
    own_place: own.place,
    own_date: own.date,
  }
}

data Numbered is Row { id: Int, department: Text, catalog_number: Text }

// Returns the id for each department and catalog number that's in use, among at least those of
// `new`.
fn ids_by_number(edit tx: Tx, new: [Accession]) -> Map<(Text, Text), Int> {
  numbers = new.map(each => each.catalog_number)
  rows =
    tx.all<Numbered>("select * from {access.specimens()} where catalog_number = any({numbers})")
  Map.of(rows, row => ((row.department, row.catalog_number), row.id))
}

// Returns the new specimens' ids, in order.
pub fn add_specimens(edit tx: Tx, curator: Curator, new: [Accession]) -> List<Int> {
  var taken = Set.of(ids_by_number(edit tx, new).keys())
  for position, each in new {
    if not taken.add((each.department, each.catalog_number)) {
      fail error.conflict(
        "the catalog number at position {position} is already used in its department",
        code: "number_taken",
      )
    }
  }

  _ = tx.insert_all(access.specimens_for(curator), new.map(each => each.row()))
  ids = ids_by_number(edit tx, new)
  new.map(each => ids.get((each.department, each.catalog_number)) else panic("it was just added"))
}
