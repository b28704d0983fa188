// Loads and saves the catalog. All of its SQL is here.
import error
import sql { Row }
import server/db { Page, Tx }
import ./access { Curator }
import ./specimen { Specimen, Values }

data SpecimenRow is Row {
  id: Int,
  department: Text,
  catalog_number: Text,
  taxon: Text?,
  label_collector: Text?,
  label_place: Text?,
  label_date: Text?,
  own_collector: Text?,
  own_place: Text?,
  own_date: Text?,
}

fn SpecimenRow.specimen(self) -> Specimen {
  Specimen {
    id: @id,
    department: @department,
    catalog_number: @catalog_number,
    taxon: @taxon,
    label: Values { collector: @label_collector, place: @label_place, date: @label_date },
    own: Values { collector: @own_collector, place: @own_place, date: @own_date },
  }
}

fn specimen_rows() -> sql.Rows<SpecimenRow> { "select * from {access.specimens()}" }

pub fn find_specimen(edit tx: Tx, id: Int) -> Specimen? {
  tx.find<SpecimenRow>(specimen_rows(), id).map(row => row.specimen())
}

pub data SpecimenFilter { department: Text? = none, catalog_number: Text? = none }

pub fn page_of_specimens(
  edit tx: Tx,
  filter: SpecimenFilter,
  wanted: db.PageRequest,
) -> Page<Specimen> {
  var rows = specimen_rows()
  if filter.department is some(name) { rows = rows.where("department = {name}") }
  if filter.catalog_number is some(number) { rows = rows.where("catalog_number = {number}") }
  page = tx.page<SpecimenRow>(rows, "id", wanted)
  Page { items: page.items.map(row => row.specimen()), next: page.next }
}

pub data Accession { department: Text, catalog_number: Text, taxon: Text?, label: Values }

data NewRow is Row {
  department: Text,
  catalog_number: Text,
  taxon: Text?,
  label_collector: Text?,
  label_place: Text?,
  label_date: Text?,
  own_collector: Text?,
  own_place: Text?,
  own_date: Text?,
}

fn Accession.row(self) -> NewRow {
  own = specimen.values_on(@label)
  NewRow {
    department: @department,
    catalog_number: @catalog_number,
    taxon: @taxon,
    label_collector: @label.collector,
    label_place: @label.place,
    label_date: @label.date,
    own_collector: own.collector,
    own_place: own.place,
    own_date: own.date,
  }
}

data Numbered is Row { id: Int, department: Text, catalog_number: Text }

// Returns the id for each department and catalog number that's in use, among at least those of
// `new`.
fn ids_by_number(edit tx: Tx, new: [Accession]) -> Map<(Text, Text), Int> {
  numbers = new.map(each => each.catalog_number)
  rows =
    tx.all<Numbered>("select * from {access.specimens()} where catalog_number = any({numbers})")
  Map.of(rows, row => ((row.department, row.catalog_number), row.id))
}

// Returns the new specimens' ids, in order.
pub fn add_specimens(edit tx: Tx, curator: Curator, new: [Accession]) -> List<Int> {
  var taken = Set.of(ids_by_number(edit tx, new).keys())
  for position, each in new {
    if not taken.add((each.department, each.catalog_number)) {
      fail error.conflict(
        "the catalog number at position {position} is already used in its department",
        code: "number_taken",
      )
    }
  }

  _ = tx.insert_all(access.specimens_for(curator), new.map(each => each.row()))
  ids = ids_by_number(edit tx, new)
  new.map(each => ids.get((each.department, each.catalog_number)) else panic("it was just added"))
}
