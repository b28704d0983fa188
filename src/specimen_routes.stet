// The routes for specimens.
import error
import json { Json }
import server/db { Page, Tx }
import server/http { Created }
import server/verbs { Verbs }
import ./access { Curator, Reader }
import ./specimen_store { Accession, SpecimenFilter }
import ./specimen { Values }
import ./wire { Name, Paging, SpecimenView }

pub fn add_routes(edit router: http.Router<Text>) {
  router.query("GET /specimens", list_specimens)
  router.query("GET /specimens/:id", show_specimen)
  router.change("POST /specimens", add_specimen)
  router.change("POST /specimens/:id/detach", detach)
  router.with(http.Options { max_body: 16 << 20, cpu: 5s }, group => {
    group.change("POST /imports", import_specimens)
  })
}

data Search is http.Query { department: Text? = none, catalog_number: Text? = none }

fn list_specimens(_: Reader, edit tx: Tx, search: Search, paging: Paging) -> Page<SpecimenView> {
  filter = SpecimenFilter { department: search.department, catalog_number: search.catalog_number }
  wire.views_of(specimen_store.page_of_specimens(edit tx, filter, paging.page()))
}

fn show_specimen(_: Reader, edit tx: Tx, id: Int) -> SpecimenView {
  wire.view_of(error.found(specimen_store.find_specimen(edit tx, id)))
}

// A department and a catalog number have to fit in one entry of an index.
type Code = Name where it.char_count() <= 100, "must be at most 100 characters"

// A label may say anything, or nothing.
type Verbatim = Text where it.char_count() <= wire.max_characters, "must be at most 500 characters"

data Label { collector: Verbatim? = none, place: Verbatim? = none, date: Verbatim? = none }

data NewSpecimen is Json {
  department: Code,
  catalog_number: Code,
  taxon: Name? = none,
  label: Label,
}

fn NewSpecimen.accession(self) -> Accession {
  Accession {
    department: @department,
    catalog_number: @catalog_number,
    taxon: @taxon,
    label: Values { collector: @label.collector, place: @label.place, date: @label.date },
  }
}

fn add_specimen(curator: Curator, edit tx: Tx, new: NewSpecimen) -> Created<SpecimenView> {
  ids = specimen_store.add_specimens(edit tx, curator, [new.accession()])
  Created(
    wire.view_of(specimen_store.find_specimen(edit tx, ids[0]) else panic("it was just added"))
  )
}

type Batch = List<NewSpecimen> where it.size <= 5_000, "must have at most 5,000 specimens"

data Import is Json { specimens: Batch }
data Imported is Json { specimen_ids: List<Int> }

fn import_specimens(curator: Curator, edit tx: Tx, sent: Import) -> Created<Imported> {
  accessions = sent.specimens.map(new => new.accession())
  Created(Imported { specimen_ids: specimen_store.add_specimens(edit tx, curator, accessions) })
}

fn detach(curator: Curator, edit tx: Tx, id: Int) -> SpecimenView {
  detached = error.found(specimen_store.find_specimen(edit tx, id)).detached()
  specimen_store.save_ungrouped(edit tx, curator, detached)
  wire.view_of(detached)
}
