// The routes for specimens.
import error
import json { Json }
import server/db { Page, Tx }
import server/http { Created }
import server/verbs { Verbs }
import ./access { Curator, Reader }
import ./specimen_store { Accession, SpecimenFilter }
import ./specimen { Values }
import ./wire { Changes, Name, Paging, SpecimenView }
import ./event_store
import ./gazetteer_store

pub fn add_routes(edit router: http.Router<Text>) {
  router.query("GET /specimens", list_specimens)
  router.query("GET /specimens/:id", show_specimen)
  router.change("POST /specimens", add_specimen)
  router.with(http.Options { max_body: 16 << 20, cpu: 5s }, group => {
    group.change("POST /imports", import_specimens)
  })

  router.with(wire.compares_places, group => {
    group.change("PATCH /specimens/:id", correct_specimen)
    group.change("POST /specimens/:id/detach", detach)
  })
}

data Search is http.Query { department: Text? = none, catalog_number: Text? = none }

fn list_specimens(_: Reader, edit tx: Tx, search: Search, paging: Paging) -> Page<SpecimenView> {
  filter = SpecimenFilter { department: search.department, catalog_number: search.catalog_number }
  wire.views_of(specimen_store.page_of_specimens(edit tx, filter, paging.page()))
}

fn specimen_view(edit tx: Tx, id: Int) -> SpecimenView {
  wire.view_of(error.found(specimen_store.find_specimen(edit tx, id)))
}

fn show_specimen(_: Reader, edit tx: Tx, id: Int) -> SpecimenView { specimen_view(edit tx, id) }

// A department and a catalog number have to fit in one entry of an index.
type Code = Text
  where wire.is_name(it, 100), "must be 1 to 100 characters, with no space at either end"

// A label may say anything, or nothing.
type Verbatim = Text where it.char_count() <= wire.max_characters, "must be at most 500 characters"

data Label { collector: Verbatim? = none, place: Verbatim? = none, date: Verbatim? = none }

data NewSpecimen is Json {
  department: Code,
  catalog_number: Code,
  taxon: Name? = none,
  label: Label,
}

fn NewSpecimen.accession(self) -> Accession {
  Accession {
    department: @department,
    catalog_number: @catalog_number,
    taxon: @taxon,
    label: Values { collector: @label.collector, place: @label.place, date: @label.date },
  }
}

fn add_specimen(curator: Curator, edit tx: Tx, new: NewSpecimen) -> Created<SpecimenView> {
  ids = specimen_store.add_specimens(edit tx, curator, [new.accession()])
  Created(specimen_view(edit tx, ids[0]))
}

type Batch = List<NewSpecimen> where it.size <= 5_000, "must have at most 5,000 specimens"

data Import is Json { specimens: Batch }
data Imported is Json { specimen_ids: List<Int> }

fn import_specimens(curator: Curator, edit tx: Tx, sent: Import) -> Created<Imported> {
  accessions = sent.specimens.map(new => new.accession())
  Created(Imported { specimen_ids: specimen_store.add_specimens(edit tx, curator, accessions) })
}

// In an event this changes the specimen's exceptions, so a null goes back to the shared value.
fn correct_specimen(curator: Curator, edit tx: Tx, id: Int, changes: Changes) -> SpecimenView {
  found = error.found(specimen_store.find_specimen(edit tx, id))
  wire.check_typed_date(changes.date else none, [
    found.displayed().date,
    specimen.values_on(found.label).date,
  ])
  gazetteer = gazetteer_store.load(edit tx)
  if found.membership is some(membership) {
    event = event_store.load_event(edit tx, gazetteer, membership.event_id)
      else panic("it has a foreign key")
    exceptions = changes.applied_to(membership.exceptions)
    checked = wire.refusing_conflicts(() => event.group.with_exceptions(gazetteer, id, exceptions))
    event_store.save_event(edit tx, curator, event, checked, changes.overrule)
  } else {
    corrected = found.with_own(gazetteer, changes.applied_to(found.own))
    specimen_store.save_ungrouped(edit tx, curator, gazetteer, found, corrected, changes.overrule)
  }

  specimen_view(edit tx, id)
}

fn detach(curator: Curator, edit tx: Tx, id: Int) -> SpecimenView {
  found = error.found(specimen_store.find_specimen(edit tx, id))
  gazetteer = gazetteer_store.load(edit tx)
  detached = found.detached(gazetteer)
  specimen_store.save_ungrouped(edit tx, curator, gazetteer, found, detached)
  wire.view_of(detached)
}
