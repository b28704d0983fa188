// The routes for specimens.
import error
import json { Json }
import server/db { Tx }
import server/http { Created }
import server/verbs { Verbs }
import ./access { Curator }
import ./catalog { Accession }
import ./specimen { Values }
import ./wire { Name, SpecimenView }

pub fn add_routes(edit router: http.Router<Text>) { router.change("POST /specimens", add_specimen) }

// A department and a catalog number have to fit in one entry of an index.
type Code = Name where it.char_count() <= 100, "must be at most 100 characters"

// A label may say anything, or nothing.
type Verbatim = Text where it.char_count() <= wire.max_characters, "must be at most 500 characters"

data Label { collector: Verbatim? = none, place: Verbatim? = none, date: Verbatim? = none }

data NewSpecimen is Json {
  department: Code,
  catalog_number: Code,
  taxon: Name? = none,
  label: Label,
}

fn NewSpecimen.accession(self) -> Accession {
  Accession {
    department: @department,
    catalog_number: @catalog_number,
    taxon: @taxon,
    label: Values { collector: @label.collector, place: @label.place, date: @label.date },
  }
}

fn add_specimen(curator: Curator, edit tx: Tx, new: NewSpecimen) -> Created<SpecimenView> {
  added = catalog.add_specimen(edit tx, curator, new.accession())
    else fail error.conflict("the department already has that catalog number", code: "number_taken")
  Created(wire.view_of(added))
}
