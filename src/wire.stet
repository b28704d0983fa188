// The shapes of JSON that several routes read or write.
import json { Json }
import unicode
import server/db { Page }
import server/owned
import server/row_ids { Id }
import ./access { Specimens }
import ./specimen { Specimen, Values }

pub const max_characters = 500

// Something that a curator types.
pub type Name = Text
  where it.char_count() <= max_characters and not it.is_empty() and unicode.trim(it) == it,
    "must be 1 to 500 characters, with no space at either end"

// Reads a list's `after` and `limit` from the query string.
pub type Paging = owned.Wanted<500>

pub data SpecimenView {
  id: Id<Specimens>,
  department: Text,
  catalog_number: Text,
  taxon: Text?,
  collector: Text?,
  place: Text?,
  date: Text?,
  label: Values,
}

pub SpecimenView is Json { writes_null = true }
pub SpecimenView is row_ids.Searchable { skip label }

pub fn view_of(specimen: Specimen) -> SpecimenView {
  Values { collector, place, date } = specimen.displayed()
  SpecimenView {
    id: Id<Specimens>(specimen.id),
    department: specimen.department,
    catalog_number: specimen.catalog_number,
    taxon: specimen.taxon,
    collector,
    place,
    date,
    label: specimen.label,
  }
}

pub fn views_of(page: Page<Specimen>) -> Page<SpecimenView> {
  Page { items: page.items.map(view_of), next: page.next }
}
