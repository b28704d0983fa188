// Loads and saves the catalog. All of its SQL is here.
import sql { Row }
import server/db { Tx }
import ./access { Curator }
import ./specimen { Specimen, Values }

data SpecimenRow is Row {
  id: Int,
  department: Text,
  catalog_number: Text,
  taxon: Text?,
  label_collector: Text?,
  label_place: Text?,
  label_date: Text?,
  own_collector: Text?,
  own_place: Text?,
  own_date: Text?,
}

fn SpecimenRow.specimen(self) -> Specimen {
  Specimen {
    id: @id,
    department: @department,
    catalog_number: @catalog_number,
    taxon: @taxon,
    label: Values { collector: @label_collector, place: @label_place, date: @label_date },
    own: Values { collector: @own_collector, place: @own_place, date: @own_date },
  }
}

pub data Accession { department: Text, catalog_number: Text, taxon: Text?, label: Values }

// Returns none if the department already has that catalog number.
pub fn add_specimen(edit tx: Tx, curator: Curator, new: Accession) -> Specimen? {
  own = specimen.values_on(new.label)
  added = try tx.execute_one<SpecimenRow>("""
    insert into {access.specimens_for(curator)} (
      department, catalog_number, taxon,
      label_collector, label_place, label_date, own_collector, own_place, own_date)
    values (
      {new.department}, {new.catalog_number}, {new.taxon},
      {new.label.collector}, {new.label.place}, {new.label.date},
      {own.collector}, {own.place}, {own.date})
    on conflict (catalog_number, department) do nothing returning *
    """)
  added.specimen()
}
