import ./entries { no_entries }

table names_of(field: Field) -> Str {
  :collector => "Collector leg. coll."
  :place     => "Locality loc. location place"
  :date      => "Date"
}

test "a value isn't known if it only names its field and says so" {
  field = each(Field.all)
  for name in names_of(field).words() {
    expect read(no_entries(), field, "No {name}") is :unknown
      and read(no_entries(), field, "no {name} data") is :unknown
    for unknown in ["unknown", "unk.", "illegible", "not given", "not recorded", "none", "n/a"] {
      texts = ["{unknown}", "{name} {unknown}", "{name}: {unknown}", "[{unknown} {name}]"]
      expect texts.filter(text => read(no_entries(), field, text) is not :unknown).join(" | ") == ""
    }
  }
}

test "a value that says anything else is known" {
  (field, text) = each(
    (Field.place, "Salem, locality unknown"),
    (:place, "NO"),
    (:place, "ND"),
    (:place, "Locality 5"),
    (:date, "1923, date unknown"),
  )
  expect read(no_entries(), field, text) is not :unknown
}
