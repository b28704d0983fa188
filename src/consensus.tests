import ./entries { entries_of, no_entries }

fn chosen(field: Field, texts: [Str], entries: Str = "") -> Text {
  specimens = texts.map(text => Values { collector: text, place: text, date: text })
  shared_values(Gazetteer(entries_of(entries)), specimens).get(field) else "nothing"
}

test "the fullest spelling and the most precise date are shared" {
  expect chosen(:collector, ["leg. J. Smith", "J. Smith", "John Smith"]) == "John Smith"
  expect chosen(:place, ["Mt. Hood, Ore.", "Mount Hood, Oregon", "Mt. Hood"])
    == "Mount Hood, Oregon"
  expect chosen(:date, ["1923", "June 1923", "12.vi.1923", "1923"]) == "12.vi.1923"
}

test "what only a few labels say isn't shared" {
  expect chosen(:collector, ["Smith", "Smith & Jones", "Smith"]) == "Smith"
  expect chosen(:collector, ["Lee", "Fotheringham", "Lee"]) == "Lee"
  expect chosen(:place, ["Blue Creek", "under log, Blue Creek", "Blue Cr."]) == "Blue Creek"
}

test "a place that implies the others is shared, as it's written" {
  expect chosen(
    :place,
    ["North America", "Salem", "Oregon"],
    "Salem < Oregon | Oregon < North America",
  ) == "Salem"
}

test "a value that no label gives isn't made up" {
  expect shared_values(no_entries(), []) == Values {}
  expect chosen(each(Field.all), ["unknown", "?"]) == "nothing"
  expect chosen(:date, ["s.d.", "s.d.", "summer 1923"]) == "summer 1923"
}
