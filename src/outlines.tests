import ./entries { entries_of }
import ./gazetteer { Gazetteer }

// Expects that the outlines, and their index, rule out none of these that are compatible.
fn expect_none_missed(all: [(Fact, Fact)]) {
  outlines = all.map(((date, place)) => Outline(date, place))
  index = Index(outlines)
  for at, (date, place) in all {
    near = index.near(outlines[at])
    for other, (other_date, other_place) in all {
      expect near.has(other) == outlines[at].might_fit(outlines[other])
      if facts.compatible(date, other_date) and facts.compatible(place, other_place) {
        expect near.has(other)
      }
    }
  }
}

test "no two dates that are compatible are ruled out" {
  dates = [
    "", "summer 1923", "1923", "1823", "June 1923", "12 June 1923", "13 June 1923", "12.vi.23",
    "12 June", "June 23", "June 23rd", "3/4/1923", "4/3/23", "March 1923", "3 April 1923",
    "1899-1901", "1900", "31.xii.99", "1 Jan 1900", "1.i.00", "1800-1999", "29 Feb",
  ]

  expect_none_missed(dates.map(text => (facts.read(Gazetteer([]), :date, text), :unknown)))
}

test "no two places that are compatible are ruled out" {
  gazetteer = Gazetteer(
    entries_of(
      each(
        "",
        "Salem < Marion Co. | Oregon < USA | Ore. = Oregon | Baja California = BC | Ceylon = Sri Lanka",
      )
    )
  )

  parts = [
    "", "Salem", "Sal.", "S.", "Salina", "Oregon", "Ore.", "OR", "Orem", "Marion County", "USA",
    "U.S.", "United States", "BC", "B.C.", "Baja California", "British Columbia", "Ceylon",
    "Sri Lanka", "km 5", "5 km", "km 36", "Москва", "М.",
  ]

  texts = parts.flat_map(part => ["{part}", "{part}, Oregon", "Salem {part}", "{part}, S."])
  expect_none_missed(texts.map(text => (:unknown, facts.read(gazetteer, :place, text))))
}

test "most that conflict are ruled out" {
  (date, place) = each(("13 June 1923", "Salem, Oregon"), ("12 June 1923", "Sisters, Oregon"))
  outlines = [(date, place), ("12 June 1923", "Salem, Oregon")].map(((day, town)) => {
    Outline(facts.read(Gazetteer([]), :date, day), facts.read(Gazetteer([]), :place, town))
  })

  expect not outlines[0].might_fit(outlines[1])
}
