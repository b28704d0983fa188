// Just enough of a date and a place to rule out most that conflict with them. Proposals compare
// nearly every two wordings, so this is small, and has no pointer to follow.
import ./facts { Fact }
import ./places { Sketch }

pub type Outline { first_day: Int, last_day: Int, place: Sketch }

pub fn Outline.new(date: Fact, place: Fact) -> Outline {
  bounds = if date is :date(known) { known.bounds() } else { none }
  (first_day, last_day) = bounds else (0, Int.max_value())
  sketch = if place is :place(known) { known.sketch } else { Sketch.blank() }
  Outline { first_day, last_day, place: sketch }
}

// This is true whenever both the dates and the places are compatible.
pub fn Outline.might_fit(self, other: Outline) -> Bool {
  @place.might_fit(other.place) and @first_day <= other.last_day and other.first_day <= @last_day
}

// Many outlines, kept so that those whose places have the same initials are passed over together.
pub type Index { shelves: List<(Sketch, List<(Int, Outline)>)> }

pub fn Index.new(outlines: [Outline]) -> Index {
  var shelves = Map<Sketch, List<(Int, Outline)>>()
  for at, outline in outlines {
    shelves.get_or_insert(outline.place.blurred(), []).push((at, outline))
  }

  Index { shelves: shelves.map((blurred, shelf) => (blurred, shelf)) }
}

// Returns the positions of those that might fit.
pub fn Index.near(self, wanted: Outline) -> List<Int> {
  var found = List<Int>()
  for (blurred, shelf) in @shelves {
    if not wanted.place.might_fit(blurred) { continue }
    for (at, outline) in shelf {
      if wanted.might_fit(outline) { found.push(at) }
    }
  }

  found
}
