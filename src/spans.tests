fn span(from: Point, to: Point, era: Era) -> Span {
  between(from, to, era) else panic("it's valid")
}

test "a span's ends are in the calendar, and in order" {
  leap_day = Point { year: 0, month: 2, day: 29 }
  expect span(leap_day, leap_day, :any_year).iso() == "XXXX-02-29"
  expect between(Point { ..leap_day, year: 1900 }, Point { year: 1901 }, :exact) is none
  expect between(Point { year: 1923, month: 13 }, Point { year: 1924 }, :exact) is none
  expect between(Point { year: 1924 }, Point { year: 1923 }, :exact) is none
}

// Whether the span could mean this day, worked out from the calendar's fields.
fn allows(from: Point, to: Point, era: Era, year: Int, month: Int, day: Int) -> Bool {
  written_year = match era {
    :any_year => 0
    :any_century => year % 100
    :exact => year
  }

  (from.year, from.month else 1, from.day else 1) <= (written_year, month, day)
    and (written_year, month, day) <= (to.year, to.month else 12, to.day else 31)
}

fn small_world() -> List<(Point, Point, Era)> {
  var found = List<(Point, Point, Era)>()
  for (era, years) in [
    (Era.exact, [1823, 1923]),
    (:exact, [1923, 1924]),
    (:any_century, [23, 24]),
    (:any_year, [0, 0]),
  ] {
    points = years.flat_map(year => [
      Point { year, month: 1 },
      Point { year, month: 6, day: 12 },
      Point { year, month: 12, day: 31 },
    ])
    for from in points {
      for to in points {
        if between(from, to, era) is not none { found.push((from, to, era)) }
      }
    }
  }

  found
}

test "spans overlap just when some day fits both" {
  days = [1823, 1824, 1923, 1924, 1925, 2023, 2024].flat_map(year => [
    (year, 1, 1),
    (year, 1, 31),
    (year, 6, 12),
    (year, 12, 31),
  ])
  for (a_from, a_to, a_era) in small_world() {
    for (b_from, b_to, b_era) in small_world() {
      in_a = days.filter(((y, m, d)) => allows(a_from, a_to, a_era, y, m, d))
      in_both = in_a.count(((y, m, d)) => allows(b_from, b_to, b_era, y, m, d))
      (a, b) = (span(a_from, a_to, a_era), span(b_from, b_to, b_era))
      expect overlap(a, b) == (in_both > 0)
      if a.is_within(b) { expect in_both == in_a.size }
    }
  }
}
