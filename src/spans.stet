// The days that a partial date could mean.
import time { Date }

// Days are numbered as if each month had 31, so that a day has the same place in every year.
const days_per_year = 12 * 31

// How much of its year a date gives. "12 June" could be in any year, and "12.vi.23" in any century,
// so their days come around again after `period`.
pub table Era | period: Int {
  any_year    | 372
  any_century | 37_200
  exact       | 3_720_000
}

type Day = Int where 0 <= it < 3_720_000

pub data Span { first: Day, last: Day, era: Era } where first <= last

// One end of a span, as it was written.
pub data Point { year: Int, month: Int? = none, day: Int? = none }

// Returns none if either end isn't in the calendar, or they're the wrong way around.
pub fn between(from: Point, to: Point, era: Era) -> Span? {
  (first, last) = (try from.day_number(era, 1, 1), try to.day_number(era, 12, 31))
  if first <= last { Span { first, last, era } } else { none }
}

// Whether `to` is the day, the month or the year after `from`, whichever they give.
pub fn are_consecutive(from: Point, to: Point, era: Era) -> Bool {
  start = from.first_day(era) else return false
  next = if from.day is not none {
    start.plus_days(1)
  } else {
    start.plus_months(if from.month is none { 12 } else { 1 })
  }

  next is not none and next == to.first_day(era)
}

fn Point.first_day(self, era: Era) -> Date? {
  if not (0 <= @year <= 9999) { return none }

  // 2000 was a leap year, so 29 February needs no year.
  year = if era == :exact { @year } else { 2000 + @year }
  Date.of(year, @month else 1, @day else 1)
}

fn Point.day_number(self, era: Era, default_month: Int, default_day: Int) -> Day? {
  _ = try @first_day(era)
  Day.of(
    @year * days_per_year + ((@month else default_month) - 1) * 31 + (@day else default_day) - 1
  )
}

// Whether the two could mean the same day.
pub fn overlap(a: Span, b: Span) -> Bool {
  // Dates that give their years are compatible just when they share a day.
  claim if a.era == :exact and b.era == :exact {
    result == (a.first <= b.last and b.first <= a.last)
  }

  // This case is usual, and needs no division.
  if a.era == :exact and b.era == :exact { return a.first <= b.last and b.first <= a.last }

  period = min(a.era.period, b.era.period)
  (b.first - a.first).floor_mod(period) <= a.last - a.first
    or (a.first - b.first).floor_mod(period) <= b.last - b.first
}

// Whether each day that this could mean is one that `outer` could.
pub fn Span.is_within(self, outer: Span) -> Bool {
  start = (@first - outer.first).floor_mod(outer.era.period)
  @era.period >= outer.era.period and start + @last - @first <= outer.last - outer.first
}

// Its first and last day within a century. Spans that overlap have bounds that do.
pub fn Span.bounds(self) -> (Int, Int) {
  century = Era.any_century.period
  if @era == :any_year or @first / century != @last / century { return (0, century) }
  (@first % century, @last % century)
}

// About how many days this could mean.
pub fn Span.day_count(self) -> Int { (@last - @first + 1) * (Era.exact.period / @era.period) }

// As in ISO 8601, with an X for each digit that isn't known: 1923-06, XX23-06-12 or 1922/1923.
pub fn Span.iso(self) -> Text {
  size = if @is_made_of(days_per_year) { 4 } else if @is_made_of(31) { 7 } else { 10 }
  (first, last) = (iso_day(@first, @era), iso_day(@last, @era))
  if first[..size] == last[..size] { copy first[..size] } else { "{first[..size]}/{last[..size]}" }
}

fn Span.is_made_of(self, days: Int) -> Bool { @first % days == 0 and (@last + 1) % days == 0 }

fn iso_day(day: Day, era: Era) -> Text {
  year = match era {
    :any_year => "XXXX"
    :any_century => "XX{(day / days_per_year).zero_pad(2)}"
    :exact => (day / days_per_year).zero_pad(4)
  }

  "{year}-{(day % days_per_year / 31 + 1).zero_pad(2)}-{(day % 31 + 1).zero_pad(2)}"
}
