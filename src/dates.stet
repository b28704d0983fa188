// Reads the dates on labels, and says which could be the same one.
import text_search
import ./spans { Era, Point, Span }
import ./words

pub type Date =
  // Some dates can be read in two ways. Most have just one reading, which is then given twice.
  | days(Span, Span, Doubt)
  // A date such as "summer 1923" is known, though we can't say which days it means.
  | unread(Text)

// 3/4/1923 may have its day first or its month first, and "June 12" may give a day or a year.
// "June 12th" settles that doubt.
pub type Doubt = no_doubt | day_or_month | day_or_year | settled_as_day

const field_names: List<Text> = ["date"]
const no_date: List<Text> = ["undated", "n d", "nd", "s d", "sd", "s dat", "sine dato"]

// Returns none if the text gives no date.
pub fn read(text: Str) -> Date? {
  if words.says_nothing(words.phrases(text, Map()), field_names, no_date) { return none }
  written = tokens(text)
  parts = without_trailing_zeros(written)
  possible = layouts_of(parts)
  match possible.filter_map(layout => span_of(parts, layout)) {
    [only] => :days(only, only, if settles_doubt(parts) { :settled_as_day } else { :no_doubt })
    [first, second] =>
      :days(first, second, if possible.has("my") { :day_or_year } else { :day_or_month })
    else => :unread(written.map(part => part.text).join(" "))
  }
}

// Whether only its "th" keeps the number after a month from being a year.
fn settles_doubt(tokens: [Token]) -> Bool {
  tokens is [_, day] and day.is_ordinal and day.text.size == 2 and layouts_of(tokens).has("md")
}

// The mark before a token. "To" counts as a dash, and a dash outranks a comma beside it.
type Mark = plain | comma | dash

data Token { text: Text, mark: Mark, is_ordinal: Bool = false }

// Splits a date into its numbers and words. A symbol that may matter, as in "<1923", is a word.
fn tokens(text: Str) -> List<Token> {
  var spaced = "", was_digit = false
  for char in text_search.fold(text).chars {
    is_apostrophe = char is '\'' | '’'
    if is_apostrophe or (char.is_digit() != was_digit and not spaced.ends_with("'")) {
      spaced.push(' ')
    }

    match char {
      ',' => spaced.add(" , ")
      '-' | '–' | '—' => spaced.add(" to ")
      '.' | '/' | '[' | ']' | '(' | ')' => spaced.push(' ')
      else =>
        spaced.push_char(if char.is_space() { ' ' } else if is_apostrophe { '\'' } else { char })
    }

    was_digit = char.is_digit()
  }

  var found = List<Token>(), mark = Mark.plain
  for word in spaced.words() {
    match word {
      "st" | "nd" | "rd" | "th" => if mark == :plain and edit found.last() is some(number) {
        number.is_ordinal = true
      }
      "of" => {}
      "to" => mark = :dash
      "," => if mark == :plain { mark = :comma }
      else => found.push(Token { text: word, mark: replace(edit mark, :plain) })
    }
  }

  found
}

// Some catalogs write June 1923 as 1923-06-00, and 1923 as 1923-00-00.
fn without_trailing_zeros(tokens: [Token]) -> [Token] {
  [year, month, day] = tokens else return tokens
  is_padded = day.text == "00"
    and year.text != "0000"
    and shape_of(year.text) == "Y"
    and shape_of(month.text) == "n"
  if not is_padded { tokens } else if month.text == "00" { tokens[..1] } else { tokens[..2] }
}

// Y is a year, M is a month's name or Roman numeral, and n is a number that could be anything.
fn shape_of(token: Str) -> Text {
  claim result.size == 1

  if month_named(token) is not none { return "M" }
  if token.trim_prefix("'").to_u64() is none { return "?" }
  match token.size {
    1 | 2 if token[0] != '\'' => "n"
    3 if token[0] == '\'' => "Y"
    4 if token[0] != '\'' => "Y"
    else => "?"
  }
}

fn layouts_of(tokens: [Token]) -> List<Text> {
  claim every layout in result { layout.size == tokens.size }

  shape = tokens.map(token => shape_of(token.text)).join("")
  prove shape.size == tokens.size

  // Only its marks tell 10-12.6.1923 from 10/6-12/1923, which has its month first.
  if shape == "nnnY" and tokens.map(token => token.mark == :plain)[1..] != [false, true, true] {
    return []
  }

  layouts(shape).words().map(layout => copy layout)
}

// Says which token is the day, the month and the year. One that's given twice makes a range.
table layouts(shape: Str) -> Str {
  "Y"                        => "y"
  "YY"                       => "yy"
  "M"                        => "m"
  "nM"                       => "dm"
  "nnM"                      => "ddm"
  "Mn"                       => "md my"
  "YM" or "Yn"               => "ym"
  "MY" or "nY"               => "my"
  "MMY"                      => "mmy"
  "MYMY"                     => "mymy"
  "YnYn"                     => "ymym"
  "YMn" or "Ynn"             => "ymd"
  "nMY" or "nMn"             => "dmy"
  "MnY"                      => "mdy"
  "nnY" or "nnn"             => "dmy mdy"
  "Ynnn"                     => "ymdd"
  "nnMY" or "nnMn" or "nnnY" => "ddmy"
  "MnnY"                     => "mddy"
  "nMnMY"                    => "dmdmy"
  "MnMnY"                    => "mdmdy"
  "YnnYnn"                   => "ymdymd"
  "nMYnMY"                   => "dmydmy"
  "MnYMnY"                   => "mdymdy"
  else                       => ""
}

fn span_of(tokens: [Token], layout: Str) -> Span? {
  require layout.size == tokens.size

  for at, token in tokens {
    if token.is_ordinal and layout[at] == 'y' { return none }
  }

  (years, months, days) =
    (fields(tokens, layout, 'y'), fields(tokens, layout, 'm'), fields(tokens, layout, 'd'))
  era: Era = if years.is_empty() {
    :any_year
  } else if years.all(year => year.size == 4) {
    :exact
  } else if years.all(year => year.size == 2) {
    :any_century
  } else {
    return none
  }

  from = Point {
    year: number(years.first()) else 0,
    month: number(months.first()),
    day: number(days.first()),
  }

  to = Point {
    year: number(years.last()) else 0,
    month: number(months.last()),
    day: number(days.last()),
  }

  // "1, 15 June" is two days, and says nothing of those between them.
  if mark_in_range(tokens, layout) == :comma and not spans.are_consecutive(from, to, era) {
    return none
  }

  spans.between(from, to, era)
}

// Returns the mark between the two ends, if the layout is that of a range.
fn mark_in_range(tokens: [Token], layout: Str) -> Mark? {
  require layout.size == tokens.size

  for at, token in tokens {
    if layout.bytes[..at].has(layout[at]) { return token.mark }
  }

  none
}

fn fields(tokens: [Token], layout: Str, letter: u8) -> List<Text> {
  require layout.size == tokens.size

  var found = List<Text>()
  for at, token in tokens {
    if layout[at] == letter { found.push(token.text.trim_prefix("'")) }
  }

  found
}

fn number(field: Str?) -> Int? { month_named(try field) else (try field).to_int() }

const month_names: List<Text> = [
  "january", "february", "march", "april", "may", "june", "july", "august", "september", "october",
  "november", "december",
]

const month_numerals: List<Text> = [
  "i", "ii", "iii", "iv", "v", "vi", "vii", "viii", "ix", "x", "xi", "xii",
]

fn month_named(word: Str) -> Int? {
  at = month_numerals.find_where(numeral => numeral == word)
    else month_names.find_where(name => word.size >= 3 and name.starts_with(word))
  (try at) + 1
}

pub fn compatible(a: Date, b: Date) -> Bool {
  // A date that we can't read is never assumed to fit a different one.
  claim if a is :unread(_) or b is :unread(_) { result == (a == b) }

  // One outing's labels settle the same doubt in the same way, so 3/4/1923 isn't 4/3/1923.
  if a is :days(a_first, a_second, a_doubt) and b is :days(b_first, b_second, b_doubt) {
    if (a_doubt, b_doubt) is (:settled_as_day, :day_or_year) | (:day_or_year, :settled_as_day) {
      return spans.overlap(a_first, b_first)
    }

    return spans.overlap(a_first, b_first)
      or spans.overlap(a_second, b_second)
      or (a_doubt != b_doubt
        and (spans.overlap(a_first, b_second) or spans.overlap(a_second, b_first)))
  }

  a == b
}

// Whether this is at least as precise as `other`, and agrees with it.
pub fn Date.covers(self, other: Date) -> Bool {
  if self is :days(first, second, _) and other is :days(other_first, other_second, _) {
    if first == second {
      return first.is_within(other_first) or first.is_within(other_second)
    }

    return first.is_within(other_first) and second.is_within(other_second)
  }

  self == other
}

// Dates that are compatible have bounds that overlap.
pub fn Date.bounds(self) -> (Int, Int)? {
  :days(first, second, _) = self else return none
  (a, b) = (first.bounds(), second.bounds())
  (min(a.0, b.0), max(a.1, b.1))
}

// Lower is more precise.
pub fn Date.vagueness(self) -> Int {
  match self {
    :days(first, second, _) => first.day_count()
      + if first == second { 0 } else { second.day_count() }
    :unread(_) => Int.max_value()
  }
}

// How the date was read, with one entry for each reading.
pub fn Date.iso(self) -> List<Text> {
  match self {
    :days(first, second, _) => if first == second {
      [first.iso()]
    } else {
      [first.iso(), second.iso()]
    }
    :unread(_) => []
  }
}
