import keys
import time
import server/scenarios
import ./scene { accept, accept_new, catalog_with, outcome, proposed, with_curator }

fn date(text: Str) -> Date { read(text) else panic("it gives a date") }

fn read_as(text: Str) -> Text { date(text).iso().join(" or ") }

test read_as {
  "1923-06-12"                      => "1923-06-12"
  "12.VI.1923"                      => "1923-06-12"
  "12vi1923"                        => "1923-06-12"
  "June 12th, 1923"                 => "1923-06-12"
  "[3rd of Sept. 1923]"             => "1923-09-03"
  "25/12/1923"                      => "1923-12-25"
  "12/25/1923"                      => "1923-12-25"
  "3/4/1923"                        => "1923-04-03 or 1923-03-04"
  "Aug. 1923"                       => "1923-08"
  "6/1923"                          => "1923-06"
  "1923"                            => "1923"
  "12.vi.23"                        => "XX23-06-12"
  "June '23"                        => "XX23-06"
  "June 23"                         => "XXXX-06-23 or XX23-06"
  "June 5"                          => "XXXX-06-05"
  "12 June"                         => "XXXX-06-12"
  "12–14 June 1923"                 => "1923-06-12/1923-06-14"
  "1923-06-12/14"                   => "1923-06-12/1923-06-14"
  "May 30 to June 2, 1923"          => "1923-05-30/1923-06-02"
  "28 Dec 1922 - 3 Jan 1923"        => "1922-12-28/1923-01-03"
  "June-July 1923"                  => "1923-06/1923-07"
  "12-14 June"                      => "XXXX-06-12/XXXX-06-14"
  "June 12-14, 1923"                => "1923-06-12/1923-06-14"
  "30.v.-2.vi.1923"                 => "1923-05-30/1923-06-02"
  "Dec 28, 1922 to Jan 3, 1923"     => "1922-12-28/1923-01-03"
  "1922-12-28/1923-01-03"           => "1922-12-28/1923-01-03"
  "Dec 1922 - Jan 1923"             => "1922-12/1923-01"
  "1922-12/1923-01"                 => "1922-12/1923-01"
  "1922/1923"                       => "1922/1923"
  "1923-06-00"                      => "1923-06"
  "1923-00-00"                      => "1923"
  "12-14.6.1923"                    => "1923-06-12/1923-06-14"
  "12, 13 June 1923"                => "1923-06-12/1923-06-13"
  "30 June, 1 July 1923"            => "1923-06-30/1923-07-01"
  "June 12, 1923, to June 15, 1923" => "1923-06-12/1923-06-15"

  "29 Feb 1923"                     => ""
  "0 June 1923"                     => ""
  "14-12 June 1923"                 => ""
  "1923-00-12"                      => ""
  "1923-13-00"                      => ""
  "0000-00-00"                      => ""
  "6/10-12/1923"                    => ""
  "1, 15 June 1923"                 => ""
  "12 June, 15 June 1923"           => ""
  "1923, 1925"                      => ""
  "summer 1923"                     => ""
  "before 1923"                     => ""
  "<1923"                           => ""
  "192?"                            => ""
  "1920s"                           => ""
  "99999999999999999999999"         => ""
}

fn fit(a: Str, b: Str) -> Bool {
  expect compatible(date(a), date(b)) == compatible(date(b), date(a))
  compatible(date(a), date(b))
}

test fit {
  "12.vi.1923", "June 1923"         => true
  "12.vi.23", "1923"                => true
  "12 June", "1923-06"              => true
  "14 June 1923", "12-14 June 1923" => true
  "3/4/1923", "3 April 1923"        => true
  "3/4/1923", "March 1923"          => true
  "June 12", "6/12/1923"            => true
  "June 23", "12/6/1923"            => true
  "Summer 1923", "summer, 1923."    => true

  "12 June 1923", "13 June 1923"    => false
  "12 June 1923", "12 June 1823"    => false
  "15 June 1923", "12-14 June 1923" => false
  "12.vi.23", "1924"                => false
  "12 June", "July 1923"            => false
  "3/4/1923", "4/3/1923"            => false
  "June 12", "June 23"              => false
  "3/4/1923", "May 1923"            => false
  "summer 1923", "winter 1923"      => false
  "summer 1923", "1950"             => false
}

// Ways that a label might give this day, or part of it. One outing's labels are alike in whether
// they put the day first, and in whether "June 12" leaves out the year or the day.
fn ways_to_write(day: time.Date, is_day_first: Bool, omits_year: Bool) -> List<Text> {
  (month, year) = (month_names[day.month - 1], (day.year % 100).zero_pad(2))
  numbers = if is_day_first { "{day.day}/{day.month}" } else { "{day.month}/{day.day}" }
  [
    "{day}",
    "{day.year}",
    "{month} {day.year}",
    "{day.day} {month}",
    "{day.day} {month} {year}",
    "{numbers}/{day.year}",
    "{numbers}/{year}",
    if omits_year { "{month} {day.day}" } else { "{month} {year}" },
  ]
}

test "labels that are true of one day never conflict" {
  day = time.Date.of(each(1905, 1912, 1950), each(1, 6, 12), each(1, 6, 12, 23))
    else panic("it's a day")
  texts = ways_to_write(day, each(true, false), each(true, false))
  for text in texts { expect texts.filter(other => fit(text, other)) == texts }
}

// The ways to write two days, each as what comes before the mark between them and what comes after.
fn ways_to_list(a: time.Date, b: time.Date) -> List<(Text, Text)> {
  (month, next) = (month_names[a.month - 1], month_names[b.month - 1])
  var ways: List<(Text, Text)> = [
    ("{a}", "{b}"),
    ("{a.day} {month} {a.year}", "{b.day} {next} {b.year}"),
    ("{month} {a.day}, {a.year}", "{next} {b.day}, {b.year}"),
  ]

  if a.year != b.year { return ways }
  ways.push(("{a.day}th of {month[..3]}.", "{b.day}th of {next[..3]}., {b.year}"))
  ways.push(("{month} {a.day}", "{next} {b.day}, {b.year}"))
  if a.month != b.month { return ways }
  ways + [
    ("{a.day}.", "{b.day}. {month} {a.year}"),
    ("{a.day}", "{b.day}.{month_numerals[a.month - 1]}.{a.year % 100}"),
    ("{a.day}th", "{b.day}th {month}"),
    ("{month} {a.day}", "{b.day}, {a.year}"),
    ("{a}", "{b.day}"),
  ]
}

// `all` has consecutive dates. A range fits those from its first to its last. With a comma, it may
// only fit the two that it names, so it's unread if there are others between them.
fn expect_fits(way: (Text, Text), all: [Text], first: Int, last: Int) {
  fitting = all[first..=last].join(" ")
  for mark in ["-", " – ", "/", " to ", ", to ", ",", ", ", " , "] {
    text = "{way.0}{mark}{way.1}"
    wanted = if mark.trim() == "," and last > first + 1 { "" } else { fitting[..] }
    expect (text, all.filter(other => fit(text, other)).join(" ")) == (text, wanted)
  }
}

test "two days are a range, unless only a comma stands for days between them" {
  start = time.Date.parse(each("1923-02-26", "1924-02-26", "1923-06-28", "1922-12-29"))
    else panic("it's a day")
  days = start.through(start.plus_days(5) else panic("it's a day"))
  (first, gap) = (each(0..4), each(1, 2))
  for way in ways_to_list(days[first], days[first + gap]) {
    expect_fits(way, days.map(day => "{day}"), first, first + gap)
  }
}

test "so are two months, or two years" {
  (first, gap) = (each(0..3), each(1, 2))
  years: List<Text> = ["1922", "1923", "1924", "1925", "1926"]
  expect_fits((years[first], years[first + gap]), years, first, first + gap)

  months: List<Text> = ["1922-10", "1922-11", "1922-12", "1923-01", "1923-02"]
  names = ["Oct. 1922", "Nov. 1922", "Dec. 1922", "Jan. 1923", "Feb. 1923"]
  (a, b) = (names[first], names[first + gap])
  var ways: List<(Text, Text)> = [(months[first], months[first + gap]), (a, b)]
  if b.ends_with("1922") { ways.push((a[..4], b)) }
  for way in ways { expect_fits(way, months, first, first + gap) }
}

fn ordinal(number: Int) -> Text {
  if 11 <= number <= 13 or not (1 <= number % 10 <= 3) { return "{number}th" }
  "{number}{["st", "nd", "rd"][number % 10 - 1]}"
}

test "an ordinal is a day, wherever it stands" {
  for number in 1..100 {
    (nth, day) = (ordinal(number), number.zero_pad(2))
    for text in ["July {nth}", "JULY {nth.upper_ascii()}.", "{nth} of July", "vii {nth}"] {
      expect (text, read_as(text)) == (text, if number <= 31 { "XXXX-07-{day}" } else { "" })
    }

    // Only a year could stand there.
    for text in ["12 July {nth}", "12-14 July {nth}", "25/7/{nth}", "July '{nth}", "19{nth}"] {
      expect (text, read_as(text)) == (text, "")
    }
  }
}

test "a month and an ordinal fit no other day that's written after the month" {
  day = each(10..=30)
  days = List.filled_by(21, at => at + 10)
  expect days.filter(other => fit("June {ordinal(day)}", "June {other}")) == [day]
  expect days.filter(other => fit("June {ordinal(day)}", "June {ordinal(other)}")) == [day]
  expect days.filter(other => fit("June {ordinal(day)}", "June {other}, 19{day}")) == [day]
}

test "June 23rd is a day, and not a year"
    with scenarios, keys.Keys, keys.KeyChecks = scene.test_keys() {
  with_curator(cleo => {
    ids = catalog_with(cleo, :date, ["June 23rd", "12 June 1923"])
    expect cleo.get("/specimens/1").json_at("date_read_as") == `["XXXX-06-23"]`
    expect proposed(cleo) == "" and outcome(accept(cleo, ids)) == "incompatible"
    expect outcome(cleo.patch("/specimens/1", `{"date":"12 June 1923"}`)) == "overrules_label"
    expect outcome(accept_new(cleo, :date, ["June 23rd", "23 June 1950"])) == "201"
    expect outcome(accept_new(cleo, :date, ["June 23", "12 June 1923"])) == "201"
  })
}

test "some texts give no date" {
  expect read(each("", "?", "s.d.", "n.d.", "No date")) is none
}

test "a more precise date covers a vaguer one, and not the other way around" {
  vague = date(each("June 1923", "12.vi.23", "12 June", "6/12/1923", "1923", "10-14 June 1923"))
  exact = date("1923-06-12")
  expect exact.covers(vague) and not vague.covers(exact) and exact.vagueness() < vague.vagueness()
}

test "a date with two readings covers another only if it does so both ways" {
  expect date("3/4/1923").covers(date("3/4/23")) and not date("3/4/1923").covers(date("April 1923"))
}

test "any day reads back from the usual ways to write it" (day: time.Date) {
  if day.year < 1000 { return }  // Its year wouldn't have four digits.
  (name, numeral) = (month_names[day.month - 1], month_numerals[day.month - 1])
  for text in ["{day}", "{day.day}.{numeral}.{day.year}", "{name} {day.day}, {day.year}"] {
    expect read_as(text) == "{day}"
  }
}

test "zeros at the end of a date that begins with its year are what it leaves out" {
  (year, month, mark) = (each(1900, 1923, 2000), each(1..=12).zero_pad(2), each("-", "/", "."))
  expect date("{year}{mark}{month}{mark}00") == date("{year}-{month}")
  expect date("{year}{mark}00{mark}00") == date("{year}")
  expect read_as("{year}{mark}00{mark}{month}") == ""

  // After a day and a month, they're a year.
  expect read_as("23{mark}{month}{mark}00") == "XX00-{month}-23"
}

test "days before a month's number mean what they do before its name" {
  (first, last, month) = (each(1, 6, 11, 12, 30), each(2, 7, 12, 14, 31), each(2, 6, 12))
  for mark in ["-", ".–", " to ", ", "] {
    for stop in [".", ". ", "/"] {
      expect read_as("{first}{mark}{last}{stop}{month}{stop}1923")
        == read_as("{first}{mark}{last} {month_names[month - 1]} 1923")

      // With the month first, the same numbers mustn't be taken for other days.
      expect read_as("{month}{stop}{first}{mark}{last}{stop}1923") == ""
    }
  }
}

test "any date is compatible with itself" (text: Text) {
  if read(text) is some(found) { expect compatible(found, found) and found.covers(found) }
}
