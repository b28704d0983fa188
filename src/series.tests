// Tries every series of steps on one specimen, by visiting each state that it can reach.
import ./entries { no_entries }
import ./meanings { Day, Meaning, Town }
import ./replay { in_event_of, merges_with_empty }

// The steps that correct what the specimen displays to `values`, or that remove its exceptions.
fn corrections(found: Specimen, values: Values, may_overrule: Bool = true) -> List<Step> {
  if found.membership is none { return [:correct_loose(found.id, values, may_overrule)] }
  changes = [
    Change.correct_shared(values, may_overrule),
    :correct_exceptions(found.id, values, may_overrule),
  ]
  changes.filter_map(change => in_event_of(found, [found], _ => copy change))
}

// The step that takes it out of its event, or into a new one with these shared values.
fn move(found: Specimen, shared: Values) -> Step {
  if found.membership is not none { return :detach(found.id) }
  :change_event(1, Group { shared }, :add([Newcomer(no_entries(), found)]))
}

// A correction does the same without the flag, unless it would leave less known than the label
// says.
fn expect_flag_is_only_to_overrule(was: Specimen, values: Values) {
  flagged = corrections(was, values)
  for at, step in corrections(was, values, may_overrule: false) {
    now = after(no_entries(), was, flagged[at])
    expect after(no_entries(), was, step) == if meanings.is_overruled(was, now) { was } else { now }
  }

  expect not meanings.is_overruled(was, after(no_entries(), was, move(was, values)))
}

fn explore(label: Values, choices: [Values]) {
  var reached = Set.of([(cataloged(1, label), Meaning(label))]), waiting = reached.keys()
  while waiting.pop() is some((was, undisputed)) {
    meanings.expect_label_counts(was, undisputed)
    for values in choices {
      expect_flag_is_only_to_overrule(was, values)
      var next: List<(Specimen, Meaning)> = [
        (after(no_entries(), was, move(was, values)), undisputed),
      ]
      for step in merges_with_empty(was, values) {
        now = after(no_entries(), was, step)
        expect not meanings.is_overruled(was, now)
        next.push((now, undisputed))
      }

      for step in corrections(was, values) {
        now = after(no_entries(), was, step)
        next.push(
          (now, undisputed.after_correction(Meaning(was.displayed()), Meaning(now.displayed())))
        )
      }

      waiting.extend(next.filter(state => reached.add(state)))
    }
  }

  expect reached.any(((found, _)) => found.membership is not none)
}

test "a label's date counts until it's contradicted, after any series of steps" {
  explore(
    Values { date: each(Day.all).text },
    [Values {}] + Day.all.map(day => Values { date: day.text }),
  )
}

test "a label's place counts until it's contradicted, after any series of steps" {
  explore(
    Values { place: each(Town.all).text },
    [Values {}] + Town.all.map(town => Values { place: town.text }),
  )
}

// All of these are true of Missoula, Montana, USA. `parts` has a bit for each of those three.
table Rewording | text: Str                | parts: Int {
  in_full       | "Missoula, Montana, USA" | 0b111
  no_country    | "Missoula, Mont."        | 0b110
  either_way    | "M., Miss."              | 0b110
  initials      | "M., M., U.S.A."         | 0b111
  town          | "Missoula"               | 0b100
  state         | "Montana"                | 0b010
  state_code    | "MT, USA"                | 0b011
  country       | "USA"                    | 0b001
}

// A step may respell the place or drop parts. It may add some if it then has all of the label's, or
// no others. With no entries, "MT, USA" contradicts "Missoula, Mont." just as another town would.
fn is_no_contradiction(label: Rewording, was: Specimen, now: Specimen) -> Bool {
  (before, shown) = (parts_of(was), parts_of(now))
  (shown & before) == shown
    or (shown & label.parts) == shown
    or (shown & label.parts) == label.parts
}

fn parts_of(found: Specimen) -> Int {
  Rewording.all.first_where(each => found.displayed().place == some(each.text))?.parts else 0
}

test "no series of true rewordings, in an event or not, lets a label join a conflicting one" {
  set_time_limit(120s)
  label = each(Rewording.state, :no_country, :in_full)
  first = cataloged(1, Values { place: label.text })
  rival = cataloged(2, Values { place: "Missoula, Missouri, USA" })
  var reached = Set.of([first]), waiting = Deque<(Specimen, List<Text>)>()
  waiting.push_back((first, []))
  while waiting.pop_front() is some((was, path)) {
    harmful_path = if can_join(was.detached(no_entries()), rival) { path.join(" > ") } else { "" }
    expect harmful_path == ""
    for values in [Values {}] + Rewording.all.map(each => Values { place: each.text }) {
      for step in corrections(was, values) + [move(was, values)] + merges_with_empty(was, values) {
        now = after(no_entries(), was, step)
        if is_no_contradiction(label, was, now) and reached.add(now) {
          waiting.push_back((now, path + [described(now)]))
        }
      }
    }
  }

  expect reached.size > 100
}

test "without the flag, no series of any rewordings lets a label join a conflicting one" {
  first = cataloged(1, Values { place: each("Salem", "Salem, Oregon", "Salem Oregon") })
  rivals =
    ["Bend, Oregon, USA", "Oregon, Bend", "Bend"].map(place => cataloged(2, Values { place }))
  places = [
    "Salem, Oregon, USA", "Salem, Oregon", "Oregon, USA", "S., Ore.", "Salem", "Oregon", "USA",
    "Bend, Oregon", "no locality",
  ]

  var reached = Set.of([first]), waiting = reached.keys()
  while waiting.pop() is some(was) {
    expect not rivals.any(rival => can_join(was.detached(no_entries()), rival))
    for values in [Values {}] + places.map(place => Values { place }) {
      steps = corrections(was, values, may_overrule: false)
        + [move(was, values)]
        + merges_with_empty(was, values)
      waiting.extend(
        steps.map(step => after(no_entries(), was, step)).filter(now => reached.add(now))
      )
    }
  }

  expect reached.size > 100
}

fn can_join(a: Specimen, b: Specimen) -> Bool {
  _ = Group { shared: Values {} }.joined_by(no_entries(), [
    Newcomer(no_entries(), a),
    Newcomer(no_entries(), b),
  ]) catch _ {
    return false
  }

  true
}

fn described(found: Specimen) -> Text {
  place = found.displayed().place else "-"
  if found.membership is none { copy place } else { "{place} (in an event)" }
}
