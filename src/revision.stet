// What a change to the gazetteer, from `was` to `now`, does to the catalog.
import ./conflicts { Conflict, KnownFact, KnownText }
import ./facts { agree }
import ./gazetteer { Gazetteer }
import ./grouping { Group }
import ./specimen { Specimen }

pub data EventConflict { event_id: Int, conflict: Conflict }

// Returns the specimens as they're to be saved, or fails with an EventConflict. Pass whole events.
pub fn revise(was: Gazetteer, now: Gazetteer, specimens: [Specimen]) -> List<Specimen> {
  claim if succeeds { result == specimens.map(each => each.revised(was, now)) }

  // Rule 2, of each event as it's next loaded.
  claim if succeeds {
    every id, after in grouping.by_event(now, result).1 {
      grouping.by_event(was, specimens).1.get(id) is some(before)
        and new_conflict(was, now, before, after) is none
    }
  }

  revised = specimens.map(each => each.revised(was, now))
  events = grouping.by_event(was, specimens).1
  for event_id, after in grouping.by_event(now, revised).1 {
    before = events.get(event_id) else panic("no specimen has moved")
    if new_conflict(was, now, before, after) is some(conflict) {
      fail EventConflict { event_id, conflict }
    }
  }

  revised
}

// What's known of an event now mustn't come to conflict, and nor must what will be known then.
fn new_conflict(was: Gazetteer, now: Gazetteer, before: Group, after: Group) -> Conflict? {
  claim (result is none)
    == (has_only_old_conflicts(was, now, before.known(was, :place), before.known(was, :place))
      and has_only_old_conflicts(was, now, before.known(was, :place), after.known(now, :place)))

  // An event that had no conflict has none afterwards.
  claim if result is none and all_agree(was, before.known(was, :place)) {
    all_agree(now, after.known(now, :place))
  }

  known = before.known(was, :place)
  find_new_conflict(was, now, known, known)
    else find_new_conflict(was, now, known, after.known(now, :place))
}

spec fn all_agree(gazetteer: Gazetteer, places: [KnownText]) -> Bool {
  every a in places {
    every b in places { agree(gazetteer, :place, a.text, b.text) }
  }
}

// Finds two of `places` that conflict once the gazetteer has changed from `was` to `now`. It passes
// over two that were both known `before` that, and were already in conflict.
fn find_new_conflict(
  was: Gazetteer,
  now: Gazetteer,
  before: [KnownText],
  places: [KnownText],
) -> Conflict? {
  claim (result is none) == has_only_old_conflicts(was, now, before, places)

  if conflicts.find_conflict(now, :place, places) is none { return none }
  (earlier, later) =
    (conflicts.by_text(was, :place, before), conflicts.by_text(now, :place, places).entry_list())
  for a in later {
    if later.first_where(
      b => not facts.compatible(a.value.fact, b.value.fact)
        and not conflict_in(earlier, a.key, b.key)
    ) is some(b) {
      return Conflict { field: :place, first: a.value.source, second: b.value.source }
    }
  }

  prove every each in places {
    later.any(
      entry => entry.key == each.text and entry.value.fact == facts.read(now, :place, each.text)
    )
  }

  none
}

fn conflict_in(known: Map<Text?, KnownFact>, a: Text?, b: Text?) -> Bool {
  known.get(a) is some(first)
    and known.get(b) is some(second)
    and not facts.compatible(first.fact, second.fact)
}

spec fn has_only_old_conflicts(
  was: Gazetteer,
  now: Gazetteer,
  before: [KnownText],
  places: [KnownText],
) -> Bool {
  every a in places {
    every b in places {
      agree(now, :place, a.text, b.text) or were_in_conflict(was, before, a.text, b.text)
    }
  }
}

spec fn were_in_conflict(gazetteer: Gazetteer, known: [KnownText], a: Text?, b: Text?) -> Bool {
  known.any(each => each.text == a)
    and known.any(each => each.text == b)
    and not agree(gazetteer, :place, a, b)
}
