// What curators have said of where places lie and what else they're called, and so which parts a
// place implies.
import sql { Row }
import ./places { Origin, PartKey, Place, Region, Strictness }

pub type Relation = within | same_as
pub Relation is Row

pub data Entry { place: Text, relation: Relation, other: Text }
pub Entry is Row

// A place that lies in `given` implies the parts of `implied`.
data Rule {
  given: Frozen<Region>,
  implied: Frozen<Region>,
  strictness: Strictness = :as_entered,
  origin: Origin = :region,
}

// Returns the rules for both ways. No place goes from its name to an abbreviation and on to another
// name, since two places can share one.
fn same_as(a: Frozen<Region>, b: Frozen<Region>) -> List<Rule> {
  (a_is_short, b_is_short) = (a.value.abbreviates(b.value), b.value.abbreviates(a.value))
  [(a, a_is_short, b, b_is_short), (b, b_is_short, a, a_is_short)].map(
    ((given, spells_out, implied, shortens)) => Rule {
      given,
      implied,
      strictness: if spells_out { :to_spell_out } else { :as_entered },
      origin: if shortens { :abbreviation } else { :other_name },
    }
  )
}

pub type Gazetteer {
  // Each rule is under the key of its rarest part, so that a place in Oregon doesn't have to look
  // at the rule for every town there.
  rules: Frozen<Map<PartKey, List<Rule>>>,
  rule_count: Int,
}

pub fn Gazetteer.new(entries: [Entry]) -> Gazetteer {
  var regions = Map<Text, Frozen<Region>?>(), rules = List<Rule>()
  for entry in entries {
    // An entry is refused if it names no place, but a later version may read it differently.
    place = region_named(edit regions, entry.place) else continue
    other = region_named(edit regions, entry.other) else continue
    match entry.relation {
      :within => rules.push(Rule { given: place, implied: other })
      :same_as => rules.append(same_as(place, other))
    }
  }

  var uses_of = Map<PartKey, Int>(), by_key = Map<PartKey, List<Rule>>()
  for rule in rules {
    for key in rule.given.keys { uses_of.increment(key) }
  }

  for rule in rules {
    rarest = rule.given.keys.min_by(key => uses_of.get(key) else panic("it was counted"))
    by_key.get_or_insert(rarest else panic("a place has a part"), []).push(rule)
  }

  Gazetteer { rules: Frozen.of(by_key), rule_count: rules.size }
}

// Many entries name the same region, so each text is read just once.
fn region_named(edit regions: Map<Text, Frozen<Region>?>, text: Text) -> Frozen<Region>? {
  copy regions.get_or_insert_by(text, () => Frozen.of(Region(try places.read(text))))
}

// Returns the place with all that it implies.
pub fn Gazetteer.applied_to(self, take written: Place) -> Place {
  if @rule_count == 0 { return written }
  var place = written

  // A rule waits from when its key is first seen until it applies, and that can happen only once.
  var seen = Set<PartKey>(), waiting = @rules_for(place.prepare(), edit seen)
  for _ in 0..@rule_count {
    var next = List<read Rule>(), has_grown = false
    for rule in waiting {
      if place.lies_in(rule.given.value, rule.strictness) {
        place.imply(rule.implied.value, rule.origin, rule.given)
        next.append(@rules_for(rule.implied.keys, edit seen))
        has_grown = true
      } else {
        next.push(rule)
      }
    }

    if not has_grown { break }
    waiting = next
  }

  place
}

fn Gazetteer.rules_for(self, keys: [PartKey], edit seen: Set<PartKey>) -> List<read Rule> {
  var found = List<read Rule>()
  for key in keys {
    if @rules.value.get(key) is some(listed) and seen.add(key) {
      for rule in listed { found.push(rule) }
    }
  }

  found
}
