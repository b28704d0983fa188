// Chooses the values that a group of specimens will share.
import ./facts { Fact, Field }
import ./gazetteer { Gazetteer }
import ./specimen { Values }

// Each is one specimen's own wording, or none if no specimen gives that value.
pub fn shared_values(gazetteer: Gazetteer, specimens: [Values]) -> Values {
  Values {
    collector: choose(gazetteer, :collector, specimens),
    place: choose(gazetteer, :place, specimens),
    date: choose(gazetteer, :date, specimens),
  }
}

data Candidate { text: Text, fact: Fact, count: Int }

fn choose(gazetteer: Gazetteer, field: Field, specimens: [Values]) -> Text? {
  var counts = Map<Text, Int>()
  for values in specimens {
    if values.get(field) is some(text) { counts.increment(text) }
  }

  candidates = counts
    .map((text, count) => Candidate { text, fact: facts.read(gazetteer, field, text), count })
    .filter(candidate => candidate.fact is not :unknown)

  // A companion or a detail of the place that only a few labels name stays their exception.
  size = try usual_size(candidates)
  best = try candidates.filter(candidate => candidate.fact.size() == size).max_by(candidate => {
    covered = candidates.sum(other => if facts.covers(candidate.fact, other.fact) {
      other.count
    } else {
      0
    })

    (covered, candidate.fact.detail(), candidate.count, -candidate.text.size)
  })

  best.text
}

// Returns the largest size that at least half of the specimens reach.
fn usual_size(candidates: [Candidate]) -> Int? {
  sizes =
    candidates.flat_map(candidate => List.filled(candidate.count, candidate.fact.size())).sorted()
  sizes.get(sizes.size / 2)
}
