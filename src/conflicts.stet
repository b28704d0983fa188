// Finds two texts that conflict, among those that are known of an event's date or place.
import ./facts { Fact, Field, agree }
import ./gazetteer { Gazetteer }

pub type Source = event | specimen(Int)

pub data KnownText { source: Source, text: Text? }

// A known text once it has been read, with the first source that has it.
pub data KnownFact { source: Source, fact: Fact }

pub data Conflict { field: Field, first: Source, second: Source }

pub fn find_conflict(gazetteer: Gazetteer, field: Field, known: [KnownText]) -> Conflict? {
  claim (result is none) == every a in known {
    every b in known { agree(gazetteer, field, a.text, b.text) }
  }

  distinct = by_text(gazetteer, field, known).values()
  for a in distinct {
    if distinct.first_where(b => not facts.compatible(a.fact, b.fact)) is some(b) {
      return Conflict { field, first: a.source, second: b.source }
    }
  }

  prove every each in known {
    distinct.any(found => found.fact == facts.read(gazetteer, field, each.text))
  }

  none
}

// Most specimens repeat a text, so each is read and compared just once.
pub fn by_text(gazetteer: Gazetteer, field: Field, known: [KnownText]) -> Map<Text?, KnownFact> {
  claim every each in known { result.has(each.text) }
  claim every text, found in result {
    found.fact == facts.read(gazetteer, field, text) and known.any(each => each.text == text)
  }

  var distinct = Map<Text?, KnownFact>()
  for each in known {
    if not distinct.has(each.text) {
      distinct[each.text] = KnownFact {
        source: each.source,
        fact: facts.read(gazetteer, field, each.text),
      }
    }
  }

  distinct
}
