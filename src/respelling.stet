// Writes a corrected place back as text, in its label's spelling. That text is what's then known
// from the label, so it has to read back as the same place.
part of places

// Writes this place, which covers `label`, with the label's words in place of its abbreviations of
// them. "Jackson, Miss." covers "Missouri", but only "jackson, missouri" rules out Mississippi.
// Returns none if that changes nothing.
pub fn Place.spelled_as_on(self, label: Place) -> Text? {
  var parts = copy @parts
  if is_same_part(@all_words, label.all_words) {
    var at = 0
    for edit part in parts {
      part = @respelled(part, label.all_words[at..])
      at += part.size
    }
  } else {
    partners = words.pair_off(label.parts, @parts, (a, b) => is_same_part(a, b))
      else try @pair_with(label.own_parts(), :as_compared)
    for at, edit part in parts {
      // A part may have been paired by way of another spelling that it implies.
      if partners[at] is some(written) and is_same_part(part, label.parts[written]) {
        part = @respelled(part, label.parts[written])
      }
    }

    parts = label.with_own_names(parts, partners)
  }

  if parts == @parts { return none }
  parts.map(text_of).join(", ")
}

// Returns a correction's parts, with this label's own name in place of an abbreviation that only an
// entry gives it. "WA" covers "Western Australia", but doesn't rule out Washington.
fn Place.with_own_names(self, parts: [Phrase], partners: words.Partners) -> List<Phrase> {
  var kept = List<Phrase>(), left_out = List<Phrase>()
  for at, part in parts {
    if partners[at] is not none or not @is_abbreviated_as(part) { kept.push(part) }
  }

  for at, part in @parts {
    if not partners.first_items(parts.size).has(at) { left_out.push(part) }
  }

  if kept.size == parts.size or left_out.is_empty() { copy parts } else { kept + left_out }
}

// A "the", which is ignored, keeps two directions from being read back as one.
fn text_of(read_part: Phrase) -> Text {
  part = with_acronyms(read_part)
  List
    .filled_by(part.size, at => {
      word = part[at]
      is_in_run = is_cardinal(word) and part.get(at + 1) is some(next) and is_cardinal(next)
      after = if word.of != :absent { " of" } else if is_in_run { " the" } else { "" }
      "{word.text}{if word.is_shortened { "." } else { "" }}{after}"
    })
    .join(" ")
}

// Writes "BC" as that again, since an entry may give it another meaning.
fn with_acronyms(part: [Word]) -> Phrase {
  var found = List<Word>()
  for word in part {
    found.push(word)
    for size in [2, 3] {
      run = found.last_items(size)
      code = run.map(each => each.text.first_bytes(1)).join("")
      if run.all(each => each.is_from_acronym) and acronyms.has(code) {
        found.truncate(found.size - run.size)
        found.push(Word { text: code })
      }
    }
  }

  found
}

fn Place.respelled(self, part: [Word], written: [Word]) -> Phrase {
  List.filled_by(part.size, at => {
    word = part[at]
    if word.is_from_acronym {
      is_from_acronym = written[at].is_from_acronym or written[at].text.size == 1
      return Word { ..word, is_from_acronym }
    }

    // "OR" brings in entries that the label's "Ore." wouldn't, and is no vaguer.
    is_needed = @implies_any() and is_no_vaguer(word, written[at])
    if word.is_abbreviated() and not is_needed { Word { ..written[at], of: word.of } } else { word }
  })
}

// An initial, or a word with several meanings, may fit more than what it spells out.
fn is_no_vaguer(word: Word, other: Word) -> Bool {
  words.spells_out(word, other) and word.text.size > 1 and word.meanings.size <= 1
}
