// Says which places could be the same one. A place is the list of its parts, as in "Blue Creek,
// Oregon", with any that the gazetteer implies. A vaguer place is one that leaves some out.
part place_reading, implied, spellings, respelling, sketches

import ./words { Phrase, Sense, Word }

pub type Place {
  pub readonly sketch: Sketch,
  parts: List<Phrase>,
  all_words: List<Word>,  // For comparing with a label that leaves out its commas.

  // Its own parts, and then those that it implies. This stays empty if the gazetteer is.
  held: List<Held> = [],
}

fn is_same_word(a: Word, b: Word) -> Bool {
  if not words.could_be_same(a, b) or differ_by_of(a, b) { return false }
  if a.text == b.text or a.meanings.has(b.text) or b.meanings.has(a.text) { return true }

  // "So." begins "southwest", and "II." begins "III", but each is another direction or number.
  if direction_of(a) is some(first) and direction_of(b) is some(second) { return first == second }
  not (is_roman_numeral(a) and is_roman_numeral(b))
}

fn differ_by_of(a: Word, b: Word) -> Bool {
  (a.of, b.of) is (:counts, :absent) | (:absent, :counts)
}

// Larger ones would look like words, as "Mi." and "Mill" do.
fn is_roman_numeral(word: Word) -> Bool { word.text.bytes.all(letter => letter is 'i' | 'v' | 'x') }

// A part has to match as a whole, or Virginia would be compatible with West Virginia.
fn is_same_part(a: [Word], b: [Word]) -> Bool {
  if a.size != b.size { return false }
  for at, word in a {
    if not is_same_word(word, b[at]) { return false }
  }

  true
}

// Whether this says or implies all that `other` says, apart from spelling and punctuation.
pub fn Place.covers(self, other: Place) -> Bool {
  @sketch.might_cover(other.sketch) and (@says_all_of(other) or @implies(other))
}

fn Place.says_all_of(self, other: Place) -> Bool {
  if not @sketch.might_say_all_of(other.sketch) { return false }
  words.each_has_match(other.parts, @parts, (a, b) => is_same_part(a, b))
    or is_same_part(@all_words, other.all_words)
}

pub fn Place.is_abbreviated(self) -> Bool {
  @all_words.any(word => word.is_abbreviated()) or @parts.any(part => @is_abbreviated_as(part))
}

// What `other` has or implies in place of this place's abbreviations.
pub fn Place.senses_in(self, other: Place) -> List<Sense> {
  if is_same_part(@all_words, other.all_words) {
    return words.senses(0, @all_words, other.all_words)
  }

  var found = List<Sense>(), start = 0
  for part in @parts {
    for name in other.names_for(part) {
      if is_same_part(part, name) {
        found.append(words.senses(start, part, name))
      } else {
        found.push(Sense { at: start, words: name })
      }
    }

    start += part.size
  }

  found
}

pub fn compatible(a: Place, b: Place) -> Bool { a == b or a.covers(b) or b.covers(a) }

pub fn Place.part_count(self) -> Int { @parts.size }
pub fn Place.letter_count(self) -> Int { words.letter_count(@all_words) }
