// What one part of a place matches. That depends on how the place came to have it, and on whether
// it's another place or an entry that asks for it.
part of places

// How a place comes to have a part.
pub type Origin =
  | written
  | region        // The place lies within it.
  | other_name    // The place is the same as it.
  | abbreviation  // The same, where it's short for the name that the place has.

// Whether the same words match at least as much by the first way as by the second.
table matches_as_much(first: Origin, second: Origin) -> Bool {
  :written      | _                                       => true
  :region       | :region or :other_name or :abbreviation => true
  :other_name   | :other_name or :abbreviation            => true
  :abbreviation | :abbreviation                           => true
  _             | _                                       => false
}

// Whose part is wanted.
pub type Strictness =
  | as_compared   // Another place's.
  | as_entered    // An entry's.
  | to_spell_out  // That of an entry which leads from an abbreviation to its name.

// One way that a part of a place is written, by the place itself or by an entry.
data Spelling { words: [Word], origin: Origin = :written }

fn Spelling.matches(self, wanted: [Word], strictness: Strictness) -> Bool {
  if @words.size != wanted.size or @would_join_two_names(strictness) { return false }
  for at, word in @words {
    other = wanted[at]
    is_match = if strictness == :as_compared { @fits(word, other) } else { @brings_in(word, other) }
    if not is_match or differ_by_of(word, other) { return false }
  }

  true
}

// Rule 13. No place goes from its name to an abbreviation, and on to another name.
fn Spelling.would_join_two_names(self, strictness: Strictness) -> Bool {
  @origin == :abbreviation and strictness == :to_spell_out
}

// Whether one of its words fits another place's.
fn Spelling.fits(self, word: Word, other: Word) -> Bool {
  if @origin == :written { return is_same_word(word, other) }
  if @is_only_a_name(word) {
    return is_same_abbreviation(word, other) or is_initial_in_acronym(word, other)
  }

  // In an entry, a full stop doesn't make a word short for others.
  stands_for(word, other) or (is_same_word(word, other) and words.spells_out(word, other))
}

// Whether one of its words brings in an entry that has `entered`. An entry applies to its own words
// and to the glossary's abbreviations of them, so one for "USA" doesn't apply to "United States".
fn Spelling.brings_in(self, word: Word, entered: Word) -> Bool {
  if @is_only_a_name(word) { return is_same_abbreviation(word, entered) }
  stands_for(word, entered) and (word.is_from_acronym or not entered.is_from_acronym)
}

// Rule 13. An abbreviation that comes by `same_as` stands for nothing but itself, so the "WA" that
// Western Australia is the same as isn't Washington.
fn Spelling.is_only_a_name(self, word: Word) -> Bool {
  @origin is :other_name | :abbreviation and word.is_abbreviated()
}

fn stands_for(word: Word, other: Word) -> Bool {
  word.text == other.text or word.meanings.has(other.text)
}

fn is_same_abbreviation(word: Word, other: Word) -> Bool {
  word.text == other.text and word.is_from_acronym == other.is_from_acronym
}

// A label may write "BC" as "B.C."
fn is_initial_in_acronym(word: Word, other: Word) -> Bool {
  word.is_from_acronym and other.text.size == 1 and is_same_word(word, other)
}
