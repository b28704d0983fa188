// Reads collectors' names, and says which could be the same people.
import ./words { Phrase, Sense, Word }

// "Mrs." counts as the first of her given names, since Mrs. John Smith isn't John Smith. "Mr."
// doesn't, since he is.
type Person { given: List<Word>, surname: Word, suffix: Text? = none, is_mr: Bool = false }

// One collector, or several who worked together. `has_others` is set by words such as "et al."
pub type Team { people: List<Person>, has_others: Bool }

const glossary = words.glossary("""
  wm=william chas=charles jas=james jno=john thos=thomas robt=robert richd=richard edwd=edward
  saml=samuel danl=daniel fredk=frederick benj=benjamin margt=margaret eliz=elizabeth
  """)

const field_names: List<Text> = ["collector", "coll", "leg"]
const nobody: List<Text> = ["anon", "anonymous", "s coll"]

// Returns none if the text names nobody.
pub fn read(text: Str) -> Team? {
  phrases = words.phrases(text, glossary)
  if words.says_nothing(phrases, field_names, nobody) { return none }
  people = text.split(';').list().flat_map(piece => people_in(words.phrases(piece, glossary)))
  has_others = phrases.any(phrase => phrase.split_where(is_and).any(means_others))
  if people.is_empty() { none } else { Team { people, has_others } }
}

// Commas come between people, but also after a surname, as in "Smith, J. & A. Jones".
fn people_in(phrases: [Phrase]) -> List<Person> {
  var people = List<Person>()
  for names in with_leading_initials_joined(phrases.map(names_in)).map(with_couples_named) {
    var first_surname: Word? = none  // The surname that came before the comma, if one did.
    for at, name in names {
      if name.is_empty() { continue }
      if at == 0 and edit people.last() is some(last) and last.is_continued_by(name) {
        last.continue_with(name)
        first_surname = last.surname
      } else if lacks_surname(name)
          and (next_surname(names[at + 1..]) else copy first_surname) is some(surname) {
        // Two people may share a surname, as in "J. & A. Smith" or "Smith, J. & A."
        var person = Person { given: [], surname }
        person.continue_with(name)
        people.push(person)
      } else if person_named(name) is some(person) {
        people.push(person)
      }
    }
  }

  people
}

// Initials that begin a list have no surname to come after, so in "J., A. & B. Smith" the comma is
// taken as another "&".
fn with_leading_initials_joined(take lists: List<List<Phrase>>) -> List<List<Phrase>> {
  at = lists.find_where(names => names.any(name => not lacks_surname(name))) else return lists
  if next_surname(lists[at]) is none { return lists }
  [lists[..=at].flat_map(names => names)] + lists[at + 1..]
}

// Writes "Mr. & Mrs. J. Smith" as "Mr. J. Smith & Mrs. J. Smith".
fn with_couples_named(names: [Phrase]) -> List<Phrase> {
  List.filled_by(names.size, at => {
    if is_lone_title(names[at])
        and names[at + 1..].first_where(name => not is_lone_title(name)) is some(next)
        and next is [first, ..]
        and is_mr_or_mrs(first) {
      names[at] + next[1..]
    } else {
      names[at]
    }
  })
}

fn names_in(phrase: Phrase) -> List<Phrase> {
  phrase.split_where(is_and)
    .filter(piece => not means_others(piece))
    .map(piece => piece.filter(word => not is_ignored(word)).map(with_initial_marked))
}

// Returns the first surname among these, unless it stands alone, as in "J.S. & Jones".
fn next_surname(names: [Phrase]) -> Word? {
  person = try person_named(try names.first_where(name => not lacks_surname(name)))
  if person.given.is_empty() { none } else { person.surname }
}

fn is_and(word: Word) -> Bool { word.text is "and" | "et" | "with" }
fn means_others(piece: [Word]) -> Bool { piece is [only] and only.text is "al" | "party" }

fn is_ignored(word: Word) -> Bool {
  word.text is "leg" | "coll" | "collector" | "collected" | "by" | "dr" | "prof" | "rev"
}

fn is_mr(word: Word) -> Bool { word.text == "mr" }
fn is_mrs_or_miss(word: Word) -> Bool { word.text is "mrs" | "miss" | "ms" }
fn is_mr_or_mrs(word: Word) -> Bool { is_mr(word) or is_mrs_or_miss(word) }
fn is_lone_title(name: [Word]) -> Bool { name is [only] and is_mr_or_mrs(only) }

// These are kept among a person's given names.
fn is_title(word: Word) -> Bool {
  is_mrs_or_miss(word) or word.text is "mme" | "mlle" | "sir" | "lady" | "capt" | "captain"
}

// Whether it only has initials, after any title.
fn lacks_surname(name: [Word]) -> Bool {
  name[if name is [first, ..] and is_mr_or_mrs(first) { 1 } else { 0 }..].all(is_initial)
}

fn is_initial(word: Word) -> Bool { word.text.char_count() == 1 }
fn is_suffix(word: Word) -> Bool { word.text is "jr" | "sr" | "ii" | "iii" }

// An initial needs no full stop.
fn with_initial_marked(word: Word) -> Word {
  Word { ..word, is_shortened: word.is_shortened or is_initial(word) }
}

fn Person.is_mrs_or_miss(self) -> Bool { @given.any(is_mrs_or_miss) }

fn Person.is_continued_by(self, name: [Word]) -> Bool {
  if (@is_mr or @is_mrs_or_miss()) and name.any(is_mr_or_mrs) { return false }
  @given.is_empty() or is_lone_title(name) or name.all(word => is_initial(word) or is_suffix(word))
}

// Takes the words that come after the surname.
fn Person.continue_with(edit self, name: [Word]) {
  for word in name {
    if is_suffix(word) {
      @suffix = word.text
    } else if is_mr(word) {
      @is_mr = true
    } else {
      @given.insert(if is_mrs_or_miss(word) { 0 } else { @given.size }, word)
    }
  }
}

// Returns none for a "Mr." with no name.
fn person_named(written: [Word]) -> Person? {
  name = written.filter(word => not is_mr(word))
  if name.is_empty() { return none }

  // The surname comes last, unless that's an initial as in "Smith J.", or "Jr."
  last_word = name.find_last_where(word => not is_initial(word) and not is_suffix(word))
  at = if last_word is some(found) and not lacks_surname(name) { found } else { name.size - 1 }
  var person = Person { given: name[..at], surname: name[at], is_mr: written.any(is_mr) }
  person.continue_with(name[at + 1..])
  person
}

// Whether `full` could be `vague`, and leaves out none of its names. A given name says all that
// "Mr." does, since it conflicts with "Mrs." too.
fn is_fuller(full: Person, vague: Person) -> Bool {
  full.given.size >= vague.given.size
    and (vague.suffix is none or full.suffix is not none)
    and (not vague.is_mr or full.is_mr or not full.given.is_empty())
    and could_be_same(full, vague)
}

fn could_be_same(a: Person, b: Person) -> Bool {
  if not words.could_be_same(a.surname, b.surname) { return false }
  if a.suffix is some(first) and b.suffix is some(second) and first != second { return false }
  if (a.is_mr and b.is_mrs_or_miss()) or (b.is_mr and a.is_mrs_or_miss()) { return false }
  for at in 0..min(a.given.size, b.given.size) {
    if not could_be_same_name(a.given[at], b.given[at]) { return false }
  }

  true
}

// An initial is never short for a title.
fn could_be_same_name(a: Word, b: Word) -> Bool {
  words.could_be_same(a, b)
    and not ((is_title(a) and is_initial(b)) or (is_title(b) and is_initial(a)))
}

// Whether this names everyone that `other` does, apart from spelling, and is no smaller.
pub fn Team.covers(self, other: Team) -> Bool {
  @size() >= other.size()
    and words.each_has_match(other.people, @people, (vague, full) => is_fuller(full, vague))
}

// Whether `other` covers this only by abbreviating one of its words.
pub fn Team.spells_out(self, other: Team) -> Bool {
  other.covers(self) and not words.each_has_match(@people, other.people, (own, shared) => {
    is_fuller(shared, own) and not own.spells_out(shared)
  })
}

fn Person.spells_out(self, other: Person) -> Bool {
  for at in 0..min(@given.size, other.given.size) {
    if words.spells_out(@given[at], other.given[at]) { return true }
  }

  words.spells_out(@surname, other.surname)
}

pub fn Team.is_abbreviated(self) -> Bool {
  @people.any(person => person.names().any(word => word.is_abbreviated()))
}

// What `other` has in place of this team's abbreviations.
pub fn Team.senses_in(self, other: Team) -> List<Sense> {
  var found = List<Sense>(), start = 0
  for person in @people {
    names = person.names()
    for full in other.people {
      if could_be_same(person, full) { found.append(words.senses(start, names, full.names())) }
    }

    start += names.size
  }

  found
}

fn Person.names(self) -> Phrase { [@surname] + @given }

// A label may name only some of a team.
pub fn compatible(a: Team, b: Team) -> Bool { a == b or a.is_among(b) or b.is_among(a) }

fn Team.is_among(self, other: Team) -> Bool {
  words.each_has_match(@people, other.people, could_be_same)
}

// The fewest people that this could be.
pub fn Team.size(self) -> Int {
  @people.size + if @has_others { 1 } else { 0 }
}

pub fn Team.letter_count(self) -> Int {
  @people.sum(
    person => words.letter_count(person.given)
      + person.surname.text.char_count()
      + (person.suffix else "").size
  )
}
