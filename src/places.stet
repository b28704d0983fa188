// Reads places, and says which could be the same one. A place is the list of its parts, as in "Blue
// Creek, Oregon", with any that the gazetteer implies. A vaguer place is one that leaves some out.
part implied, sketches

import fnv
import unicode
import ./words { Phrase, Sense, Word }

pub type Place {
  initials: u64,  // See `initials_of`.
  parts: List<Phrase>,
  all_words: List<Word>,  // For comparing with a label that leaves out its commas.

  // These stay empty unless the gazetteer has entries.
  held: List<Held> = [],  // Its own parts, and then those that it implies.
  implied_initials: u64 = 0,
  needed_bits: u64 = 0,   // Two bits from the key of each part that isn't cut short.
  offered_bits: u64 = 0,  // The bits of all such parts that it could have or imply.
}

const glossary = words.glossary("""
  mt=mount/mountain/montana mtn=mountain mts=mountains mtns=mountains pk=peak/park cr=creek ck=creek
  crk=creek r=river riv=river l=lake lk=lake is=island/islands isl=island/islands
  st=saint/street/station ste=sainte ft=fort/feet pt=point/port co=county/colorado cty=county
  twp=township natl=national rd=road hwy=highway cyn=canyon vly=valley spgs=springs nr=near
  mi=mile/miles/michigan km=kilometer/kilometers/kilometre/kilometres m=meters/metres/mile/miles
  n=north s=south e=east w=west ne=northeast/nebraska nw=northwest se=southeast sw=southwest
  al=alabama ak=alaska az=arizona ar=arkansas ca=california calif=california ct=connecticut
  de=delaware fl=florida fla=florida ga=georgia hi=hawaii id=idaho/island il=illinois in=indiana
  ia=iowa ks=kansas ky=kentucky la=louisiana me=maine md=maryland ma=massachusetts mn=minnesota
  ms=mississippi mo=missouri nv=nevada oh=ohio ok=oklahoma or=oregon pa=pennsylvania tn=tennessee
  tx=texas ut=utah vt=vermont va=virginia wa=washington wi=wisconsin wy=wyoming qld=queensland
  """)

// These stand for several words.
const acronyms = words.glossary("""
  usa=united/states us=united/states uk=united/kingdom nz=new/zealand nsw=new/south/wales
  nh=new/hampshire nj=new/jersey nm=new/mexico ny=new/york nc=north/carolina nd=north/dakota
  ri=rhode/island sc=south/carolina sd=south/dakota wv=west/virginia bc=british/columbia
  np=national/park
  """)

const usa_in_full: Phrase = [
  Word { text: "united" },
  Word { text: "states", of: :optional },  // Its "S." looks like a direction.
  Word { text: "america" },
]

const direction_codes: List<Text> = [
  "n", "s", "e", "w", "ne", "nw", "se", "sw", "nne", "ene", "ese", "sse", "ssw", "wsw", "wnw",
  "nnw",
]

// In the order of their codes.
const direction_names: List<Text> = [
  "north", "south", "east", "west", "northeast", "northwest", "southeast", "southwest",
]

const field_names: List<Text> = ["locality", "loc", "location", "place"]
const no_place: List<Text> = ["s loc", "sine loco"]

// Returns none if the text names no place.
pub fn read(text: Str) -> Place? {
  phrases = words.phrases(text, glossary)
  parts = phrases
    .map(phrase => with_one_usa(with_ofs_marked(with_compass_points(phrase)).flat_map(spelled_out)))
    .filter(part => not part.is_empty())
  if parts.is_empty() or words.says_nothing(phrases, field_names, no_place) { return none }
  all_words = parts.flat_map(part => part)
  Place { initials: initials_of(all_words), parts, all_words }
}

// Returns a bit for each word's first letter, and for each number. Words that could be the same set
// the same bit, so most places can be told apart without looking at their words.
fn initials_of(all_words: [Word]) -> u64 {
  var bits: u64 = 0
  for word in all_words {
    bit = if word.text.to_int() is some(number) {
      32 + number.floor_mod(31)
    } else {
      Int(word.text[0]) % 32
    }

    bits |= u64(1) << bit
  }

  bits
}

// Writes "N.E." as "NE", and "north-east" as "northeast". The "S.W." in "N.S.W." is left alone.
fn with_compass_points(phrase: [Word]) -> Phrase {
  var found = List<Word>(), at = 0
  while at < phrase.size {
    (three, two) = (phrase[at..].first_items(3), phrase[at..].first_items(2))
    run = if is_one_name(three) { three } else if is_one_name(two) { two } else { phrase[at..=at] }
    if compass_point(run) is some(point) { found.push(point) } else { found.extend(run) }
    at += run.size
  }

  found
}

fn is_one_name(run: [Word]) -> Bool {
  compass_point(run) is not none or (dotted_letters(run) is some(letters) and acronyms.has(letters))
}

// Returns the one word for the point that several letters or directions spell, if they do.
fn compass_point(run: [Word]) -> Word? {
  if run.size < 2 or not run.all(is_cardinal) { return none }
  code = run.map(word => word.text.first_bytes(1)).join("")
  at = try direction_codes.find(code)
  text = if run.all(word => word.text.size > 1) {
    copy (direction_names.get(at) else code)
  } else {
    try dotted_letters(run)
  }

  Word { text: try words.Letters.of(text), meanings: copy (glossary.get(text) else []) }
}

// The last letter's full stop may be left out.
fn dotted_letters(run: [Word]) -> Text? {
  for at, word in run {
    if word.text.size > 1 or not (word.is_shortened or at == run.size - 1) { return none }
  }

  run.map(word => word.text).join("")
}

fn is_cardinal(word: Word) -> Bool {
  word.text is "n" | "s" | "e" | "w" | "north" | "south" | "east" | "west"
}

// Only its "of" tells "north of Bend" from the town of North Bend. But after a distance, labels
// often leave that out.
fn with_ofs_marked(take phrase: Phrase) -> Phrase {
  var marked = phrase
  for at in 1..marked.size {
    if marked[at].text == "of" and direction_of(marked[at - 1]) is not none {
      marked[at - 1].of = if marked[..at].any(is_number) { :optional } else { :counts }
    }
  }

  marked
}

const number_names: List<Text> = [
  "half", "quarter", "one", "two", "three", "four", "five", "six", "seven", "eight", "nine", "ten",
  "eleven", "twelve", "thirteen", "fourteen", "fifteen", "sixteen", "seventeen", "eighteen",
  "nineteen", "twenty", "thirty", "forty", "fifty", "sixty", "seventy", "eighty", "ninety",
  "hundred", "thousand",
]

fn is_number(word: Word) -> Bool {
  number_names.has(word.text) or word.text.chars.any(char => unicode.category(char).label[0] == 'N')
}

fn spelled_out(word: Word) -> List<Word> {
  if word.text is "of" | "the" { return [] }
  if word.text.has(',') { return [Word { text: without_thousands_commas(word.text) }] }
  long = acronyms.get(word.text) else return [word]
  long.map(text => Word { text, is_from_acronym: true })
}

const digits = ascii_set("0123456789")

// Writes 4,000 as 4000. Any other comma may be a decimal point, as in 4,5.
fn without_thousands_commas(number: words.Letters) -> words.Letters {
  var found = ""
  for at, piece in number.split(',').list() {
    if at > 0 and piece.skip(0, digits) != 3 { found.push(',') }
    found.add(piece)
  }

  found
}

// Writes "U.S.A." and "United States of America" as "United States", so that they match "U.S." too.
fn with_one_usa(part: [Word]) -> Phrase {
  var found = List<Word>()
  for word in part {
    found.push(word)
    if found.size >= 3 and is_same_part(found.last_items(3), usa_in_full) {
      is_from_acronym = found.split_off(found.size - 3)[..2].any(each => each.is_abbreviated())
      found.extend(usa_in_full.first_items(2)
        .map(each => Word { text: each.text, is_from_acronym }))
    }
  }

  found
}

fn is_same_word(a: Word, b: Word) -> Bool {
  if not words.could_be_same(a, b) or differ_by_of(a, b) { return false }
  if a.text == b.text or a.meanings.has(b.text) or b.meanings.has(a.text) { return true }

  // "So." begins "southwest", and "II." begins "III", but each is another direction or number.
  if direction_of(a) is some(first) and direction_of(b) is some(second) { return first == second }
  not (is_roman_numeral(a) and is_roman_numeral(b))
}

fn differ_by_of(a: Word, b: Word) -> Bool {
  (a.of, b.of) is (:counts, :absent) | (:absent, :counts)
}

fn direction_of(word: Word) -> Int? {
  direction_codes.find(word.text)
    else direction_names.find_where(name => name.starts_with(word.text))
}

// Larger ones would look like words, as "Mi." and "Mill" do.
fn is_roman_numeral(word: Word) -> Bool { word.text.bytes.all(letter => letter is 'i' | 'v' | 'x') }

// A part has to match as a whole, or Virginia would be compatible with West Virginia.
fn is_same_part(a: [Word], b: [Word]) -> Bool {
  if a.size != b.size { return false }
  for at, word in a {
    if not is_same_word(word, b[at]) { return false }
  }

  true
}

// Whether this says or implies all that `other` says, apart from spelling and punctuation.
pub fn Place.covers(self, other: Place) -> Bool {
  if (other.initials & ~(@initials | @implied_initials)) != 0 { return false }
  @says_all_of(other) or @implies(other)
}

fn Place.says_all_of(self, other: Place) -> Bool {
  if (other.initials & ~@initials) != 0 { return false }
  words.each_has_match(other.parts, @parts, (a, b) => is_same_part(a, b))
    or is_same_part(@all_words, other.all_words)
}

// Writes this place, which covers `label`, with the label's words in place of its abbreviations of
// them. "Jackson, Miss." covers "Missouri", but only "jackson, missouri" rules out Mississippi.
// Returns none if that changes nothing.
pub fn Place.spelled_as_on(self, label: Place) -> Text? {
  var parts = copy @parts
  if is_same_part(@all_words, label.all_words) {
    var at = 0
    for edit part in parts {
      part = @respelled(part, label.all_words[at..])
      at += part.size
    }
  } else {
    partners = words.pair_off(label.parts, @parts, (a, b) => is_same_part(a, b))
      else try @pair_with(label.parts, :as_compared)
    for at, edit part in parts {
      // A part may have been paired by way of another spelling that it implies.
      if partners[at] is some(written) and is_same_part(part, label.parts[written]) {
        part = @respelled(part, label.parts[written])
      }
    }

    parts = label.with_own_names(parts, partners)
  }

  if parts == @parts { return none }
  parts.map(text_of).join(", ")
}

// Returns a correction's parts, with this label's own name in place of an abbreviation that only an
// entry gives it. "WA" covers "Western Australia", but doesn't rule out Washington.
fn Place.with_own_names(self, parts: [Phrase], partners: words.Partners) -> List<Phrase> {
  var kept = List<Phrase>(), left_out = List<Phrase>()
  for at, part in parts {
    if partners[at] is not none or not @is_abbreviated_as(part) { kept.push(part) }
  }

  for at, part in @parts {
    if not partners.first_items(parts.size).has(at) { left_out.push(part) }
  }

  if kept.size == parts.size or left_out.is_empty() { copy parts } else { kept + left_out }
}

// A "the", which is ignored, keeps two directions from being read back as one.
fn text_of(read_part: Phrase) -> Text {
  part = with_acronyms(read_part)
  List
    .filled_by(part.size, at => {
      word = part[at]
      is_in_run = is_cardinal(word) and part.get(at + 1) is some(next) and is_cardinal(next)
      after = if word.of != :absent { " of" } else if is_in_run { " the" } else { "" }
      "{word.text}{if word.is_shortened { "." } else { "" }}{after}"
    })
    .join(" ")
}

// Writes "BC" as that again, since an entry may give it another meaning.
fn with_acronyms(part: [Word]) -> Phrase {
  var found = List<Word>()
  for word in part {
    found.push(word)
    for size in [2, 3] {
      run = found.last_items(size)
      code = run.map(each => each.text.first_bytes(1)).join("")
      if run.all(each => each.is_from_acronym) and acronyms.has(code) {
        found.truncate(found.size - run.size)
        found.push(Word { text: code })
      }
    }
  }

  found
}

fn Place.respelled(self, part: [Word], written: [Word]) -> Phrase {
  List.filled_by(part.size, at => {
    word = part[at]
    if word.is_from_acronym {
      is_from_acronym = written[at].is_from_acronym or written[at].text.size == 1
      return Word { ..word, is_from_acronym }
    }

    // "OR" brings in entries that the label's "Ore." wouldn't, and is no vaguer.
    is_needed = @implies_any() and is_no_vaguer(word, written[at])
    if word.is_abbreviated() and not is_needed { Word { ..written[at], of: word.of } } else { word }
  })
}

// An initial, or a word with several meanings, may fit more than what it spells out.
fn is_no_vaguer(word: Word, other: Word) -> Bool {
  words.spells_out(word, other) and word.text.size > 1 and word.meanings.size <= 1
}

pub fn Place.is_abbreviated(self) -> Bool {
  @all_words.any(word => word.is_abbreviated()) or @parts.any(part => @is_abbreviated_as(part))
}

// What `other` has or implies in place of this place's abbreviations.
pub fn Place.senses_in(self, other: Place) -> List<Sense> {
  if is_same_part(@all_words, other.all_words) {
    return words.senses(0, @all_words, other.all_words)
  }

  var found = List<Sense>(), start = 0
  for part in @parts {
    for name in other.names_for(part) {
      if is_same_part(part, name) {
        found.append(words.senses(start, part, name))
      } else {
        found.push(Sense { at: start, words: name })
      }
    }

    start += part.size
  }

  found
}

pub fn compatible(a: Place, b: Place) -> Bool { a == b or a.covers(b) or b.covers(a) }

pub fn Place.part_count(self) -> Int { @parts.size }
pub fn Place.letter_count(self) -> Int { words.letter_count(@all_words) }
