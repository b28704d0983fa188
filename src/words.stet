// Splits a label's text into words, and compares words that may be abbreviated.
import text_search
import unicode

pub type Letters = Text where it.size > 0

// `text` is in lower case and has no accents. `meanings` has what a glossary says it stands for.
pub data Word {
  text: Letters,
  is_shortened: Bool = false,
  meanings: List<Text> = [],
  of: Of = :absent,               // Only a place's directions have one.
  is_from_acronym: Bool = false,  // "BC" is read as two of these, "british" and "columbia".
}

// Whether "of" came next. It counts in "N of Bend", and is optional in "5 mi N of Bend".
pub type Of = absent | counts | optional

// The words between two commas, or other such marks.
pub type Phrase = List<Word>

pub type Glossary = Map<Text, List<Text>>

// Reads entries such as "st=saint/street", which have spaces between them. A meaning has to begin
// with the same letter as its abbreviation for `could_be_same` to find it.
pub fn glossary(entries: Str) -> Glossary {
  Map.of(entries.words().list(), entry => {
    (short, long) = entry.cut('=')
    (copy short, (long else panic("each entry has a =")).split('/').map(each => copy each))
  })
}

// A word that ends with a full stop may be an abbreviation. No phrase is empty.
pub fn phrases(text: Str, known: Glossary) -> List<Phrase> {
  chars = with_leading_zeros("{text_search.fold(text).replace("&", " and ")},".char_list())
  var found = List<Phrase>(), phrase = List<Word>(), word = ""
  for at, char in chars {
    // An apostrophe doesn't end "O'Brien", but it does end the minutes in 45°1'15".
    if char is '\'' | '’' and chars.get(at - 1) is not some('0'..='9') { continue }
    is_in_word = is_alphabetic(char) or is_in_number(chars, at)

    // Digits and letters are separate words, so that 5km is the same as 5 km.
    if not word.is_empty() and (not is_in_word or is_in_number(chars, at) != is_number(word)) {
      meanings = copy (known.get(word) else [])
      is_shortened = char == '.' and not is_number(word)
      phrase.push(Word { text: replace(edit word, ""), is_shortened, meanings })
    }

    if is_in_word {
      word.push_char(char)
    } else if char is ',' | ';' | ':' | '(' | ')' | '\n' and not phrase.is_empty() {
      found.push(replace(edit phrase, []))
    }
  }

  found
}

// Writes .5 as 0.5. The full stop in "Sta.5" isn't a decimal point.
fn with_leading_zeros(chars: [Char]) -> List<Char> {
  var found = List<Char>()
  for at, char in chars {
    starts_word =
      not (chars.get(at - 1) is some(before) and (is_alphabetic(before) or before == '.'))
    if char == '.' and starts_word and chars.get(at + 1) is some('0'..='9') { found.push('0') }
    found.push(char)
  }

  found
}

fn is_alphabetic(char: Char) -> Bool { unicode.category(char).label[0] is 'L' | 'M' | 'N' }

fn is_number(word: Str) -> Bool { word[0] is '0'..='9' | '-' }

// A number includes its sign and its separators, since -1.5, 1/5 and 1,500 aren't 1, 5 or 500.
fn is_in_number(chars: [Char], at: Int) -> Bool {
  require 0 <= at < chars.size

  follows_digit = chars.get(at - 1) is some('0'..='9')
  precedes_digit = chars.get(at + 1) is some('0'..='9')
  match chars[at] {
    '0'..='9' => true
    '.' | ',' | '/' => follows_digit and precedes_digit
    '-' => precedes_digit and not (chars.get(at - 1) is some(before) and is_alphabetic(before))
    else => false
  }
}

// Whether two words could be the same one. This isn't transitive: "Miss." could be Mississippi or
// Missouri.
pub fn could_be_same(a: Word, b: Word) -> Bool {
  // An abbreviation keeps its word's first letter, and that rules out most pairs quickly.
  a.text[0] == b.text[0] and (a.text == b.text or could_stand_for(a, b) or could_stand_for(b, a))
}

// Whether `long` is a fuller spelling of `short`, as "John" and "Jo." are of "J."
pub fn spells_out(long: Word, short: Word) -> Bool {
  long.text != short.text and could_stand_for(short, long)
}

fn could_stand_for(short: Word, long: Word) -> Bool {
  if short.meanings.any(meaning => meaning == long.text or long.meanings.has(meaning)) {
    return true
  }

  if not short.is_cut_short() { return false }
  is_cut_from(short.text, long.text)
    or long.meanings.any(meaning => is_cut_from(short.text, meaning))
}

pub fn Word.is_abbreviated(self) -> Bool {
  @is_shortened or @is_from_acronym or not @meanings.is_empty()
}

// Whether its full stop lets it stand for longer words. The glossary has the last word on what it
// lists, so "Mo." is Missouri and not Montana. But an initial can stand for anything.
pub fn Word.is_cut_short(self) -> Bool {
  @is_shortened and (@meanings.is_empty() or @text.size == 1)
}

// A full stop may only end a sentence, so "Niger." isn't taken as short for Nigeria.
fn is_cut_from(short: Str, long: Str) -> Bool {
  long.starts_with(short)
    and (short.char_count() <= 4 or long.char_count() - short.char_count() >= 3)
}

// What another text has in place of the abbreviation that's a text's word number `at`.
pub data Sense { at: Int, words: Phrase }

// `short` begins at its text's word number `start`, and could be the same words as `long`.
pub fn senses(start: Int, short: [Word], long: [Word]) -> List<Sense> {
  var found = List<Sense>()
  for at, word in short {
    if word.is_abbreviated() and long.get(at) is some(other) and other != word {
      found.push(Sense { at: start + at, words: [other] })
    }
  }

  found
}

pub fn Sense.conflicts_with(self, other: Sense) -> Bool {
  @at == other.at
    and not (@words.size == other.words.size
      and every at, word in @words { could_be_same(word, other.words[at]) })
}

// Whether each of `few` matches a different one of `many`, in any order.
pub fn each_has_match<T: Equal>(few: [T], many: [T], matches: fn(T, T) -> Bool) -> Bool {
  // Most calls end here, before anything is allocated.
  if few.size > many.size or not few.all(wanted => many.any(offered => matches(wanted, offered))) {
    return false
  }

  pair_off(few, many, matches) is not none
}

// For each of `many`, the position of its partner among `few`, if it has one.
pub type Partners = List<Int?>

// Gives each of `few` a different one of `many` that it matches, and an equal one by preference.
// Returns none if that can't be done.
pub fn pair_off<T: Equal>(few: [T], many: [T], matches: fn(T, T) -> Bool) -> Partners? {
  var partners = List.filled<Int?>(many.size, none)
  for at, wanted in few {
    if find_free(partners, many, offered => wanted == offered and matches(wanted, offered))
        is some(free) {
      partners[free] = at
    }
  }

  for at, wanted in few {
    if partners.has(at) { continue }
    if find_free(partners, many, offered => matches(wanted, offered)) is some(free) {
      partners[free] = at
    } else {
      partners = try make_room(Attempt { partners, single: at }, few, many, matches)
    }
  }

  partners
}

fn find_free<T>(partners: Partners, many: [T], suits: fn(T) -> Bool) -> Int? {
  claim if result is some(at) { 0 <= at < many.size }
  require partners.size == many.size

  for at, partner in partners {
    if partner is none and suits(many[at]) { return at }
  }

  none
}

// A pairing that leaves one of `few` single.
data Attempt { partners: Partners, single: Int }

fn is_in_range(partners: Partners, few: Int, many: Int) -> Bool {
  partners.size == many
    and partners.all(partner => if partner is some(at) { 0 <= at < few } else { true })
}

fn Attempt.is_in_range(self, few: Int, many: Int) -> Bool {
  0 <= @single < few and is_in_range(@partners, few, many)
}

// Gives the single one a partner that's taken, by moving its rival to another, and so on. In
// "M., Miss.", Missoula has to leave "M." for Montana. The proofs that compare two texts either way
// around need this to return, so it's a bounded loop and not a recursion.
fn make_room<T>(take first: Attempt, few: [T], many: [T], matches: fn(T, T) -> Bool) -> Partners? {
  claim if result is some(found) { is_in_range(found, few.size, many.size) }
  require first.is_in_range(few.size, many.size)

  var attempt = first, untried = List<Attempt>(), is_asked = List.filled(many.size, false)
  for _ in 0..=many.size {
    invariant attempt.is_in_range(few.size, many.size)

    // The next attempt is one of these, which is why it stays in range.
    invariant every each in untried { each.is_in_range(few.size, many.size) }

    for at, offered in many {
      invariant untried.size <= is_asked.count_of(true)

      if is_asked[at] or not matches(few[attempt.single], offered) { continue }
      is_asked[at] = true
      var partners = copy attempt.partners
      single = replace(edit partners[at], attempt.single) else return partners
      untried.push(Attempt { partners, single })
    }

    attempt = try untried.pop()
  }

  none
}

// How fully these words are spelled out.
pub fn letter_count(words: [Word]) -> Int { words.sum(word => word.text.char_count()) }

const ways_to_say_unknown: List<Text> = [
  "unknown", "unk", "none", "illegible", "not given", "not recorded", "no data", "n a",
]

// Whether a text has no words, or only says that the value isn't known. It may use one of the
// field's `names`, as in "locality unknown". `also` has the ways to say that of just this field,
// since "s.d." is no date, but as a place it's South Dakota.
pub fn says_nothing(phrases: [Phrase], names: [Text], also: [Text]) -> Bool {
  said = phrases.flat_map(phrase => phrase.map(word => word.text))
  rest = said.filter(word => not names.has(word)).join(" ")
  rest.is_empty()
    or (rest == "no" and said.size > 1)
    or ways_to_say_unknown.has(rest)
    or also.has(rest)
    or also.has(said.join(" "))
}
