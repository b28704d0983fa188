// Reads a place's text as parts and words, with one form for each direction, number and acronym.
part of places

import unicode

const glossary = words.glossary("""
  mt=mount/mountain/montana mtn=mountain mts=mountains mtns=mountains pk=peak/park cr=creek ck=creek
  crk=creek r=river riv=river l=lake lk=lake is=island/islands isl=island/islands
  st=saint/street/station ste=sainte ft=fort/feet pt=point/port co=county/colorado cty=county
  twp=township natl=national rd=road hwy=highway cyn=canyon vly=valley spgs=springs nr=near
  mi=mile/miles/michigan km=kilometer/kilometers/kilometre/kilometres m=meters/metres/mile/miles
  n=north s=south e=east w=west ne=northeast/nebraska nw=northwest se=southeast sw=southwest
  al=alabama ak=alaska az=arizona ar=arkansas ca=california calif=california ct=connecticut
  de=delaware fl=florida fla=florida ga=georgia hi=hawaii id=idaho/island il=illinois in=indiana
  ia=iowa ks=kansas ky=kentucky la=louisiana me=maine md=maryland ma=massachusetts mn=minnesota
  ms=mississippi mo=missouri nv=nevada oh=ohio ok=oklahoma or=oregon pa=pennsylvania tn=tennessee
  tx=texas ut=utah vt=vermont va=virginia wa=washington wi=wisconsin wy=wyoming qld=queensland
  """)

// These stand for several words.
const acronyms = words.glossary("""
  usa=united/states us=united/states uk=united/kingdom nz=new/zealand nsw=new/south/wales
  nh=new/hampshire nj=new/jersey nm=new/mexico ny=new/york nc=north/carolina nd=north/dakota
  ri=rhode/island sc=south/carolina sd=south/dakota wv=west/virginia bc=british/columbia
  np=national/park
  """)

const usa_in_full: Phrase = [
  Word { text: "united" },
  Word { text: "states", of: :optional },  // Its "S." looks like a direction.
  Word { text: "america" },
]

const direction_codes: List<Text> = [
  "n", "s", "e", "w", "ne", "nw", "se", "sw", "nne", "ene", "ese", "sse", "ssw", "wsw", "wnw",
  "nnw",
]

// In the order of their codes.
const direction_names: List<Text> = [
  "north", "south", "east", "west", "northeast", "northwest", "southeast", "southwest",
]

const field_names: List<Text> = ["locality", "loc", "location", "place"]
const no_place: List<Text> = ["s loc", "sine loco"]

// Returns none if the text names no place.
pub fn read(text: Str) -> Place? {
  phrases = words.phrases(text, glossary)
  parts = phrases
    .map(phrase => with_one_usa(spelled_out(with_ofs_marked(with_compass_points(phrase)))))
    .filter(part => not part.is_empty())
  if parts.is_empty() or words.says_nothing(phrases, field_names, no_place) { return none }
  all_words = parts.flat_map(part => part)
  Place { sketch: Sketch(all_words), parts, all_words }
}

// Writes "N.E." as "NE", and "north-east" as "northeast". The "S.W." in "N.S.W." is left alone.
fn with_compass_points(phrase: [Word]) -> Phrase {
  var found = List<Word>(), at = 0
  while at < phrase.size {
    (three, two) = (phrase[at..].first_items(3), phrase[at..].first_items(2))
    run = if is_one_name(three) { three } else if is_one_name(two) { two } else { phrase[at..=at] }
    if compass_point(run) is some(point) { found.push(point) } else { found.extend(run) }
    at += run.size
  }

  found
}

fn is_one_name(run: [Word]) -> Bool {
  compass_point(run) is not none or (dotted_letters(run) is some(letters) and acronyms.has(letters))
}

// Returns the one word for the point that several letters or directions spell, if they do.
fn compass_point(run: [Word]) -> Word? {
  if run.size < 2 or not run.all(is_cardinal) { return none }
  code = run.map(word => word.text.first_bytes(1)).join("")
  at = try direction_codes.find(code)
  text = if run.all(word => word.text.size > 1) {
    copy (direction_names.get(at) else code)
  } else {
    try dotted_letters(run)
  }

  Word { text: try words.Letters.of(text), meanings: copy (glossary.get(text) else []) }
}

// The last letter's full stop may be left out.
fn dotted_letters(run: [Word]) -> Text? {
  for at, word in run {
    if word.text.size > 1 or not (word.is_shortened or at == run.size - 1) { return none }
  }

  run.map(word => word.text).join("")
}

fn is_cardinal(word: Word) -> Bool {
  word.text is "n" | "s" | "e" | "w" | "north" | "south" | "east" | "west"
}

fn direction_of(word: Word) -> Int? {
  direction_codes.find(word.text)
    else direction_names.find_where(name => name.starts_with(word.text))
}

// Only its "of" tells "north of Bend" from the town of North Bend. But after a distance, labels
// often leave that out.
fn with_ofs_marked(take phrase: Phrase) -> Phrase {
  var marked = phrase
  for at in 1..marked.size {
    if marked[at].text == "of" and direction_of(marked[at - 1]) is not none {
      marked[at - 1].of = if marked[..at].any(is_number) { :optional } else { :counts }
    }
  }

  marked
}

const number_names: List<Text> = [
  "half", "quarter", "one", "two", "three", "four", "five", "six", "seven", "eight", "nine", "ten",
  "eleven", "twelve", "thirteen", "fourteen", "fifteen", "sixteen", "seventeen", "eighteen",
  "nineteen", "twenty", "thirty", "forty", "fifty", "sixty", "seventy", "eighty", "ninety",
  "hundred", "thousand",
]

fn is_number(word: Word) -> Bool {
  number_names.has(word.text) or word.text.chars.any(char => unicode.category(char).label[0] == 'N')
}

fn spelled_out(take phrase: Phrase) -> Phrase {
  var found = List<Word>()
  for word in take phrase {
    if word.text.has(',') {
      found.push(Word { text: without_thousands_commas(word.text) })
    } else if acronyms.get(word.text) is some(long) {
      found.append(long.map(text => Word { text, is_from_acronym: true }))
    } else if word.text is not "of" | "the" {
      found.push(word)
    }
  }

  found
}

const digits = ascii_set("0123456789")

// Writes 4,000 as 4000. Any other comma may be a decimal point, as in 4,5.
fn without_thousands_commas(number: words.Letters) -> words.Letters {
  var found = ""
  for at, piece in number.split(',').list() {
    if at > 0 and piece.skip(0, digits) != 3 { found.push(',') }
    found.add(piece)
  }

  found
}

// Writes "U.S.A." and "United States of America" as "United States", so that they match "U.S." too.
fn with_one_usa(part: [Word]) -> Phrase {
  var found = List<Word>()
  for word in part {
    found.push(word)
    if found.size >= 3 and is_same_part(found.last_items(3), usa_in_full) {
      is_from_acronym = found.split_off(found.size - 3)[..2].any(each => each.is_abbreviated())
      found.extend(usa_in_full.first_items(2)
        .map(each => Word { text: each.text, is_from_acronym }))
    }
  }

  found
}
