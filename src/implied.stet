// Compares a place's parts together with those that it implies. gazetteer.stet finds which they
// are.
part of places

// A part of a place or of an entry. Every place that implies it shares the one copy.
type Part { words: Phrase, sketch: Sketch }

fn part_of(phrase: Phrase) -> Frozen<Part> {
  Frozen.of(Part { words: phrase, sketch: Sketch(phrase) })
}

// One of an entry's two texts.
pub type Region { parts: List<Frozen<Part>>, pub readonly keys: List<PartKey> }

pub fn Region.new(place: Place) -> Region {
  Region { parts: place.parts.map(part_of), keys: place.parts.map(part => key_of(part)) }
}

// Whether this is short for `name`, given that an entry has them as the same place. No glossary has
// every abbreviation, so this goes by their letters. A code such as "CH" can be short for anything.
pub fn Region.abbreviates(self, name: Region) -> Bool {
  (short, long) = (@letters(), name.letters())
  if short.size <= 3 { return true }
  is_marked = @parts.any(part => part.words.any(word => word.is_abbreviated()))
  (if is_marked { short.size < long.size } else { 2 * short.size <= long.size })
    and is_picked_from(short, long)
}

fn Region.letters(self) -> Text {
  var found = ""
  for part in @parts {
    for word in part.words {
      found.add(if word.is_from_acronym { word.text.first_bytes(1) } else { word.text[..] })
    }
  }

  found
}

// Whether `long` has the letters of `short`, in that order.
fn is_picked_from(short: Str, long: Str) -> Bool {
  var at = 0
  for letter in long.bytes {
    if short.get(at) == letter { at += 1 }
  }

  at == short.size
}

// The parts that one entry implies have the same `source`, and a place's own have none.
// An implied part has the entry's other text as `given`.
data Held { part: Frozen<Part>, source: Int?, origin: Origin, given: Frozen<Region>? = none }

fn Held.spelling(self) -> Spelling { Spelling { words: @part.words, origin: @origin } }

fn Held.matches(self, wanted: Frozen<Part>, strictness: Strictness) -> Bool {
  @part.sketch.might_cover(wanted.sketch) and @spelling().matches(wanted.words, strictness)
}

// Gets the place ready for the gazetteer's entries, and returns its parts' keys.
pub fn Place.prepare(edit self) -> List<PartKey> {
  @held = @parts.map(phrase => Held { part: part_of(phrase), source: none, origin: :written })
  @parts.map(part => key_of(part))
}

pub fn Place.imply(edit self, region: Region, origin: Origin, given: Frozen<Region>) {
  source = @held.size
  for part in region.parts {
    @held.push(Held { part, source, origin, given })
    @sketch.imply(part.sketch)
  }
}

fn Place.own_parts(self) -> List<Frozen<Part>> {
  if @held.is_empty() { return @parts.map(part_of) }
  @held.first_items(@parts.size).map(each => each.part)
}

fn Place.implies_any(self) -> Bool { @held.size > @parts.size }

// Whether an entry for this region applies to the place, as far as what it implies is known yet.
pub fn Place.lies_in(self, region: Region, strictness: Strictness) -> Bool {
  region.parts.all(part => @has(part, strictness))
    and (region.parts.size == 1 or @pair_with(region.parts, strictness) is not none)
}

// Whether an entry gives this part as short for one of the place's names.
fn Place.is_abbreviated_as(self, part: [Word]) -> Bool {
  @held.any(each => each.origin == :abbreviation and each.spelling().matches(part, :as_compared))
}

// Returns what the place has for another's part. That's its own parts that match, if any do. Of an
// implied abbreviation, it's the name that it's short for.
fn Place.names_for(self, part: [Word]) -> List<Phrase> {
  own = @parts.filter(each => is_same_part(each, part))
  if not own.is_empty() { return own }
  @held.filter(each => each.spelling().matches(part, :as_compared)).map(each => {
    if each.origin == :abbreviation and each.given is some(name) {
      name.parts.flat_map(piece => piece.words)
    } else {
      each.part.words
    }
  })
}

// Whether the place has or implies each of the other's parts.
fn Place.implies(self, other: Place) -> Bool {
  // Pairing allocates, so most pairs of places have to end before it.
  @implies_any()
    and other.held.first_items(other.parts.size).all(each => @has(each.part, :as_compared))
    and @pair_with(other.own_parts(), :as_compared) is not none
}

// In a long chain of entries, the next one asks for what was implied last.
fn Place.has(self, wanted: Frozen<Part>, strictness: Strictness) -> Bool {
  @held.find_last_where(each => each.matches(wanted, strictness)) is not none
}

// A part that's only counted once, in each way that it's written.
data Counted { spellings: List<Spelling>, last_source: Int? }

// Gives each wanted part a different one that the place has or implies. Its own parts come first.
fn Place.pair_with(self, wanted: [Frozen<Part>], strictness: Strictness) -> words.Partners? {
  claim never panics
  claim terminates

  var counted = List<Counted>()
  for at, each in @held {
    invariant counted.size <= at and every part in counted { part.spellings.size <= at }

    if each.origin != :written and not wanted.any(part => each.matches(part, strictness)) {
      continue
    }

    (spelling, source) = (each.spelling(), each.source)
    if already_counted(counted, each) is some(position) {
      edit part = counted[position]
      part.last_source = source
      if not part.matches_all_of(spelling) { part.spellings.push(spelling) }
    } else {
      counted.push(Counted { spellings: [spelling], last_source: source })
    }
  }

  words.pair_off(
    wanted.map(part => one_spelling(part.words)),
    counted.map(part => part.spellings),
    (a, b) => a.all(each => b.any(spelling => spelling.matches(each.words, strictness))),
  )
}

fn one_spelling(part: [Word]) -> List<Spelling> { [Spelling { words: part }] }

fn Counted.has_words_of(self, other: Spelling) -> Bool {
  @spellings.any(each => each.words == other.words)
}

fn Counted.matches_all_of(self, other: Spelling) -> Bool {
  @spellings.any(each => each.words == other.words and matches_as_much(each.origin, other.origin))
}

// A part isn't new if it could be one that's there, in each of that one's spellings. So "Cal." can
// be California or Calaveras, but not both. The parts of one text are never the same part.
fn already_counted(counted: [Counted], new: Held) -> Int? {
  claim if result is some(at) { 0 <= at < counted.size }

  spelling = new.spelling()
  counted.find_where(part => part.last_source != new.source and part.has_words_of(spelling))
    else counted.find_where(part => {
      part.last_source != new.source
        and part.spellings.all(each => is_same_part(each.words, spelling.words))
    })
}
