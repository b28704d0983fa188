// Compares a place's parts together with those that it implies. gazetteer.stet finds which they
// are.
part of places

// A hash that's the same for two parts that match, unless one needs a full stop to.
pub type PartKey = u64

// A part of a place or of an entry, with enough to tell quickly that most others don't match it.
type Part { words: Frozen<Phrase>, key: PartKey, initials: u64, is_cut_short: Bool }

const glossary_words = Set.of(glossary.keys() + glossary.values().flat_map(meanings => meanings))

fn Part.new(phrase: Phrase) -> Part {
  var key: PartKey = 0
  for word in phrase {
    // All that the glossary's abbreviations share with their meanings is the first letter.
    stem = if glossary_words.has(word.text) { word.text.bytes[..1] } else { word.text.bytes }
    key = (key *% 31) +% fnv.hash_64(stem)
  }

  is_cut_short = phrase.any(word => word.is_cut_short())
  Part { words: Frozen.of(phrase), key, initials: initials_of(phrase), is_cut_short }
}

fn Part.might_match(self, other: Part) -> Bool {
  @key == other.key or (@initials == other.initials and (@is_cut_short or other.is_cut_short))
}

fn Part.bits(self) -> u64 { (u64(1) << (@key % 64)) | (u64(1) << (@key / 64 % 64)) }

// One of an entry's two texts.
pub type Region { parts: List<Part>, pub readonly keys: List<PartKey> }

pub fn Region.new(place: Place) -> Region {
  parts = place.parts.map(Part.new)
  Region { keys: parts.map(part => part.key), parts }
}

// The parts that one entry implies have the same `source`, and a place's own have none.
data Held { part: Part, source: Int? }

// Gets the place ready for the gazetteer's entries, and returns its parts' keys.
pub fn Place.prepare(edit self) -> List<PartKey> {
  @held = @parts.map(phrase => Held { part: Part(phrase), source: none })
  for Held { part, .. } in @held {
    if not part.is_cut_short { @needed_bits |= part.bits() }
    @offered_bits |= if part.is_cut_short { ~u64(0) } else { part.bits() }
  }

  @held.map(each => each.part.key)
}

pub fn Place.imply(edit self, region: Region) {
  source = @held.size
  for part in region.parts {
    @held.push(Held { part, source })
    @implied_initials |= part.initials
    @offered_bits |= part.bits()
  }
}

fn Place.implies_any(self) -> Bool { @held.size > @parts.size }

// Whether an entry for this region applies to the place, as far as what it implies is known yet.
pub fn Place.lies_in(self, region: Region) -> Bool {
  region.parts.all(part => @has(part, :as_entered))
    and (region.parts.size == 1
      or @pair_with(region.parts.map(part => part.words.value), :as_entered) is not none)
}

// Whether the place has or implies each of the other's parts.
fn Place.implies(self, other: Place) -> Bool {
  // Proposals compare most pairs of places, so nearly all have to end before they're paired.
  (other.needed_bits & ~@offered_bits) == 0
    and @implies_any()
    and other.held.first_items(other.parts.size).all(each => @has(each.part, :as_compared))
    and @pair_with(other.parts, :as_compared) is not none
}

// A wanted part is another place's, or else an entry's, which only applies to its own words.
type Strictness = as_compared | as_entered

// In a long chain of entries, the next one asks for what was implied last.
fn Place.has(self, wanted: Part, strictness: Strictness) -> Bool {
  found = @held.find_last_where(each => {
    each.part.might_match(wanted) and each.spelling().matches(wanted.words.value, strictness)
  })

  found is not none
}

// One way that a part of a place is written, by the place itself or by an entry.
data Spelling { words: [Word], is_implied: Bool = false }

fn Held.spelling(self) -> Spelling {
  Spelling { words: @part.words.value, is_implied: @source is not none }
}

fn Spelling.matches(self, wanted: [Word], strictness: Strictness) -> Bool {
  if @words.size != wanted.size { return false }
  for at, word in @words {
    other = wanted[at]
    is_match = word.text == other.text or word.meanings.has(other.text) or match strictness {
      :as_entered => false
      // In an entry, a full stop doesn't make a word short for others.
      :as_compared =>
        is_same_word(word, other) and (not @is_implied or words.spells_out(word, other))
    }

    if not is_match or differ_by_of(word, other) { return false }
  }

  true
}

// A part that's only counted once, in each way that it's written.
data Counted { spellings: List<Spelling>, last_source: Int? }

// Gives each wanted part a different one that the place has or implies. Its own parts come first.
fn Place.pair_with(self, wanted: [Phrase], strictness: Strictness) -> words.Partners? {
  claim never panics
  claim terminates

  var counted = List<Counted>()
  for at, each in @held {
    invariant counted.size <= at and every part in counted { part.spellings.size <= at }

    (spelling, source) = (each.spelling(), each.source)
    if spelling.is_implied and not wanted.any(part => spelling.matches(part, strictness)) {
      continue
    }

    if already_counted(counted, each) is some(position) {
      edit part = counted[position]
      part.last_source = source
      if not part.has_words_of(spelling) { part.spellings.push(spelling) }
    } else {
      counted.push(Counted { spellings: [spelling], last_source: source })
    }
  }

  words.pair_off(
    wanted.map(part => one_spelling(part)),
    counted.map(part => part.spellings),
    (a, b) => a.all(each => b.any(spelling => spelling.matches(each.words, strictness))),
  )
}

fn one_spelling(part: [Word]) -> List<Spelling> { [Spelling { words: part }] }

fn Counted.has_words_of(self, other: Spelling) -> Bool {
  @spellings.any(each => each.words == other.words)
}

// A part isn't new if it could be one that's there, in each of that one's spellings. So "Cal." can
// be California or Calaveras, but not both. The parts of one text are never the same part.
fn already_counted(counted: [Counted], new: Held) -> Int? {
  claim if result is some(at) { 0 <= at < counted.size }

  spelling = new.spelling()
  counted.find_where(part => part.last_source != new.source and part.has_words_of(spelling))
    else counted.find_where(part => {
      part.last_source != new.source
        and part.spellings.all(each => is_same_part(each.words, spelling.words))
    })
}
