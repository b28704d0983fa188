// Compares a place's parts together with those that it implies. gazetteer.stet finds which they
// are.
part of places

// One of an entry's two texts.
pub type Region { initials: u64, parts: List<Phrase>, pub readonly keys: List<PartKey> }

pub fn Region.new(take place: Place) -> Region {
  keys = place.parts.map(key_of)
  Region { initials: place.initials, parts: take place.parts, keys }
}

// A hash that's the same for two parts that match, unless one needs a full stop to.
pub type PartKey = u64

const glossary_words = Set.of(glossary.keys() + glossary.values().flat_map(meanings => meanings))

// An abbreviation in the glossary shares its first letter with its meanings, so that's all they
// give.
fn key_of(part: [Word]) -> PartKey {
  var key: PartKey = 0
  for word in part {
    stem = if glossary_words.has(word.text) { word.text.bytes[..1] } else { word.text.bytes }
    key = (key *% 31) +% fnv.hash_64(stem)
  }

  key
}

fn bit_of(key: PartKey) -> u64 { u64(1) << (key % 64) }

// Enough of a part to tell quickly that most others don't match it.
data Outline { initials: u64, key: PartKey, is_cut_short: Bool }

// Gets the place ready to be compared with those that imply parts, and returns its parts' keys.
pub fn Place.outline(edit self) -> List<PartKey> {
  @outlines = @parts.map(part => Outline {
    initials: initials_of(part),
    key: key_of(part),
    is_cut_short: part.any(word => word.is_cut_short()),
  })

  for outline in @outlines {
    if not outline.is_cut_short { @needed_bits |= bit_of(outline.key) }
    @offered_bits |= if outline.is_cut_short { ~u64(0) } else { bit_of(outline.key) }
  }

  @outlines.map(outline => outline.key)
}

pub fn Place.imply(edit self, region: Frozen<Region>) {
  @implied.push(region)
  @implied_initials |= region.initials
  @implied_keys.extend(region.keys)
  for key in region.keys { @offered_bits |= bit_of(key) }
}

// Whether an entry for this region applies to the place, as far as what it implies is known yet.
pub fn Place.lies_in(self, region: Region) -> Bool {
  if region.parts is [only] { return @has(only, :as_entered) }
  @pair_with(region.parts, :as_entered) is not none
}

// Whether the place has or implies each of the other's parts.
fn Place.implies(self, other: Place) -> Bool {
  // Proposals compare most pairs of places, so nearly all have to end here, however much they
  // imply.
  if (other.needed_bits & ~@offered_bits) != 0 or @implied.is_empty() { return false }
  for at, outline in other.outlines {
    may_be_implied = outline.is_cut_short or @implied_keys.has(outline.key)
    if may_be_implied { continue }
    if (outline.initials & ~@initials) != 0 { return false }
    if other.parts.get(at) is some(wanted) and not @parts.any(part => is_same_part(part, wanted)) {
      return false
    }
  }

  @pair_with(other.parts, :as_compared) is not none
}

// One way that a part of a place is written, by the place itself or by an entry.
data Spelling { words: [Word], is_implied: Bool = false }

// The spellings of one part, which is only counted once.
type Spellings = List<Spelling>

// A wanted part is another place's, or else an entry's, which only applies to its own words.
type Strictness = as_compared | as_entered

fn Spelling.matches(self, wanted: [Word], strictness: Strictness) -> Bool {
  if @words.size != wanted.size { return false }
  for at, word in @words {
    other = wanted[at]
    is_match = word.text == other.text or word.meanings.has(other.text) or match strictness {
      :as_entered => false
      // In an entry, a full stop doesn't make a word short for others.
      :as_compared =>
        is_same_word(word, other) and (not @is_implied or words.spells_out(word, other))
    }

    if not is_match { return false }
  }

  true
}

fn Place.has(self, wanted: [Word], strictness: Strictness) -> Bool {
  // In a long chain of entries, the next one asks for what was implied last.
  for region in reverse @implied {
    if region.parts.any(
      part => Spelling { words: part, is_implied: true }.matches(wanted, strictness)
    ) {
      return true
    }
  }

  @parts.any(part => Spelling { words: part }.matches(wanted, strictness))
}

// Gives each wanted part a different one that the place has or implies. Its own parts come first.
fn Place.pair_with(self, wanted: [Phrase], strictness: Strictness) -> words.Partners? {
  // Most calls end here, before anything is allocated.
  if not wanted.all(part => @has(part, strictness)) { return none }

  var counted = @parts.map(part => one_spelling(Spelling { words: part }))
  for region in @implied {
    var used = List<Int>()
    for part in region.parts {
      spelling = Spelling { words: part, is_implied: true }
      if wanted.any(each => spelling.matches(each, strictness)) {
        used.push(count_once(edit counted, spelling, used))
      }
    }
  }

  words.pair_off(wanted.map(part => one_spelling(Spelling { words: part })), counted, (a, b) => {
    a.all(each => b.any(spelling => spelling.matches(each.words, strictness)))
  })
}

fn one_spelling(take spelling: Spelling) -> Spellings { [spelling] }

// Adds an implied part, and returns where it's counted. It's no new part if it could be one that's
// there, in each of that one's spellings: "Cal." can be California or Calaveras, but not both.
// `used` has the places of the same entry's other parts, so "New York, New York" stays two.
fn count_once(edit counted: List<Spellings>, take new: Spelling, used: [Int]) -> Int {
  for at, spellings in counted {
    if not used.has(at) and spellings.any(each => each.words == new.words) { return at }
  }

  for at, edit spellings in counted {
    if not used.has(at) and spellings.all(each => is_same_part(each.words, new.words)) {
      spellings.push(new)
      return at
    }
  }

  counted.push([new])
  counted.size - 1
}
