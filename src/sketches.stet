// Rules out most pairs of places, or of their parts, without looking at their words. It never
// decides an answer, since it only rules out what comparing the words would.
part of places

import fnv

const glossary_words = Set.of(glossary.keys() + glossary.values().flat_map(meanings => meanings))

// Two words that match have the same initial. They have the same hash too, unless one is cut short.
// The glossary's words have none, since an abbreviation there only shares its meanings' initial.
fn hash_of(word: Word) -> u64? {
  if glossary_words.has(word.text) { none } else { fnv.hash_64(word.text.bytes) }
}

// This is the same for two parts that match, unless one needs a full stop to.
pub type PartKey = u64

fn key_of(part: [Word]) -> PartKey {
  var key: PartKey = 0
  for word in part {
    key = (key *% 31) +% (hash_of(word) else fnv.hash_64(word.text.bytes[..1]))
  }

  key
}

// A bit for each initial, and two for each hash. Numbers are kept apart, as none is ever cut short.
data Bits { initials: u64 = 0, numbers: u64 = 0, words: u64 = 0 }

fn Bits.new(word: Word) -> Bits {
  hashed = if hash_of(word) is some(hash) {
    (u64(1) << (hash % 64)) | (u64(1) << (hash / 64 % 64))
  } else {
    0
  }

  if word.text[0].is_digit() { return Bits { numbers: hashed } }
  Bits { initials: u64(1) << (word.text[0] % 32), words: hashed }
}

fn Bits.add(edit self, other: Bits) {
  @initials |= other.initials
  @numbers |= other.numbers
  @words |= other.words
}

pub type Sketch {
  needed: Bits = Bits {},   // What another has to offer, to cover this. It's of its own words.
  offered: Bits = Bits {},  // Of the words that it has or implies.
  plain_initials: u64 = 0,  // Of those in `needed.words`, which has no abbreviations.
  cut_initials: u64 = 0,    // Of the offered words that are cut short, and may stand for those.
}

// This needs nothing, so it might fit any other.
pub fn Sketch.blank() -> Sketch { Sketch {} }

fn Sketch.new(written: [Word]) -> Sketch {
  var sketch = Sketch {}
  for word in written {
    bits = Bits(word)
    is_plain = bits.words != 0 and not word.is_abbreviated()
    sketch.needed.add(if is_plain { bits } else { Bits { ..bits, words: 0 } })
    sketch.offered.add(bits)
    if is_plain { sketch.plain_initials |= bits.initials }
    if word.is_cut_short() { sketch.cut_initials |= bits.initials }
  }

  sketch
}

fn Sketch.imply(edit self, other: Sketch) {
  @offered.add(other.offered)
  @cut_initials |= other.cut_initials
}

fn Sketch.might_cover(self, other: Sketch) -> Bool {
  ((other.needed.numbers & ~@offered.numbers) | (other.needed.initials & ~@offered.initials)) == 0
    and ((other.needed.words & ~@offered.words) == 0 or (other.plain_initials & @cut_initials) != 0)
}

pub fn Sketch.might_fit(self, other: Sketch) -> Bool {
  @might_cover(other) or other.might_cover(self)
}

// Returns one that needs no words, as many places have alike. It might fit all that this might.
pub fn Sketch.blurred(self) -> Sketch {
  Sketch { needed: Bits { ..@needed, words: 0 }, offered: Bits { ..@offered, words: ~u64(0) } }
}
