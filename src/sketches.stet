// Rules out most pairs of places, or of their parts, without looking at their words. It never
// decides an answer, since it only rules out what comparing the words would.
part of places

import fnv

const glossary_words = Set.of(glossary.keys() + glossary.values().flat_map(meanings => meanings))

// Two words that match have the same initial. They have the same hash too, unless one is cut short.
// The glossary's words have none, since an abbreviation there only shares its meanings' initial.
fn hash_of(word: Word) -> u64? {
  if glossary_words.has(word.text) { none } else { fnv.hash_64(word.text.bytes) }
}

// This is the same for two parts that match, unless one needs a full stop to.
pub type PartKey = u64

fn key_of(part: [Word]) -> PartKey {
  var key: PartKey = 0
  for word in part {
    key = (key *% 31) +% (hash_of(word) else fnv.hash_64(word.text.bytes[..1]))
  }

  key
}

// Numbers are kept apart from words, since none is ever cut short.
data Bits { initials: u64 = 0, numbers: u64 = 0, words: u64 = 0 }

// A number is often all that tells two places apart, and entries imply others. So it has more bits.
fn Bits.new(word: Word) -> Bits {
  initials = u64(1) << (word.text[0] % 32)
  hash = hash_of(word) else return Bits { initials }
  if word.text[0].is_digit() { return Bits { numbers: some_bits(hash, 4) } }
  Bits { initials, words: some_bits(hash, 2) }
}

// Sets up to `count` bits. Multiplying mixes the hash, which differs little between short texts.
fn some_bits(hash: u64, count: Int) -> u64 {
  var mixed = hash, bits: u64 = 0
  for _ in 0..count {
    mixed = mixed *% 0x9e37_79b9_7f4a_7c15
    bits |= u64(1) << (mixed >> 58)
  }

  bits
}

fn Bits.add(edit self, other: Bits) {
  @initials |= other.initials
  @numbers |= other.numbers
  @words |= other.words
}

pub type Sketch {
  needed: Bits = Bits {},   // What another has to offer, to cover this. It's of its own words.
  offered: Bits = Bits {},  // Of the words that it has or implies.
  plain_initials: u64 = 0,  // Of those in `needed.words`, which has no abbreviations.
  cut_initials: u64 = 0,    // Of the offered words that are cut short, and may stand for those.
}

// This needs nothing, so it might fit any other.
pub fn Sketch.blank() -> Sketch { Sketch {} }

fn Sketch.new(written: [Word]) -> Sketch {
  var sketch = Sketch {}
  for word in written {
    bits = Bits(word)
    is_plain = bits.words != 0 and not word.is_abbreviated()
    sketch.needed.add(if is_plain { bits } else { Bits { ..bits, words: 0 } })
    sketch.offered.add(bits)
    if is_plain { sketch.plain_initials |= bits.initials }
    if word.is_cut_short() { sketch.cut_initials |= bits.initials }
  }

  sketch
}

fn Sketch.imply(edit self, other: Sketch) {
  @offered.add(other.offered)
  @cut_initials |= other.cut_initials
}

fn Sketch.might_cover(self, other: Sketch) -> Bool {
  ((other.needed.numbers & ~@offered.numbers) | (other.needed.initials & ~@offered.initials)) == 0
    and ((other.needed.words & ~@offered.words) == 0 or (other.plain_initials & @cut_initials) != 0)
}

// Whether it might cover the other with just its own words.
fn Sketch.might_say_all_of(self, other: Sketch) -> Bool {
  ((other.needed.numbers & ~@needed.numbers) | (other.needed.initials & ~@needed.initials)) == 0
}

pub fn Sketch.might_fit(self, other: Sketch) -> Bool {
  @might_cover(other) or other.might_cover(self)
}

// Returns one that needs no words, as many places have alike. It might fit all that this might.
pub fn Sketch.blurred(self) -> Sketch {
  Sketch { needed: Bits { ..@needed, words: 0 }, offered: Bits { ..@offered, words: ~u64(0) } }
}
