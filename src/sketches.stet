// Rules out most pairs of places without looking at their words.
part of places

// Bits for some words. A number only matches itself. So does a plain word, which isn't abbreviated
// or in the glossary, but for its first letters with a full stop.
data Bits { numbers: u64 = 0, initials: u64 = 0, words: u64 = 0 }

pub type Sketch {
  needed: Bits = Bits {},   // Of its own words. In `words`, only the plain ones count.
  offered: Bits = Bits {},  // Of the words that it has or implies.
  plain_initials: u64 = 0,
  cut_initials: u64 = 0,
}

// This might fit any other.
pub fn Sketch.blank() -> Sketch { Sketch {} }

pub fn Sketch.new(place: Place) -> Sketch {
  var sketch = Sketch {}
  for word in place.all_words {
    sketch.need(word)
    sketch.offer(word)
  }

  for each in place.held {
    for word in each.part.words.value { sketch.offer(word) }
  }

  sketch
}

fn Sketch.need(edit self, word: Word) {
  bits = Bits(word)
  @needed.numbers |= bits.numbers
  @needed.initials |= bits.initials
  if not word.is_abbreviated() and not glossary_words.has(word.text) {
    @needed.words |= bits.words
    @plain_initials |= bits.initials
  }
}

fn Sketch.offer(edit self, word: Word) {
  bits = Bits(word)
  @offered.numbers |= bits.numbers
  @offered.initials |= bits.initials
  @offered.words |= bits.words
  if word.is_cut_short() { @cut_initials |= bits.initials }
}

fn Bits.new(word: Word) -> Bits {
  hashed = two_bits(fnv.hash_64(word.text.bytes))
  if word.text[0].is_digit() { return Bits { numbers: hashed } }
  Bits { initials: u64(1) << (word.text[0] % 32), words: hashed }
}

fn Sketch.might_cover(self, other: Sketch) -> Bool {
  ((other.needed.numbers & ~@offered.numbers) | (other.needed.initials & ~@offered.initials)) == 0
    and ((other.needed.words & ~@offered.words) == 0 or (other.plain_initials & @cut_initials) != 0)
}

pub fn Sketch.might_fit(self, other: Sketch) -> Bool {
  @might_cover(other) or other.might_cover(self)
}

// Returns one that needs no words, as many places have alike. It might fit all that this might.
pub fn Sketch.blurred(self) -> Sketch {
  Sketch { needed: Bits { ..@needed, words: 0 }, offered: Bits { ..@offered, words: ~u64(0) } }
}
