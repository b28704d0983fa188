// Rules out most pairs of places without looking at their words.
part of places

// A plain word is one that isn't abbreviated, and isn't in the glossary. All that matches one is
// itself, or its first letters with a full stop.
pub type Sketch {
  initials: u64 = 0,
  plain_initials: u64 = 0,
  plain_bits: u64 = 0,

  // These are of the words that the place has or implies.
  held_initials: u64 = 0,
  held_bits: u64 = 0,
  cut_initials: u64 = 0,
}

// This might fit any other.
pub fn Sketch.blank() -> Sketch { Sketch {} }

pub fn Sketch.new(place: Place) -> Sketch {
  held = place.all_words + place.held.flat_map(each => each.part.words.value)
  plain =
    place.all_words.filter(word => not word.is_abbreviated() and not glossary_words.has(word.text))
  Sketch {
    initials: place.initials,
    plain_initials: initials_of(plain),
    plain_bits: bits_of(plain),
    held_initials: place.initials | place.implied_initials,
    held_bits: bits_of(held),
    cut_initials: initials_of(held.filter(word => word.is_cut_short())),
  }
}

fn bits_of(some_words: [Word]) -> u64 {
  var bits: u64 = 0
  for word in some_words { bits |= two_bits(fnv.hash_64(word.text.bytes)) }
  bits
}

fn Sketch.might_cover(self, other: Sketch) -> Bool {
  (other.initials & ~@held_initials) == 0
    and ((other.plain_bits & ~@held_bits) == 0 or (other.plain_initials & @cut_initials) != 0)
}

pub fn Sketch.might_fit(self, other: Sketch) -> Bool {
  @might_cover(other) or other.might_cover(self)
}

// Returns one with just the initials, which many places share. It might fit all that this might.
pub fn Sketch.blurred(self) -> Sketch {
  Sketch { initials: @initials, held_initials: @held_initials, held_bits: ~u64(0) }
}
