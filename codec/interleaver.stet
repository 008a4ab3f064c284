// The shuffle between the two encoders: a random permutation that keeps neighbors apart, which the
// literature calls an S-random interleaver.
//
// Every choice made here is part of the format on the air. If one changes, even the order in which
// candidates are tried, stations with the old and the new code can't correct each other's frames.

// Positions are stored in 16 bits.
pub const max_bits = 1 << 16

pub type BitCount = Int where 0 <= it <= max_bits

// Bit i of the shuffled block is bit order[i] of the original. Two bits that are at most `spread`
// apart in either one are further apart than that in the other.
pub type Interleaver { pub readonly order: List<u16>, pub readonly spread: Size }

pub fn Interleaver.new(size: BitCount, seed: u32) -> Interleaver {
  var generator = Generator { state: (u64(size) << 32) | u64(seed) }
  var order = List.filled_by(size, position => u16(position))
  for at in 1..size { order.swap(at, generator.below(at + 1)) }

  // The first spread nearly always works. One with 6 * spread^2 + spread < size always does, since
  // that's the most partners that can be ruled out for a place.
  var spread: Size = (size / 3).isqrt()
  while spread > 0 and not separate(edit order, spread, edit generator) { spread -= 1 }

  Interleaver { order, spread }
}

// Swaps items until none is within `spread` of one of the `spread` items before it. Returns false
// if it reaches a place that no swap can fill.
simd fn separate(edit order: [u16], spread: Size, edit generator: Generator) -> Bool {
  require order.size <= max_bits

  for at in 0..order.size {
    // If the search began at `at`, rejected items would pile up there and be tried again and again.
    start = at + generator.below(order.size - at)
    partner = find_partner(order, at, start, spread) else return false
    order.swap(at, partner)
  }

  true
}

// Finds an item that may stand at `at`, where order[..at] is separated already.
inline fn find_partner(order: [u16], at: Size, start: Size, spread: Size) -> Size? {
  require at <= start < order.size

  for other in start..order.size {
    if is_far_from(order, at - spread, at, order[other], spread) { return other }
  }

  for other in at..start {
    if is_far_from(order, at - spread, at, order[other], spread) { return other }
  }

  // No item that's left will do, so trade with one that's placed.
  for other in 0..at - spread {
    if is_far_from(order, at - spread, at, order[other], spread)
        and is_far_from(order, other - spread, other, order[at], spread)
        and is_far_from(order, other + 1, other + 1 + spread, order[at], spread) {
      return other
    }
  }

  none
}

// Whether `item` is more than `spread` away from all of order[from..to]. `from` may be negative.
inline fn is_far_from(order: [u16], from: Int, to: Size, item: u16, spread: Size) -> Bool {
  require from <= to <= order.size

  var nearest = u16.max_value()
  for other in order[max(from, 0)..to] {
    nearest = min(nearest, max(other, item) - min(other, item))
  }

  nearest > spread
}

// SplitMix64. It's written out here so that no change to a library can change the format.
type Generator { state: u64 }

fn Generator.next(edit self) -> u64 {
  @state = @state +% 0x9e37_79b9_7f4a_7c15
  var mixed = (@state ^ (@state >> 30)) *% 0xbf58_476d_1ce4_e5b9
  mixed = (mixed ^ (mixed >> 27)) *% 0x94d0_49bb_1331_11eb
  mixed ^ (mixed >> 31)
}

fn Generator.below(edit self, limit: BitCount) -> Size {
  require limit > 0
  claim result < limit

  Int(@next() >> 32) * limit / (1 << 32)
}
