// The shuffle between the two encoders: a random permutation that keeps neighbors apart, which the
// literature calls an S-random interleaver.
//
// Every choice made here is part of the format on the air. If one changes, even the order in which
// candidates are tried, stations with the old and the new code can't correct each other's frames.

// Positions are stored in 16 bits.
pub const max_bits = 1 << 16

pub type BitCount = Int where 0 <= it <= max_bits

// Bit i of the shuffled block is bit order[i] of the original. Two bits that are at most `spread`
// apart in either one are further apart than that in the other.
//
// The claims imply the `where`, but a program that adds this package needs it to see that indexing
// by `order` is safe.
pub type Interleaver { pub readonly order: List<u16>, pub readonly spread: Size }
  where every i in 0..order.size { order[i] < order.size }
  claim has_each_position_once(@order)
  claim is_separated(@order, @order.size, @spread)

pub fn Interleaver.new(size: BitCount, seed: u32) -> Interleaver uses nothing {
  claim result.order.size == size
  claim if size >= 10 { result.spread >= 1 }

  var generator = Generator { state: (u64(size) << 32) | u64(seed) }
  var order = List.filled_by(size, position => u16(position))
  for at in 1..size { order.swap(at, generator.below(at + 1)) }

  // The first spread usually works. One with 6 * spread^2 + spread < size always does, since
  // that's the most partners that can be ruled out for a place.
  var spread: Size = (size / 3).isqrt()
  while spread > 0 and not separate(edit order, spread, edit generator) { spread -= 1 }

  Interleaver { order, spread }
}

// Swaps items until none is within `spread` of one of the `spread` items before it. Returns false
// if it reaches a place that no swap can fill.
simd fn separate(edit order: [u16], spread: Size, edit generator: Generator) -> Bool {
  require order.size <= max_bits
  require every i in 0..order.size { order[i] < order.size }
  claim every i in 0..order.size { order[i] < order.size }
  claim if has_each_position_once(old order) { has_each_position_once(order) }
  claim if result { is_separated(order, order.size, spread) }
  claim if cannot_get_stuck(old order, spread) { result }

  for at in 0..order.size {
    // No swap undoes the work on earlier places, even one that trades with them.
    invariant is_separated(order, at, spread)

    // If the search began at `at`, rejected items would pile up there and be tried again and again.
    start = at + generator.below(order.size - at)
    partner = find_partner(order, at, start, spread) else return false
    order.swap(at, partner)
  }

  true
}

// Finds an item that may stand at `at`, where order[..at] is separated already.
inline fn find_partner(order: [u16], at: Size, start: Size, spread: Size) -> Size? {
  require at <= start < order.size
  claim if result is some(partner) {
    partner < order.size
  } else {
    not cannot_get_stuck(order, spread)
  }

  claim if result is some(partner) and is_separated(order, at, spread) {
    is_separated(order.swapped(at, partner), at + 1, spread)
  }

  for other in start..order.size {
    invariant if spread == 1 { are_ruled_out(order, at, start, other) }

    if is_far_from(order, at - spread, at, order[other], spread) { return other }
  }

  for other in at..start {
    invariant if spread == 1 { are_ruled_out(order, at, at, other) }

    if is_far_from(order, at - spread, at, order[other], spread) { return other }
  }

  // No item that's left will do, so trade with one that's placed.
  for other in 0..at - spread {
    invariant if spread == 1 { are_ruled_out(order, at, 0, other) }

    if is_far_from(order, at - spread, at, order[other], spread)
        and is_far_from(order, other - spread, other, order[at], spread)
        and is_far_from(order, other + 1, other + 1 + spread, order[at], spread) {
      return other
    }
  }

  proof some_partner_is_left(order, at)
  none
}

// Whether `item` is more than `spread` away from all of order[from..to]. `from` may be negative.
inline fn is_far_from(order: [u16], from: Int, to: Size, item: u16, spread: Size) -> Bool {
  require from <= to <= order.size
  claim if spread < u16.max_value() {
    result == every i in max(from, 0)..to { (Int(order[i]) - Int(item)).abs() > spread }
  }

  var nearest = u16.max_value()
  for other in order[max(from, 0)..to] {
    nearest = min(nearest, max(other, item) - min(other, item))
  }

  nearest > spread
}

// SplitMix64. It's written out here so that no change to a library can change the format.
type Generator { state: u64 }

fn Generator.next(edit self) -> u64 {
  @state = @state +% 0x9e37_79b9_7f4a_7c15
  var mixed = (@state ^ (@state >> 30)) *% 0xbf58_476d_1ce4_e5b9
  mixed = (mixed ^ (mixed >> 27)) *% 0x94d0_49bb_1331_11eb
  mixed ^ (mixed >> 31)
}

fn Generator.below(edit self, limit: BitCount) -> Size {
  require limit > 0
  claim result < limit

  Int(@next() >> 32) * limit / (1 << 32)
}

// The rest is only for the proofs.

pub spec fn Interleaver.shuffled(self, bits: [Int]) -> [Int] {
  require bits.size == @order.size

  @order.map(position => bits[position])
}

pub spec fn has_each_position_once(order: [u16]) -> Bool {
  every i in 0..order.size {
    order[i] < order.size and every j in 0..i { order[i] != order[j] }
  }
}

// Whether the first `count` items keep neighbors apart.
spec fn is_separated(order: [u16], count: Int, spread: Int) -> Bool {
  every i in 0..min(count, order.size) {
    every j in 0..i {
      i - j > spread or (Int(order[i]) - Int(order[j])).abs() > spread
    }
  }
}

spec fn cannot_get_stuck(order: [u16], spread: Int) -> Bool {
  spread == 1 and order.size >= 10 and has_each_position_once(order)
}

spec fn is_near(order: [u16], i: Int, j: Int) -> Bool {
  0 <= i < order.size and 0 <= j < order.size and (Int(order[i]) - Int(order[j])).abs() <= 1
}

// With a spread of 1, these are the only reasons for `other` not to be swapped into `at`.
spec fn is_ruled_out(order: [u16], at: Int, other: Int) -> Bool {
  is_near(order, other, at - 1) or is_near(order, other - 1, at) or is_near(order, other + 1, at)
}

spec fn are_ruled_out(order: [u16], at: Int, from: Int, to: Int) -> Bool {
  every other in from..to { is_ruled_out(order, at, other) }
}

// Numbers the reasons from 0 to 8, by which pair is near and by how its items differ.
spec fn reason(order: [u16], at: Int, other: Int) -> Int {
  if is_near(order, other, at - 1) { return 1 + Int(order[other]) - Int(order[at - 1]) }
  if is_near(order, other - 1, at) { return 4 + Int(order[other - 1]) - Int(order[at]) }
  if is_near(order, other + 1, at) { return 7 + Int(order[other + 1]) - Int(order[at]) }
  0
}

// No two places are ruled out for the same reason, so at most nine are.
proof fn some_partner_is_left(order: [u16], at: Int) {
  claim if cannot_get_stuck(order, 1) { not are_ruled_out(order, at, 0, order.size) }

  if cannot_get_stuck(order, 1) and are_ruled_out(order, at, 0, order.size) {
    pigeonhole_in_range(range_list(0, order.size), other => reason(order, at, other), 0, 9)
  }
}
