// The order of a packet's body. Bit i of a transmission goes to place i * stride, wrapping around.
// The stride is near the golden section of the size, so any unbroken run of the body holds bits
// from all over the code, nearly evenly spaced. Unlike a random order, it needs no table.
//
// This is part of the format on the air.

import ./layout { bit_at }

// The number of bits in a body.
type BodyBits = Int where 8 <= it <= layout.body_bits(layout.max_frame_size)

fn stride_for(bits: BodyBits) -> Size {
  claim result < bits and result.gcd(bits) == 1

  var stride: Size = bits * 618 / 1000
  while stride.gcd(bits) != 1 {
    // It stops by bits - 1, which has no factor in common with bits.
    invariant stride < bits
    decreases bits - stride

    stride += 1
  }

  stride
}

pub fn scatter(coded: [u8]) -> List<u8> {
  require BodyBits.of(8 * coded.size) is not none
  claim is_body_of(result, coded)

  bits = 8 * coded.size
  stride = stride_for(bits)
  var is_one = List.filled(bits, false)
  for at in 0..bits {
    invariant every done in 0..at { Int(is_one[place_of(done, bits)]) == bit_at(coded, done) }

    prove every done in 0..at { place_of(done, bits) != place_of(at, bits) } by {
      no_place_is_shared(done, at, bits)
    }

    is_one[at * stride % bits] = layout.is_bit_set(coded, at)
  }

  var body = List.filled(coded.size, u8(0))
  layout.pack_bits(is_one, edit body, bit => bit)
  body
}

// Puts a body of this many bits back in the code's order. Any bits after `heard` are unheard.
pub fn gather(heard: [i8], bits: BodyBits, is_inverted: Bool) -> List<i8> {
  claim result.size == bits
  claim every at in 0..bits {
    bit = Int(heard.get(place_of(at, bits)) else 0)
    result[at] == if is_inverted { min(-bit, 127) } else { bit }
  }

  stride = stride_for(bits)
  List.filled_by(bits, at => {
    bit = heard.get(at * stride % bits) else 0
    if is_inverted { i8(0).saturating_sub(bit) } else { bit }  // The opposite of -128 is 127.
  })
}

// The rest is only for the proofs.

pub spec fn place_of(at: Int, bits: BodyBits) -> Int {
  require at >= 0
  claim 0 <= result < bits

  at * stride_for(bits) % bits
}

pub spec fn is_body_of(body: [u8], coded: [u8]) -> Bool {
  bits = BodyBits.of(8 * coded.size) else return false
  body.size == coded.size
    and every at in 0..bits { bit_at(body, place_of(at, bits)) == bit_at(coded, at) }
}

// There are as many places as bits, so a body has each bit exactly once.
pub proof fn no_place_is_shared(earlier: Int, later: Int, bits: BodyBits) {
  require 0 <= earlier < later < bits
  claim place_of(earlier, bits) != place_of(later, bits)

  stride = stride_for(bits)
  if place_of(earlier, bits) == place_of(later, bits) {
    // The strides between them would have to make a whole number of laps.
    gap = later - earlier
    laps = later * stride / bits - earlier * stride / bits
    prove gap * stride == laps * bits
    euclid(stride, bits, laps, gap, gap, bits)
  }
}

// Euclid's lemma, as far as it's needed: if a and b have no common factor, a fraction
// `above / below` that makes whole numbers of both is at least 1.
proof fn euclid(a: Int, b: Int, part_of_a: Int, part_of_b: Int, above: Int, below: Int) {
  // The `every` covers just 64 bits, and has to reach a and b themselves.
  require 0 <= a <= Int.max_value(), 0 <= b <= Int.max_value(), above > 0, below > 0
  require every factor: Int { factor <= 1 or a % factor != 0 or b % factor != 0 }
  require above * a == part_of_a * below, above * b == part_of_b * below
  decreases a + b
  claim above >= below

  if a == 0 or b == 0 {
    prove if a > 0 { a % a == 0 and b % a == 0 } else { a % b == 0 and b % b == 0 }
  } else if a >= b {
    euclid(a - b, b, part_of_a - part_of_b, part_of_b, above, below)
  } else {
    euclid(a, b - a, part_of_a, part_of_b - part_of_a, above, below)
  }
}
