import random

import ./plain

// Each bit has its own strength.
fn heard_as(lead_in: LeadIn, edit rng: random.Rng) -> List<i8> {
  plain.to_bits(write_lead_in(lead_in.frame_size)).map(bit => {
    i8(if (bit == 1) != lead_in.is_inverted { 127 >> rng.below(7) } else { -128 >> rng.below(8) })
  })
}

test "a lead-in is read with any 27 of its bits wrong" (lead_in: LeadIn, seed: u32) {
  var rng = random.new(seed), heard = heard_as(lead_in, edit rng)
  expect read_lead_in(heard) == lead_in

  var places = List.filled_by(256, at => at)
  rng.shuffle(edit places)
  for wrong in [places, places.filter(at => at % 2 == 0), places.filter(at => at % 2 == 1)] {
    var damaged = copy heard
    for at in wrong[..27] {
      damaged[at] = if heard[at] > 0 { -128 } else { 127 }
    }

    expect read_lead_in(damaged) == lead_in
  }
}

test "a lead-in is read with a fade over half of it" (lead_in: LeadIn, seed: u32) {
  var rng = random.new(seed), heard = heard_as(lead_in, edit rng)
  start = rng.between(0, 128)
  heard[start..start + 128].fill(0)
  expect read_lead_in(heard) == lead_in
}

test "a lead-in needs 116 more signs right than wrong" (lead_in: LeadIn, seed: u32) {
  var rng = random.new(seed), heard = heard_as(lead_in, edit rng)
  heard[116..].fill(0)
  expect read_lead_in(heard) == lead_in
  heard[115] = 0
  expect read_lead_in(heard) is none
}

test "the lead-ins of two sizes differ in at least 56 bits" (one: FrameSize, other: FrameSize) {
  (first, second) = (write_lead_in(one), write_lead_in(other))
  distance = List.filled_by(32, at => (first[at] ^ second[at]).count_ones()).sum()
  expect one == other or distance >= 56
}

test "no byte that's sent over and over is a lead-in" {
  heard = plain.to_bits([u8(each(0..256)); 32]).map(bit => i8(64 * bit - 32))
  expect read_lead_in(heard) is none
}
