// The checks that the scripts make of one frame length, with two ends that share only that length
// and a seed.

import random
import turbo

import ../codec/interleaver { Interleaver }

pub fn try_length(size: turbo.FrameSize) {
  var rng = random.new(size)
  seed = u32.wrap(rng.next())
  frame = rng.bytes(size)
  bits = 8 * size + 32
  if Interleaver(bits, seed).spread < (bits / 8).isqrt() {
    panic("the spread is low at {size} bytes")
  }

  var soft = turbo.soft_bits(turbo.Encoder(size, seed).encode(frame))
  var decoder = turbo.Decoder(size, seed)
  if decoder.decode(soft) != (turbo.Decoded { frame, rounds: 0 }) {
    panic("a noiseless frame of {size} bytes didn't return")
  }

  // A wrong bit in the block makes the two trellis decoders run.
  soft[bits + 8 + rng.below(bits)] *= -1
  if decoder.decode(soft) != (turbo.Decoded { frame, rounds: 1 }) {
    panic("one wrong bit in a frame of {size} bytes wasn't mended")
  }
}

// A parity that's heard alone can take a round for each of the 16 stripes.
pub fn try_lone_parities(size: turbo.FrameSize) {
  var rng = random.new(size)
  seed = u32.wrap(rng.next())
  frame = rng.bytes(size)
  coded = turbo.Encoder(size, seed).encode(frame)
  var decoder = turbo.Decoder(size, seed)
  for silence_start in [0, 8 * size + 40] {
    var soft = turbo.soft_bits(coded).map(bit => i8(Int(bit).sign() * rng.between(1, 127)))
    soft[silence_start..silence_start + 16 * size + 72].fill(0)
    if decoder.decode(soft).frame != frame { panic("a lone parity gave the wrong {size} bytes") }
  }
}
