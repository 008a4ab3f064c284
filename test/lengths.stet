// Tries all the usual frame lengths, a sample of the rest, and the longest over a weak path.

import random
import turbo

import ../demo/channel
import ../slow/lengths { try_length, try_lone_parities }

fn main() {
  for size in 0..=turbo.max_frame_size {
    if size <= 520 or size % 131 == 0 or size == turbo.max_frame_size { try_length(size) }
  }

  try_lone_parities(turbo.max_frame_size)

  var decoder = turbo.Decoder(turbo.max_frame_size, 1), rng = random.new(1)
  frame = rng.bytes(turbo.max_frame_size)
  heard = channel.transmit(turbo.Encoder(frame.size, 1).encode(frame), -4.2, edit rng)
  if decoder.decode(heard).frame != frame { panic("the longest frame came back wrong") }
}
