// The experiment behind MEASUREMENTS.md's loss rates for bare frames, for their benchmark and test.

import random
import turbo

import ../demo/channel

pub type Demodulator = soft | hard

// Sends `count` random frames, and returns the rounds taken by each one that wasn't lost.
pub fn rounds_of_survivors(
  size: turbo.FrameSize,
  count: Size,
  snr_db: F64,
  demodulator: Demodulator,
) -> List<Int> {
  encoder = turbo.Encoder(size, 1)
  var decoder = turbo.Decoder(size, 1), rng = random.new(1), rounds = List<Int>()
  for _ in 0..count {
    frame = rng.bytes(size)
    var heard = channel.transmit(encoder.encode(frame), snr_db, edit rng)
    if demodulator is :hard { channel.harden(edit heard) }

    decoded = decoder.decode(heard) catch turbo.Lost(_) { continue }
    if decoded.frame != frame { panic("a wrong frame passed its checksum") }
    rounds.push(decoded.rounds)
  }

  rounds
}
