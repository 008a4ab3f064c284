// Measures how many frames are lost on simulated paths, and how many rounds the rest take.

import random
import turbo

import ../demo/channel

fn main() {
  Console.print("bytes | Es/N0 dB | bits | lost | mean rounds")
  for (size, count) in [(16, 100_000), (256, 20_000), (turbo.max_frame_size, 500)] {
    for snr_db in [-4.5, -4.0, -3.0, -2.0, 0.0] {
      measure(size, count, snr_db, :soft)
      measure(size, count, snr_db, :hard)
    }
  }
}

type Demodulator = soft | hard

fn measure(size: turbo.FrameSize, count: Size, snr_db: F64, demodulator: Demodulator) {
  encoder = turbo.Encoder(size, 1)
  var decoder = turbo.Decoder(size, 1), rng = random.new(1), rounds = List<Int>()
  for _ in 0..count {
    frame = rng.bytes(size)
    var heard = channel.transmit(encoder.encode(frame), snr_db, edit rng)
    if demodulator is :hard {
      for edit bit in heard {
        bit = if bit > 0 { 32 } else { -32 }
      }
    }

    decoded = decoder.decode(heard) catch turbo.Lost(_) { continue }
    if decoded.frame != frame { panic("a wrong frame passed its checksum") }
    rounds.push(decoded.rounds)
  }

  mean = if rounds.is_empty() { "-" } else { (F64(rounds.sum()) / F64(rounds.size)).to_fixed(1) }
  Console.print(
    "{size} | {snr_db} | {demodulator.name} | {count - rounds.size} of {count} | {mean}"
  )
}
