// Measures how many frames are lost on simulated paths, and how many rounds the rest take.

import turbo

import ../trials/bare_frames { Demodulator }

fn main() {
  Console.print("bytes | Es/N0 dB | bits | lost | mean rounds")
  for (size, count) in [(16, 100_000), (256, 20_000), (turbo.max_frame_size, 500)] {
    for snr_db in [-4.5, -4.0, -3.0, -2.0, 0.0] {
      measure(size, count, snr_db, :soft)
      measure(size, count, snr_db, :hard)
    }
  }
}

fn measure(size: turbo.FrameSize, count: Size, snr_db: F64, demodulator: Demodulator) {
  rounds = bare_frames.rounds_of_survivors(size, count, snr_db, demodulator)
  mean = if rounds.is_empty() { "-" } else { (F64(rounds.sum()) / F64(rounds.size)).to_fixed(1) }
  Console.print(
    "{size} | {snr_db} | {demodulator.name} | {count - rounds.size} of {count} | {mean}"
  )
}
