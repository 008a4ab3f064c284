// Fails if more frames are lost than MEASUREMENTS.md's table says, on the same frames and the same
// noise that it was measured with.

import turbo

import ../../trials/bare_frames

const snrs_db = [-4.5, -4.0, -3.0, -2.0]

fn main() {
  // Where the table has a percentage, the limit is the most that rounds to it.
  check_row(16, 100_000, [44_499, 16_499, 349, 1])
  check_row(256, 20_000, [5_699, 3, 0, 0])
  check_row(turbo.max_frame_size, 500, [2, 0, 0, 0])
}

fn check_row(size: turbo.FrameSize, sent: Size, most_lost: [Int; 4]) {
  for column, snr_db in snrs_db {
    lost = sent - bare_frames.rounds_of_survivors(size, sent, snr_db, :soft).size
    Console.print("{size} bytes at {snr_db} dB: lost {lost} of {sent}")
    if lost > most_lost[column] { panic("that's more than MEASUREMENTS.md says") }
  }
}
