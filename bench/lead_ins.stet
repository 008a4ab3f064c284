// Measures how often a lead-in is missed or misread, and how often noise passes for one.

import random
import turbo

import ../codec/lead_in { LeadIn, read_lead_in, write_lead_in }
import ../demo/channel

fn main() {
  var rng = random.new(1)
  for snr_db in [-6.0, -5.0, -4.5, -4.0, -3.0] {
    var missed = 0, misread = 0
    for _ in 0..200_000 {
      frame_size = rng.between(0, turbo.max_frame_size)
      found = read_lead_in(channel.transmit(write_lead_in(frame_size), snr_db, edit rng))
      if found is none {
        missed += 1
      } else if found != (LeadIn { frame_size, is_inverted: false }) {
        misread += 1
      }
    }

    Console.print("{snr_db} dB: {missed} missed and {misread} misread, of 200,000")
  }

  var receiver = turbo.Receiver(1, 0), reports = 0
  for _ in 0..10_000 {
    reports += receiver.listen(rng.bytes(1_000_000).map(byte => i8.wrap(byte))).size
  }

  Console.print("{reports} reports in ten billion bits of noise")
}
