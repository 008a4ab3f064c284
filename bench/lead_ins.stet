// Measures how often a lead-in is missed or misread, and how often noise passes for one.

import random
import turbo

import ../codec/lead_in { LeadIn, lead_in_bits, read_lead_in, write_lead_in }
import ../demo/channel
import ../trials/traffic { listen_to_end }

fn main() {
  var rng = random.new(1)
  for snr_db in [-6.0, -5.0, -4.5, -4.0, -3.0] {
    var missed = 0, misread = 0
    for _ in 0..200_000 {
      frame_size = rng.between(0, turbo.max_frame_size)
      found = read_lead_in(channel.transmit(write_lead_in(frame_size), snr_db, edit rng))
      if found is none {
        missed += 1
      } else if found != (LeadIn { frame_size, is_inverted: false }) {
        misread += 1
      }
    }

    Console.print("{snr_db} dB: {missed} missed and {misread} misread, of 200,000")
  }

  measure_crashes()

  var receiver = turbo.Receiver(1, 0), reports = 0
  for _ in 0..10_000 {
    reports += receiver.listen(rng.bytes(1_000_000).map(byte => i8.wrap(byte))).size
  }

  Console.print("{reports} reports in ten billion bits of noise")
}

// A 256-byte body survives a static crash of this length at 0 dB.
fn measure_crashes() {
  encoder = turbo.Encoder(256, 1)
  var receiver = turbo.Receiver(1, 256), rng = random.new(1), lost = 0
  for _ in 0..2000 {
    var soft = channel.transmit(encoder.encode_packet(rng.bytes(256)), 0.0, edit rng)
    channel.disturb(edit soft[..lead_in_bits], 126, :random_signs(127), edit rng)
    reports = listen_to_end(edit receiver, soft)
    if not reports.any(report => report.outcome is :decoded(_)) { lost += 1 }
  }

  Console.print("{lost} of 2,000 packets lost to a crash of 126 bits in the lead-in, at 0 dB")
}
