// Measures how many packets a receiver misses or loses on README.md's paths, and fails if that's
// over 1%. test/packet_losses.sh runs it.

import random
import turbo { Encoder, FrameSize, Receiver, SoftBit }

import ../demo/channel

const count = 10_000
const seed = 73

type Damage = only_noise | hard_bits | fade | crash

fn main() {
  Console.print("bytes | Es/N0 dB | damage | missed | lost | other reports, of {count} packets")
  measure(256, -4.0, :only_noise)
  measure(16, -3.0, :only_noise)
  measure(256, -2.0, :hard_bits)
  measure(256, 0.0, :fade)
  measure(256, 0.0, :crash)
}

// The packets are all in one stream, with noise between them, and half of them are inverted.
fn measure(size: FrameSize, snr_db: F64, damage: Damage) {
  encoder = Encoder(size, seed)
  var receiver = Receiver(seed, turbo.max_frame_size), rng = random.new(1)
  var unreported = Map<u64, List<u8>>(), reports = List<turbo.Report>(), position = 0
  for _ in 0..count {
    frame = rng.bytes(size)
    gap = channel.noise(rng.below(500), 32.0 * channel.deviation_at(snr_db), edit rng)
    inversion: u8 = if rng.below(2) == 0 { 0 } else { 0xff }
    sent = encoder.encode_packet(frame).map(byte => byte ^ inversion)
    var heard = gap + channel.transmit(sent, snr_db, edit rng)
    inflict(damage, edit heard, 8 * turbo.coded_size(size), edit rng)

    unreported[u64(position + gap.size)] = frame
    position += heard.size
    reports += receiver.listen(heard)
  }

  reports += receiver.end_stream()

  var lost = 0, others = 0
  for report in reports {
    if report.frame_size == size and unreported.swap_remove(report.position) is some(frame) {
      match report.outcome {
        :decoded(decoded) => if decoded.frame != frame { panic("a wrong frame came back") }
        :lost(_) | :too_long => lost += 1
      }
    } else {
      others += 1
    }
  }

  Console.print("{size} | {snr_db} | {damage.name} | {unreported.size} | {lost} | {others}")
  if 100 * (unreported.size + lost) > count { panic("that's more than 1%") }
}

// `heard` ends with a packet's body.
fn inflict(damage: Damage, edit heard: [SoftBit], body_bits: Size, edit rng: random.Rng) {
  body_start = heard.size - body_bits
  match damage {
    :only_noise => {}
    :hard_bits => for edit bit in heard {
      bit = if bit > 0 { 32 } else { -32 }
    }
    :fade => replace_run(edit heard[body_start..], edit rng, percent: 30, strength: 0)
    :crash => replace_run(edit heard[body_start..], edit rng, percent: 2, strength: 127)
  }
}

fn replace_run(edit body: [SoftBit], edit rng: random.Rng, percent: Int, strength: i8) {
  bits = (body.size * percent).ceil_div(100)
  start = rng.between(0, body.size - bits)
  for edit bit in body[start..start + bits] {
    bit = if rng.below(2) == 0 { strength } else { -strength }
  }
}
