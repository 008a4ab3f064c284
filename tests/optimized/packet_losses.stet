// Fails if a receiver misses or loses more than 1% of packets on any of MEASUREMENTS.md's paths.

import random
import turbo { Encoder, FrameSize, Receiver, SoftBit }

import ../../codec/layout
import ../../demo/channel
import ../../trials/traffic { Traffic, listen_to_end }

const count = 10_000
const seed = 73

type Damage = only_noise | hard_bits | fade | crash

fn main() {
  Console.print("bytes | Es/N0 dB | damage | missed | lost | other reports, of {count} packets")
  check_path(256, -4.0, :only_noise)
  check_path(16, -3.0, :only_noise)
  check_path(256, -2.0, :hard_bits)
  check_path(256, 0.0, :fade)
  check_path(256, 0.0, :crash)
}

// The packets are all in one stream, with noise between them, and half of them are inverted.
fn check_path(size: FrameSize, snr_db: F64, damage: Damage) {
  encoder = Encoder(size, seed)
  var sent = Traffic {}, rng = random.new(1)
  for _ in 0..count {
    frame = rng.bytes(size)
    start = sent.soft.size
    sent.send_at_random(encoder, frame, snr_db, edit rng)
    inflict(damage, edit sent.soft[start..], layout.body_bits(size), edit rng)
  }

  var receiver = Receiver(seed, turbo.max_frame_size)
  var unreported = take sent.frames, lost = 0, others = 0
  for report in listen_to_end(edit receiver, sent.soft) {
    if report.frame_size == size and unreported.swap_remove(report.position) is some(frame) {
      match report.outcome {
        :decoded(decoded) => if decoded.frame != frame { panic("a wrong frame came back") }
        :lost(_) | :too_long => lost += 1
      }
    } else {
      others += 1
    }
  }

  Console.print("{size} | {snr_db} | {damage.name} | {unreported.size} | {lost} | {others}")
  if 100 * (unreported.size + lost) > count { panic("that's more than 1%") }
}

// `heard` ends with a packet's body.
fn inflict(damage: Damage, edit heard: [SoftBit], body_bits: Size, edit rng: random.Rng) {
  body_start = heard.size - body_bits
  (percent, strength) = match damage {
    :only_noise => return
    :hard_bits => return channel.harden(edit heard)
    :fade => (30, i8(0))
    :crash => (2, i8(127))
  }

  bits = (body_bits * percent).ceil_div(100)
  channel.disturb(edit heard[body_start..], bits, :random_signs(strength), edit rng)
}
