// Sends each frame twice running. Fails if combining recovers fewer than four in five at -5.5 dB,
// or too few long ones at the default round limit.

import random
import turbo { Encoder, Receiver, Report }

import ../../trials/traffic { Traffic, listen_to_end }

const count = 2000
const seed = 73
const size = 256

fn main() {
  check_long_repeats()

  Console.print("Es/N0 dB | round limit | come back alone | with combining, of {count} frames")
  for snr_db in [-4.5, -5.0, -5.5, -6.0] {
    for round_limit in [turbo.default_round_limit, 32] {
      recovered = compare_receivers(snr_db, round_limit)
      if snr_db == -5.5 and 5 * recovered < 4 * count { panic("that's fewer than four in five") }
    }
  }
}

// On this path a long packet nearly passes by itself, so its first try takes many rounds.
fn check_long_repeats() {
  encoder = Encoder(2000, seed)
  var sent = Traffic {}, rng = random.new(1)
  for _ in 0..100 {
    frame = rng.bytes(2000)
    for _ in 0..2 { sent.send(encoder, frame, -4.7, edit rng) }
  }

  var by_default = Receiver(seed, turbo.max_frame_size, combine_repeats: true)
  var given_32 = Receiver(seed, turbo.max_frame_size, 32, combine_repeats: true)
  reports = by_default.listen(sent.soft)
  recovered = count_frames(reports, sent)
  Console.print("{recovered} of 100 frames of 2,000 bytes come back at -4.7 dB")
  if recovered < 85 { panic("that's fewer than 85") }
  if reports != given_32.listen(sent.soft) { panic("those aren't the reports for a limit of 32") }

  var given_16 = Receiver(seed, turbo.max_frame_size, 16, combine_repeats: true)
  if given_16.listen(sent.soft).map(rounds_of).max() != 16 { panic("a limit of 16 wasn't kept") }

  var plain = Receiver(seed, turbo.max_frame_size)
  var plain_16 = Receiver(seed, turbo.max_frame_size, 16)
  if plain.listen(sent.soft) != plain_16.listen(sent.soft) { panic("the plain default isn't 16") }
}

fn rounds_of(report: Report) -> Size {
  match report.outcome {
    :decoded(decoded) => decoded.rounds
    :lost(lost) => lost.rounds
    :too_long => 0
  }
}

// The packets are all in one stream, with noise between them, and half of them are inverted.
// Returns the number of frames that come back with combining.
fn compare_receivers(snr_db: F64, round_limit: Size) -> Size {
  encoder = Encoder(size, seed)
  var sent = Traffic {}, rng = random.new(1)
  for _ in 0..count {
    frame = rng.bytes(size)
    for _ in 0..2 { sent.send_at_random(encoder, frame, snr_db, edit rng) }
  }

  var plain = Receiver(seed, turbo.max_frame_size, round_limit)
  var combining = Receiver(seed, turbo.max_frame_size, round_limit, combine_repeats: true)
  alone = listen_to_end(edit plain, sent.soft)
  combined = listen_to_end(edit combining, sent.soft)
  for index, report in alone {
    if report.outcome is :decoded(_) and combined[index] != report {
      panic("combining changed the report of a packet that comes back alone")
    }
  }

  recovered = count_frames(combined, sent)
  Console.print("{snr_db} | {round_limit} | {count_frames(alone, sent)} | {recovered}")
  recovered
}

// A frame counts once, even if both copies come back.
fn count_frames(reports: [Report], sent: Traffic) -> Size {
  var frames = Set<List<u8>>()
  for report in reports {
    :decoded(decoded) = report.outcome else continue
    if sent.frames.get(report.position) != decoded.frame { panic("a wrong frame came back") }
    frames.add(decoded.frame)
  }

  frames.size
}
