// The rules for combining repeats, on generated streams of damaged copies of a few frames.

import random
import turbo { Decoded, Encoder, Lost, Outcome, Receiver, Report, SoftBit }

import ./air { Stream, packet, plain_body, plain_decode, seed, silence }

const largest = 12

// Most are the same frame, so that copies often follow each other.
const frames: List<Text> = [
  "CQ de N0CALL", "CQ de N0CALL", "CQ de N0CALL", "CQ de N1CALL", "", "CQ de N0CALL K",
]

// Each lead-in is whole. A body may be faded, noisy, cut short, and at any strength either way up.
fn damaged_copy(frame: [u8], edit rng: random.Rng) -> List<SoftBit> {
  strength = [1, 32, 100, 128][rng.below(4)] * [1, -1][rng.below(2)]
  percent_heard = [0, 25, 25, 30, 30, 30, 35, 100][rng.below(8)]
  percent_wrong = if rng.below(5) == 0 { 3 } else { 0 }

  var soft = packet(frame)
  for at, edit bit in soft {
    var heard = Int(bit).sign() * strength
    if at >= 256 and rng.below(100) >= percent_heard { heard = 0 }
    if at >= 256 and rng.below(100) < percent_wrong { heard = -heard }
    bit = i8(min(heard, 127))
  }

  if rng.below(5) == 0 { soft.truncate(rng.between(256, soft.size)) }
  soft
}

fn random_stream(edit rng: random.Rng) -> Stream {
  var stream = Stream {}
  for _ in 0..rng.between(2, 10) {
    frame = frames[rng.below(frames.size)]
    stream.soft.extend(silence([0, 5, 400][rng.below(3)]))
    stream.add_packet(damaged_copy(frame, edit rng), frame.size)
  }

  stream
}

// README.md's rule for bearing a frame out, done plainly.
fn plain_bears_out(body: [SoftBit], frame: [u8]) -> Bool {
  parity_bits = 8 * frame.size + 40
  var agreeing = [0, 0, 0], disagreeing = [0, 0, 0]
  for at, sent in turbo.soft_bits(Encoder(frame.size, seed).encode(frame)) {
    part = if at < parity_bits { 0 } else if at < body.size - parity_bits { 1 } else { 2 }
    heard = Int(body[at]) * sent.sign()
    if heard > 0 { agreeing[part] += heard } else { disagreeing[part] -= heard }
  }

  agreeing.sum() > 0 and [0, 1, 2].all(part => agreeing[part] >= 2 * disagreeing[part])
}

// README.md's rules for combining repeats, with NOTES.md's on sums and reasons, done plainly.
fn plain_reports(stream: Stream, round_limit: Size) -> List<Report> {
  var reports = List<Report>(), kept: List<SoftBit>? = none
  for (position, frame_size) in stream.lead_ins {
    body = plain_body(stream.soft[position..], frame_size)
    var outcome: Outcome = if frame_size > largest {
      :too_long
    } else {
      plain_decode(body, frame_size, round_limit)
    }

    if outcome is :decoded(alone) and kept is some(earlier) and earlier.size == body.size {
      if plain_bears_out(earlier, alone.frame) { kept = none }
    } else if outcome is :lost(alone) {
      if kept is some(earlier) and earlier.size == body.size {
        sum = List.filled_by(body.size, at => i8((Int(earlier[at]) + body[at]).clamp(-128, 127)))
        outcome = match plain_decode(sum, frame_size, round_limit - alone.rounds) {
          :decoded(both) if not plain_bears_out(body, both.frame) => {
            :lost(Lost { ..alone, rounds: alone.rounds + both.rounds })
          }
          :decoded(both) => :decoded(Decoded { ..both, rounds: alone.rounds + both.rounds })
          :lost(both) => :lost(Lost { ..both, rounds: alone.rounds + both.rounds })
          :too_long => panic("a decoder never says that")
        }
      }

      kept = if outcome is :lost(_) { body } else { none }
    }

    reports.push(Report { position: u64(position), frame_size, outcome })
  }

  reports
}

test "combining follows the plain model, in one stream after another" (rng_seed: u32) {
  var rng = random.new(rng_seed)
  round_limit = rng.below(33)
  var receiver = Receiver(seed, largest, round_limit, combine_repeats: true)
  for _ in 0..2 {
    stream = random_stream(edit rng)
    var reports = List<Report>()
    for piece in stream.soft.chunks(1 + rng.below(2000)) { reports += receiver.listen(piece) }
    expect reports + receiver.end_stream() == plain_reports(stream, round_limit)
  }
}

// A noiseless packet that's cut just too short to be recovered by itself.
fn nearly_enough(frame: [u8]) -> List<SoftBit> {
  var soft = packet(frame), cut = 256 + (soft.size - 256) / 2
  soft[cut..].fill(0)
  while plain_decode(plain_body(soft, frame.size), frame.size, 32) is :decoded(_) {
    cut -= 4
    soft[cut..].fill(0)
  }

  soft
}

// A copy that's nearly enough, and then two faint ones of a frame that may differ in its last byte.
// They have wrong bits, so that they fall on both sides of the rule for bearing a frame out.
fn tipping_stream(edit rng: random.Rng) -> Stream {
  var stream = Stream {}, frame = rng.bytes(rng.between(1, largest))
  stream.add_packet(nearly_enough(frame), frame.size)
  frame[frame.size - 1] ^= u8(rng.below(2))
  for _ in 0..2 {
    percent_wrong = rng.between(15, 35)
    var faint = packet(frame).map(bit => bit / 8)
    for edit bit in faint[256..] {
      if rng.below(100) < percent_wrong { bit = -bit }
    }

    stream.add_packet(faint, frame.size)
  }

  stream
}

test "combining follows the plain model when a faint packet tips the kept one over" (
  rng_seed: u32,
) {
  var rng = random.new(rng_seed)
  round_limit = rng.between(8, 32)
  var receiver = Receiver(seed, largest, round_limit, combine_repeats: true)
  stream = tipping_stream(edit rng)
  expect receiver.listen(stream.soft) == plain_reports(stream, round_limit)
}

test "once a frame has come back, its lost copy affects no later report" (rng_seed: u32) {
  var rng = random.new(rng_seed)
  lost = nearly_enough(frames[0])
  rest = packet(frames[0]) + random_stream(edit rng).soft
  var one = Receiver(seed, largest, 32, combine_repeats: true), other = copy one
  expect one.listen(lost) is [Report { outcome: :lost(_), .. }]
  expect other.listen(silence(lost.size)) == []
  expect one.listen(rest) == other.listen(rest)
  expect one.end_stream() == other.end_stream()
}

test "combining changes only what becomes of lost packets, and delays no report" (rng_seed: u32) {
  var rng = random.new(rng_seed)
  round_limit = rng.below(33)
  var plain = Receiver(seed, largest, round_limit)
  var combining = Receiver(seed, largest, round_limit, combine_repeats: true)
  for bit in random_stream(edit rng).soft {
    expect_no_worse(combining.listen([bit]), plain.listen([bit]))
  }

  expect_no_worse(combining.end_stream(), plain.end_stream())
}

fn expect_no_worse(combined: [Report], alone: [Report]) {
  expect combined.size == alone.size
  for index, report in alone {
    outcome = if report.outcome is :lost(_) { combined[index].outcome } else { report.outcome }
    expect combined[index] == Report { ..report, outcome }
  }
}

test "the streams that are generated to test combining have copies that combine" {
  var rng = random.new(1), rescued = 0
  for _ in 0..50 {
    stream = random_stream(edit rng)
    rescued += plain_reports(stream, 16).count(report => {
      body = plain_body(stream.soft[Int(report.position)..], report.frame_size)
      report.outcome is :decoded(_) and plain_decode(body, report.frame_size, 16) is :lost(_)
    })
  }

  expect rescued >= 20
}
