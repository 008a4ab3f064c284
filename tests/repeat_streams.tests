// The rules for combining repeats, on generated streams of damaged copies of a few frames.

import random
import turbo { Decoded, Lost, Outcome, Receiver, Report, SoftBit }

import ./air { packet, plain_body, plain_decode, seed, silence }

const largest = 12

// Most are the same frame, so that copies often follow each other.
const frames: List<Text> = [
  "CQ de N0CALL", "CQ de N0CALL", "CQ de N0CALL", "CQ de N1CALL", "", "CQ de N0CALL K",
]

// Each lead-in is whole. A body may be faded, noisy, cut short, and at any strength either way up.
fn damaged_copy(frame: [u8], edit rng: random.Rng) -> List<SoftBit> {
  strength = [1, 32, 100, 128][rng.below(4)] * [1, -1][rng.below(2)]
  percent_heard = [0, 25, 25, 30, 30, 30, 35, 100][rng.below(8)]
  percent_wrong = if rng.below(5) == 0 { 3 } else { 0 }

  var soft = packet(frame)
  for at, edit bit in soft {
    var heard = Int(bit).sign() * strength
    if at >= 256 and rng.below(100) >= percent_heard { heard = 0 }
    if at >= 256 and rng.below(100) < percent_wrong { heard = -heard }
    bit = i8(min(heard, 127))
  }

  if rng.below(5) == 0 { soft.truncate(rng.between(256, soft.size)) }
  soft
}

// `lead_ins` has the position and the frame size of each packet.
data Stream { soft: List<SoftBit> = [], lead_ins: List<(Int, Int)> = [] }

fn random_stream(edit rng: random.Rng) -> Stream {
  var stream = Stream {}
  for _ in 0..rng.between(2, 10) {
    frame = frames[rng.below(frames.size)]
    stream.soft.extend(silence([0, 5, 400][rng.below(3)]))
    stream.lead_ins.push((stream.soft.size, frame.size))
    stream.soft.extend(damaged_copy(frame, edit rng))
  }

  stream
}

// NOTES.md's rule 20, done plainly.
fn plain_reports(stream: Stream, round_limit: Size) -> List<Report> {
  var reports = List<Report>(), kept: List<SoftBit>? = none
  for (position, frame_size) in stream.lead_ins {
    body = plain_body(stream.soft[position..], frame_size)
    var outcome: Outcome = if frame_size > largest {
      :too_long
    } else {
      plain_decode(body, frame_size, round_limit)
    }

    if outcome is :lost(alone) {
      if kept is some(earlier) and earlier.size == body.size {
        sum = List.filled_by(body.size, at => i8((Int(earlier[at]) + body[at]).clamp(-128, 127)))
        outcome = match plain_decode(sum, frame_size, round_limit - alone.rounds) {
          :decoded(both) => :decoded(Decoded { ..both, rounds: alone.rounds + both.rounds })
          :lost(both) => :lost(Lost { ..both, rounds: alone.rounds + both.rounds })
          :too_long => panic("a decoder never says that")
        }
      }

      kept = if outcome is :lost(_) { body } else { none }
    }

    reports.push(Report { position: u64(position), frame_size, outcome })
  }

  reports
}

test "a receiver follows the plain rule, in one stream after another" (rng_seed: u32) {
  var rng = random.new(rng_seed)
  round_limit = rng.below(33)
  var receiver = Receiver(seed, largest, round_limit, combine_repeats: true)
  for _ in 0..2 {
    stream = random_stream(edit rng)
    var reports = List<Report>()
    for piece in stream.soft.chunks(1 + rng.below(2000)) { reports += receiver.listen(piece) }
    expect reports + receiver.end_stream() == plain_reports(stream, round_limit)
  }
}

test "combining changes only what becomes of lost packets, and delays no report" (rng_seed: u32) {
  var rng = random.new(rng_seed)
  var plain = Receiver(seed, largest), combining = Receiver(seed, largest, combine_repeats: true)
  for bit in random_stream(edit rng).soft {
    expect_no_worse(combining.listen([bit]), plain.listen([bit]))
  }

  expect_no_worse(combining.end_stream(), plain.end_stream())
}

fn expect_no_worse(combined: [Report], alone: [Report]) {
  expect combined.size == alone.size
  for index, report in alone {
    outcome = if report.outcome is :lost(_) { combined[index].outcome } else { report.outcome }
    expect combined[index] == Report { ..report, outcome }
  }
}

test "the generated streams do have copies that combine" {
  var rng = random.new(1), rescued = 0
  for _ in 0..50 {
    stream = random_stream(edit rng)
    rescued += plain_reports(stream, 16).count(report => {
      body = plain_body(stream.soft[Int(report.position)..], report.frame_size)
      report.outcome is :decoded(_) and plain_decode(body, report.frame_size, 16) is :lost(_)
    })
  }

  expect rescued >= 20
}
