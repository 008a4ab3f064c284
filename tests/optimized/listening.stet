// The tests of a receiver that take millions of bits.

import random
import turbo { Decoded, Encoder, Receiver, Report, SoftBit, max_frame_size }

import ../../codec/lead_in { LeadIn, read_lead_in, write_lead_in }
import ../../demo/channel
import ../../trials/stretch
import ../../trials/traffic { listen_to_end }

const seed = 73

fn main() {
  check_every_lead_in()
  check_empty_air()
  check_steady_traffic(gap: 5, times: 600, piece_size: 64, combine_repeats: false)
  check_steady_traffic(gap: 5, times: 600, piece_size: 4096, combine_repeats: true)
  check_steady_traffic(gap: 60_000, times: 80, piece_size: 64, combine_repeats: false)
  check_longest_packet_crosses_weak_paths()
  check_longest_packet_survives_a_late_start()
  check_longest_copies_combine()
  check_longest_copy_is_dropped_once_its_frame_is_back()
  check_flood(combine_repeats: false)
  check_flood(combine_repeats: true)
}

fn all_reports(stream: [SoftBit], combine_repeats: Bool = false) -> List<Report> {
  var receiver = Receiver(seed, max_frame_size, combine_repeats: combine_repeats)
  listen_to_end(edit receiver, stream)
}

// Only signs are read, and a noiseless packet counts as silence once it's recovered. So this
// covers every noiseless lead-in that's heard whole. tests/streams.tests tries streams that begin
// inside one.
fn check_every_lead_in() {
  for frame_size in 0..=max_frame_size {
    for is_inverted in [false, true] {
      soft = turbo.soft_bits(write_lead_in(frame_size))
      heard = List.filled(256, i8(0)) + soft.map(bit => if is_inverted { -bit } else { bit })
      for start in 0..256 {
        if read_lead_in(heard[start..start + 256]) is not none {
          panic("the lead-in for {frame_size} bytes is found {256 - start} bits early")
        }
      }

      if read_lead_in(heard[256..]) != (LeadIn { frame_size, is_inverted }) {
        panic("the lead-in for {frame_size} bytes is misread")
      }
    }
  }
}

fn check_empty_air() {
  var rng = random.new(8)
  reports = all_reports(channel.noise(10_000_000, 32.0, edit rng))
  if reports.size > 5 or reports.any(report => report.outcome is :decoded(_)) {
    panic("noise gave a frame, or too many reports")
  }

  for level in [0, 127, -128] {
    if not all_reports(List.filled(1_000_000, i8(level))).is_empty() {
      panic("a steady {level} gave a report")
    }
  }
}

fn check_steady_traffic(gap: Size, times: Size, piece_size: Size, combine_repeats: Bool) {
  soft = stretch.with_gap(gap)
  var receiver = Receiver(seed, 256, combine_repeats: combine_repeats), reports = List<Report>()
  for _ in 0..times {
    for piece in soft.chunks(piece_size) { reports += receiver.listen(piece) }
  }

  expected = List.filled_by(times, index => Report {
    position: u64(gap + index * (gap + 6512)),
    frame_size: 256,
    outcome: :decoded(Decoded { frame: stretch.frame, rounds: 1 }),
  })

  if reports != expected or not receiver.end_stream().is_empty() {
    panic("packets {gap} bits apart, in pieces of {piece_size}, gave the wrong reports")
  }
}

data Sent { frame: List<u8>, packet: List<u8> }

fn send_longest(edit rng: random.Rng) -> Sent {
  frame = rng.bytes(max_frame_size)
  Sent { packet: Encoder(frame.size, seed).encode_packet(frame), frame }
}

fn check_longest_packet_crosses_weak_paths() {
  var rng = random.new(1)
  Sent { frame, packet } = send_longest(edit rng)
  var faded = channel.transmit(packet, 0.0, edit rng)
  faded[faded.size * 6 / 10..faded.size * 9 / 10].fill(0)

  reports = all_reports(faded + channel.transmit(packet, -4.0, edit rng))
  recovered =
    reports.count(report => report.outcome is :decoded(decoded) and decoded.frame == frame)
  if reports.size != 2 or recovered != 2 { panic("the longest packet didn't cross a weak path") }
}

fn check_longest_packet_survives_a_late_start() {
  var rng = random.new(1)
  Sent { frame, packet } = send_longest(edit rng)
  intact = Report {
    position: 0,
    frame_size: frame.size,
    outcome: :decoded(Decoded { frame, rounds: 0 }),
  }

  if all_reports(turbo.soft_bits(packet)[140..]) != [intact] {
    panic("the longest packet didn't come back from a stream that began late")
  }
}

fn check_longest_copies_combine() {
  var rng = random.new(1)
  Sent { frame, packet } = send_longest(edit rng)
  first = channel.transmit(packet, -5.5, edit rng)
  second = channel.transmit(packet, -5.5, edit rng)

  outcomes = all_reports(first + second, combine_repeats: true).map(report => report.outcome)
  if not (outcomes is [:lost(_), :decoded(decoded)] and decoded.frame == frame) {
    panic("two copies of the longest packet weren't combined")
  }
}

// These are the same two copies that combine above.
fn check_longest_copy_is_dropped_once_its_frame_is_back() {
  var rng = random.new(1)
  packet = send_longest(edit rng).packet
  first = channel.transmit(packet, -5.5, edit rng)
  second = channel.transmit(packet, -5.5, edit rng)

  reports = all_reports(first + turbo.soft_bits(packet) + second, combine_repeats: true)
  if reports.map(report => report.outcome) is not [:lost(_), :decoded(_), :lost(_)] {
    panic("a copy of the longest packet was kept after its frame came back")
  }
}

// Lead-ins with no bodies keep the receiver's buffer full, and each one costs it a long decoding.
// With combining, the sizes come in pairs, so that every other one costs it two.
fn check_flood(combine_repeats: Bool) {
  var stream = List<SoftBit>()
  for index in 0..1000 {
    step = if combine_repeats { index / 2 } else { index }
    stream += turbo.soft_bits(write_lead_in(max_frame_size - step % 3))
  }

  stream += turbo.soft_bits(Encoder(1, seed).encode_packet("K"))

  reports = all_reports(stream, combine_repeats)
  if reports.map(report => report.position) != List.filled_by(1001, index => u64(256 * index))
      or not reports[..1000].all(report => report.outcome is :lost(_))
      or reports[1000].outcome != :decoded(Decoded { frame: ['K'], rounds: 0 }) {
    panic("a flood of lead-ins gave the wrong reports")
  }
}
