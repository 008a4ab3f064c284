// Tests the rule that a packet has to bear out a frame from combining. Fails if too many wrong
// frames get through it, or it costs too many true repeats.
//
// Each `unchecked` is the count on the same noise from a receiver that combines without that rule.

import random
import turbo { Encoder, FrameSize, Receiver, Report, SoftBit }

import ../../codec/lead_in { lead_in_bits }
import ../../demo/channel
import ../../trials/traffic { listen_to_end }

const seed = 73
const draws = 20_000
const frame_count = 500

fn main() {
  Console.print("bytes | Es/N0 dB | wrong frames without the rule | with it, in {draws} draws")
  check_mistakes("RELAY 1", "RELAY 0", -5.0, unchecked: 62, between: ["RELAY 1", "RELAY 0"])
  check_mistakes("RELAY 1", "RELAY 0", -5.0, unchecked: 62, between: ["RELAY 0"])
  check_mistakes("CQ de N0CALL #1", "CQ de N0CALL #2", -5.5, unchecked: 74)

  // The longer two frames run alike, the more of their packets' bits are the same.
  calls = "CQ de N0CALL ".repeat(4)
  check_mistakes("{calls}#1", "{calls}#2", -5.0, unchecked: 229)

  Console.print("bytes | Es/N0 dB | faded | come back without the rule | with it, of {frame_count}")
  check_repeats(0, -5.5, percent_faded: 0, unchecked: 484)
  check_repeats(16, -5.5, percent_faded: 0, unchecked: 478)
  check_repeats(256, -5.5, percent_faded: 0, unchecked: 460)
  check_repeats(0, -3.0, percent_faded: 30, unchecked: 448)
  check_repeats(16, -3.0, percent_faded: 30, unchecked: 418)
  check_repeats(256, -3.0, percent_faded: 30, unchecked: 460)
}

// Sends `earlier` and `later` over a weak path, with the frames `between` noiseless, and counts the
// times that the later packet's report has the earlier frame.
fn check_mistakes(earlier: Str, later: Str, snr_db: F64, unchecked: Size, between: [Str] = []) {
  encoder = Encoder(earlier.size, seed)
  clean = between.flat_map(frame => turbo.soft_bits(encoder.encode_packet(frame)))
  var mistakes = 0
  for draw in 0..draws {
    var receiver = combining(), rng = random.new(u64(draw))
    var stream = channel.transmit(encoder.encode_packet(earlier), snr_db, edit rng)
    stream.extend(clean)
    start = stream.size
    stream += channel.transmit(encoder.encode_packet(later), snr_db, edit rng)
    reports = listen_to_end(edit receiver, stream)
    mistakes += reports.count(report => report.position == start and has(report, earlier))
  }

  Console.print("{earlier.size} | {snr_db} | {unchecked} | {mistakes}")
  if 5 * mistakes > unchecked { panic("wrong frames aren't five times rarer") }
}

// Sends each frame twice running, and counts those that come back.
fn check_repeats(size: FrameSize, snr_db: F64, percent_faded: Size, unchecked: Size) {
  encoder = Encoder(size, seed)
  var rng = random.new(1), recovered = 0
  for _ in 0..frame_count {
    frame = rng.bytes(size)
    packet = encoder.encode_packet(frame)
    first = faded(packet, snr_db, percent_faded, edit rng)
    second = faded(packet, snr_db, percent_faded, edit rng)

    var receiver = combining()
    reports = listen_to_end(edit receiver, first + second)
    if reports.any(report => has(report, frame)) { recovered += 1 }
  }

  Console.print("{size} | {snr_db} | {percent_faded}% | {unchecked} | {recovered}")
  if 100 * recovered < 98 * unchecked { panic("the rule costs more than 2% of true repeats") }
}

// One run of the body, at a random place, is the path's noise alone.
fn faded(packet: [u8], snr_db: F64, percent: Size, edit rng: random.Rng) -> List<SoftBit> {
  var soft = channel.transmit(packet, snr_db, edit rng)
  edit body = soft[lead_in_bits..]
  channel.disturb(edit body, body.size * percent / 100, :path_noise(snr_db), edit rng)
  soft
}

fn combining() -> Receiver {
  Receiver(seed, turbo.max_frame_size, 32, combine_repeats: true)
}

fn has(report: Report, frame: [u8]) -> Bool {
  report.outcome is :decoded(decoded) and decoded.frame == frame
}
