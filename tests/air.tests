// Helpers for the tests of a receiver.

import random
import turbo { Decoded, Decoder, Encoder, FrameSize, Lost, Outcome, Receiver, Report, SoftBit }

import ../demo/channel
import ../trials/traffic { listen_to_end }

pub const seed: u32 = 73
pub const call = "CQ de N0CALL"

pub fn packet(frame: [u8]) -> List<SoftBit> {
  turbo.soft_bits(Encoder(frame.size, seed).encode_packet(frame))
}

// A packet in white noise.
pub fn weak(frame: [u8], snr_db: F64, edit rng: random.Rng) -> List<SoftBit> {
  channel.transmit(Encoder(frame.size, seed).encode_packet(frame), snr_db, edit rng)
}

pub fn silence(bits: Size) -> List<SoftBit> { List.filled(bits, i8(0)) }

// `lead_ins` has the position and the frame size of each packet whose lead-in is whole.
pub data Stream { soft: List<SoftBit> = [], lead_ins: List<(Int, Int)> = [] }

pub fn Stream.add_packet(edit self, soft: [SoftBit], frame_size: Size) {
  if soft.size >= 256 { @lead_ins.push((@soft.size, frame_size)) }
  @soft.extend(soft)
}

// The report of a frame that took no rounds.
pub fn intact(position: Size, frame: [u8]) -> Report {
  Report {
    position: u64(position),
    frame_size: frame.size,
    outcome: :decoded(Decoded { frame, rounds: 0 }),
  }
}

pub fn recovers(report: Report, position: Size, frame: [u8]) -> Bool {
  report.position == position
    and report.frame_size == frame.size
    and report.outcome is :decoded(decoded)
    and decoded.frame == frame
}

pub fn loses(report: Report, position: Size, frame_size: FrameSize) -> Bool {
  report.position == position and report.frame_size == frame_size and report.outcome is :lost(_)
}

// Gives a new receiver the stream as one piece, and ends it.
pub fn all_reports(stream: [SoftBit], largest_frame: FrameSize = 8188) -> List<Report> {
  var receiver = Receiver(seed, largest_frame)
  listen_to_end(edit receiver, stream)
}

// The bare frame in the packet that `soft` begins with, by README.md's format.
pub fn plain_body(soft: [SoftBit], frame_size: FrameSize) -> List<SoftBit> {
  bits = 24 * frame_size + 112
  var stride = 618 * bits / 1000
  while stride.gcd(bits) > 1 { stride += 1 }

  sign = Int(soft[0]).sign()  // A lead-in begins with a 1.
  List.filled_by(bits, at => i8(min(sign * (soft.get(256 + at * stride % bits) else 0), 127)))
}

pub fn plain_decode(body: [SoftBit], frame_size: FrameSize, round_limit: Size) -> Outcome {
  var decoder = Decoder(frame_size, seed)
  :decoded(decoder.decode(body, round_limit) catch Lost(lost) { return :lost(lost) })
}
