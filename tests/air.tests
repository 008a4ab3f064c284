// Helpers for the tests of a receiver.

import turbo { Decoded, Decoder, Encoder, FrameSize, Lost, Outcome, Receiver, Report, SoftBit }

pub const seed: u32 = 73
pub const call = "CQ de N0CALL"

pub fn packet(frame: [u8]) -> List<SoftBit> {
  turbo.soft_bits(Encoder(frame.size, seed).encode_packet(frame))
}

pub fn silence(bits: Size) -> List<SoftBit> { List.filled(bits, i8(0)) }

// The report of a frame that took no rounds.
pub fn intact(position: Size, frame: [u8]) -> Report {
  Report {
    position: u64(position),
    frame_size: frame.size,
    outcome: :decoded(Decoded { frame, rounds: 0 }),
  }
}

pub fn recovers(report: Report, position: Size, frame: [u8]) -> Bool {
  report.position == position
    and report.frame_size == frame.size
    and report.outcome is :decoded(decoded)
    and decoded.frame == frame
}

pub fn loses(report: Report, position: Size, frame_size: FrameSize) -> Bool {
  report.position == position and report.frame_size == frame_size and report.outcome is :lost(_)
}

// Gives a new receiver the stream as one piece, and ends it.
pub fn all_reports(stream: [SoftBit], largest_frame: FrameSize = 8188) -> List<Report> {
  var receiver = Receiver(seed, largest_frame)
  reports = receiver.listen(stream)
  reports + receiver.end_stream()
}

// The bare frame in the packet that `soft` begins with, by README.md's format.
pub fn plain_body(soft: [SoftBit], frame_size: FrameSize) -> List<SoftBit> {
  bits = 24 * frame_size + 112
  var stride = 618 * bits / 1000
  while stride.gcd(bits) > 1 { stride += 1 }

  sign = Int(soft[0]).sign()  // A lead-in begins with a 1.
  List.filled_by(bits, at => i8(min(sign * (soft.get(256 + at * stride % bits) else 0), 127)))
}

pub fn plain_decode(body: [SoftBit], frame_size: FrameSize, round_limit: Size) -> Outcome {
  var decoder = Decoder(frame_size, seed)
  :decoded(decoder.decode(body, round_limit) catch Lost(lost) { return :lost(lost) })
}
