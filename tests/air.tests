// Helpers for the tests of a receiver.

import turbo { Decoded, Encoder, FrameSize, Receiver, Report, SoftBit }

pub const seed: u32 = 73
pub const call = "CQ de N0CALL"

pub fn packet(frame: [u8]) -> List<SoftBit> {
  turbo.soft_bits(Encoder(frame.size, seed).encode_packet(frame))
}

pub fn silence(bits: Size) -> List<SoftBit> { List.filled(bits, i8(0)) }

// The report of a frame that took no rounds.
pub fn intact(position: Size, frame: [u8]) -> Report {
  Report {
    position: u64(position),
    frame_size: frame.size,
    outcome: :decoded(Decoded { frame, rounds: 0 }),
  }
}

pub fn recovers(report: Report, position: Size, frame: [u8]) -> Bool {
  report.position == position
    and report.frame_size == frame.size
    and report.outcome is :decoded(decoded)
    and decoded.frame == frame
}

pub fn loses(report: Report, position: Size, frame_size: FrameSize) -> Bool {
  report.position == position and report.frame_size == frame_size and report.outcome is :lost(_)
}

// Gives a new receiver the stream as one piece, and ends it.
pub fn all_reports(stream: [SoftBit], largest_frame: FrameSize = 8188) -> List<Report> {
  var receiver = Receiver(seed, largest_frame)
  reports = receiver.listen(stream)
  reports + receiver.end_stream()
}
