// A fixed stretch of soft bits, which a test or a benchmark can give to a receiver over and over.

import turbo { Encoder, SoftBit }

pub const seed: u32 = 73
pub const frame: List<u8> = List.filled_by(256, at => u8(37 * at % 251))

// A gap of noise, and then the frame's packet with a fade that takes one round to mend.
pub fn with_gap(gap: Size) -> List<SoftBit> {
  var packet = turbo.soft_bits(Encoder(frame.size, seed).encode_packet(frame))
  packet[400..900].fill(0)
  List.filled_by(gap, at => i8(at * at % 61 - 30)) + packet
}
