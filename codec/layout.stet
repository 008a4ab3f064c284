// Where everything is in a transmission. A block is a frame and its checksum, and what's sent is
//
//     block | parity of the block | its tail | parity of the shuffled block | its tail
//
// Each part is whole bytes, and each byte is sent from its highest bit down.

import crc

import ./interleaver { max_bits }

pub const checksum_size = 4
pub const max_frame_size = max_bits / 8 - checksum_size

pub type FrameSize = Int where 0 <= it <= max_frame_size

pub fn block_bits(frame_size: FrameSize) -> Size { 8 * (frame_size + checksum_size) }

pub fn coded_size(frame_size: FrameSize) -> Size { 3 * (frame_size + checksum_size) + 2 }

// The CRC-32C of the frame's size and then its bytes. Without the size, silence would pass as an
// empty frame, and a stuck carrier as four bytes of 0xff.
pub fn checksum(frame: [u8]) -> u32 {
  require frame.size <= max_frame_size

  crc.crc32c(crc.crc32c(0, u16(frame.size).be_bytes()), frame)
}

pub inline fn bit_at(bytes: [u8], position: Size) -> u8 {
  require position < 8 * bytes.size

  (bytes[position / 8] >> (7 - position % 8)) & 1
}
