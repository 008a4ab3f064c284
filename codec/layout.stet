// Where everything is in a transmission. A block is a frame and its checksum, and what's sent is
//
//     parity of the block | its tail | block | parity of the shuffled block | its tail
//
// Each part is whole bytes, and each byte is sent from its highest bit down. The block goes between
// the parities so that one fade can't take from both, which would leave some bits with neither.

import crc

import ./interleaver { max_bits }

pub const checksum_size = 4
const tail_bits = 8
pub const max_frame_size = max_bits / 8 - checksum_size

pub type FrameSize = Int where 0 <= it <= max_frame_size

pub fn block_bits(frame_size: FrameSize) -> Size { 8 * (frame_size + checksum_size) }

// The bits of a transmission from `start` up to `end`. A parity's span includes its tail.
pub data Span { start: Size, end: Size }

pub fn first_parity_span(frame_size: FrameSize) -> Span {
  Span { start: 0, end: block_bits(frame_size) + tail_bits }
}

pub fn block_span(frame_size: FrameSize) -> Span {
  start = first_parity_span(frame_size).end
  Span { start, end: start + block_bits(frame_size) }
}

pub fn second_parity_span(frame_size: FrameSize) -> Span {
  start = block_span(frame_size).end
  Span { start, end: start + block_bits(frame_size) + tail_bits }
}

pub fn tail_start(parity: Span) -> Size {
  require parity.end >= tail_bits

  parity.end - tail_bits
}

// The number of bits in a whole transmission, and so in a packet's body.
pub fn body_bits(frame_size: FrameSize) -> Size {
  claim result == 24 * frame_size + 112

  second_parity_span(frame_size).end
}

pub fn coded_size(frame_size: FrameSize) -> Size { body_bits(frame_size) / 8 }

// The CRC-32C of the frame's size and then its bytes. Without the size, silence would pass as an
// empty frame, and a stuck carrier as four bytes of 0xff.
pub fn checksum(frame: [u8]) -> u32 {
  require frame.size <= max_frame_size
  claim result == checksum_of(frame)

  crc.crc32c(crc.crc32c(0, u16(frame.size).be_bytes()), frame)
}

pub fn passes_checksum(block: [u8]) -> Bool {
  require checksum_size <= block.size <= max_frame_size + checksum_size
  claim result == has_its_checksum(block)

  frame_size = block.size - checksum_size
  block.load_le32(frame_size) == checksum(block[..frame_size])
}

pub inline fn is_bit_set(bytes: [u8], position: Size) -> Bool {
  require position < 8 * bytes.size

  ((bytes[position / 8] >> (7 - position % 8)) & 1) == 1
}

// Writes one bit for each item.
pub simd fn pack_bits<T>(items: [T], edit bytes: [u8], is_one: fn(T) -> Bool) {
  require items.size == 8 * bytes.size
  claim every at in 0..bytes.size { bytes[at] == packed_byte(items, at, is_one) }
  claim every at, item in items { bit_at(bytes, at) == Int(is_one(item)) }

  for at in 0..bytes.size {
    var byte: u8 = 0
    for k in 0..8 { byte |= u8(Int(is_one(items[8 * at + k]))) << (7 - k) }
    bytes[at] = byte
  }
}

// The rest is only for the proofs.

// A byte's bits are numbered from its highest.
pub spec fn bit_of(byte: u8, k: Int) -> Int {
  require 0 <= k < 8

  Int((byte >> (7 - k)) & 1)
}

pub spec fn bit_at(bytes: [u8], position: Int) -> Int {
  require 0 <= position < 8 * bytes.size

  bit_of(bytes[position / 8], position % 8)
}

pub spec fn bits_of(bytes: [u8]) -> [Int] {
  range_list(0, 8 * bytes.size).map(position => bit_at(bytes, position))
}

spec fn checksum_of(frame: [u8]) -> u32 {
  crc.crc32c_of(crc.crc32c_of(0, [u8(frame.size / 256 % 256), u8(frame.size % 256)]), frame)
}

pub spec fn is_block_of(block: [u8], frame: [u8]) -> Bool {
  block.size == frame.size + 4
    and block[..frame.size] == frame
    and block.load_le32(frame.size) == checksum_of(frame)
}

pub spec fn has_its_checksum(block: [u8]) -> Bool {
  block.size >= 4 and is_block_of(block, block[..block.size - 4])
}

pub spec fn packed_byte<T: Exact>(items: [T], at: Int, is_one: fn(T) -> Bool) -> u8 {
  require 0 <= 8 * at <= items.size - 8

  u8(
    128 * Int(is_one(items[8 * at]))
      + 64 * Int(is_one(items[8 * at + 1]))
      + 32 * Int(is_one(items[8 * at + 2]))
      + 16 * Int(is_one(items[8 * at + 3]))
      + 8 * Int(is_one(items[8 * at + 4]))
      + 4 * Int(is_one(items[8 * at + 5]))
      + 2 * Int(is_one(items[8 * at + 6]))
      + Int(is_one(items[8 * at + 7]))
  )
}

// Whether every soft bit has the sign of the bit that was sent, at whatever strength.
pub spec fn is_noiseless(soft: [i8], coded: [u8]) -> Bool {
  soft.size == 8 * coded.size
    and every at in 0..soft.size { Int(soft[at] > 0) == bit_at(coded, at) }
}

// The block that the signs alone spell out.
pub spec fn heard_block(soft: [i8], frame_size: Int) -> [u8] {
  require frame_size >= 0, soft.size == 24 * frame_size + 112

  range_list(0, frame_size + 4)
    .map(at => packed_byte(soft, frame_size + 5 + at, heard => heard > 0))
}
