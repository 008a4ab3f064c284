// A turbo code for packet radio, which carries frames over paths too weak for a plain checksum. It
// sends about three bits for each bit of a frame.

pub module

import ./codec/interleaver { Interleaver }
import ./codec/layout
import ./codec/trellis

pub const max_frame_size = layout.max_frame_size

// A frame's length in bytes, from 0 to 8,188.
pub type FrameSize = layout.FrameSize

// The number of bytes that are sent for a frame.
pub fn coded_size(frame_size: FrameSize) -> Size {
  claim result == 3 * frame_size + 14

  layout.coded_size(frame_size)
}

// The input isn't of the size that the encoder or the decoder was made for.
pub data WrongSize { expected: Size, actual: Size }

WrongSize is Shown {
  fn text(self) -> Text { "expected an input of size {@expected}, but got {@actual}" }
}

// Encodes frames of one size. Making one takes much longer than encoding a frame, so keep it.
pub type Encoder { pub readonly frame_size: FrameSize, interleaver: Interleaver }
  where interleaver.order.size == layout.block_bits(frame_size)

// Any seed will do, as long as the receiver has the same one.
pub fn Encoder.new(frame_size: FrameSize, seed: u32) -> Encoder {
  Encoder { frame_size, interleaver: Interleaver(layout.block_bits(frame_size), seed) }
}

// Returns the bytes to send, each from its highest bit down.
pub fn Encoder.encode(self, frame: [u8]) -> List<u8> fails WrongSize {
  if frame.size != @frame_size { fail WrongSize { expected: @frame_size, actual: frame.size } }

  block = concat([frame, layout.checksum(frame).le_bytes()])
  var first = copy block, second = shuffled(block, @interleaver.order)
  first_tail = trellis.encode_in_place(edit first)
  second_tail = trellis.encode_in_place(edit second)
  concat([block, first, [first_tail], second, [second_tail]])
}

fn shuffled(block: [u8], order: [u16]) -> List<u8> {
  require order.size == 8 * block.size

  List.filled_by(block.size, at => {
    var byte: u8 = 0
    for k in 0..8 { byte |= layout.bit_at(block, order[8 * at + k]) << (7 - k) }
    byte
  })
}
