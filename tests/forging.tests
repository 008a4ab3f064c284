// Makes frames whose packets hold any chosen bits, such as another packet's. The code is linear, so
// anyone can do that by Gaussian elimination.

import turbo { Encoder, FrameSize, SoftBit }

import ../codec/layout { is_bit_set }
import ./air { seed }

// Returns a frame whose packet has the signs of `wanted` from bit `start` on, except for any that
// the code or the earlier ones have settled.
pub fn frame_that_sends(wanted: [SoftBit], start: Size, size: FrameSize) -> List<u8> {
  encoder = Encoder(size, seed)
  var answer = packet_and_frame(encoder, List.filled(size, u8(0)))
  var changes = List.filled_by(8 * size, bit => {
    frame = List.filled_by(size, at => u8(if at == bit / 8 { 1 << (bit % 8) } else { 0 }))
    var change = packet_and_frame(encoder, frame)
    apply(edit change, answer)
    change
  })

  for offset, bit in wanted {
    at = start + offset
    index = changes.find_where(change => is_bit_set(change, at)) else continue
    pivot = changes.swap_remove(index)
    if is_bit_set(answer, at) != (bit > 0) { apply(edit answer, pivot) }
    for edit change in changes {
      if is_bit_set(change, at) { apply(edit change, pivot) }
    }
  }

  answer.split_off(turbo.packet_size(size))
}

fn packet_and_frame(encoder: Encoder, frame: [u8]) -> List<u8> {
  concat([encoder.encode_packet(frame), frame])
}

fn apply(edit bytes: [u8], change: [u8]) {
  for at, byte in change { bytes[at] ^= byte }
}
