import codec
import crc

import ./codec/plain

type ShortFrame = List<u8> where it.size <= 100

test "a transmission is the block, its parity in order, and its parity shuffled" (
  frame: ShortFrame,
  seed: u32,
) {
  sum = crc.crc32c(0, concat([u16(frame.size).be_bytes(), frame]))
  block = plain.to_bits(concat([frame, sum.le_bytes()]))
  first = plain.convolve(block)
  second = plain.convolve(Interleaver(block.size, seed).order.map(position => block[position]))

  coded = Encoder(frame.size, seed).encode(frame)
  expect coded.size == coded_size(frame.size)
  expect plain.to_bits(coded) == block + first.parity + first.tail + second.parity + second.tail
}

test "an encoder refuses a frame of another size" {
  expect Encoder(3, 0).encode("CQ") fails WrongSize { expected: 3, actual: 2 }
  expect Encoder(1, 0).encode("CQ") fails WrongSize { expected: 1, actual: 2 }
}

// These come from a separate encoder, written in Python. If they change, so has the format.
test "the format on the air stays the same" {
  expect codec.hex(Encoder(5, 73).encode("CQ CQ"))
    == "43512043516264e48f7b3a4e27834642ecf8c0226bf01dff4fb89934dc"

  // This seed's first search gets stuck, and the shuffle settles for a smaller spread.
  expect codec.hex(Encoder(2, 13).encode("CQ")) == "4351872eb66f7b3a858e6d6100f720dcd95afc1c"

  longest = List.filled_by(max_frame_size, at => u8(at % 251))
  expect crc.crc32(0, Encoder(longest.size, 0xffff_ffff).encode(longest)) == 0xe25aea48
}
