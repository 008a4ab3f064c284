import codec
import crc
import random

import ./codec/plain
import ./demo/channel

type ShortFrame = List<u8> where it.size <= 100

test "a transmission is the block between its two parities" (frame: ShortFrame, seed: u32) {
  sum = crc.crc32c(0, concat([u16(frame.size).be_bytes(), frame]))
  block = plain.to_bits(concat([frame, sum.le_bytes()]))
  first = plain.convolve(block)
  second = plain.convolve(Interleaver(block.size, seed).order.map(position => block[position]))

  coded = Encoder(frame.size, seed).encode(frame)
  expect coded.size == coded_size(frame.size)
  expect plain.to_bits(coded) == first.parity + first.tail + block + second.parity + second.tail
}

test "an encoder refuses a frame of another size" {
  expect Encoder(3, 0).encode("CQ") fails WrongSize { expected: 3, actual: 2 }
  expect Encoder(1, 0).encode("CQ") fails WrongSize { expected: 1, actual: 2 }
}

// These come from a separate encoder, written in Python. If they change, so has the format.
test "the format on the air stays the same" {
  expect codec.hex(Encoder(5, 73).encode("CQ CQ"))
    == "7b3a4e27834642ecf8c043512043516264e48f226bf01dff4fb89934dc"

  // This seed's first search gets stuck, and the shuffle settles for a smaller spread.
  expect codec.hex(Encoder(2, 13).encode("CQ")) == "7b3a858e6d61004351872eb66ff720dcd95afc1c"

  longest = List.filled_by(max_frame_size, at => u8(at % 251))
  expect crc.crc32(0, Encoder(longest.size, 0xffff_ffff).encode(longest)) == 0x2ff13582
}

test "a noiseless frame comes back exactly, with no rounds" (frame: ShortFrame, seed: u32) {
  var decoder = Decoder(frame.size, seed)
  soft = soft_bits(Encoder(frame.size, seed).encode(frame))
  expect decoder.decode(soft) == Decoded { frame, rounds: 0 }
  expect decoder.decode(soft, round_limit: 0) == Decoded { frame, rounds: 0 }
}

test "a bit that wasn't heard is taken to be 0" {
  frame = "CQ de N0CALL"
  var decoder = Decoder(frame.size, 73)
  soft = soft_bits(Encoder(frame.size, 73).encode(frame))
  only_ones = soft.map(bit => max(bit, 0))
  only_zeros = soft.map(bit => min(bit, 0))
  expect decoder.decode(only_ones, round_limit: 0) == Decoded { frame: frame.bytes, rounds: 0 }
  expect decoder.decode(only_zeros, round_limit: 0) fails Lost { reason: :out_of_rounds, rounds: 0 }
}

// `decode` never gives such a frame a round, so this test has to.
test "rounds on a noiseless frame support every bit that was sent" (frame: ShortFrame, seed: u32) {
  coded = Encoder(frame.size, seed).encode(frame)
  sent = coded[frame.size + 5..2 * frame.size + 9]
  var decoder = Decoder(frame.size, seed), block = List.filled(sent.size, u8(0))
  for _ in 0..3 {
    _ = decoder.run_round(soft_bits(coded), edit block)
    expect block == sent
    expect decoder.beliefs.map(belief => Int(window.advice(belief)).sign())
      == plain.to_bits(sent).map(bit => 2 * bit - 1)
  }
}

test "one round mends a wrong bit anywhere, however faint or loud the signal" {
  frame = copy each("", "K", "CQ de N0CALL").bytes
  (zero, one) = each((-1, 1), (-32, 32), (-128, 127))
  clean = plain.to_bits(Encoder(frame.size, 7).encode(frame))
  block_bits = 8 * frame.size + 32
  var decoder = Decoder(frame.size, 7)
  for wrong in 0..clean.size {
    soft = List.filled_by(
      clean.size,
      at => i8(if (clean[at] == 1) != (at == wrong) { one } else { zero }),
    )
    rounds = if block_bits + 8 <= wrong < 2 * block_bits + 8 { 1 } else { 0 }
    expect decoder.decode(soft) == Decoded { frame, rounds }
  }
}

test "either parity alone, with its tail, carries a short frame" {
  parity_start = each(0, 72)
  var decoder = Decoder(0, 7), soft = soft_bits(Encoder(0, 7).encode(""))
  soft[..parity_start].fill(0)
  soft[parity_start + 40..].fill(0)

  // Without these three bits, only the tail can say how the block ends.
  soft[parity_start + 29..parity_start + 32].fill(0)
  expect decoder.decode(soft).frame == []
}

test "a clean frame comes back though the second half of its transmission is cut off" {
  frame = List.filled_by(256, at => u8(at))
  var decoder = Decoder(256, 7), soft = soft_bits(Encoder(256, 7).encode(frame))
  soft[soft.size / 2..].fill(0)
  expect decoder.decode(soft).frame == frame
}

test "a clean frame that's cut off comes back though the parity of what's missing is faint" {
  frame = List.filled_by(256, at => u8(at))
  var decoder = Decoder(256, 7), soft = soft_bits(Encoder(256, 7).encode(frame))
  soft[soft.size / 2..].fill(0)
  for at in soft.size / 6..soft.size / 3 { soft[at] /= 16 }
  expect decoder.decode(soft).frame == frame
}

// From 60 bytes on, a frame has all 16 stripes.
type StripedSize = Int where 0 <= it <= 300

// Silences one of the parities, and all of the block but the `kept` bits beside the other one.
fn fade_out(edit soft: [SoftBit], size: FrameSize, is_first_heard: Bool, kept: Size) {
  heard = 8 * size + 40 + kept
  if is_first_heard { soft[heard..].fill(0) } else { soft[..soft.size - heard].fill(0) }
}

// Gives runs of any length a strength from 1 to 127, and keeps every sign.
fn vary_strength(edit soft: [SoftBit], edit rng: random.Rng) {
  mean_run = rng.between(1, soft.size / 4)
  var strength = 127
  for edit bit in soft {
    if rng.below(mean_run) == 0 { strength = 127 >> rng.below(7) }
    bit = i8(if bit > 0 { strength } else { -strength })
  }
}

// A parity spells out the whole block, so there's never a reason to give up on such a frame.
test "with no wrong bits, either parity carries a frame" (size: StripedSize, seed: u32) {
  var decoder = Decoder(size, seed), rng = random.new(seed)
  frame = rng.bytes(size)
  coded = Encoder(size, seed).encode(frame)
  for is_first_heard in [true, false] {
    for is_steady in [true, false] {
      var soft = soft_bits(coded)
      if not is_steady { vary_strength(edit soft, edit rng) }
      fade_out(edit soft, size, is_first_heard, kept: rng.between(0, 8 * size + 32))
      expect decoder.decode(soft).frame == frame
      fade_out(edit soft, size, is_first_heard, kept: 0)
      expect decoder.decode(soft).frame == frame
    }
  }
}

test "either parity carries a frame, whichever other bits are heard" (
  size: StripedSize,
  seed: u32,
) {
  var decoder = Decoder(size, seed), rng = random.new(seed)
  frame = rng.bytes(size)
  coded = Encoder(size, seed).encode(frame)
  for rest_start in [0, 8 * size + 40] {
    var soft = soft_bits(coded)
    vary_strength(edit soft, edit rng)
    mean_gap = 2 << rng.below(11)
    for edit bit in soft[rest_start..rest_start + 16 * size + 72] {
      if rng.below(mean_gap) > 0 { bit = 0 }
    }

    expect decoder.decode(soft).frame == frame
  }
}

data Sent { frame: List<u8>, soft: List<SoftBit> }

fn send(encoder: Encoder, snr_db: F64, edit rng: random.Rng) -> Sent {
  frame = rng.bytes(encoder.frame_size)
  Sent { soft: channel.transmit(encoder.encode(frame), snr_db, edit rng), frame }
}

test "frames cross a path that gets more than one bit in ten wrong" {
  encoder = Encoder(256, 1)
  var decoder = Decoder(256, 1), rng = random.new(1)
  for _ in 0..40 {
    sent = send(encoder, -3.0, edit rng)
    expect channel.count_wrong_bits(encoder.encode(sent.frame), sent.soft) > sent.soft.size / 10
    expect decoder.decode(sent.soft).frame == sent.frame
  }
}

test "a noisy frame survives a fade over a quarter of it, wherever the code allows" {
  var decoder = Decoder(256, 1), rng = random.new(2)
  var sent = send(Encoder(256, 1), 2.0, edit rng)
  sixteenths = each(0..=12)
  start = sixteenths * sent.soft.size / 16
  sent.soft[start..start + sent.soft.size / 4].fill(0)
  if sixteenths == 10 {
    // This takes the block's end and most of the second parity. An exact decoder loses it too.
    expect decoder.decode(sent.soft) fails Lost { .. }
  } else {
    expect decoder.decode(sent.soft).frame == sent.frame
  }
}

test "decoding stops at the first round that passes, and at any lower limit" {
  var decoder = Decoder(128, 3), rng = random.new(each(0..6))
  sent = send(Encoder(128, 3), -3.5, edit rng)
  decoded = decoder.decode(sent.soft, round_limit: 1000)
  expect decoded.frame == sent.frame and decoded.rounds >= 2
  expect decoder.decode(sent.soft, decoded.rounds) == decoded
  for limit in 0..decoded.rounds {
    expect outcome(edit decoder, sent.soft, limit)
      == :lost(Lost { reason: :out_of_rounds, rounds: limit })
  }
}

fn outcome(edit decoder: Decoder, soft: [SoftBit], round_limit: Size) -> Outcome {
  :decoded(decoder.decode(soft, round_limit) catch Lost(lost) { return :lost(lost) })
}

fn expect_no_memory(size: FrameSize, seed: u32) {
  encoder = Encoder(size, seed)
  var used = Decoder(size, seed), rng = random.new(seed)
  for snr_db in [-9.0, -3.5, 9.0, -4.0] {
    sent = send(encoder, snr_db, edit rng)
    var fresh = Decoder(size, seed)
    answer = outcome(edit used, sent.soft, 8)
    expect answer == outcome(edit fresh, sent.soft, 8)

    // A small leak seldom changes the answer, but it shows in the beliefs.
    expect answer is :decoded(Decoded { rounds: 0, .. }) or used.beliefs == fresh.beliefs
  }
}

test "a used decoder answers as a new one does" (seed: u32) { expect_no_memory(70, seed) }

// A stripe gets its second window at 60 bytes, and its third at 124.
test "a used decoder answers as a new one does, with idle lanes or several windows" {
  expect_no_memory(each(0, 1, 16, 59, 60, 123, 124, 256), 5)
}

test "silence, a stuck carrier and noise aren't frames" {
  size = each(0, 1, 4, 60, 256)
  count = layout.body_bits(size)
  var decoder = Decoder(size, 0), rng = random.new(3)
  for level in [0, 127, -128] {
    expect decoder.decode(List.filled(count, i8(level))) fails Lost { .. }
  }

  expect decoder.decode(rng.bytes(count).map(byte => i8.wrap(byte))) fails Lost { .. }
}

test "no block of all zeros or all ones passes the checksum, at any length" {
  bytes = List.filled(8192, u8(each(0, 0xff)))
  for size in 4..=8192 { expect not layout.passes_checksum(bytes[..size]) }
}

test "the wrong seed loses a weak frame" {
  var decoder = Decoder(256, 2), rng = random.new(1)
  expect decoder.decode(send(Encoder(256, 1), -3.0, edit rng).soft) fails Lost { .. }
}

test "a decoder refuses too few or too many soft bits" {
  var decoder = Decoder(2, 0)
  expect decoder.decode([]) fails WrongSize { expected: 160, actual: 0 }
  expect decoder.decode([0; 161]) fails WrongSize { expected: 160, actual: 161 }
}

test "a hopeless frame stalls long before the round limit" {
  var decoder = Decoder(256, 1), rng = random.new(each(0..4))
  soft = send(Encoder(256, 1), each(-7.0, -20.0), edit rng).soft
  :lost(lost) = outcome(edit decoder, soft, 1_000_000) else panic("it was decoded")
  expect lost.reason == :stalled and 5 <= lost.rounds <= 12
  expect outcome(edit decoder, soft, lost.rounds) == :lost(lost)
}

test "silence gives no confidence, so it stalls after four rounds unless the limit is lower" {
  var decoder = Decoder(each(0, 16, 70), 1)
  silence = List.filled(layout.body_bits(decoder.frame_size), i8(0))
  expect decoder.decode(silence, 3) fails Lost { reason: :out_of_rounds, rounds: 3 }
  expect decoder.decode(silence, 4) fails Lost { reason: :stalled, rounds: 4 }
  expect decoder.decode(silence) fails Lost { reason: :stalled, rounds: 4 }
}

test "failures say what happened" {
  expect Lost { reason: :stalled, rounds: 5 }.text() == "decoding stalled after 5 rounds"
  expect Lost { reason: :out_of_rounds, rounds: 1 }.text()
    == "decoding reached its limit of 1 round"
  expect WrongSize { expected: 3, actual: 2 }.text() == "expected an input of size 3, but got 2"
}
