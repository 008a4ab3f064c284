// The 256 bits that begin a packet. They're a fixed pattern, with a code for the frame's size XORed
// into the odd bits. The even bits never change, and are the marker. Since the two alternate, a
// fade can't leave a good marker with an unreadable size.
//
// A lead-in is read by its signs alone, so it's found at any strength, and a static crash does no
// more harm than any other wrong bits.

import ./layout { FrameSize, is_bit_set, max_frame_size }

pub const lead_in_size = 32
pub const lead_in_bits = 8 * lead_in_size

// The marker has as many ones as zeros, so a stuck carrier doesn't resemble it. It's also unlike
// its own shifts, and any signal that repeats within a byte.
const pattern: [u8; lead_in_size] = [
  0xbf, 0xcc, 0x4a, 0x96, 0x67, 0xef, 0xc6, 0x49, 0x9a, 0x9c, 0x4d, 0x0f, 0xe0, 0x76, 0xe6, 0xac,
  0xa0, 0x6e, 0x4d, 0x15, 0x77, 0x59, 0x0d, 0xa1, 0xcd, 0x02, 0x40, 0xf9, 0x8d, 0x89, 0xf3, 0x0a,
]

// One bit for each odd bit of a lead-in, from the lowest bit of the first number.
type Word = [u64; 2]

// A size's code is a Gold code, the XOR of two shift registers' sequences. Any two differ in at
// least 56 bits.
const high_words: List<Word> = List.filled_by(64, start => sequence(u8(start), 0b100_1000))
const low_words: List<Word> = List.filled_by(128, start => sequence(u8(start), 0b111_1000))

// The register has seven bits. Its highest leaves first, and the XOR of its taps comes in below.
fn sequence(start: u8, taps: u8) -> Word {
  var register = start, word: Word = [0, 0]
  for at in 0..128 {
    word[at / 64] |= u64((register >> 6) & 1) << (at % 64)
    register = ((register & 0b11_1111) << 1) | u8((register & taps).count_ones() % 2)
  }

  word
}

inline fn code_of(frame_size: FrameSize) -> Word {
  high = high_words[frame_size / 128]
  low = low_words[frame_size % 128]
  [high[0] ^ low[0], high[1] ^ low[1]]
}

pub fn write_lead_in(frame_size: FrameSize) -> [u8; lead_in_size] {
  code = code_of(frame_size)
  var bytes = pattern
  for at in 0..128 {
    bytes[at / 4] ^= u8((code[at / 64] >> (at % 64)) & 1) << (6 - 2 * (at % 4))
  }

  bytes
}

pub data LeadIn { frame_size: FrameSize, is_inverted: Bool }

// Agreement is the number of signs that are right, less the number that are wrong. At -4 dB a
// lead-in's is about 160, and falls short of this once in 3,000 times. Noise reaches it, for some
// size, about once in 600 million bits.
const min_agreement = 116

// Below this, it isn't worth trying every size.
const min_marker_agreement = 44

pub fn read_lead_in(heard: [i8]) -> LeadIn? {
  require heard.size == lead_in_bits

  marker = marker_agreement(heard)
  if marker.abs() < min_marker_agreement { return none }

  is_inverted = marker < 0
  (frame_size, agreement) = likeliest_size(heard, is_inverted)
  if Int(marker.abs()) + agreement < min_agreement { return none }

  LeadIn { frame_size, is_inverted }
}

const marker_signs: List<i8> = List.filled_by(lead_in_bits, at => {
  i8(if at % 2 == 1 { 0 } else if is_bit_set(pattern, at) { 1 } else { -1 })
})

// This runs for every bit of the stream.
simd fn marker_agreement(heard: [i8]) -> i16 {
  require heard.size == lead_in_bits

  var total: i16 = 0
  for at in 0..lead_in_bits { total += heard[at].sign() * marker_signs[at] }
  total
}

// Returns the size whose code agrees best with the odd bits, and that agreement.
simd fn likeliest_size(heard: [i8], is_inverted: Bool) -> (FrameSize, i16) {
  require heard.size == lead_in_bits

  var is_heard: Word = [0, 0], code: Word = [0, 0]
  for at in 0..128 {
    bit = heard[2 * at + 1]
    is_flipped = is_bit_set(pattern, 2 * at + 1) != is_inverted
    if bit != 0 { is_heard[at / 64] |= u64(1) << (at % 64) }
    if (bit > 0) != is_flipped { code[at / 64] |= u64(1) << (at % 64) }
  }

  var best: FrameSize = 0, fewest_wrong = 128
  for frame_size in 0..=max_frame_size {
    other = code_of(frame_size)
    wrong = ((code[0] ^ other[0]) & is_heard[0]).count_ones()
      + ((code[1] ^ other[1]) & is_heard[1]).count_ones()
    if wrong < fewest_wrong { (best, fewest_wrong) = (frame_size, wrong) }
  }

  (best, i16(is_heard[0].count_ones() + is_heard[1].count_ones() - 2 * fewest_wrong))
}
