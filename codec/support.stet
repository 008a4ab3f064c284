// Whether what was heard of one packet, by itself, bears a frame out.
//
// The three parts of a transmission are judged separately. Two frames that differ only near their
// ends send nearly the same block and first parity, which would outvote the second parity in one
// total. Because of the shuffle, that parity usually differs in about half of its bits.

import ./layout { FrameSize, Span, is_bit_set }

// `heard` is the right way up and in the code's order, and `coded` is what the frame would send.
pub fn bears_out(heard: [i8], coded: [u8], frame_size: FrameSize) -> Bool {
  require heard.size == layout.body_bits(frame_size), heard.size == 8 * coded.size

  // Silence bears nothing out, and any other copy with no wrong bits does, however faint or short.
  claim if result {
    any bit in heard { bit != 0 }
  }

  claim if has_no_wrong_bits(heard, coded) {
    result == any bit in heard { bit != 0 }
  }

  heard.any(bit => bit != 0)
    and mostly_agrees(heard, coded, layout.first_parity_span(frame_size))
    and mostly_agrees(heard, coded, layout.block_span(frame_size))
    and mostly_agrees(heard, coded, layout.second_parity_span(frame_size))
}

// Whether the bits that agree have at least twice the strength of those that don't. For a true copy
// at -5.5 dB it's about seven times, and for unrelated bits the two are about equal.
fn mostly_agrees(heard: [i8], coded: [u8], span: Span) -> Bool {
  require span.end <= heard.size, heard.size == 8 * coded.size
  claim if has_no_wrong_bits(heard, coded) { result }

  var agreeing = 0, disagreeing = 0
  for at in span.start..span.end {
    support = if is_bit_set(coded, at) { Int(heard[at]) } else { -Int(heard[at]) }
    agreeing += max(support, 0)
    disagreeing += max(-support, 0)
  }

  agreeing >= 2 * disagreeing
}

// The rest is only for the proofs.

spec fn has_no_wrong_bits(heard: [i8], coded: [u8]) -> Bool {
  heard.size == 8 * coded.size
    and every at, bit in heard { bit == 0 or Int(bit > 0) == layout.bit_at(coded, at) }
}
