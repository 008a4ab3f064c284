// Laws about several calls, which are only here to be proved.

import ./codec/layout { heard_block, is_noiseless }
import ./codec/scatter { gather, is_body_of }
import ./turbo {
  Decoded, Decoder, Encoder, FrameSize, Lost, Receiver, SoftBit, WrongSize, is_no_worse,
}

// A noiseless frame returns exactly, whatever its length, the signal's strength, the round limit
// and the frames that the decoder has had before.
pub fn round_trip(
  encoder: Encoder,
  edit decoder: Decoder,
  frame: [u8],
  soft: [SoftBit],
  round_limit: Size,
) -> ProofOnly<Bool> {
  require encoder.frame_size == frame.size, decoder.frame_size == frame.size
  claim succeeds and result

  coded = encoder.encode(frame)
  proof block_is_heard(soft, coded, frame.size)

  decoded = decoder.decode(soft, round_limit) catch _ {
    return proof_only(not is_noiseless(soft, coded))
  }

  proof_only(not is_noiseless(soft, coded) or (decoded.frame == frame and decoded.rounds == 0))
}

proof fn block_is_heard(soft: [SoftBit], coded: [u8], frame_size: Int) {
  require frame_size >= 0, coded.size == 3 * frame_size + 14
  claim if is_noiseless(soft, coded) {
    heard_block(soft, frame_size) == coded[frame_size + 5..2 * frame_size + 9]
  }
}

// One frame never affects the next. Two decoders of the same size and seed give the same answer to
// anything that's received, whatever each has decoded before.
pub fn history_is_ignored(
  edit one: Decoder,
  edit other: Decoder,
  soft: [SoftBit],
  round_limit: Size,
) -> Bool {
  claim if (old one).has_same_code_as(old other) { result }

  answer(edit one, soft, round_limit) == answer(edit other, soft, round_limit)
}

type Answer = decoded(Decoded) | lost(Lost) | refused(WrongSize)

inline fn answer(edit decoder: Decoder, soft: [SoftBit], round_limit: Size) -> Answer {
  decoded = decoder.decode(soft, round_limit) catch failure {
    return match failure {
      Lost(lost) => :lost(lost)
      WrongSize(wrong) => :refused(wrong)
    }
  }

  :decoded(decoded)
}

// Cutting a piece in two changes neither the reports nor the receiver that's left, and so nor does
// any other way of cutting up a stream.
pub fn pieces_are_ignored(
  edit one: Receiver,
  edit other: Receiver,
  soft: [SoftBit],
  cut: Size,
) -> Bool {
  require cut <= soft.size
  claim if old one == old other { result and one == other }

  proof turbo.pieces_join(one, soft, cut)
  first = other.listen(soft[..cut])
  second = other.listen(soft[cut..])
  one.listen(soft) == first + second
}

// A noiseless body is gathered into a noiseless transmission, either way up and at any strength.
// So by `round_trip`, its frame returns exactly.
pub proof fn body_returns(coded: [u8], body: [u8], heard: [SoftBit], is_inverted: Bool) {
  require is_body_of(body, coded), heard.size == 8 * body.size
  require every at, bit in heard {
    bit != 0 and Int((bit > 0) != is_inverted) == layout.bit_at(body, at)
  }

  claim is_noiseless(gather(heard, heard.size, is_inverted), coded)
}

// A round limit that's given is kept exactly. Otherwise it's 16, or 32 with combining.
pub fn round_limit_is_as_asked(
  seed: u32,
  largest_frame: FrameSize,
  round_limit: Size,
  combine_repeats: Bool,
) -> ProofOnly<Bool> {
  claim result

  given = Receiver(seed, largest_frame, round_limit, combine_repeats)
  by_default = Receiver(seed, largest_frame, combine_repeats: combine_repeats)
  proof_only(
    given.round_limit() == round_limit
      and by_default.round_limit() == if combine_repeats { 32 } else { 16 },
  )
}

// Combining takes nothing away. Two receivers that differ only in that option start in step, and
// stay so through each piece and each end of a stream. All along, they report the same packets in
// the same calls, and the same outcomes for all that aren't lost without it.
pub fn receivers_start_in_step(
  seed: u32,
  largest_frame: FrameSize,
  round_limit: Size,
) -> ProofOnly<Bool> {
  claim result

  combining = Receiver(seed, largest_frame, round_limit, combine_repeats: true)
  plain = Receiver(seed, largest_frame, round_limit)
  proof_only(combining.is_in_step_with(plain))
}

pub fn listening_is_no_worse(
  edit combining: Receiver,
  edit plain: Receiver,
  soft: [SoftBit],
) -> ProofOnly<Bool> {
  claim result

  spec was_in_step = combining.is_in_step_with(plain)
  proof turbo.stays_in_step(combining, plain, soft)
  combined = combining.listen(soft)
  alone = plain.listen(soft)
  proof_only(not was_in_step or (is_no_worse(combined, alone) and combining.is_in_step_with(plain)))
}

pub fn ending_is_no_worse(edit combining: Receiver, edit plain: Receiver) -> ProofOnly<Bool> {
  claim result

  spec was_in_step = combining.is_in_step_with(plain)
  combined = combining.end_stream()
  alone = plain.end_stream()
  proof_only(not was_in_step or (is_no_worse(combined, alone) and combining.is_in_step_with(plain)))
}
