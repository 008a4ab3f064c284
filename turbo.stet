// A turbo code for packet radio, which carries frames over paths too weak for a plain checksum. It
// sends about three bits for each bit of a frame.

pub module

must not panic

part packets, repeats

import ./codec/component { Component, Received }
import ./codec/interleaver { Interleaver }
import ./codec/layout { heard_block, is_noiseless }
import ./codec/lead_in { LeadIn, write_lead_in }
import ./codec/progress { Confidence, Progress, is_stalled, total_confidence }
import ./codec/scanner { Scanner, packet_bits }
import ./codec/scatter
import ./codec/support { bears_out }
import ./codec/trellis
import ./codec/window { Belief, Window, are_in_range, decision }

pub const max_frame_size = layout.max_frame_size

// A frame's length in bytes, from 0 to 8,188.
pub type FrameSize = layout.FrameSize

// The number of bytes that are sent for a frame.
pub fn coded_size(frame_size: FrameSize) -> Size {
  claim result == 3 * frame_size + 14

  layout.coded_size(frame_size)
}

// The input isn't of the size that the encoder or the decoder was made for.
pub data WrongSize { expected: Size, actual: Size }

WrongSize is Shown {
  fn text(self) -> Text { "expected an input of size {@expected}, but got {@actual}" }
}

// Encodes frames of one size. Making one takes much longer than encoding a frame, so keep it.
pub type Encoder { pub readonly frame_size: FrameSize, interleaver: Interleaver }
  where interleaver.order.size == layout.block_bits(frame_size)

// Any seed will do, as long as the receiver has the same one.
pub fn Encoder.new(frame_size: FrameSize, seed: u32) -> Encoder {
  claim result.frame_size == frame_size
  claim result.interleaver == Interleaver(8 * frame_size + 32, seed)
  claim terminates

  Encoder { frame_size, interleaver: Interleaver(layout.block_bits(frame_size), seed) }
}

// Returns the bytes to send, each from its highest bit down.
pub fn Encoder.encode(self, frame: [u8]) -> List<u8> fails WrongSize {
  claim terminates
  claim fails == (frame.size != @frame_size)
  claim if succeeds {
    result.size == 3 * frame.size + 14
      and layout.is_block_of(result[frame.size + 5..2 * frame.size + 9], frame)
  }

  // Before the block come its parity and tail, and after it come those of the shuffled block.
  claim if succeeds {
    bits = layout.bits_of(result[frame.size + 5..2 * frame.size + 9])
    trellis.is_encoding_of(result[..frame.size + 5], bits)
      and trellis.is_encoding_of(result[2 * frame.size + 9..], @interleaver.shuffled(bits))
  }

  if frame.size != @frame_size { fail WrongSize { expected: @frame_size, actual: frame.size } }

  block = concat([frame, layout.checksum(frame).le_bytes()])
  var first = copy block, second = List.filled(block.size, u8(0))
  layout.pack_bits(@interleaver.order, edit second, position => layout.is_bit_set(block, position))
  prove layout.bits_of(second) == @interleaver.shuffled(layout.bits_of(block))
  first_tail = trellis.encode_in_place(edit first)
  second_tail = trellis.encode_in_place(edit second)
  concat([first, [first_tail], block, second, [second_tail]])
}

// What the demodulator made of one bit: positive for a 1 and negative for a 0, and further from
// zero the surer it is. Use 0 for a bit that wasn't heard at all. The noise level needn't be known,
// but scale a clean bit to about 32. Below 8, rounding loses weak frames, and above 64, clipping
// does.
pub type SoftBit = i8

// For a modem that only gives bytes. Real soft bits cross a path that's about 2 dB weaker.
pub fn soft_bits(coded: [u8]) -> List<SoftBit> {
  claim is_noiseless(result, coded)

  List.filled_by(8 * coded.size, at => if layout.is_bit_set(coded, at) { i8(32) } else { i8(-32) })
}

// In a round, each of the two decoders has one turn. A frame that arrives intact takes none.
pub data Decoded { frame: List<u8>, rounds: Size }

// No round passed the checksum.
pub data Lost { reason: LossReason, rounds: Size }

// A higher round limit may rescue a frame that's out of rounds, but not one that has stalled.
pub type LossReason = stalled | out_of_rounds

Lost is Shown {
  fn text(self) -> Text {
    rounds = @rounds.with_noun("round", "rounds")
    match @reason {
      :stalled => "decoding stalled after {rounds}"
      :out_of_rounds => "decoding reached its limit of {rounds}"
    }
  }
}

pub const default_round_limit = 16

// Decodes frames of one size, and holds the working memory. One frame never affects the next.
pub type Decoder {
  pub readonly frame_size: FrameSize,
  interleaver: Interleaver,
  in_order: Component,
  shuffled: Component,
  window: Window,
  beliefs: List<Belief>,  // From whichever decoder had the last turn, in the block's order.
}
  where interleaver.order.size == layout.block_bits(frame_size)
    and beliefs.size == interleaver.order.size
    and in_order.bits == beliefs.size
    and shuffled.bits == beliefs.size
  // Nothing that has been received can have used up the room that the 16-bit scores need.
  claim @in_order.has_sound_edges() and @shuffled.has_sound_edges() and are_in_range(@beliefs)

pub fn Decoder.new(frame_size: FrameSize, seed: u32) -> Decoder {
  claim result.frame_size == frame_size
  claim result.interleaver == Interleaver(8 * frame_size + 32, seed)
  claim terminates

  blank_decoder(frame_size, Interleaver(layout.block_bits(frame_size), seed))
}

fn blank_decoder(frame_size: FrameSize, take interleaver: Interleaver) -> Decoder {
  require interleaver.order.size == layout.block_bits(frame_size)

  bits = layout.block_bits(frame_size)
  Decoder {
    frame_size,
    interleaver,
    in_order: Component(bits),
    shuffled: Component(bits),
    window: Window(),
    beliefs: List.filled(bits, i16(0)),
  }
}

// Reuses the shuffle, which is most of the cost of making an encoder.
fn Decoder.into_encoder(take self) -> Encoder {
  Encoder { frame_size: @frame_size, interleaver: take @interleaver }
}

// Recovers a frame from a soft bit for each bit that was sent, in the order they were sent.
pub fn Decoder.decode(
  edit self,
  soft: [SoftBit],
  round_limit: Size = default_round_limit,
) -> Decoded fails Lost | WrongSize {
  spec blank = blank_decoder(old @frame_size, old @interleaver)

  claim (fails WrongSize) == (soft.size != 24 * @frame_size + 112)

  // It never runs past the limit, and it reports the rounds that it really ran.
  claim Decoder.run_round.calls.size <= round_limit
  claim Component.refine.calls.size == 2 * Decoder.run_round.calls.size
  claim if succeeds { result.rounds == Decoder.run_round.calls.size }
  claim if fails Lost(lost) {
    lost.rounds == Decoder.run_round.calls.size
      and (lost.reason is :stalled or lost.rounds == round_limit)
  }

  // Every round works on just what was received.
  claim before Decoder.run_round(soft: given) { given == soft }

  // No decoder's turn goes unmeasured.
  claim total_confidence.calls.size == Component.refine.calls.size

  // It follows the rule for stalling.
  claim before Decoder.run_round {
    confidences_so_far().size == Decoder.run_round.calls.size
      and not is_stalled(confidences_so_far())
  }

  claim if fails Lost(lost) {
    (lost.reason is :stalled) == is_stalled(confidences_so_far())
  }

  // No frame is given up before it has had four rounds, or all that it's allowed.
  claim if fails Lost(lost) { lost.rounds >= min(round_limit, 4) }

  // Every round is checked, and another one follows only if the check failed.
  claim layout.passes_checksum.calls.size == Decoder.run_round.calls.size + 1 or fails WrongSize
  claim before Decoder.run_round(block: decided) {
    last layout.passes_checksum(decided) returned false
  }

  // It returns a frame exactly when a check passed, and that's the frame that passed.
  claim succeeds == (layout.passes_checksum returned true)
  claim if succeeds {
    last layout.passes_checksum(checked) returned true
      and checked.size == @frame_size + 4
      and result.frame == checked[..@frame_size]
  }

  // A block that arrives intact needs no rounds.
  claim if soft.size == 24 * @frame_size + 112
      and layout.has_its_checksum(heard_block(soft, @frame_size)) {
    succeeds
      and result.rounds == 0
      and result.frame == heard_block(soft, @frame_size)[..@frame_size]
  }

  // It answers as a blank decoder would, whatever earlier frames have left behind.
  claim @frame_size == old @frame_size and @interleaver == old @interleaver
  claim if succeeds {
    end = last_stage(blank, soft, round_limit, 0)
    result.rounds == end.rounds
      and result.frame == end.block[..@frame_size]
      and layout.has_its_checksum(end.block)
  }

  claim if fails Lost(lost) {
    end = last_stage(blank, soft, round_limit, 0)
    lost.rounds == end.rounds
      and (lost.reason is :stalled) == is_stalled(end.confidences)
      and not layout.has_its_checksum(end.block)
  }

  claim terminates

  expected = layout.body_bits(@frame_size)
  if soft.size != expected { fail WrongSize { expected, actual: soft.size } }

  var block = List.filled(@frame_size + layout.checksum_size, u8(0))
  layout.pack_bits(block_part(soft, @frame_size), edit block, heard => heard > 0)

  // The first check is of the bits just as they were heard.
  prove block == heard_block(soft, @frame_size)
  spec is_intact = layout.has_its_checksum(heard_block(soft, @frame_size))
  spec as_heard = block

  var rounds: Size = 0, progress = Progress()
  while not layout.passes_checksum(block) {
    // An intact block never gets in here.
    invariant if is_intact { rounds == 0 and block == as_heard }

    invariant progress.confidences == confidences_so_far(), progress.confidences.size == rounds

    // It keeps in step with a blank decoder.
    spec stage = stage_after(blank, soft, rounds)

    invariant block == stage.block, progress.confidences == stage.confidences
    invariant rounds == 0 or self == stage.decoder

    if progress.has_stalled() { fail Lost { reason: :stalled, rounds } }
    if rounds == round_limit { fail Lost { reason: :out_of_rounds, rounds } }

    if rounds == 0 { @forget_last_frame() }
    confidence = @run_round(soft, edit block)
    rounds += 1
    progress.record_round(confidence)
  }

  block.truncate(@frame_size)
  Decoded { frame: block, rounds }
}

fn Decoder.forget_last_frame(edit self) {
  claim self == blank_decoder(old @frame_size, old @interleaver)

  @beliefs.fill(0)
  @in_order.start_block()
  @shuffled.start_block()
  @window = Window()
}

// Gives each decoder a turn, and writes what they then decide into `block`. Returns the confidence
// of the two together, since either may be the only one that's getting anywhere.
fn Decoder.run_round(edit self, soft: [SoftBit], edit block: [u8]) -> Confidence {
  require soft.size == layout.body_bits(@frame_size), 8 * block.size == @beliefs.size
  claim never allocates
  claim never panics
  claim terminates

  // A round is two turns: one on the first parity, and then one on the second, through the shuffle.
  claim Component.refine.calls.size == 2
  claim before Component.refine(received: heard, shuffle: order) {
    size = old @frame_size
    is_first = Component.refine.calls.size == 0
    start = if is_first { 0 } else { 16 * size + 72 }
    heard.block == soft[8 * size + 40..16 * size + 72]
      and heard.parity + heard.tail == soft[start..start + 8 * size + 38]
      and if order is some(positions) {
        not is_first and positions == old @interleaver.order
      } else {
        is_first
      }
  }

  // The block that's checked next has the decisions of the last turn.
  claim last Component.refine(beliefs: refined) returned _ and refined == @beliefs
  claim every at, belief in @beliefs { layout.bit_at(block, at) == Int(belief).floor_mod(2) }

  // Each turn's advice is measured before the next turn replaces it, and all of it counts.
  claim before total_confidence(beliefs) {
    last Component.refine(beliefs: refined) returned _
      and beliefs == refined
      and Component.refine.calls.size == total_confidence.calls.size + 1
  }

  claim total_confidence.calls.size == Component.refine.calls.size
  claim result.strength == total_confidence.calls.sum(call => call.result?.strength else 0)
  claim result.reach == total_confidence.calls.sum(call => call.result?.reach else 0)

  with_first_parity = received(soft, @frame_size, layout.first_parity_span(@frame_size))
  @in_order.refine(with_first_parity, edit @beliefs, edit @window, none)
  first = total_confidence(@beliefs)

  with_second_parity = received(soft, @frame_size, layout.second_parity_span(@frame_size))
  @shuffled.refine(with_second_parity, edit @beliefs, edit @window, @interleaver.order[..])
  second = total_confidence(@beliefs)

  layout.pack_bits(@beliefs, edit block, belief => decision(belief) == 1)
  Confidence { strength: first.strength + second.strength, reach: first.reach + second.reach }
}

// What the decoder of this parity works from.
fn received(soft: [SoftBit], frame_size: FrameSize, parity: layout.Span) -> Received {
  require soft.size == layout.body_bits(frame_size)
  require parity == layout.first_parity_span(frame_size)
    or parity == layout.second_parity_span(frame_size)

  tail_start = layout.tail_start(parity)
  Received {
    block: block_part(soft, frame_size),
    parity: soft[parity.start..tail_start],
    tail: soft[tail_start..tail_start + 2 * trellis.tail_steps],
  }
}

fn block_part(soft: [SoftBit], frame_size: FrameSize) -> [SoftBit] {
  require soft.size == layout.body_bits(frame_size)
  claim result == soft[8 * frame_size + 40..16 * frame_size + 72]

  block = layout.block_span(frame_size)
  soft[block.start..block.end]
}

// The rest is only for the proofs.

// This is true of two decoders that were made with the same size and seed, and stays true.
pub spec fn Decoder.has_same_code_as(self, other: Decoder) -> Bool {
  @frame_size == other.frame_size and @interleaver == other.interleaver
}

spec fn confidences_so_far() -> [Confidence] {
  Decoder.run_round.calls.map(call => call.result else Confidence { strength: 0, reach: 0 })
}

// How far decoding has got after some rounds.
spec data Stage { rounds: Int, decoder: Decoder, block: List<u8>, confidences: List<Confidence> }

spec fn stage_after(start: Decoder, soft: [SoftBit], rounds: Int) -> Stage {
  require soft.size == 24 * start.frame_size + 112, rounds >= 0
  claim result.decoder.frame_size == start.frame_size, result.block.size == start.frame_size + 4
  claim result.rounds == rounds

  if rounds == 0 {
    heard = heard_block(soft, start.frame_size)
    return Stage { rounds, decoder: start, block: heard, confidences: [] }
  }

  before = stage_after(start, soft, rounds - 1)
  var decoder = before.decoder, block = before.block
  confidence = decoder.run_round(soft, edit block)
  Stage { rounds, decoder, block, confidences: before.confidences + [confidence] }
}

// The first stage, from `rounds` on, that gives a reason to stop.
spec fn last_stage(start: Decoder, soft: [SoftBit], round_limit: Int, rounds: Int) -> Stage {
  require soft.size == 24 * start.frame_size + 112, rounds >= 0
  decreases max(round_limit - rounds, 0)
  claim result.block.size == start.frame_size + 4

  stage = stage_after(start, soft, rounds)
  if layout.has_its_checksum(stage.block) or is_stalled(stage.confidences) { return stage }
  if rounds >= round_limit { stage } else { last_stage(start, soft, round_limit, rounds + 1) }
}
