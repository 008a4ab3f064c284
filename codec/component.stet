// One of the two decoders that take turns. It cuts its trellis into a stripe for each lane, and
// slides a window along all the stripes together.
//
// Forward scores carry on from window to window. The other scores at a window's edges aren't known
// when they're needed, so it uses the latest ones that the neighboring window left there.

import ./interleaver { BitCount }
import ./trellis { state_count, tail_steps }
import ./window {
  Belief, Scores, Window, advice, are_in_range, column, impossible, is_end, is_start, lane_count,
  unknown_states, window_steps,
}

// What was received for the block's bits, in the block's own order, and for one encoder's parity
// and tail.
pub data Received { block: [i8], parity: [i8], tail: [i8] }
  where parity.size == block.size and tail.size == 2 * tail_steps

pub type Component {
  pub readonly bits: BitCount,
  stripe_steps: BitCount,
  stripe_starts: Scores,      // Forward scores.
  window_ends: List<Scores>,  // Backward scores.
} where window_ends.size >= 1 and window_ends.size == stripe_steps.ceil_div(window_steps)
  claim @stripe_steps == stripe_steps_for(@bits)

// A short block leaves some lanes idle, since shorter stripes would correct less.
fn stripe_steps_for(bits: BitCount) -> BitCount {
  max((bits + tail_steps).ceil_div(lane_count), window_steps)
}

pub fn Component.new(bits: BitCount) -> Component {
  claim result.bits == bits and result.is_blank() and result.has_sound_edges()

  stripe_steps = stripe_steps_for(bits)
  var component = Component {
    bits,
    stripe_steps,
    stripe_starts: unknown_states(),
    window_ends: List.filled(stripe_steps.ceil_div(window_steps), unknown_states()),
  }

  component.start_block()
  component
}

// Forgets the last block. All that's known is that the encoder starts and ends in state 0.
pub fn Component.start_block(edit self) {
  claim @is_blank() and @has_sound_edges()

  @stripe_starts = unknown_states()
  allow_only_state_zero(edit @stripe_starts, 0)
  for index in 0..@window_ends.size {
    @window_ends[index] = unknown_states()
    end = min((index + 1) * window_steps, @stripe_steps)
    for lane in 0..lane_count {
      if lane * @stripe_steps + end >= @bits + tail_steps {
        allow_only_state_zero(edit @window_ends[index], lane)
      }
    }
  }
}

fn allow_only_state_zero(edit scores: Scores, lane: Size) {
  require lane < lane_count

  for state in 1..state_count { scores[state][lane] = impossible }
}

// Replaces the other decoder's beliefs with this one's. `shuffle` is the order in which the block's
// bits were encoded, unless that's their own. The window is only scratch space.
pub fn Component.refine(
  edit self,
  received: Received,
  edit beliefs: [Belief],
  edit window: Window,
  shuffle: [u16]?,
) {
  require received.block.size == @bits, beliefs.size == @bits
  require if shuffle is some(order) {
    order.size == @bits and every i in 0..order.size { order[i] < order.size }
  }

  proved require @has_sound_edges() and are_in_range(beliefs)
  claim @has_sound_edges() and are_in_range(beliefs)

  var forward = copy @stripe_starts
  for index in 0..@window_ends.size {
    invariant @has_sound_edges() and are_in_range(beliefs)
    invariant @are_starts(forward, min(index * window_steps, @stripe_steps))

    offset = index * window_steps
    steps = min(@stripe_steps - offset, window_steps)
    for lane in 0..lane_count {
      invariant every done in 0..lane { window.is_loaded(done, steps, @steps_left(done, offset)) }

      first = lane * @stripe_steps + offset
      in_block = (@bits - first).clamp(0, steps)
      for step in 0..in_block {
        // Advice is capped, so the evidence is within the bounds that a window needs.
        invariant window.is_loaded(lane, step, @steps_left(lane, offset))

        position = position_of(shuffle, first + step)
        window.input[step][lane] = i16(received.block[position]) + advice(beliefs[position])
        window.parity[step][lane] = received.parity[first + step]
      }

      for step in in_block..steps {
        (window.input[step][lane], window.parity[step][lane]) =
          after_block(received, first + step - @bits)
      }
    }

    var backward = copy @window_ends[index]
    window.decode(
      steps,
      edit forward,
      edit backward,
      proof_only(range_list(0, lane_count).map(lane => @steps_left(lane, offset))),
    )
    @pass_back(index, backward)

    for lane in 0..lane_count {
      first = lane * @stripe_steps + offset
      for step in 0..min(@bits - first, steps) {
        beliefs[position_of(shuffle, first + step)] = window.beliefs[step][lane]
      }
    }
  }

  @pass_on(forward)
}

// Which bit of the block went into the encoder at this step.
inline fn position_of(shuffle: [u16]?, step: Size) -> Size {
  require if shuffle is some(order) { step < order.size }

  if shuffle is some(order) { order[step] } else { step }
}

// Keeps the forward scores at each stripe's end for the start of the next stripe.
fn Component.pass_on(edit self, forward: Scores) {
  proved require @has_sound_edges() and @are_starts(forward, @stripe_steps)
  claim @has_sound_edges()

  for state in 0..state_count {
    @stripe_starts[state][1..].copy_from(forward[state][..lane_count - 1])
  }

  prove every lane in 1..lane_count { column(@stripe_starts, lane) == column(forward, lane - 1) }
}

// Keeps the backward scores at a window's start for the window before it. For a stripe's first
// window, that's the last one of the stripe before.
fn Component.pass_back(edit self, index: Size, backward: Scores) {
  require index < @window_ends.size
  proved require @has_sound_edges() and @are_ends(backward, index * window_steps)
  claim @has_sound_edges()

  if index > 0 {
    @window_ends[index - 1] = backward
  } else {
    edit ends = @window_ends[@window_ends.size - 1]
    spec before = ends
    for state in 0..state_count {
      ends[state][..lane_count - 1].copy_from(backward[state][1..])
    }

    prove column(ends, lane_count - 1) == column(before, lane_count - 1)
    prove every lane in 0..lane_count - 1 { column(ends, lane) == column(backward, lane + 1) }
  }
}

// The evidence for a step's input and parity, counting from the block's end. The stripes run on
// past the tail, as if the encoder had gone on sending certain zeros.
inline fn after_block(received: Received, step: Size) -> (i16, i16) {
  if step >= tail_steps { return (impossible, impossible) }
  (i16(received.tail[2 * step]), i16(received.tail[2 * step + 1]))
}

// The rest is only for the proofs.

spec fn Component.is_blank(self) -> Bool {
  (every lane in 0..lane_count { is_blank_edge(@stripe_starts, lane, lane == 0) })
    and every index, ends in @window_ends {
      every lane in 0..lane_count {
        is_blank_edge(ends, lane, @steps_left(lane, @window_end(index)) <= 0)
      }
    }
}

spec fn is_blank_edge(scores: Scores, lane: Int, is_in_state_zero: Bool) -> Bool {
  require 0 <= lane < lane_count

  every state in 0..state_count {
    scores[state][lane] == if is_in_state_zero and state > 0 { impossible } else { 0 }
  }
}

// How far a lane is from the tail's end, once it's `offset` steps along its stripe.
spec fn Component.steps_left(self, lane: Int, offset: Int) -> Int {
  @bits + tail_steps - (lane * @stripe_steps + offset)
}

// Whether the scores that are kept at each edge leave a window enough room.
pub spec fn Component.has_sound_edges(self) -> Bool {
  @are_starts(@stripe_starts, 0)
    and every index, ends in @window_ends { @are_ends(ends, @window_end(index)) }
}

spec fn Component.window_end(self, index: Int) -> Int {
  min((index + 1) * window_steps, @stripe_steps)
}

spec fn Component.are_starts(self, scores: Scores, offset: Int) -> Bool {
  every lane in 0..lane_count { is_start(column(scores, lane), @steps_left(lane, offset)) }
}

spec fn Component.are_ends(self, scores: Scores, offset: Int) -> Bool {
  every lane in 0..lane_count { is_end(column(scores, lane), @steps_left(lane, offset)) }
}
