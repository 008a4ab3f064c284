// The forward-and-backward algorithm (max-log-MAP) over one short window of the trellis. It works
// on 16 separate windows at once, one in each lane of a vector.

import ./exact { Column, Evidence, Stretch }
import ./headroom {
  belief_from, best_total, depth_of, is_edge, is_far_edge, is_normalized, is_step, saturated,
  tracks,
}
import ./trellis { next_state, parity_bit, previous_state, state_count, tail_steps }

pub const lane_count = 16
pub const window_steps = 32

// What one decoder tells the other saturates here, at four times the strongest received value.
// That leaves room to normalize the scores only at a window's ends, as headroom.stet proves.
pub const max_advice = 511

// The score of what can't happen. Saturating sums keep it from wrapping around.
pub const impossible = i16.min_value()

pub type Row = [i16; lane_count]

// For each state, the score of the best path that reaches it. A path scores the evidence for each
// input or parity bit that it takes to be 1.
pub type Scores = [Row; state_count]

// What a decoder concludes about a bit. The lowest bit is its decision. The rest is its advice to
// the other decoder: only what it learned from other bits, so that no evidence is counted twice.
pub type Belief = i16

pub inline fn decision(belief: Belief) -> u8 { u8(belief & 1) }

pub inline fn advice(belief: Belief) -> i16 { belief >> 1 }

// The evidence for each step goes in `input` and `parity`, and the answers come out in `beliefs`.
pub type Window {
  pub input: [Row; window_steps],
  pub parity: [Row; window_steps],
  pub readonly beliefs: [Row; window_steps],
  forward: [Scores; window_steps],
}

pub fn Window.new() -> Window {
  rows = [[i16(0); lane_count]; window_steps]
  Window { input: rows, parity: rows, beliefs: rows, forward: [unknown_states(); window_steps] }
}

pub inline fn unknown_states() -> Scores { [[i16(0); lane_count]; state_count] }

// Decodes the first `steps` steps. It carries `forward` from the window's start to its end, and
// `backward` from its end to its start. `steps_left` says how far each lane is from its tail's end.
pub simd fn Window.decode(
  edit self,
  steps: Size,
  edit forward: Scores,
  edit backward: Scores,
  steps_left: ProofOnly<List<Int>>,
) {
  spec given = stretches(old self, steps, old forward, old backward, steps_left)

  require steps <= window_steps
  proved require steps_left.size == lane_count
  proved require every lane, left in steps_left {
    @is_loaded(lane, steps, left)
      and is_start(column(forward, lane), left)
      and is_end(column(backward, lane), left - steps)
  }

  // Saturation changes no belief about a bit of the block, and no score that's passed on.
  claim every lane, left in steps_left {
    every step in 0..min(steps, left - tail_steps) {
      given[lane].concludes(step, @beliefs[step][lane])
    }
  }

  claim every lane, left in steps_left {
    not (0 < steps < left) or is_far_edge(given[lane], :forward, column(forward, lane))
  }

  claim every lane, left in steps_left {
    is_far_edge(given[lane], :backward, column(backward, lane))
      and is_end(column(backward, lane), left)
  }

  claim every step in 0..steps { are_in_range(@beliefs[step]) }

  spec lanes = stretches(self, steps, forward, backward, steps_left)
  prove every lane, left in steps_left {
    headroom.fits(lanes[lane])
      and (left <= 0 or tracks(lanes[lane], :forward, 0, column(forward, lane)))
      and tracks(lanes[lane], :backward, 0, column(backward, lane))
  } by {
    if left > 0 { headroom.start_is_exact(lanes[lane], :forward) }
    headroom.start_is_exact(lanes[lane], :backward)
  }

  var scores = forward
  for step in 0..steps {
    invariant are_forward_scores(lanes, step, scores)
    invariant every earlier in 0..step { are_forward_scores(lanes, earlier, @forward[earlier]) }

    for state in 0..state_count { @forward[step][state] = scores[state] }
    prove @forward[step] == scores
    later = step_forward(scores, @input[step], @parity[step])
    prove every lane in 0..lane_count {
      step >= lanes[lane].steps.size or tracks(lanes[lane], :forward, step + 1, column(later, lane))
    } by {
      headroom.step_is_exact(lanes[lane], :forward, step, column(scores, lane), column(later, lane))
    }

    scores = later
  }

  forward = normalized(scores)
  prove every lane, left in steps_left {
    not (0 < steps < left) or is_far_edge(lanes[lane], :forward, column(forward, lane))
  } by {
    headroom.end_is_exact(lanes[lane], :forward, column(scores, lane), column(forward, lane))
  }

  scores = backward
  for step in reverse 0..steps {
    invariant are_backward_scores(lanes, step, scores)

    (earlier, beliefs) = step_backward(scores, @forward[step], @input[step], @parity[step])
    prove every lane in 0..lane_count {
      tracks(lanes[lane], :backward, max(lanes[lane].steps.size - step, 0), column(earlier, lane))
    } by {
      if step < lanes[lane].steps.size {
        headroom.step_is_exact(
          lanes[lane],
          :backward,
          lanes[lane].steps.size - step - 1,
          column(scores, lane),
          column(earlier, lane),
        )
      } else {
        headroom.padding_changes_nothing(lanes[lane], column(scores, lane), column(earlier, lane))
      }
    }

    prove every lane, left in steps_left {
      step >= left - tail_steps or lanes[lane].concludes(step, beliefs[lane])
    } by {
      headroom.belief_is_exact(
        lanes[lane],
        step,
        column(@forward[step], lane),
        column(scores, lane),
      )
    }

    scores = earlier
    @beliefs[step] = beliefs
  }

  backward = normalized(scores)

  // Normalizing gives the next window all its room back.
  prove every lane in 0..lane_count {
    is_far_edge(lanes[lane], :backward, column(backward, lane))
  } by {
    headroom.end_is_exact(lanes[lane], :backward, column(scores, lane), column(backward, lane))
  }
}

// What a step adds to a path, by its input bit and then its parity bit.
type Branches = [[Row; 2]; 2]

inline fn branch_scores(input: Row, parity: Row) -> Branches {
  [[[i16(0); lane_count], parity], [input, add(input, parity)]]
}

inline fn step_forward(scores: Scores, input: Row, parity: Row) -> Scores {
  claim every lane in 0..lane_count {
    is_step(:forward, column(scores, lane), evidence_in(input, parity, lane), column(result, lane))
  }

  branches = branch_scores(input, parity)
  var later = unknown_states()
  for state in 0..state_count {
    from_zero = previous_state(state, 0)
    from_one = previous_state(state, 1)
    later[state] = better(
      add(scores[from_zero], branches[0][parity_bit(from_zero, 0)]),
      add(scores[from_one], branches[1][parity_bit(from_one, 1)]),
    )
  }

  later
}

// Returns the backward scores before a step, and the beliefs about its bit.
inline fn step_backward(scores: Scores, forward: Scores, input: Row, parity: Row) -> (Scores, Row) {
  claim are_in_range(result.1)
  claim every lane in 0..lane_count {
    is_step(
      :backward,
      column(scores, lane),
      evidence_in(input, parity, lane),
      column(result.0, lane),
    )
  }

  claim every lane in 0..lane_count {
    result.1[lane] == headroom.belief_between(
      column(forward, lane),
      evidence_in(input, parity, lane),
      column(scores, lane),
    )
  }

  branches = branch_scores(input, parity)
  var earlier = unknown_states()
  var best_zero = [impossible; lane_count], best_one = [impossible; lane_count]
  for state in 0..state_count {
    invariant every lane in 0..lane_count {
      evidence = evidence_in(input, parity, lane)
      best_zero[lane] == best_total(column(forward, lane), evidence, column(scores, lane), state, 0)
        and best_one[lane]
          == best_total(column(forward, lane), evidence, column(scores, lane), state, 1)
    }

    by_zero = add(scores[next_state(state, 0)], branches[0][parity_bit(state, 0)])
    by_one = add(scores[next_state(state, 1)], branches[1][parity_bit(state, 1)])
    earlier[state] = better(by_zero, by_one)
    best_zero = better(best_zero, add(forward[state], by_zero))
    best_one = better(best_one, add(forward[state], by_one))
  }

  (earlier, conclude(best_zero, best_one, input))
}

// Looking only at the best paths makes a decoder too sure of itself, so its advice is cut by a
// quarter. The cut is rounded toward zero, so that the faintest advice survives it.
inline fn conclude(best_zero: Row, best_one: Row, input: Row) -> Row {
  claim every lane in 0..lane_count {
    result[lane] == belief_from(best_zero[lane], best_one[lane], input[lane])
  }

  var beliefs = [i16(0); lane_count]
  for lane in 0..lane_count {
    margin = best_one[lane].saturating_sub(best_zero[lane])
    learned = margin.saturating_sub(input[lane])
    damped = (learned - learned / 4).clamp(-max_advice, max_advice)
    beliefs[lane] = 2 * damped + (if margin > 0 { 1 } else { 0 })
  }

  beliefs
}

// Only the differences between states matter, so this makes them relative to state 0, which is
// never impossible.
inline fn normalized(scores: Scores) -> Scores {
  claim every lane in 0..lane_count { is_normalized(column(scores, lane), column(result, lane)) }

  var relative = unknown_states()
  for state in 0..state_count {
    for lane in 0..lane_count {
      relative[state][lane] = scores[state][lane].saturating_sub(scores[0][lane])
    }
  }

  relative
}

inline fn add(a: Row, b: Row) -> Row {
  claim every lane in 0..lane_count { result[lane] == saturated(a[lane] + b[lane]) }

  var sum = [i16(0); lane_count]
  for lane in 0..lane_count { sum[lane] = a[lane].saturating_add(b[lane]) }
  sum
}

inline fn better(a: Row, b: Row) -> Row {
  claim every lane in 0..lane_count { result[lane] == max(a[lane], b[lane]) }

  var best = [i16(0); lane_count]
  for lane in 0..lane_count { best[lane] = max(a[lane], b[lane]) }
  best
}

// The rest is only for the proofs.

pub spec fn are_in_range(beliefs: [Belief]) -> Bool {
  every at in 0..beliefs.size { -2 * max_advice <= beliefs[at] <= 2 * max_advice + 1 }
}

pub spec fn column(scores: Scores, lane: Int) -> Column {
  opaque

  require 0 <= lane < lane_count
  claim every state in 0..state_count { result[state] == scores[state][lane] }

  [
    scores[0][lane],
    scores[1][lane],
    scores[2][lane],
    scores[3][lane],
    scores[4][lane],
    scores[5][lane],
    scores[6][lane],
    scores[7][lane],
  ]
}

spec fn evidence_in(input: Row, parity: Row, lane: Int) -> Evidence {
  require 0 <= lane < lane_count

  Evidence { input: input[lane], parity: parity[lane] }
}

// Whether a lane's first `steps` steps have evidence up to the tail's end, and padding after it.
pub spec fn Window.is_loaded(self, lane: Int, steps: Int, left: Int) -> Bool {
  require 0 <= lane < lane_count, steps <= window_steps

  every step in 0..steps {
    evidence = evidence_in(@input[step], @parity[step], lane)
    if step < left { headroom.is_receivable(evidence) } else { evidence == headroom.padding() }
  }
}

// Whether a window can start from these forward scores, `left` steps before the tail's end.
pub spec fn is_start(scores: Column, left: Int) -> Bool { left <= 0 or is_edge(:forward, scores) }

// Whether one can end there with these backward scores.
pub spec fn is_end(scores: Column, left: Int) -> Bool {
  depth = depth_of(:backward, scores)
  is_edge(:backward, scores) and if left <= 0 { depth == 0 } else { depth >= min(left, tail_steps) }
}

// The part of the trellis that's in each lane, without any padding.
spec fn stretches(
  window: Window,
  steps: Int,
  forward: Scores,
  backward: Scores,
  steps_left: [Int],
) -> [Stretch] {
  require 0 <= steps <= window_steps, steps_left.size == lane_count

  range_list(0, lane_count).map(lane => Stretch {
    steps: range_list(0, steps_left[lane].clamp(0, steps))
      .map(step => evidence_in(window.input[step], window.parity[step], lane)),
    at_start: column(forward, lane),
    at_end: column(backward, lane),
  })
}

spec fn are_forward_scores(lanes: [Stretch], step: Int, scores: Scores) -> Bool {
  require lanes.size == lane_count

  every lane, stretch in lanes {
    stretch.steps.size < max(step, 1) or tracks(stretch, :forward, step, column(scores, lane))
  }
}

spec fn are_backward_scores(lanes: [Stretch], step: Int, scores: Scores) -> Bool {
  require lanes.size == lane_count

  every lane, stretch in lanes {
    tracks(stretch, :backward, max(stretch.steps.size - step, 0), column(scores, lane))
  }
}
