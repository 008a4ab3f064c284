// The forward-and-backward algorithm (max-log-MAP) over one short window of the trellis. It works
// on 16 separate windows at once, one in each lane of a vector.

import ./trellis { next_state, parity_bit, previous_state, state_count }

pub const lane_count = 16
pub const window_steps = 32

// What one decoder tells the other saturates here, at four times the strongest received value.
// A step then adds at most 511 + 2 * 128 to a score, so the best path through a window, with the
// scores at both of its ends, stays below 2^15. That's why only the ends need to be normalized.
pub const max_advice = 511

// The score of what can't happen. Saturating sums keep it from wrapping around.
pub const impossible = i16.min_value()

pub type Row = [i16; lane_count]

// For each state, the score of the best path that reaches it. A path scores the evidence for each
// input or parity bit that it takes to be 1.
pub type Scores = [Row; state_count]

// What a decoder concludes about a bit. The lowest bit is its decision. The rest is its advice to
// the other decoder: only what it learned from other bits, so that no evidence is counted twice.
pub type Belief = i16

pub inline fn decision(belief: Belief) -> u8 { u8(belief & 1) }

pub inline fn advice(belief: Belief) -> i16 { belief >> 1 }

// The evidence for each step goes in `input` and `parity`, and the answers come out in `beliefs`.
pub type Window {
  pub input: [Row; window_steps],
  pub parity: [Row; window_steps],
  pub readonly beliefs: [Row; window_steps],
  forward: [Scores; window_steps],
}

pub fn Window.new() -> Window {
  rows = [[i16(0); lane_count]; window_steps]
  Window { input: rows, parity: rows, beliefs: rows, forward: [unknown_states(); window_steps] }
}

pub inline fn unknown_states() -> Scores { [[i16(0); lane_count]; state_count] }

// Decodes the first `steps` steps. It carries `forward` from the window's start to its end, and
// `backward` from its end to its start.
pub simd fn Window.decode(edit self, steps: Size, edit forward: Scores, edit backward: Scores) {
  require steps <= window_steps

  var scores = forward
  for step in 0..steps {
    for state in 0..state_count { @forward[step][state] = scores[state] }
    scores = step_forward(scores, branch_scores(@input[step], @parity[step]))
  }

  forward = normalized(scores)

  scores = backward
  for step in reverse 0..steps {
    branches = branch_scores(@input[step], @parity[step])
    var earlier = unknown_states()
    var best_zero = [impossible; lane_count], best_one = [impossible; lane_count]
    for state in 0..state_count {
      by_zero = add(scores[next_state(state, 0)], branches[0][parity_bit(state, 0)])
      by_one = add(scores[next_state(state, 1)], branches[1][parity_bit(state, 1)])
      earlier[state] = better(by_zero, by_one)
      best_zero = better(best_zero, add(@forward[step][state], by_zero))
      best_one = better(best_one, add(@forward[step][state], by_one))
    }

    scores = earlier
    @beliefs[step] = conclude(best_zero, best_one, @input[step])
  }

  backward = normalized(scores)
}

// What a step adds to a path, by its input bit and then its parity bit.
type Branches = [[Row; 2]; 2]

inline fn branch_scores(input: Row, parity: Row) -> Branches {
  [[[i16(0); lane_count], parity], [input, add(input, parity)]]
}

inline fn step_forward(scores: Scores, branches: Branches) -> Scores {
  var later = unknown_states()
  for state in 0..state_count {
    from_zero = previous_state(state, 0)
    from_one = previous_state(state, 1)
    later[state] = better(
      add(scores[from_zero], branches[0][parity_bit(from_zero, 0)]),
      add(scores[from_one], branches[1][parity_bit(from_one, 1)]),
    )
  }

  later
}

// Looking only at the best paths makes a decoder too sure of itself, so its advice is cut by a
// quarter. The cut is rounded toward zero, so that the faintest advice survives it.
inline fn conclude(best_zero: Row, best_one: Row, input: Row) -> Row {
  var beliefs = [i16(0); lane_count]
  for lane in 0..lane_count {
    margin = best_one[lane].saturating_sub(best_zero[lane])
    learned = margin.saturating_sub(input[lane])
    damped = (learned - learned / 4).clamp(-max_advice, max_advice)
    beliefs[lane] = 2 * damped + (if margin > 0 { 1 } else { 0 })
  }

  beliefs
}

// Only the differences between states matter, so this makes them relative to state 0, which is
// never impossible.
inline fn normalized(scores: Scores) -> Scores {
  var relative = unknown_states()
  for state in 0..state_count {
    for lane in 0..lane_count {
      relative[state][lane] = scores[state][lane].saturating_sub(scores[0][lane])
    }
  }

  relative
}

inline fn add(a: Row, b: Row) -> Row {
  var sum = [i16(0); lane_count]
  for lane in 0..lane_count { sum[lane] = a[lane].saturating_add(b[lane]) }
  sum
}

inline fn better(a: Row, b: Row) -> Row {
  var best = [i16(0); lane_count]
  for lane in 0..lane_count { best[lane] = max(a[lane], b[lane]) }
  best
}
