// What one lane of a window would conclude in unlimited integers. This is only for the proofs.
//
// A score here is none if no path leads to the state.

import ./trellis { Bit, State, next_state, parity_bit, previous_state, state_count }

// One lane's 16-bit score for each state.
pub type Column = [i16; state_count]

// The bottom quarter of the 16-bit range stands for no path.
pub spec fn meaning(score: Int) -> Int? {
  if score < -16_384 { none } else { score }
}

pub spec data Evidence { input: Int, parity: Int }

// A stretch of the trellis, and the scores at its two edges.
pub spec data Stretch { steps: List<Evidence>, at_start: Column, at_end: Column }

pub type Direction = forward | backward

pub spec fn Stretch.edge(self, direction: Direction) -> Column {
  if direction is :forward { @at_start } else { @at_end }
}

// The evidence that a sweep meets after `count` steps.
pub spec fn Stretch.evidence(self, direction: Direction, count: Int) -> Evidence {
  require 0 <= count < @steps.size

  @steps[if direction is :forward { count } else { @steps.size - 1 - count }]
}

// The score of the best path from an edge that's in `state` after `count` steps.
pub spec fn Stretch.score(self, direction: Direction, count: Int, state: State) -> Int? {
  require 0 <= count <= @steps.size

  if count == 0 { return meaning(@edge(direction)[state]) }
  evidence = @evidence(direction, count - 1)
  by_zero = @score(direction, count - 1, source(direction, state, 0))
  by_one = @score(direction, count - 1, source(direction, state, 1))
  better(
    plus(by_zero, gain(direction, evidence, state, 0)),
    plus(by_one, gain(direction, evidence, state, 1)),
  )
}

// The score of the best path from edge to edge that leaves `state` by `input` at this step.
pub spec fn Stretch.path(self, step: Int, state: State, input: Bit) -> Int? {
  require 0 <= step < @steps.size

  after = @score(:backward, @steps.size - 1 - step, next_state(state, input))
  plus(@score(:forward, step, state), plus(after, branch(@steps[step], state, input)))
}

// The best of those paths that leave one of the first `states` states.
pub spec fn Stretch.best_path(self, step: Int, states: Int, input: Bit) -> Int? {
  require 0 <= step < @steps.size, 0 <= states <= state_count

  if states == 0 { return none }
  better(@best_path(step, states - 1, input), @path(step, states - 1, input))
}

// The decision goes to the better path. The advice is three quarters of the margin that doesn't
// come from the bit's own evidence, and at most 511.
pub spec fn Stretch.concludes(self, step: Int, belief: Int) -> Bool {
  require 0 <= step < @steps.size

  if_zero = @best_path(step, state_count, 0) else return false
  if_one = @best_path(step, state_count, 1) else return false
  learned = if_one - if_zero - @steps[step].input
  belief == 2 * (learned - learned / 4).clamp(-511, 511) + Int(if_one > if_zero)
}

// The state from which a sweep comes to this one by `input`.
pub spec fn source(direction: Direction, state: State, input: Bit) -> State {
  if direction is :forward { previous_state(state, input) } else { next_state(state, input) }
}

// What it scores on the way.
pub spec fn gain(direction: Direction, evidence: Evidence, state: State, input: Bit) -> Int {
  branch(evidence, if direction is :forward { previous_state(state, input) } else { state }, input)
}

pub spec fn branch(evidence: Evidence, from: State, input: Bit) -> Int {
  (if input == 1 { evidence.input } else { 0 })
    + (if parity_bit(from, input) == 1 { evidence.parity } else { 0 })
}

pub spec fn plus(a: Int?, b: Int?) -> Int? {
  if a is some(x) and b is some(y) { x + y } else { none }
}

pub spec fn minus(a: Int?, b: Int?) -> Int? {
  if a is some(x) and b is some(y) { x - y } else { none }
}

pub spec fn better(a: Int?, b: Int?) -> Int? {
  x = a else return b
  y = b else return a
  max(x, y)
}
