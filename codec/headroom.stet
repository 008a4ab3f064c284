// Why 16 bits are enough for one lane of a window. This is only for the proofs.
//
// Any state leads to any other in three steps, so the possible states' scores are within three
// steps' gain of each other. A path through 32 steps, with the scores at both edges, then stays
// within 38 * 767 = 29,146. An impossible state's score may saturate at the bottom, or creep up
// from there, but it gains for only two steps before every state is possible, so it never wins.

import ./exact { Column, Direction, Evidence, Stretch, better, gain, meaning, minus, plus, source }
import ./trellis { Bit, State, state_count }
import ./window { impossible, max_advice, window_steps }

const max_received = 128
const max_gain = max_advice + 2 * max_received

pub spec fn is_receivable(evidence: Evidence) -> Bool {
  evidence.input.abs() <= max_received + max_advice and evidence.parity.abs() <= max_received
}

// What the decoder is given for each step after the tail.
pub spec fn padding() -> Evidence { Evidence { input: impossible, parity: impossible } }

// Whether a sweep that began in state 0 can be in this one after `depth` steps.
spec fn is_possible(direction: Direction, depth: Int, state: State) -> Bool {
  distance(direction, 0, state) <= depth
}

// How many steps ago two paths in these states can have been in the same one.
spec fn distance(direction: Direction, a: State, b: State) -> Int {
  claim 0 <= result <= 3

  if a == b { return 0 }
  match direction {
    :forward => if a % 4 == b % 4 { 1 } else if a % 2 == b % 2 { 2 } else { 3 }
    :backward => if a / 2 == b / 2 { 1 } else if a / 4 == b / 4 { 2 } else { 3 }
  }
}

// How many steps these scores have come since only state 0 was possible, up to 3.
pub spec fn depth_of(direction: Direction, scores: Column) -> Int {
  claim 0 <= result <= 3

  if meaning(scores[if direction is :forward { 4 } else { 1 }]) is none { return 0 }
  if meaning(scores[2]) is none { return 1 }
  if meaning(scores[7]) is none { 2 } else { 3 }
}

spec fn is_close(direction: Direction, depth: Int, scores: Column) -> Bool {
  0 <= depth <= 3 and scores[0] >= 0 and every state in 0..state_count {
    if is_possible(direction, depth, state) {
      every other in 0..state_count {
        scores[other] - scores[state] <= max_gain * distance(direction, state, other)
      }
    } else {
      scores[state] <= impossible + max_gain * depth
    }
  }
}

// What's true of the scores at every edge between windows.
pub spec fn is_edge(direction: Direction, scores: Column) -> Bool {
  opaque

  scores[0] == 0 and is_close(direction, depth_of(direction, scores), scores)
}

pub spec fn fits(stretch: Stretch) -> Bool {
  stretch.steps.size <= window_steps
    and (every step in 0..stretch.steps.size { is_receivable(stretch.steps[step]) })
}

// Whether these are the exact scores after `count` steps, with room to go on.
pub spec fn tracks(stretch: Stretch, direction: Direction, count: Int, scores: Column) -> Bool {
  opaque

  0 <= count <= stretch.steps.size
    and is_close(direction, min(depth_of(direction, stretch.edge(direction)) + count, 3), scores)
    and every state in 0..state_count {
      scores[state] <= (3 + count) * max_gain
        and meaning(scores[state]) == stretch.score(direction, count, state)
    }
}

// One lane's arithmetic, as the decoder does it.

pub spec fn saturated(score: Int) -> Int { score.clamp(-32_768, 32_767) }

pub spec fn candidate(
  direction: Direction,
  scores: Column,
  evidence: Evidence,
  state: State,
  input: Bit,
) -> Int {
  saturated(
    scores[source(direction, state, input)] + saturated(gain(direction, evidence, state, input))
  )
}

pub spec fn is_step(
  direction: Direction,
  scores: Column,
  evidence: Evidence,
  next: Column,
) -> Bool {
  every state in 0..state_count {
    next[state] == max(
      candidate(direction, scores, evidence, state, 0),
      candidate(direction, scores, evidence, state, 1),
    )
  }
}

pub spec fn best_total(
  before: Column,
  evidence: Evidence,
  after: Column,
  states: Int,
  input: Bit,
) -> Int {
  require 0 <= states <= state_count

  if states == 0 { return impossible }
  max(
    best_total(before, evidence, after, states - 1, input),
    saturated(before[states - 1] + candidate(:backward, after, evidence, states - 1, input)),
  )
}

pub spec fn belief_from(if_zero: Int, if_one: Int, input: Int) -> Int {
  margin = saturated(if_one - if_zero)
  learned = saturated(margin - input)
  2 * (learned - learned / 4).clamp(-max_advice, max_advice) + Int(margin > 0)
}

pub spec fn belief_between(before: Column, evidence: Evidence, after: Column) -> Int {
  belief_from(
    best_total(before, evidence, after, state_count, 0),
    best_total(before, evidence, after, state_count, 1),
    evidence.input,
  )
}

pub spec fn is_normalized(scores: Column, relative: Column) -> Bool {
  every state in 0..state_count { relative[state] == saturated(scores[state] - scores[0]) }
}

// Whether these are the exact scores at the far edge, relative to state 0.
pub spec fn is_far_edge(stretch: Stretch, direction: Direction, scores: Column) -> Bool {
  count = stretch.steps.size
  is_edge(direction, scores)
    and depth_of(direction, scores) == min(depth_of(direction, stretch.edge(direction)) + count, 3)
    and every state in 0..state_count {
      meaning(scores[state])
        == minus(stretch.score(direction, count, state), stretch.score(direction, count, 0))
    }
}

pub proof fn start_is_exact(stretch: Stretch, direction: Direction) {
  require is_edge(direction, stretch.edge(direction))
  claim tracks(stretch, direction, 0, stretch.edge(direction))
}

pub proof fn step_is_exact(
  stretch: Stretch,
  direction: Direction,
  count: Int,
  scores: Column,
  next: Column,
) {
  require fits(stretch), 0 <= count < stretch.steps.size, tracks(stretch, direction, count, scores)
  require is_step(direction, scores, stretch.evidence(direction, count), next)
  claim tracks(stretch, direction, count + 1, next)

  evidence = stretch.evidence(direction, count)
  depth = min(depth_of(direction, stretch.edge(direction)) + count, 3)
  step_stays_close(direction, depth, scores, evidence, next)
  prove every state in 0..state_count {
    next[state] <= (4 + count) * max_gain
      and meaning(next[state]) == stretch.score(direction, count + 1, state)
  } by {
    state_is_exact(direction, depth, scores, evidence, next, state)
  }
}

spec fn has_room(scores: Column) -> Bool {
  every state in 0..state_count { scores[state] <= (3 + window_steps) * max_gain }
}

proof fn state_is_exact(
  direction: Direction,
  depth: Int,
  scores: Column,
  evidence: Evidence,
  next: Column,
  state: State,
) {
  require is_close(direction, depth, scores), has_room(scores), is_receivable(evidence)
  require is_step(direction, scores, evidence, next)

  spec by_zero = scores[source(direction, state, 0)]
  spec by_one = scores[source(direction, state, 1)]
  claim next[state] <= max(by_zero, by_one) + max_gain
  claim meaning(next[state]) == better(
    plus(meaning(by_zero), gain(direction, evidence, state, 0)),
    plus(meaning(by_one), gain(direction, evidence, state, 1)),
  )
}

proof fn is_high_or_low(direction: Direction, depth: Int, scores: Column, state: State) {
  require is_close(direction, depth, scores)
  claim scores[0] >= 0
  claim if is_possible(direction, depth, state) {
    (scores[state] - Int(scores[0])).abs() <= 3 * max_gain
  } else {
    scores[state] <= impossible + 2 * max_gain
  }
}

proof fn step_stays_close(
  direction: Direction,
  depth: Int,
  scores: Column,
  evidence: Evidence,
  next: Column,
) {
  require is_close(direction, depth, scores), has_room(scores), is_receivable(evidence)
  require is_step(direction, scores, evidence, next)
  claim is_close(direction, min(depth + 1, 3), next)

  prove every state in 0..state_count {
    if not is_possible(direction, depth + 1, state) {
      next[state] <= impossible + max_gain * (depth + 1)
    }
  } by {
    prove not is_possible(direction, depth, source(direction, state, 0))
    prove not is_possible(direction, depth, source(direction, state, 1))
  }

  prove every state in 0..state_count {
    if is_possible(direction, depth + 1, state) {
      every other in 0..state_count {
        next[other] - next[state] <= max_gain * distance(direction, state, other)
      }
    }
  } by {
    prove every other in 0..state_count {
      next[other] - next[state] <= max_gain * distance(direction, state, other)
    } by {
      keeps_up(direction, depth, scores, evidence, state, other, 0)
      keeps_up(direction, depth, scores, evidence, state, other, 1)
    }
  }
}

// Wherever a path into `other` came from, one into `state` comes from a step nearer to that.
proof fn keeps_up(
  direction: Direction,
  depth: Int,
  scores: Column,
  evidence: Evidence,
  state: State,
  other: State,
  input: Bit,
) {
  require is_close(direction, depth, scores), has_room(scores), is_receivable(evidence)
  require is_possible(direction, depth + 1, state)
  claim candidate(direction, scores, evidence, other, input)
    <= max_gain * distance(direction, state, other) + max(
      candidate(direction, scores, evidence, state, 0),
      candidate(direction, scores, evidence, state, 1),
    )

  if state == other { return }
  theirs = source(direction, other, input)
  mine = nearer_input(direction, depth, state, other, input)
  is_high_or_low(direction, depth, scores, theirs)
  is_high_or_low(direction, depth, scores, source(direction, state, mine))
  prove scores[theirs] - scores[source(direction, state, mine)]
    <= max_gain * (distance(direction, state, other) - 1)
  prove gain(direction, evidence, other, input) - gain(direction, evidence, state, mine) <= max_gain
  prove candidate(direction, scores, evidence, other, input)
    <= max_gain * distance(direction, state, other)
      + candidate(direction, scores, evidence, state, mine)
}

spec fn nearer_input(
  direction: Direction,
  depth: Int,
  state: State,
  other: State,
  input: Bit,
) -> Bit {
  opaque

  require 0 <= depth <= 3, state != other, is_possible(direction, depth + 1, state)

  spec theirs = source(direction, other, input)
  claim is_possible(direction, depth, source(direction, state, result))
  claim if is_possible(direction, depth, theirs) {
    distance(direction, source(direction, state, result), theirs)
      < distance(direction, state, other)
  }

  by_zero = source(direction, state, 0)
  by_one = source(direction, state, 1)
  rival = source(direction, other, input)
  target = if is_possible(direction, depth, rival) { rival } else { 0 }
  if distance(direction, by_zero, target) < distance(direction, by_one, target) { 0 } else { 1 }
}

// After the tail, only state 0 is possible, and certain zeros keep it so.
pub proof fn padding_changes_nothing(stretch: Stretch, scores: Column, next: Column) {
  require depth_of(:backward, stretch.at_end) == 0, tracks(stretch, :backward, 0, scores)
  require is_edge(:backward, stretch.at_end), is_step(:backward, scores, padding(), next)
  claim tracks(stretch, :backward, 0, next)
}

pub proof fn end_is_exact(
  stretch: Stretch,
  direction: Direction,
  scores: Column,
  relative: Column,
) {
  require tracks(stretch, direction, stretch.steps.size, scores), is_normalized(scores, relative)
  claim is_far_edge(stretch, direction, relative)

  // Only a state that has no path can saturate, and it stays near the bottom.
  depth = min(depth_of(direction, stretch.edge(direction)) + stretch.steps.size, 3)
  prove every state in 0..state_count {
    if is_possible(direction, depth, state) {
      relative[state] == scores[state] - scores[0] and relative[state] >= -3 * max_gain
    } else {
      relative[state] <= scores[state] <= impossible + 2 * max_gain
    }
  }
}

pub proof fn belief_is_exact(stretch: Stretch, step: Int, before: Column, after: Column) {
  require fits(stretch), 0 <= step < stretch.steps.size

  spec rest = stretch.steps.size - 1 - step
  spec evidence = stretch.steps[step]

  require tracks(stretch, :forward, step, before), tracks(stretch, :backward, rest, after)
  require depth_of(:backward, stretch.at_end) + rest >= 3

  claim stretch.concludes(step, belief_between(before, evidence, after))

  best_is_exact(stretch, step, before, after, state_count, 0)
  best_is_exact(stretch, step, before, after, state_count, 1)
}

// The best path never saturates.
proof fn best_is_exact(
  stretch: Stretch,
  step: Int,
  before: Column,
  after: Column,
  states: Int,
  input: Bit,
) {
  require fits(stretch), 0 <= step < stretch.steps.size, 1 <= states <= state_count

  spec rest = stretch.steps.size - 1 - step

  require tracks(stretch, :forward, step, before), tracks(stretch, :backward, rest, after)
  require depth_of(:backward, stretch.at_end) + rest >= 3

  spec best = best_total(before, stretch.steps[step], after, states, input)
  claim stretch.best_path(step, states, input) == best
  claim (best - before[0] - after[0]).abs() <= 7 * max_gain

  state = states - 1
  if states > 1 { best_is_exact(stretch, step, before, after, state, input) }
  path_is_exact(stretch, step, before, after, state, input)
}

proof fn path_is_exact(
  stretch: Stretch,
  step: Int,
  before: Column,
  after: Column,
  state: State,
  input: Bit,
) {
  require fits(stretch), 0 <= step < stretch.steps.size

  spec rest = stretch.steps.size - 1 - step

  require tracks(stretch, :forward, step, before), tracks(stretch, :backward, rest, after)
  require depth_of(:backward, stretch.at_end) + rest >= 3

  spec total =
    saturated(before[state] + candidate(:backward, after, stretch.steps[step], state, input))
  claim if stretch.path(step, state, input) is some(exact) {
    total == exact and (total - before[0] - after[0]).abs() <= 7 * max_gain
  } else {
    state > 0 and total < before[0] + after[0] - 7 * max_gain
  }

  unfold tracks(stretch, :backward, rest, after)
}
