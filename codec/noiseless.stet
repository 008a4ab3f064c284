// Ties the decoders' model to the encoder: without noise, the encoder's own path is the best one.
// This is only here to be proved.

import ./exact { Column, Direction, Stretch, meaning, source }
import ./trellis {
  State, input_at, next_state, parity_at, parity_bit, previous_state, register, state_count,
}

// Suppose that a stretch begins at step `first` of what was sent for `inputs`, that its evidence
// has the right signs, and that neither edge prefers a wrong state. Then each decision is the bit
// that was sent, and no advice points away from it.
pub proof fn sent_bit_wins(stretch: Stretch, inputs: [Int], first: Int, step: Int, belief: Int) {
  require favors_sent_path(stretch, inputs, first)
  require 0 <= step < stretch.steps.size, 0 <= first + step < inputs.size
  require 0 <= inputs[first + step] <= 1, stretch.concludes(step, belief)
  claim belief.floor_mod(2) == inputs[first + step]
  claim has_sign_of(belief, inputs[first + step])

  best_path_is_sent(stretch, inputs, first, step, state_count)
}

// All of the evidence has the signs that were sent, and neither edge prefers a wrong state.
spec fn favors_sent_path(stretch: Stretch, inputs: [Int], first: Int) -> Bool {
  is_best_state(stretch.at_start, register(inputs, first))
    and is_best_state(stretch.at_end, register(inputs, first + stretch.steps.size))
    and every step, evidence in stretch.steps {
      has_sign_of(evidence.input, input_at(inputs, first + step))
        and has_sign_of(evidence.parity, parity_at(inputs, first + step))
    }
}

spec fn has_sign_of(value: Int, bit: Int) -> Bool { (value > 0) == (bit == 1) }

spec fn is_best_state(scores: Column, best: State) -> Bool {
  meaning(scores[best]) is not none
    and every state in 0..state_count { scores[state] <= scores[best] }
}

spec fn is_at_most(score: Int?, limit: Int) -> Bool { (score else limit) <= limit }

// The encoder's state where a sweep is after `count` steps.
spec fn sent_state(
  stretch: Stretch,
  inputs: [Int],
  first: Int,
  direction: Direction,
  count: Int,
) -> State {
  register(inputs, first + if direction is :forward { count } else { stretch.steps.size - count })
}

proof fn sent_state_leads(
  stretch: Stretch,
  inputs: [Int],
  first: Int,
  direction: Direction,
  count: Int,
  state: State,
) {
  require favors_sent_path(stretch, inputs, first), 0 <= count <= stretch.steps.size
  decreases count
  claim stretch.score(direction, count, sent_state(stretch, inputs, first, direction, count))
      is some(best)
    and is_at_most(stretch.score(direction, count, state), best)

  if count == 0 { return }
  step = if direction is :forward { count - 1 } else { stretch.steps.size - count }
  encoder_follows_trellis(inputs, first + step)
  sent_state_leads(stretch, inputs, first, direction, count - 1, source(direction, state, 0))
  sent_state_leads(stretch, inputs, first, direction, count - 1, source(direction, state, 1))
}

proof fn best_path_is_sent(stretch: Stretch, inputs: [Int], first: Int, step: Int, states: Int) {
  require favors_sent_path(stretch, inputs, first)
  require 0 <= step < stretch.steps.size, 0 <= states <= state_count

  spec sent = input_at(inputs, first + step)
  spec from = register(inputs, first + step)
  claim stretch.path(step, from, sent) is some(total)
    and is_at_most(
      stretch.best_path(step, states, 1 - sent),
      total - stretch.steps[step].input.abs(),
    )
    and (states <= from or (stretch.best_path(step, states, sent) is some(best) and best >= total))

  state = max(states - 1, 0)
  wrong_turn = next_state(state, 1 - input_at(inputs, first + step))
  encoder_follows_trellis(inputs, first + step)
  sent_state_leads(stretch, inputs, first, :forward, step, state)
  sent_state_leads(stretch, inputs, first, :backward, stretch.steps.size - 1 - step, wrong_turn)
  if states > 0 { best_path_is_sent(stretch, inputs, first, step, states - 1) }
}

proof fn encoder_follows_trellis(inputs: [Int], step: Int) {
  spec input = input_at(inputs, step)
  claim next_state(register(inputs, step), input) == register(inputs, step + 1)
  claim previous_state(register(inputs, step + 1), input) == register(inputs, step)
  claim parity_bit(register(inputs, step), input) == parity_at(inputs, step)
}
