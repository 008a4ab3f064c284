// Slow and obvious versions of the codec's parts, for tests to compare it with. They share no code
// with it.

pub fn to_bits(bytes: [u8]) -> List<Int> {
  bytes.flat_map(byte => [128, 64, 32, 16, 8, 4, 2, 1].map(weight => Int(byte) / weight % 2))
}

// The three delays of the encoder that's drawn in 3GPP TS 36.212, section 5.1.3.2.
data Register { first: Int = 0, second: Int = 0, third: Int = 0 }

// Takes one input bit, and returns its parity bit.
fn Register.shift(edit self, input: Int) -> Int {
  entering = (input + @second + @third) % 2
  parity = (entering + @first + @third) % 2
  self = Register { first: entering, second: @first, third: @second }
  parity
}

pub data Encoded { parity: List<Int>, tail: List<Int> }

pub fn convolve(inputs: [Int]) -> Encoded {
  var register = Register {}, parity = List<Int>(), tail = List<Int>()
  for input in inputs { parity.push(register.shift(input)) }
  for _ in 0..3 {
    input = (register.second + register.third) % 2
    tail.extend([input, register.shift(input)])
  }

  expect register == Register {}
  tail.extend([0, 0])
  Encoded { parity, tail }
}

// A decoder that works on one step at a time, in integers too wide to saturate.

pub data Evidence { input: Int, parity: Int }
pub data Conclusion { decision: Int, advice: Int }

const ruled_out = -1_000_000_000

pub fn any_state() -> List<Int> { List.filled(8, 0) }

pub fn only_state_zero() -> List<Int> {
  List.filled_by(8, state => if state == 0 { 0 } else { ruled_out })
}

data Branch { from: Int, to: Int, input: Int, parity: Int }

const branches = List.filled_by(16, at => branch_from(at / 2, at % 2))

fn branch_from(state: Int, input: Int) -> Branch {
  var register = Register { first: state / 4, second: state / 2 % 2, third: state % 2 }
  parity = register.shift(input)
  Branch {
    from: state,
    to: 4 * register.first + 2 * register.second + register.third,
    input,
    parity,
  }
}

fn Branch.score(self, evidence: Evidence) -> Int {
  @input * evidence.input + @parity * evidence.parity
}

// `forward` has the scores after the last step, and `backward` those before the first.
pub data Sweep { conclusions: List<Conclusion>, forward: List<Int>, backward: List<Int> }

pub fn sweep(steps: [Evidence], at_start: List<Int>, at_end: List<Int>) -> Sweep {
  var forward: List<List<Int>> = [at_start]
  for at, evidence in steps {
    var later = List.filled(8, ruled_out)
    for branch in branches {
      later[branch.to] = max(later[branch.to], forward[at][branch.from] + branch.score(evidence))
    }

    forward.push(later)
  }

  var backward = at_end, conclusions = List<Conclusion>()
  for at, evidence in reverse steps {
    var earlier = List.filled(8, ruled_out), best = [ruled_out, ruled_out]
    for branch in branches {
      rest = branch.score(evidence) + backward[branch.to]
      earlier[branch.from] = max(earlier[branch.from], rest)
      best[branch.input] = max(best[branch.input], forward[at][branch.from] + rest)
    }

    backward = earlier
    learned = best[1] - best[0] - evidence.input
    advice = learned.sign() * min((3 * learned.abs()).ceil_div(4), 511)
    conclusions.push(Conclusion { decision: Int(best[1] > best[0]), advice })
  }

  Sweep { conclusions: conclusions.reversed(), forward: forward[steps.size], backward }
}

// The latest scores that were worked out at each edge between windows, by the edge's step.
pub data Edges { forward: Map<Int, List<Int>> = Map(), backward: Map<Int, List<Int>> = Map() }

// Sweeps a whole trellis as up to 16 stripes of 32-step windows: the first window of every stripe,
// then the second, and so on.
pub fn sweep_in_windows(steps: [Evidence], edit edges: Edges) -> List<Conclusion> {
  edges.forward[0] = only_state_zero()
  edges.backward[steps.size] = only_state_zero()
  stripe_size = max(steps.size.ceil_div(16), 32)
  var conclusions = List.filled(steps.size, Conclusion { decision: 0, advice: 0 })
  for offset in 0..stripe_size by 32 {
    known = copy edges
    for stripe in 0..16 {
      start = stripe * stripe_size + offset
      end = min(min(start + 32, (stripe + 1) * stripe_size), steps.size)
      if start >= end { continue }

      swept = sweep(
        steps[start..end],
        known.forward.get(start) else any_state(),
        known.backward.get(end) else any_state(),
      )

      conclusions[start..end].copy_from(swept.conclusions)
      edges.forward[end] = swept.forward
      edges.backward[start] = swept.backward
    }
  }

  conclusions
}
