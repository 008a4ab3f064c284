import random

import ./plain { Conclusion, Evidence }
import ./window { decision, max_advice }

// Runs three turns on values that `draw` picks from within a limit, beside the plain decoder.
fn expect_plain_conclusions(
  edit component: Component,
  seed: u32,
  draw: fn(edit random.Rng, Int) -> Int,
) {
  bits = component.bits
  var rng = random.new(seed), window = Window(), edges = plain.Edges {}
  var order = List.filled_by(bits, position => u16(position))
  rng.shuffle(edit order)
  soft = List.filled_by(2 * bits + 6, _ => i8(min(draw(edit rng, 128), 127)))
  received = Received { block: soft[..bits], parity: soft[bits..2 * bits], tail: soft[2 * bits..] }

  component.start_block()
  for _ in 0..3 {
    advised = List.filled_by(bits, _ => draw(edit rng, max_advice))
    var steps = List.filled_by(bits, step => Evidence {
      input: soft[order[step]] + advised[order[step]],
      parity: received.parity[step],
    })

    for pair in received.tail.chunks(2) { steps.push(Evidence { input: pair[0], parity: pair[1] }) }
    expected = plain.sweep_in_windows(steps, edit edges)

    var beliefs = advised.map(value => i16(2 * value + rng.below(2)))
    component.refine(received, edit beliefs, edit window, order[..])
    expect expected[..bits] == order.map(position => {
      Conclusion { decision: decision(beliefs[position]), advice: advice(beliefs[position]) }
    })
  }
}

fn any_strength(edit rng: random.Rng, limit: Int) -> Int { rng.between(-limit, limit) }

fn full_strength(edit rng: random.Rng, limit: Int) -> Int {
  if rng.chance(0.5) { limit } else { -limit }
}

type SmallSize = Int where 0 <= it <= 1200

test "block after block, a component concludes what the plain decoder does" (
  bits: SmallSize,
  seed: u32,
) {
  var component = Component(bits)
  expect_plain_conclusions(edit component, seed, any_strength)
  expect_plain_conclusions(edit component, seed, full_strength)
}

test "a component matches the plain decoder on the strongest evidence, wherever the tail falls" {
  var component = Component(each(29, 30, 32, 40, 56, 504, 509, 512, 520, 1016, 1021, 1024, 2080))
  expect_plain_conclusions(edit component, 1, full_strength)
  expect_plain_conclusions(edit component, 1, (edit _rng, limit) => limit)
  expect_plain_conclusions(edit component, 1, (edit _rng, limit) => -limit)
}
