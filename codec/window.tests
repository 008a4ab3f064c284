import random

import ./plain { Conclusion }

type Steps = Int where 0 <= it <= window_steps

// Lanes 0 and 1 hold the strongest evidence throughout, which drives the scores furthest. Lanes 2
// to 7 flip it at random, and the rest have any strength.
fn draw(edit rng: random.Rng, lane: Size, limit: Int) -> Int {
  match lane {
    0 => limit
    1 => -limit
    2..=7 => if rng.chance(0.5) { limit } else { -limit }
    else => rng.between(-limit, limit)
  }
}

fn lane_of(scores: Scores, lane: Size) -> List<Int> { scores.map(row => Int(row[lane])) }

fn relative(scores: [Int]) -> List<Int> { scores.map(score => score - scores[0]) }

test "16-bit lanes conclude just what unlimited integers do" (last_steps: Steps, seed: u32) {
  var rng = random.new(seed), window = Window()
  var forward = unknown_states(), backward = unknown_states()
  for steps in [window_steps, window_steps, last_steps] {
    var expected = List<plain.Sweep>()
    for lane in 0..lane_count {
      evidence = List.filled_by(steps, _ => plain.Evidence {
        input: draw(edit rng, lane, max_advice + 128),
        parity: draw(edit rng, lane, 128),
      })

      for step, heard in evidence {
        window.input[step][lane] = i16(heard.input)
        window.parity[step][lane] = i16(heard.parity)
      }

      expected.push(plain.sweep(evidence, lane_of(forward, lane), lane_of(backward, lane)))
    }

    // Every lane is far from the tail.
    window.decode(steps, edit forward, edit backward, proof_only([1000; lane_count]))
    for lane, sweep in expected {
      expect lane_of(forward, lane) == relative(sweep.forward)
      expect lane_of(backward, lane) == relative(sweep.backward)
      expect sweep.conclusions == window.beliefs[..steps].map(row => {
        Conclusion { decision: decision(row[lane]), advice: advice(row[lane]) }
      })
    }
  }
}
