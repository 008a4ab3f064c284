fn first_stall(strength_by_round: [u32], reach_by_round: [u32]) -> Int? {
  var progress = Progress.new()
  for index, strength in strength_by_round {
    progress.record_round(Confidence { strength, reach: reach_by_round[index] })
    if progress.has_stalled() { return index + 1 }
  }

  none
}

// With either measure taking these values, and the other staying at 0.
fn round_that_stalls(values: [u32]) -> Int? {
  zeros = List.filled(values.size, u32(0))
  expect first_stall(zeros, values) == first_stall(values, zeros)
  first_stall(values, zeros)
}

test round_that_stalls {
  [0, 0, 0, 0]                             => 4
  [640, 640, 640, 640, 640]                => 5
  [640, 650, 650, 650, 650]                => 5
  [640, 650, 650, 650, 651]                => none
  [640, 100, 200, 300, 400]                => 5
  [640, 1, 1, 1, 700, 1, 1, 1, 1]          => 9
  [640, 644, 648, 652, 656, 660, 664, 668] => none
}

test "a gain in either measure puts off a stall, but a seesaw between them doesn't" {
  expect first_stall([5, 5, 5, 5, 5, 5, 9, 9, 9, 9, 9], [5, 5, 5, 9, 9, 9, 9, 9, 9, 9, 9]) == 11
  expect first_stall([9, 5, 9, 5, 9, 5, 9], [5, 9, 5, 9, 5, 9, 5]) == 6
}

test "confidence counts advice of either sign, and not the decisions" {
  expect total_confidence([2 * 5 + 1, 2 * -7 + 1, 2 * -3, 1])
    == Confidence { strength: 15, reach: 3 }
  expect total_confidence(List.filled(max_bits, i16.min_value()))
    == Confidence { strength: 1 << 30, reach: 1 << 16 }
}
