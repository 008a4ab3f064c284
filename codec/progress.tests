fn round_that_stalls(confidences: [u32]) -> Int? {
  var progress = Progress.new()
  for index, confidence in confidences {
    progress.record_round(confidence)
    if progress.has_stalled() { return index + 1 }
  }

  none
}

test round_that_stalls {
  [0, 0, 0, 0]                             => 4
  [640, 640, 640, 640, 640]                => 5
  [640, 650, 650, 650, 650]                => 5
  [640, 650, 650, 650, 651]                => none
  [640, 100, 200, 300, 400]                => 5
  [640, 1, 1, 1, 700, 1, 1, 1, 1]          => 9
  [640, 644, 648, 652, 656, 660, 664, 668] => none
}

test "confidence counts advice of either sign, and not the decisions" {
  expect total_confidence([2 * 5 + 1, 2 * -7 + 1, 2 * -3, 1]) == 15
  expect total_confidence(List.filled(max_bits, i16.min_value())) == 1 << 30
}
