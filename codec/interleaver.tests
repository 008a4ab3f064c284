type SmallSize = Int where 0 <= it <= 600

fn expect_sound(interleaver: Interleaver, size: Size) {
  order = interleaver.order
  expect order.sorted() == List.filled_by(size, position => u16(position))

  var too_near = 0
  for at, item in order {
    for earlier in order[max(at - interleaver.spread, 0)..at] {
      if (Int(item) - Int(earlier)).abs() <= interleaver.spread { too_near += 1 }
    }
  }

  expect too_near == 0
  expect interleaver.spread >= (size / 8).isqrt()
}

test "a shuffle has each position once, and separates neighbors" (size: SmallSize, seed: u32) {
  expect_sound(Interleaver(size, seed), size)
}

test "short shuffles are sound, though their searches get stuck most often" {
  for size in 0..=64 {
    for seed in 0..20 { expect_sound(Interleaver(size, u32(seed)), size) }
  }
}

test "the longest shuffle is sound" {
  expect_sound(Interleaver(max_bits, u32.max_value()), max_bits)
}

test "the seed decides the shuffle" (seed: u32) {
  expect Interleaver(200, seed).order == Interleaver(200, seed).order
  expect Interleaver(200, seed).order != Interleaver(200, seed ^ 1).order
}

test "the generator gives SplitMix64's published numbers" {
  var generator = Generator { state: 1_234_567 }
  expect generator.next() == 6_457_827_717_110_365_317
  expect generator.next() == 3_203_168_211_198_807_973
}
