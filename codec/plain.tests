// Slow and obvious versions of the codec's parts, for tests to compare it with. They share no code
// with it.

pub fn to_bits(bytes: [u8]) -> List<Int> {
  bytes.flat_map(byte => [128, 64, 32, 16, 8, 4, 2, 1].map(weight => Int(byte) / weight % 2))
}

// The three delays of the encoder that's drawn in 3GPP TS 36.212, section 5.1.3.2.
data Register { first: Int = 0, second: Int = 0, third: Int = 0 }

// Takes one input bit, and returns its parity bit.
fn Register.shift(edit self, input: Int) -> Int {
  entering = (input + @second + @third) % 2
  parity = (entering + @first + @third) % 2
  self = Register { first: entering, second: @first, third: @second }
  parity
}

pub data Encoded { parity: List<Int>, tail: List<Int> }

pub fn convolve(inputs: [Int]) -> Encoded {
  var register = Register {}, parity = List<Int>(), tail = List<Int>()
  for input in inputs { parity.push(register.shift(input)) }
  for _ in 0..3 {
    input = (register.second + register.third) % 2
    tail.extend([input, register.shift(input)])
  }

  expect register == Register {}
  tail.extend([0, 0])
  Encoded { parity, tail }
}
