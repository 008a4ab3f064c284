import ./plain

test "encoding by bytes matches a shift register" (input: List<u8>) {
  var bytes = copy input
  tail = encode_in_place(edit bytes)
  expected = plain.convolve(plain.to_bits(input))
  expect plain.to_bits(bytes) == expected.parity
  expect plain.to_bits([tail]) == expected.tail
}

// (1 + D + D^3) / (1 + D^2 + D^3), by long division, is 1 and then 1110010 forever.
test "a lone 1 gives the code's impulse response" {
  var bytes: List<u8> = [0x80, 0, 0]
  _ = encode_in_place(edit bytes)
  expect bytes == [0b1111_0010, 0b1110_0101, 0b1100_1011]
}
