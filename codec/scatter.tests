import ./plain

type Coded = List<u8> where 1 <= it.size <= 200

test "gathering undoes scattering, whichever way up the body arrives" (coded: Coded) {
  heard = plain.to_bits(scatter(coded)).map(bit => i8(2 * bit - 1))
  sent = plain.to_bits(coded).map(bit => i8(2 * bit - 1))
  expect gather(heard, heard.size, false) == sent
  expect gather(heard.map(bit => -bit), heard.size, true) == sent
}

test "the missing end of a body is gathered as unheard bits" {
  gathered = gather([-128, 127, 5], 112, true)
  expect gathered.filter(bit => bit != 0).sorted() == [-127, -5, 127]
}

test "a fade over 30% of a body takes no two neighbors, and its share of each part of the code" {
  bits = layout.body_bits(each(0, 1, 16, 42, 256, 1000))
  start = each(0..=7) * bits / 10
  stride = stride_for(bits)
  is_faded = List.filled_by(bits, at => start <= at * stride % bits < start + 3 * bits / 10)
  for at in 1..bits { expect not (is_faded[at - 1] and is_faded[at]) }
  for eighth in is_faded.chunks(bits / 8) {
    expect (eighth.count(is_lost => is_lost) - 3 * bits / 80).abs() <= 2 + bits / 400
  }
}
