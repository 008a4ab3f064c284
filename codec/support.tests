// An empty frame's parts are bits 0 to 39, 40 to 71 and 72 to 111.
const ones: [u8; 14] = [0xff; 14]

test "silence bears nothing out, and one faint bit that agrees is enough" {
  var heard = [i8(0); 112]
  expect not bears_out(heard, ones, frame_size: 0)
  heard[each(0..112)] = 1
  expect bears_out(heard, ones, frame_size: 0)
  expect not bears_out(heard, [0; 14], frame_size: 0)
}

test "each part has to agree by two to one in strength, however well the others do" {
  (first, last) = each((0, 39), (40, 71), (72, 111))
  (agreeing, disagreeing) = each((first, last), (last, first))
  var heard = [i8(127); 112]
  heard[first..last + 1].fill(0)
  heard[disagreeing] = -50
  heard[agreeing] = 100
  expect bears_out(heard, ones, frame_size: 0)
  heard[agreeing] = 99
  expect not bears_out(heard, ones, frame_size: 0)
}
