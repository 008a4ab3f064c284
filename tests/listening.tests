import random
import turbo { Decoded, Encoder, Lost, Receiver, Report }

import ../trials/stretch
import ./air { all_reports, call, intact, loses, packet, recovers, seed, silence }

// Gives a receiver one bit at a time, and returns each report with the number of bits that it took.
fn arrivals(edit receiver: Receiver, stream: [i8]) -> List<(Int, Report)> {
  var arrived = List<(Int, Report)>()
  for at, bit in stream {
    for report in receiver.listen([bit]) { arrived.push((at + 1, report)) }
  }

  arrived
}

test "a packet is reported by its last bit, whether it comes bit by bit or in one piece" {
  stream = silence(5) + packet(call)
  var receiver = Receiver(seed, 8188), reports = List<Report>()
  for piece in stream.chunks(each(1, stream.size)) {
    reports += receiver.listen(piece)
    expect receiver.listen([]) == []
  }

  expect reports == [intact(5, call)]
  expect receiver.end_stream() == []
}

test "a faded packet after noise is reported at its last bit, and at no other" {
  var receiver = Receiver(seed, 256)
  decoded = Decoded { frame: stretch.frame, rounds: 1 }
  expect arrivals(edit receiver, stretch.with_gap(5))
    == [(6517, Report { position: 5, frame_size: 256, outcome: :decoded(decoded) })]
  expect receiver.end_stream() == []
}

test "a packet that's too long is reported at its lead-in's last bit, and at no other" {
  var receiver = Receiver(seed, 255)
  expect arrivals(edit receiver, stretch.with_gap(5))
    == [(261, Report { position: 5, frame_size: 256, outcome: :too_long })]
  expect receiver.end_stream() == []
}

test "the shortest, an inverted and the longest packet come back to back" {
  longest = List.filled(8188, u8(0))
  inverted = packet("A").map(bit => i8(if bit > 0 { -128 } else { 127 }))
  var receiver = Receiver(seed, 8188)
  expect receiver.listen(packet("") + inverted + packet(longest))
    == [intact(0, ""), intact(256 + 112, "A"), intact(512 + 248, longest)]
}

test "a frame that's one byte too long is reported, and the next is decoded" {
  frame = List.filled_by(17, at => u8(at))
  var receiver = Receiver(seed, 16)
  expect receiver.listen(packet(frame) + packet(frame[..16]))
    == [Report { position: 0, frame_size: 17, outcome: :too_long }, intact(256 + 520, frame[..16])]
}

test "a packet that's too long doesn't hide or delay one inside its announced length" {
  var receiver = Receiver(seed, 12)
  expect receiver.listen(packet([0; 1000])[..300] + packet(call))
    == [Report { position: 0, frame_size: 1000, outcome: :too_long }, intact(300, call)]
}

test "a packet that's cut short and lost doesn't hide the next" {
  var rng = random.new(4)
  reports = all_reports(packet(rng.bytes(1000))[..256 + 100] + packet(call))
  expect reports is [Report { position: 0, frame_size: 1000, outcome: :lost(_) }, _]
  expect reports[1] == intact(256 + 100, call)
}

test "a packet that's cut short and recovered doesn't hide the next" {
  var rng = random.new(5)
  frame = rng.bytes(256)
  reports = all_reports(packet(frame)[..256 + 5956] + packet(call))
  expect reports.size == 2 and recovers(reports[0], 0, frame)
  expect reports[1] == intact(256 + 5956, call)
}

test "ending the stream tries an unfinished packet, and leaves the receiver as new" {
  round_limit = each(16, 0)
  var receiver = Receiver(seed, 8188, round_limit), rng = random.new(6)
  frame = rng.bytes(256)
  expect receiver.listen(packet(frame)[..256 + 6256 - 1564]) == []

  [report] = receiver.end_stream() else panic("there should be one report")
  if round_limit == 0 {
    lost = Lost { reason: :out_of_rounds, rounds: 0 }
    expect report == Report { position: 0, frame_size: 256, outcome: :lost(lost) }
  } else {
    expect recovers(report, 0, frame) and report != intact(0, frame)
  }

  expect receiver.end_stream() == []
  expect receiver.listen(silence(5) + packet(call)) == [intact(5, call)]
}

test "a lead-in with no body stalls, and an unfinished one is forgotten" {
  var receiver = Receiver(seed, 12)
  expect receiver.listen(packet(call)[..256]) == []
  lost = Lost { reason: :stalled, rounds: 4 }
  expect receiver.end_stream() == [Report { position: 0, frame_size: 12, outcome: :lost(lost) }]

  expect receiver.listen(packet(call)[..255]) == []
  expect receiver.end_stream() == []
  expect receiver.listen(packet(call)[255..]) == []
}

test "a packet that began before the stream did is reported at 0" {
  var receiver = Receiver(seed, 8188, 32, combine_repeats: each(false, true))
  expect receiver.listen(packet(call)[1..]) == [intact(0, call)]
  expect receiver.listen(packet("A")) == [intact(655, "A")]
  expect receiver.end_stream() == []

  expect receiver.listen(packet(call)[100..].map(bit => -bit)) == [intact(0, call)]
  expect receiver.listen(packet("A").map(bit => -bit)) == [intact(556, "A")]
  expect receiver.end_stream() == []
}

test "a packet that began before the stream is missed if too little of its lead-in is left" {
  var receiver = Receiver(seed, 8188, 32, combine_repeats: each(false, true))
  expect receiver.listen(packet(call)[200..] + packet("A")) == [intact(456, "A")]
  expect receiver.end_stream() == []
}

test "a stream that begins 141 bits into a lead-in misses that packet" {
  expect all_reports(packet(call)[141..] + packet("A")) == [intact(515, "A")]
}

test "a packet that's too long and began before the stream is reported at its lead-in's end" {
  stream = packet(call)[100..] + packet("A")
  var receiver = Receiver(seed, 11)
  too_long = Report { position: 0, frame_size: 12, outcome: :too_long }
  expect arrivals(edit receiver, stream) == [(156, too_long), (stream.size, intact(556, "A"))]
  expect receiver.end_stream() == []
}

test "a packet that's cut at both ends comes back when the stream is ended" {
  var receiver = Receiver(seed, 8188)
  expect receiver.listen(packet(call)[100..556]) == []
  decoded = Decoded { frame: call.bytes, rounds: 1 }
  expect receiver.end_stream()
    == [Report { position: 0, frame_size: 12, outcome: :decoded(decoded) }]
}

test "a noiseless packet comes back though it was made with another seed" {
  soft = turbo.soft_bits(Encoder(call.size, 74).encode_packet(call))
  expect all_reports(soft) == [intact(0, call)]
}

test "a lead-in is missed without its even bits, and misread without its odd ones" {
  var without_even = packet(call), without_odd = packet(call)
  for at in 0..256 by 2 {
    without_even[at] = 0
    without_odd[at + 1] = 0
  }

  expect all_reports(without_even + packet("A")) == [intact(656, "A")]
  expect all_reports(without_odd + packet("A")) is [first, second]
    and loses(first, 0, 0)
    and second == intact(656, "A")
}

test "a frame whose bytes are a packet gives one report" {
  frame = Encoder(call.size, seed).encode_packet(call)
  expect all_reports(packet(frame)) == [intact(0, frame)]
}
