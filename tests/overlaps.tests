// Lead-ins inside another packet's announced length, both real ones and lookalikes.

import random
import turbo { Receiver }

import ./air { all_reports, call, intact, packet, recovers, seed, silence, weak }
import ./forging { frame_that_sends }

test "a body that spells out a whole packet gives one report" {
  inner = packet("")
  frame = frame_that_sends(inner, 700, 100)
  expect packet(frame)[700..700 + inner.size] == inner
  expect all_reports(packet(frame)) == [intact(0, frame)]
  expect all_reports(packet(frame).map(bit => -bit)) == [intact(0, frame)]

  var rng = random.new(1)
  for _ in 0..10 {
    reports = all_reports(weak(frame, -2.0, edit rng))
    expect reports.size == 1 and recovers(reports[0], 0, frame)
  }
}

test "a body that ends with the start of a lead-in doesn't add or delay a report" {
  lookalike = packet([0; 1000])[..each(120, 200, 255, 256, 257)]
  start = 8 * turbo.packet_size(60) - lookalike.size
  frame = frame_that_sends(lookalike, start, 60)
  expect all_reports(packet(frame)[start..] + silence(256)).size == 1  // Alone, it would pass.

  for gap in [0, 1, 100, 300] {
    for largest_frame in [60, 8188] {
      var receiver = Receiver(seed, largest_frame)
      before = packet(frame) + silence(gap)
      expect receiver.listen(before + packet(call)) == [intact(0, frame), intact(before.size, call)]
      expect receiver.end_stream() == []
    }
  }
}

test "a packet is found however many bits it cuts from one that's recovered" {
  var rng = random.new(1)
  (first, second) =
    each((rng.bytes(100), rng.bytes(5)), (List.filled(100, u8(0)), List.filled(5, u8(0))))
  whole = packet(first)
  for cut in 0..=400 {
    start = whole.size - cut
    reports = all_reports(whole[..start] + packet(second), 100)
    expect reports.size == 2 and recovers(reports[0], 0, first)
    expect reports[1] == intact(start, second)
  }
}

test "a packet is found though the one that it cuts would have sent the same lead-in there" {
  start = 8 * turbo.packet_size(100) - 500
  frame = frame_that_sends(packet(call)[..256], start, 100)
  expect packet(frame)[start..start + 256] == packet(call)[..256]

  reports = all_reports(packet(frame)[..start] + packet(call))
  expect reports.size == 2 and recovers(reports[0], 0, frame)
  expect reports[1] == intact(start, call)
}

test "a packet that breaks into the middle of another is found, and so is the other" {
  var rng = random.new(1)
  frame = rng.bytes(256)
  var stream = packet(frame)
  stream[1000..1656].copy_from(packet(call))
  reports = all_reports(stream)
  expect reports.size == 2 and recovers(reports[0], 0, frame)
  expect reports[1] == intact(1000, call)
}
