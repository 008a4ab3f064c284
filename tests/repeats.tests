// A receiver that combines repeats.

import random
import turbo { Lost, Receiver, Report, SoftBit }

import ./air { all_reports, call, intact, loses, packet, recovers, seed, silence, weak }
import ./forging { frame_that_sends }

const f = random_frame(1)
const g = random_frame(2)

fn random_frame(rng_seed: u32) -> List<u8> {
  var rng = random.new(rng_seed)
  rng.bytes(256)
}

// A packet of which only the lead-in and this run of the body are heard.
fn part_of_body(frame: [u8], start: Size, end: Size) -> List<SoftBit> {
  var soft = packet(frame)
  soft[256..256 + start].fill(0)
  soft[256 + end..].fill(0)
  soft
}

// Neither the front of a 256-byte frame's body nor its back is enough alone.
fn front(frame: [u8]) -> List<SoftBit> { part_of_body(frame, 0, 1900) }
fn back(frame: [u8]) -> List<SoftBit> { part_of_body(frame, 6256 - 1900, 6256) }

fn heard_as(soft: [SoftBit], one: SoftBit, zero: SoftBit) -> List<SoftBit> {
  soft.map(bit => if bit > 0 { one } else if bit < 0 { zero } else { 0 })
}

fn combining() -> Receiver { Receiver(seed, 8188, round_limit: 32, combine_repeats: true) }

// The reports that are ready by the stream's last bit. There can't be any others.
fn reports_of(stream: [SoftBit], take receiver: Receiver = combining()) -> List<Report> {
  reports = receiver.listen(stream)
  expect receiver.end_stream() == []
  reports
}

test "a lost packet is reported at once, and its repeat has the frame" {
  var receiver = combining()
  expect receiver.listen(front(f)) is [first] and loses(first, 0, 256)
  expect receiver.listen(back(f)) is [second] and recovers(second, 6512, f)
}

test "repeats aren't combined unless that's asked for" {
  expect reports_of(front(f) + back(f), Receiver(seed, 8188, 32)) is [first, second]
    and loses(first, 0, 256)
    and loses(second, 6512, 256)
}

test "two copies combine though either is inverted, loud or faint" {
  stream = each(
    heard_as(front(f), -128, 127) + back(f),
    heard_as(front(f), 1, -1) + heard_as(back(f), -1, 1),
    heard_as(front(f), 127, -127) + heard_as(back(f), -1, 1),
  )
  expect reports_of(stream) is [first, second]
    and loses(first, 0, 256)
    and recovers(second, 6512, f)
}

test "a packet of another length that's recovered by itself leaves the kept one alone" {
  expect reports_of(front(f) + silence(5) + packet(call) + back(f)) is [first, second, third]
    and loses(first, 0, 256)
    and second == intact(6517, call)
    and recovers(third, 7173, f)
}

test "another frame of the same length that's recovered by itself leaves the kept packet alone" {
  expect reports_of(front(f) + packet(g) + back(f)) is [first, second, third]
    and loses(first, 0, 256)
    and second == intact(6512, g)
    and recovers(third, 13_024, f)
}

test "a packet that's too long leaves the kept one alone" {
  receiver = Receiver(seed, 256, combine_repeats: true)
  expect reports_of(front(f) + packet([0; 257]) + back(f), receiver) is [first, second, third]
    and loses(first, 0, 256)
    and second == Report { position: 6512, frame_size: 257, outcome: :too_long }
    and recovers(third, 13_048, f)
}

test "a lost packet takes the place of one that didn't help it" {
  expect reports_of(front(g) + front(f) + back(f)) is [first, second, third]
    and loses(first, 0, 256)
    and loses(second, 6512, 256)
    and recovers(third, 13_024, f)
}

test "parts of two different frames give no frame" {
  expect reports_of(front(g) + back(f)) is [first, second]
    and loses(first, 0, 256)
    and loses(second, 6512, 256)
}

test "nothing is kept once two copies have given a frame" {
  expect reports_of(front(f) + back(f) + each(front(f), back(f))) is [first, second, third]
    and loses(first, 0, 256)
    and recovers(second, 6512, f)
    and loses(third, 13_024, 256)
}

test "nothing is kept once the kept packet's frame has come back by itself" {
  expect reports_of(front(f) + packet(f) + back(f)) is [first, second, third]
    and loses(first, 0, 256)
    and second == intact(6512, f)
    and loses(third, 13_024, 256)
}

test "an old command doesn't come back after a newer one" {
  var rng = random.new(509)
  on = weak("RELAY 1", -5.0, edit rng)
  off = weak("RELAY 0", -5.0, edit rng)
  expect reports_of(on + packet("RELAY 1") + packet("RELAY 0") + off) is [a, b, c, d]
    and loses(a, 0, 7)
    and b == intact(536, "RELAY 1")
    and c == intact(1072, "RELAY 0")
    and loses(d, 1608, 7)

  expect reports_of(on + packet("RELAY 0") + off) is [first, second, third]
    and loses(first, 0, 7)
    and second == intact(536, "RELAY 0")
    and loses(third, 1072, 7)
    and third.outcome == :lost(Lost { reason: :stalled, rounds: 12 })
}

test "a packet that only helps the kept one's frame along is lost, and is kept for its own repeat" {
  var rng = random.new(254)
  one = weak("CQ de N0CALL #1", -5.5, edit rng)
  two = weak("CQ de N0CALL #2", -5.5, edit rng)
  again = weak("CQ de N0CALL #2", -5.5, edit rng)
  expect reports_of(again) is [alone] and loses(alone, 0, 15)
  expect reports_of(one + two + again) is [first, second, third]
    and loses(first, 0, 15)
    and loses(second, 728, 15)
    and second.outcome == :lost(Lost { reason: :stalled, rounds: 16 })
    and recovers(third, 1456, "CQ de N0CALL #2")
}

test "an intact sum that the later packet doesn't bear out leaves just that packet kept" {
  on = part_of_body("RELAY 1", 8, 280)
  off = heard_as(part_of_body("RELAY 0", 0, 272), 1, -1)
  again = heard_as(part_of_body("RELAY 0", 8, 280), 1, -1)
  lost = Lost { reason: :out_of_rounds, rounds: 0 }
  expect reports_of(on + off + again, Receiver(seed, 8188, 0, combine_repeats: true)) == [
    Report { position: 0, frame_size: 7, outcome: :lost(lost) },
    Report { position: 536, frame_size: 7, outcome: :lost(lost) },
    intact(1072, "RELAY 0"),
  ]
}

test "bits that give a frame in two copies don't when they're spread over three" {
  receiver = Receiver(seed, 8188, combine_repeats: true)
  last = part_of_body(call, 120, 180)
  expect reports_of(part_of_body(call, 0, 120) + last, receiver) is [earlier, later]
    and loses(earlier, 0, 12)
    and recovers(later, 656, call)

  spread = part_of_body(call, 0, 60) + part_of_body(call, 60, 120) + last
  expect reports_of(spread, receiver) is [first, second, third]
    and loses(first, 0, 12)
    and loses(second, 656, 12)
    and loses(third, 1312, 12)
}

test "a lost packet of another length takes the kept one's place" {
  stream = front(f) + packet([0; 16])[..256] + silence(496) + back(f)
  expect reports_of(stream) is [first, second, third]
    and loses(first, 0, 256)
    and loses(second, 6512, 16)
    and loses(third, 7264, 256)
}

test "ending the stream tries an unfinished packet with the kept one" {
  var receiver = combining()
  expect receiver.listen(back(f) + packet(f)[..256 + 1900]) is [first] and loses(first, 0, 256)
  expect receiver.end_stream() is [second] and recovers(second, 6512, f)
}

test "ending the stream drops the kept packet, and leaves the option on" {
  var receiver = combining()
  expect receiver.listen(front(f)) is [first] and loses(first, 0, 256)
  expect receiver.end_stream() == []
  expect receiver.listen(back(f)) is [second] and loses(second, 0, 256)
  expect receiver.listen(front(f)) is [third] and recovers(third, 6512, f)
}

test "a copy that's cut short by its own repeat still combines with it" {
  expect reports_of(packet(f)[..256 + 1900] + back(f)) is [first, second]
    and loses(first, 0, 256)
    and recovers(second, 2156, f)
}

test "a packet's two tries share the round limit, and its report counts both" {
  // A body that wasn't heard stalls after four rounds, alone or with another.
  (round_limit, lost) = each(
    (0, Lost { reason: :out_of_rounds, rounds: 0 }),
    (4, Lost { reason: :out_of_rounds, rounds: 4 }),
    (7, Lost { reason: :out_of_rounds, rounds: 7 }),
    (8, Lost { reason: :stalled, rounds: 8 }),
    (32, Lost { reason: :stalled, rounds: 8 }),
  )
  empty = packet(call)[..256] + silence(400)
  receiver = Receiver(seed, 12, round_limit, combine_repeats: true)
  expect reports_of(empty + empty, receiver) is [_, second] and second.outcome == :lost(lost)
}

test "two overlapping parts that make an intact block need no rounds, however loud they are" {
  whole = each(packet(f), heard_as(packet(f), 127, -128))
  stream = whole[..4000] + silence(2512) + whole[..256] + silence(2744) + whole[3000..]
  expect reports_of(stream, Receiver(seed, 256, 0, combine_repeats: true)) is [first, second]
    and loses(first, 0, 256)
    and second == intact(6512, f)
}

test "a combined packet doesn't hide one that cuts it, even one that it was about to spell out" {
  start = 6512 - each(256, 368, 500)
  frame = frame_that_sends(packet("").first_items(6512 - start), start, 256)
  stream = front(frame) + back(frame)[..start] + packet("") + silence(500)
  expect all_reports(stream).last() == intact(6512 + start, "")
  expect reports_of(stream) is [_, second, third]
    and recovers(second, 6512, frame)
    and third == intact(6512 + start, "")
}

test "a combined packet doesn't hide a barely readable lead-in that begins on its last bit" {
  var barely = packet(call)
  barely[116..256].fill(0)
  if (barely[0] > 0) != (packet(f)[6511] > 0) { barely = heard_as(barely, -32, 32) }

  stream = front(f) + back(f)[..6511] + barely
  expect all_reports(stream).last() == intact(13_023, call)
  expect reports_of(stream) is [_, second, third]
    and recovers(second, 6512, f)
    and third == intact(13_023, call)
}
