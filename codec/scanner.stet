// Finds the lead-ins in a stream of soft bits. It stops at each one while the body arrives, and
// then goes on from the lead-in's second bit, since another packet may have begun inside that body.

import ./layout { FrameSize, is_bit_set }
import ./lead_in { LeadIn, lead_in_bits, read_lead_in, write_lead_in }

pub type Scanner {
  heard: List<i8>,  // The bits that are still needed are heard[start..end].
  start: Size,
  end: Size,
  sent: List<Bool>,  // What recovered packets sent in the places from `start` up to `sent_end`.
  sent_end: Size,
  before_stream: Size,  // How many of the bits from `start` on are from before the stream began.
  pub readonly position: u64,  // Where heard[start] is in the stream, modulo 2^64, or 0 before it.
  pub readonly found: LeadIn?,  // The lead-in that begins there.
}
  where start <= end <= heard.size
    and sent.size == heard.size
    and sent_end <= end
    and (found is none or end - start >= lead_in_bits)

pub fn packet_bits(frame_size: FrameSize) -> Size { lead_in_bits + layout.body_bits(frame_size) }

// It has room for one packet with a frame of this size. It starts with unheard bits, since the
// stream's first bit may be any bit of a lead-in.
pub fn Scanner.new(largest_frame: FrameSize) -> Scanner {
  Scanner {
    heard: List.filled(packet_bits(largest_frame), i8(0)),
    start: 0,
    end: lead_in_bits - 1,
    sent: List.filled(packet_bits(largest_frame), false),
    sent_end: 0,
    before_stream: lead_in_bits - 1,
    position: 0,
    found: none,
  }
}

pub fn Scanner.capacity(self) -> Size { @heard.size }

// The number of bits that it holds, with any from before the stream.
pub fn Scanner.backlog(self) -> Size { @end - @start }

pub fn Scanner.hear(edit self, bit: i8) {
  require @backlog() < @capacity()
  claim @capacity() == (old self).capacity() and @has_searched()
  claim @is_rest_of((old self).backlog_contents() + [bit], old self)

  if @end == @heard.size { @make_room() }
  @heard[@end] = bit
  @end += 1
  @search()
}

// As much of the found packet's body as has been heard.
pub fn Scanner.body(self) -> [i8] {
  lead_in = @found else return []
  @heard[@start + lead_in_bits..min(@start + packet_bits(lead_in.frame_size), @end)]
}

// Records what the found packet turned out to be, so that its own bits aren't taken for a lead-in.
pub fn Scanner.recognize(edit self, packet: [u8]) {
  lead_in = @found else return
  bits = min(8 * packet.size, @backlog())
  for at in 0..bits {
    @sent[@start + at] = is_bit_set(packet, at) != lead_in.is_inverted
  }

  @sent_end = max(@sent_end, @start + bits)
}

// Goes on to the next lead-in.
pub fn Scanner.skip(edit self) {
  require @found is not none
  claim @capacity() == (old self).capacity() and @has_searched()
  claim @backlog() < (old self).backlog()
  claim @is_rest_of((old self).backlog_contents(), old self)

  @found = none
  @advance()
  @search()
}

fn Scanner.search(edit self) {
  claim @is_rest_of((old self).backlog_contents(), old self) and @has_searched()

  while @found is none and @backlog() >= lead_in_bits {
    decreases @backlog()

    @found = new_lead_in(@heard[@start..@end], @sent[@start..max(@start, @sent_end)])
    if @found is not none { return }
    @advance()
  }
}

fn Scanner.advance(edit self) {
  require @found is none, @backlog() > 0

  @start += 1
  if @before_stream > 0 { @before_stream -= 1 } else { @position = @position +% 1 }
}

// Moves the backlog to the front. A long one belongs to a packet, which is moved at most once.
fn Scanner.make_room(edit self) {
  size = @backlog()
  @heard.copy_items(@start, 0, size)
  @sent.copy_items(@start, 0, size)
  @sent_end = max(@sent_end - @start, 0)
  @start = 0
  @end = size
}

// The lead-in that `heard` begins with, where recovered packets account for its first bits as
// `sent`. A frame's bytes can be chosen to make its body spell out a lead-in, or even a whole
// packet.
fn new_lead_in(heard: [i8], sent: [Bool]) -> LeadIn? {
  require heard.size >= lead_in_bits, sent.size <= heard.size

  // Whatever a packet with no wrong bits spells, nothing is found that silence wouldn't have given.
  claim if agrees_with_sent(heard, sent) and result is not none {
    result == read_lead_in(silenced(heard[..256], sent.size))
  }

  // A noiseless lead-in is found if it differs at all from what the recovered packet sent there.
  claim if read_lead_in(heard[..256]) is some(real) and breaks_in(real, heard, sent) {
    result == real
  }

  lead_in = try read_lead_in(heard[..lead_in_bits])
  if sent.is_empty() or not is_lookalike(lead_in, heard, sent) { return lead_in }

  // If a real one cut off just a few bits, they may have matched by chance. So try it without them.
  var unexplained = [i8(0); lead_in_bits]
  for at in sent.size..lead_in_bits { unexplained[at] = heard[at] }
  prove unexplained == silenced(heard[..256], sent.size)
  read_lead_in(unexplained)
}

// Whether the recovered packet fits what was heard at least as well as this lead-in does, and was
// still on the air during the body that it announces.
fn is_lookalike(lead_in: LeadIn, heard: [i8], sent: [Bool]) -> Bool {
  require heard.size >= lead_in_bits, sent.size <= heard.size
  claim if agrees_with_sent(heard, sent) { result }
  claim if breaks_in(lead_in, heard, sent) { not result }
  claim never panics

  head = heard[..min(lead_in_bits, sent.size)]
  written = write_lead_in(lead_in.frame_size)
  wrong_as_lead_in = count_wrong(head, at => is_bit_set(written, at) != lead_in.is_inverted)
  if wrong_as_lead_in < count_wrong(head, at => sent[at]) { return false }

  // On the weakest usable path one sign in five is wrong, and once a packet stops it's one in two.
  body = heard[head.size..min(packet_bits(lead_in.frame_size), sent.size)]
  3 * count_wrong(body, at => sent[head.size + at]) <= body.count(bit => bit != 0)
}

// A bit that wasn't heard isn't wrong.
inline fn count_wrong(heard: [i8], is_one: fn(Int) -> Bool) -> Size {
  claim (result == 0) == every at, bit in heard { bit == 0 or (bit > 0) == is_one(at) }

  var wrong: Size = 0
  for at, bit in heard {
    if bit != 0 and (bit > 0) != is_one(at) { wrong += 1 }
  }

  wrong
}

// The rest is only for the proofs.

// No lead-in is waiting to be found, unless it's behind the one that was.
pub spec fn Scanner.has_searched(self) -> Bool { @found is not none or @backlog() < 256 }

pub spec fn Scanner.backlog_contents(self) -> [i8] { @heard[@start..@end] }

// Whether it holds the end of these bits, and knows its position, given that `earlier` was at their
// first.
pub spec fn Scanner.is_rest_of(self, bits: [i8], earlier: Scanner) -> Bool {
  passed = bits.size - @backlog()
  passed >= 0
    and @backlog_contents() == bits[passed..]
    and @before_stream == max(earlier.before_stream - passed, 0)
    and @position == (Int(earlier.position) + max(passed - earlier.before_stream, 0)) % (1 << 64)
}

// As far as the two overlap, each bit is unheard or has the sign that a recovered packet sent.
spec fn agrees_with_sent(heard: [i8], sent: [Bool]) -> Bool {
  every at in 0..min(heard.size, sent.size) { heard[at] == 0 or (heard[at] > 0) == sent[at] }
}

spec fn silenced(heard: [i8], count: Int) -> [i8] {
  range_list(0, heard.size).map(at => if at < count { 0 } else { heard[at] })
}

// Whether `heard` begins with this lead-in, noiseless, and that isn't what was sent.
spec fn breaks_in(lead_in: LeadIn, heard: [i8], sent: [Bool]) -> Bool {
  require heard.size >= 256

  written = write_lead_in(lead_in.frame_size)
  not agrees_with_sent(heard[..256], sent) and every at in 0..256 {
    heard[at] != 0 and (heard[at] > 0) == (is_bit_set(written, at) != lead_in.is_inverted)
  }
}
