// Finds the lead-ins in a stream of soft bits. It stops at each one while the body arrives, and
// then goes on from the lead-in's second bit, since another packet may have begun inside that body.

import ./layout { FrameSize }
import ./lead_in { LeadIn, lead_in_bits, read_lead_in }

pub type Scanner {
  heard: List<i8>,  // The bits that are still needed are heard[start..end].
  start: Size,
  end: Size,
  pub readonly position: u64,   // Where heard[start] is in the stream, modulo 2^64.
  pub readonly found: LeadIn?,  // The lead-in that begins there.
} where start <= end <= heard.size and (found is none or end - start >= lead_in_bits)

pub fn packet_bits(frame_size: FrameSize) -> Size {
  lead_in_bits + 8 * layout.coded_size(frame_size)
}

// It has room for one packet with a frame of this size.
pub fn Scanner.new(largest_frame: FrameSize) -> Scanner {
  Scanner {
    heard: List.filled(packet_bits(largest_frame), i8(0)),
    start: 0,
    end: 0,
    position: 0,
    found: none,
  }
}

pub fn Scanner.capacity(self) -> Size { @heard.size }

// The number of bits that have been heard from `position` on.
pub fn Scanner.backlog(self) -> Size { @end - @start }

pub fn Scanner.hear(edit self, bit: i8) {
  require @backlog() < @capacity()
  claim @capacity() == (old self).capacity() and @has_searched()

  if @end == @heard.size { @make_room() }
  @heard[@end] = bit
  @end += 1
  @search()
}

// As much of the found packet's body as has been heard.
pub fn Scanner.body(self) -> [i8] {
  lead_in = @found else return []
  @heard[@start + lead_in_bits..min(@start + packet_bits(lead_in.frame_size), @end)]
}

// Goes on to the next lead-in.
pub fn Scanner.skip(edit self) {
  require @found is not none
  claim @capacity() == (old self).capacity() and @has_searched()
  claim @backlog() < (old self).backlog()

  @found = none
  @advance()
  @search()
}

fn Scanner.search(edit self) {
  claim @backlog() <= (old self).backlog() and @has_searched()

  while @found is none and @backlog() >= lead_in_bits {
    decreases @backlog()

    @found = read_lead_in(@heard[@start..@start + lead_in_bits])
    if @found is not none { return }
    @advance()
  }
}

fn Scanner.advance(edit self) {
  require @found is none, @backlog() > 0

  @start += 1
  @position = @position +% 1
}

// Moves the backlog to the front. A long one belongs to a packet, which is moved at most once.
fn Scanner.make_room(edit self) {
  size = @backlog()
  @heard.copy_items(@start, 0, size)
  @start = 0
  @end = size
}

// The rest is only for the proofs.

// No lead-in is waiting to be found, unless it's behind the one that was.
pub spec fn Scanner.has_searched(self) -> Bool { @found is not none or @backlog() < 256 }
