// The receiver's rules, on generated streams.

import random
import turbo { Outcome, Receiver, Report, SoftBit }

import ../codec/lead_in
import ../trials/traffic { listen_to_end }
import ./air { Stream, all_reports, intact, packet, plain_body, plain_decode, seed, silence }
import ./forging { frame_that_sends }

// The receiver's buffer is this small so that the streams fill it many times.
const largest = 36

type SmallSize = Int where 0 <= it <= largest
type Gap = Int where 0 <= it <= 300
type Contents = random(SmallSize) | repeated(u8, SmallSize) | forged(turbo.FrameSize)
type Strength = faint | usual | loud | uneven

data Sent { gap: Gap, contents: Contents, strength: Strength, is_inverted: Bool }
type Traffic = List<Sent> where it.size <= 4

fn Sent.frame(self, edit rng: random.Rng) -> List<u8> {
  match @contents {
    :random(size) => rng.bytes(size)
    :repeated(byte, size) => List.filled(size, byte)
    :forged(announced) => {
      // The body has a lead-in, which may run off its end.
      room = rng.between(1, 600)
      wanted = turbo.soft_bits(lead_in.write_lead_in(announced))
      frame_that_sends(wanted.first_items(room), 8 * turbo.packet_size(largest) - room, largest)
    }
  }
}

fn Sent.soft_bits(self, frame: [u8], edit rng: random.Rng) -> List<SoftBit> {
  packet(frame).map(bit => {
    strength = match @strength {
      :faint => 1
      :usual => 32
      :loud => 128
      :uneven => 128 >> rng.below(8)
    }

    i8(if (bit > 0) != @is_inverted { min(strength, 127) } else { -strength })
  })
}

test "each noiseless packet comes back by its last bit, and nothing else does" (
  traffic: Traffic,
  rng_seed: u32,
) {
  var receiver = Receiver(seed, largest), rng = random.new(rng_seed), position = 0
  for sent in traffic {
    expect receiver.listen(silence(sent.gap)) == []
    frame = sent.frame(edit rng)
    soft = sent.soft_bits(frame, edit rng)
    expect receiver.listen(soft) == [intact(position + sent.gap, frame)]
    position += sent.gap + soft.size
  }

  expect receiver.end_stream() == []
}

type Event = whole(Sent) | cut(Sent) | weak(Sent) | too_long | noise(Gap)
type Events = List<Event> where it.size <= 6

fn stream_of(events: [Event], edit rng: random.Rng) -> Stream {
  var stream = Stream {}
  for event in events {
    match event {
      :whole(sent) | :cut(sent) | :weak(sent) => {
        frame = sent.frame(edit rng)
        var soft = sent.soft_bits(frame, edit rng)
        if event is :cut(_) { soft.truncate(rng.below(soft.size)) }
        if event is :weak(_) {
          for edit bit in soft[256..] {
            if rng.below(7) == 0 { bit = ~bit }
          }
        }

        stream.soft.extend(silence(sent.gap))
        stream.add_packet(soft, frame.size)
      }
      :too_long => stream.add_packet(packet(rng.bytes(largest + 1))[..rng.below(1000)], largest + 1)
      :noise(bits) => stream.soft.extend(rng.bytes(bits).map(byte => i8.wrap(byte)))
    }
  }

  stream
}

test "how a stream is cut into pieces doesn't change its reports" (events: Events, rng_seed: u32) {
  var receiver = Receiver(seed, largest), rng = random.new(rng_seed), reports = List<Report>()
  soft = stream_of(events, edit rng).soft
  var at = 0
  while at < soft.size {
    piece = soft[at..].first_items(rng.below(2 << rng.below(11)))
    reports += receiver.listen(piece)
    at += piece.size
  }

  expect reports + receiver.end_stream() == all_reports(soft, largest)
}

test "silence at the start of a stream changes only the positions" (
  first: Sent,
  events: Events,
  gap: Gap,
  combine_repeats: Bool,
  rng_seed: u32,
) {
  var receiver = Receiver(seed, largest, combine_repeats: combine_repeats)
  var rng = random.new(rng_seed)
  whole = stream_of([Event.whole(first)] + events, edit rng).soft
  for missed in [rng.below(141), rng.below(whole.size)] {
    at_once = listen_to_end(edit receiver, whole[missed..])
    var delayed = listen_to_end(edit receiver, silence(gap) + whole[missed..])
    for edit report in delayed { report.position = report.position.saturating_sub(u64(gap)) }
    expect at_once == delayed
  }
}

test "a noiseless packet comes back if the stream has the last 116 bits of its lead-in" (
  sent: Sent,
  rng_seed: u32,
) {
  var receiver = Receiver(seed, largest), rng = random.new(rng_seed)
  frame = sent.frame(edit rng)
  soft = sent.soft_bits(frame, edit rng)
  for missed in [rng.below(140), 140] {
    expect receiver.listen(soft[missed..]) == [intact(0, frame)]
    expect receiver.end_stream() == []
  }
}

test "every lead-in is reported, in order and on time" (events: Events, rng_seed: u32) {
  var receiver = Receiver(seed, largest), rng = random.new(rng_seed), reports = List<Report>()
  stream = stream_of(events, edit rng)
  var bits_heard = List<Int>()  // When each report came.
  for at, bit in stream.soft {
    reports += receiver.listen([bit])
    bits_heard.grow_to(reports.size, at + 1)
  }

  reports += receiver.end_stream()
  bits_heard.grow_to(reports.size, stream.soft.size + 1)

  var deadline = 0
  for index, report in reports {
    deadline = max(deadline, Int(report.position) + 256 + 24 * report.frame_size + 112)
    expect bits_heard[index] <= deadline
    expect index == 0 or reports[index - 1].position < report.position
  }

  for (position, frame_size) in stream.lead_ins {
    expect reports.any(report => report.position == position and report.frame_size == frame_size)
  }
}

// What a Decoder makes of the packet that `soft` begins with, by README.md's format.
fn plain_outcome(soft: [SoftBit], frame_size: turbo.FrameSize, round_limit: Size) -> Outcome {
  if frame_size > largest { return :too_long }

  plain_decode(plain_body(soft, frame_size), frame_size, round_limit)
}

test "each packet gets the answer that a decoder gives its body" (events: Events, rng_seed: u32) {
  var rng = random.new(rng_seed)
  stream = stream_of(events, edit rng)
  round_limit = rng.below(20)
  var receiver = Receiver(seed, largest, round_limit)
  reports = listen_to_end(edit receiver, stream.soft)
  for (position, frame_size) in stream.lead_ins {
    outcome = plain_outcome(stream.soft[position..], frame_size, round_limit)
    expect reports.has(Report { position: u64(position), frame_size, outcome })
  }
}
