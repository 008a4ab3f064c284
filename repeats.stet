// Combining repeats: a packet that's lost by itself is tried together with the last one that was.

part of turbo

// Keeps the latest lost packet's body, if any, the right way up and in the code's order.
type Combiner { kept: List<SoftBit>? = none }

// Gives a second try to a packet that was lost when it was tried `alone`, if the kept one has its
// length. If the packet stays lost, it takes the kept one's place.
//
// The scanner isn't told of a frame that this recovers. It would take some lead-ins for that
// frame's own bits, and so could hide a packet that comes back without combining.
fn Combiner.retry(
  edit self,
  take heard: List<SoftBit>,
  frame_size: FrameSize,
  alone: Lost,
  settings: Settings,
) -> Outcome {
  proved require heard.size == 24 * frame_size + 112, alone.rounds <= settings.round_limit

  spec later = old heard
  spec has_same_length = (old @kept)?.size == later.size

  // A frame leaves nothing kept, and a loss leaves just what was heard of this packet.
  claim result is not :too_long
  claim if result is :decoded(_) { @kept is none } else { @kept == later }

  // The two are tried together exactly when they have the same length.
  claim Decoder.decode.calls.size == Int(has_same_length)
  claim has_same_length or result == :lost(alone)
  claim before Decoder.new(size, _) { size == frame_size }
  claim before Decoder.decode(used, given, limit) {
    used == Decoder(frame_size, settings.seed)
      and old @kept is some(earlier)
      and is_sum(given, earlier, later)
      and limit == settings.round_limit - alone.rounds
  }

  // Their frame is reported exactly when this packet bears it out.
  claim every Decoder.decode(_, _, _) returned answer {
    if is_borne_out(answer.frame, later, settings.seed) {
      result is :decoded(decoded) and decoded.frame == answer.frame
    } else {
      result is :lost(lost) and lost.reason == alone.reason
    }
  }

  claim every Decoder.decode(_, _, _) failed problem {
    problem is Lost(answer) and result is :lost(lost) and lost.reason == answer.reason
  }

  claim if result is :decoded(decoded) {
    passed_checksum(decoded.frame) and is_borne_out(decoded.frame, later, settings.seed)
  }

  claim rounds_of(result) == alone.rounds + Decoder.run_round.calls.size
  claim rounds_of(result) <= settings.round_limit

  outcome: Outcome = if @kept.take() is some(earlier) and earlier.size == heard.size {
    decode_together(earlier, heard, frame_size, alone, settings)
  } else {
    :lost(alone)
  }

  if outcome is :lost(_) { @kept = heard }
  outcome
}

// The `later` packet's second try. The round limit is for the packet, so its two tries share it.
fn decode_together(
  take earlier: List<SoftBit>,
  later: [SoftBit],
  frame_size: FrameSize,
  alone: Lost,
  settings: Settings,
) -> Outcome {
  proved require earlier.size == later.size, later.size == 24 * frame_size + 112
  proved require alone.rounds <= settings.round_limit

  sum = add_copies(earlier, later)
  match decode_body(sum, frame_size, settings.seed, settings.round_limit - alone.rounds) {
    :recovered(decoded, coded) => {
      // An earlier packet that was nearly enough can be tipped over by one with a different frame.
      // So the later one has to bear the frame out.
      rounds = alone.rounds + decoded.rounds
      if not bears_out(later, coded, frame_size) { return :lost(Lost { ..alone, rounds }) }
      :decoded(Decoded { ..decoded, rounds })
    }
    :lost(lost) => :lost(Lost { ..lost, rounds: alone.rounds + lost.rounds })
  }
}

// A sum, unlike a mean, doesn't round faint bits away.
fn add_copies(take earlier: List<SoftBit>, later: [SoftBit]) -> List<SoftBit> {
  require earlier.size == later.size
  claim is_sum(result, old earlier, later)

  var sum = earlier
  for at, bit in later { sum[at] = sum[at].saturating_add(bit) }
  sum
}

// Once a frame has come back by itself, a kept copy of it could only bring it back again. `coded`
// is what `encode` gives for that frame.
fn Combiner.drop_copy_of(edit self, coded: [u8], frame_size: FrameSize) {
  proved require coded.size == 3 * frame_size + 14

  spec is_copy = old @kept is some(lost)
    and lost.size == 24 * frame_size + 112
    and bears_out(lost, coded, frame_size)

  claim @kept == if is_copy { none } else { old @kept }

  kept = @kept else return
  if kept.size == layout.body_bits(frame_size) and bears_out(kept, coded, frame_size) {
    @kept = none
  }
}

// The rest is only for the proofs.

spec fn is_borne_out(frame: [u8], heard: [SoftBit], seed: u32) -> Bool {
  if frame.size > max_frame_size or heard.size != 24 * frame.size + 112 { return false }
  coded = Encoder(frame.size, seed).encode(frame) catch _ { return false }
  bears_out(heard, coded, frame.size)
}

spec fn is_sum(sum: [SoftBit], one: [SoftBit], other: [SoftBit]) -> Bool {
  sum.size == one.size
    and sum.size == other.size
    and every at in 0..sum.size { sum[at] == max(-128, min(Int(one[at]) + other[at], 127)) }
}

// The same reports in the same order, except that a lost packet may have another outcome.
internal spec fn is_no_worse(combined: [Report], alone: [Report]) -> Bool {
  combined.size == alone.size and every at, report in alone {
    combined[at].position == report.position
      and combined[at].frame_size == report.frame_size
      and (combined[at].outcome == report.outcome or report.outcome is :lost(_))
  }
}

// Whether this receiver is in just the state of the other, which doesn't combine repeats.
internal spec fn Receiver.is_in_step_with(self, plain: Receiver) -> Bool {
  plain.combiner is none and @settings == plain.settings and @scanner == plain.scanner
}

data Tried { scanner: Scanner, report: Report }

// What becomes of the packet that a scanner has found, if it isn't combined with another.
fn try_alone(take scanner: Scanner, settings: Settings) -> Tried? {
  found = try scanner.found
  outcome: Outcome = if found.frame_size > settings.largest_frame {
    :too_long
  } else {
    heard = scatter.gather(scanner.body(), 24 * found.frame_size + 112, found.is_inverted)
    match decode_alone(heard, found.frame_size, settings) {
      :recovered(decoded, coded) => {
        scanner.recognize(packet_of(coded, found.frame_size))
        :decoded(decoded)
      }
      :lost(lost) => :lost(lost)
    }
  }

  report = Report { position: scanner.position, frame_size: found.frame_size, outcome }
  scanner.skip()
  Tried { scanner, report }
}

spec data Collected { scanner: Scanner, reports: List<Report> }

// What becomes of all the packets that are ready, if each is tried alone.
spec fn collect_alone(scanner: Scanner, settings: Settings, has_ended: Bool) -> Collected? {
  decreases scanner.backlog()

  found = scanner.found else return Collected { scanner, reports: [] }
  is_waiting = found.frame_size <= settings.largest_frame
    and not has_ended
    and scanner.backlog() < 24 * found.frame_size + 368
  if is_waiting { return Collected { scanner, reports: [] } }

  first = try try_alone(scanner, settings)
  rest = try collect_alone(first.scanner, settings, has_ended)
  Collected { scanner: rest.scanner, reports: [first.report] + rest.reports }
}

internal proof fn stays_in_step(combining: Receiver, plain: Receiver, soft: [SoftBit]) {
  decreases soft.size
  claim if combining.is_in_step_with(plain)
      and bit_by_bit(combining, soft) is some(combined)
      and bit_by_bit(plain, soft) is some(alone) {
    combined.receiver.is_in_step_with(alone.receiver)
      and is_no_worse(combined.reports, alone.reports)
  }

  if soft.size > 0 { stays_in_step(combining, plain, soft[..soft.size - 1]) }
}
