// Combining repeats: a packet that's lost by itself is tried together with the last one that was.

part of turbo

// Holds the latest lost packet's soft bits, the right way up and in the code's order. It's empty if
// nothing is kept, and no packet's body is.
type Combiner { kept: List<SoftBit> = [] }

// Gives a second try to a packet that was lost when it was tried `alone`.
//
// The scanner isn't told of a frame that this recovers. It would take some lead-ins for that
// frame's own bits, and so could hide a packet that comes back without combining.
fn Combiner.retry(
  edit self,
  body: [SoftBit],
  found: LeadIn,
  alone: Lost,
  settings: Settings,
) -> Outcome {
  proved require alone.rounds <= settings.round_limit

  spec heard = heard_of(body, found)

  // A frame leaves nothing kept, and a loss leaves just what was heard of this packet.
  claim result is not :too_long
  claim @kept == if result is :decoded(_) { [] } else { heard }

  // The two are tried together exactly when they have the same length.
  claim Decoder.decode.calls.size == Int((old @kept).size == heard.size)
  claim (old @kept).size == heard.size or result == :lost(alone)
  claim before Decoder.new(frame_size, _) { frame_size == found.frame_size }
  claim before Decoder.decode(used, given, limit) {
    used == Decoder(found.frame_size, settings.seed)
      and is_sum(given, old @kept, heard)
      and limit == settings.round_limit - alone.rounds
  }

  // Their frame is reported exactly when this packet bears it out.
  claim every Decoder.decode(_, _, _) returned answer {
    if is_borne_out(answer.frame, heard, settings.seed) {
      result is :decoded(decoded) and decoded.frame == answer.frame
    } else {
      result is :lost(lost) and lost.reason == alone.reason
    }
  }

  claim every Decoder.decode(_, _, _) failed problem {
    problem is Lost(answer) and result is :lost(lost) and lost.reason == answer.reason
  }

  claim if result is :decoded(decoded) {
    passed_checksum(decoded.frame) and is_borne_out(decoded.frame, heard, settings.seed)
  }

  claim rounds_of(result) == alone.rounds + Decoder.run_round.calls.size
  claim rounds_of(result) <= settings.round_limit

  latest = scatter.gather(body, layout.body_bits(found.frame_size), found.is_inverted)
  var both = replace(edit @kept, latest)
  if both.size != @kept.size { return :lost(alone) }

  // A sum, unlike a mean, doesn't round faint bits away.
  for at, bit in @kept { both[at] = both[at].saturating_add(bit) }

  // The round limit is for the packet, so its two tries share it.
  var decoder = Decoder(found.frame_size, settings.seed)
  {
    decoded = decoder.decode(both, settings.round_limit - alone.rounds)
    rounds = alone.rounds + decoded.rounds

    // An earlier packet that was nearly enough can be tipped over by one with a different frame. So
    // this packet, which is now the kept one, has to bear the frame out.
    if not bears_out(@kept, decoder.into_encoder().encode(decoded.frame), found.frame_size) {
      return :lost(Lost { ..alone, rounds })
    }

    @kept = []
    :decoded(Decoded { ..decoded, rounds })
  } catch failure {
    match failure {
      Lost(lost) => :lost(Lost { ..lost, rounds: alone.rounds + lost.rounds })
      WrongSize(_) => never
    }
  }
}

// Once a frame has come back by itself, a kept copy of it could only bring it back again.
fn Combiner.drop_copy_of(edit self, frame: [u8], encoder: Encoder) {
  proved require frame.size == encoder.frame_size

  spec is_copy = (old @kept).size == 24 * frame.size + 112
    and bears_out(old @kept, encoder.encode(frame), frame.size)

  claim @kept == if is_copy { [] } else { old @kept }

  if @kept.size != layout.body_bits(encoder.frame_size) { return }
  coded = encoder.encode(frame) catch _ { never }
  if bears_out(@kept, coded, frame.size) { @kept = [] }
}

// The rest is only for the proofs.

spec fn is_borne_out(frame: [u8], heard: [SoftBit], seed: u32) -> Bool {
  frame.size <= max_frame_size
    and heard.size == 24 * frame.size + 112
    and bears_out(
      heard,
      Encoder(frame.size, seed).encode(frame) catch _ { return false },
      frame.size,
    )
}

spec fn is_sum(sum: [SoftBit], one: [SoftBit], other: [SoftBit]) -> Bool {
  sum.size == one.size
    and sum.size == other.size
    and every at in 0..sum.size { sum[at] == max(-128, min(Int(one[at]) + other[at], 127)) }
}

// The same reports in the same order, except that a lost packet may have another outcome.
internal spec fn is_no_worse(combined: [Report], alone: [Report]) -> Bool {
  combined.size == alone.size and every at, report in alone {
    combined[at].position == report.position
      and combined[at].frame_size == report.frame_size
      and (combined[at].outcome == report.outcome or report.outcome is :lost(_))
  }
}

// Whether this receiver is in just the state of the other, which doesn't combine repeats.
internal spec fn Receiver.is_in_step_with(self, plain: Receiver) -> Bool {
  plain.combiner is none and @settings == plain.settings and @scanner == plain.scanner
}

data Tried { scanner: Scanner, report: Report }

// What becomes of the packet that a scanner has found, if it isn't combined with another.
fn try_alone(take scanner: Scanner, settings: Settings) -> Tried? {
  found = try scanner.found
  outcome: Outcome = if found.frame_size > settings.largest_frame {
    :too_long
  } else {
    decode_packet(edit scanner, found, settings).0
  }

  report = Report { position: scanner.position, frame_size: found.frame_size, outcome }
  scanner.skip()
  Tried { scanner, report }
}

spec data Collected { scanner: Scanner, reports: List<Report> }

// What becomes of all the packets that are ready, if each is tried alone.
spec fn collect_alone(scanner: Scanner, settings: Settings, has_ended: Bool) -> Collected? {
  decreases scanner.backlog()

  found = scanner.found else return Collected { scanner, reports: [] }
  is_waiting = found.frame_size <= settings.largest_frame
    and not has_ended
    and scanner.backlog() < 24 * found.frame_size + 368
  if is_waiting { return Collected { scanner, reports: [] } }

  first = try try_alone(scanner, settings)
  rest = try collect_alone(first.scanner, settings, has_ended)
  Collected { scanner: rest.scanner, reports: [first.report] + rest.reports }
}

internal proof fn stays_in_step(combining: Receiver, plain: Receiver, soft: [SoftBit]) {
  decreases soft.size
  claim if combining.is_in_step_with(plain)
      and bit_by_bit(combining, soft) is some(combined)
      and bit_by_bit(plain, soft) is some(alone) {
    combined.receiver.is_in_step_with(alone.receiver)
      and is_no_worse(combined.reports, alone.reports)
  }

  if soft.size > 0 { stays_in_step(combining, plain, soft[..soft.size - 1]) }
}
