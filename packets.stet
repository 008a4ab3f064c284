// Packets, which a station can find without being told where they start or how long they are.

part of turbo

// The number of bytes that come before a packet's body.
pub const lead_in_size = lead_in.lead_in_size

// The number of bytes in a frame's packet.
pub fn packet_size(frame_size: FrameSize) -> Size {
  claim result == 3 * frame_size + 46

  lead_in_size + coded_size(frame_size)
}

// Returns the bytes to send to a Receiver: a lead-in, and then the bits that `encode` gives, in an
// order that spreads out a fade.
pub fn Encoder.encode_packet(self, frame: [u8]) -> List<u8> fails WrongSize {
  claim terminates
  claim fails == (frame.size != @frame_size)
  claim if succeeds {
    result.size == 3 * frame.size + 46
      and result[..32] == write_lead_in(frame.size)
      and scatter.is_body_of(result[32..], @encode(frame))
  }

  packet_of(@encode(frame), @frame_size)
}

fn packet_of(coded: [u8], frame_size: FrameSize) -> List<u8> {
  require coded.size == coded_size(frame_size)

  concat([write_lead_in(frame_size), scatter.scatter(coded)])
}

// What became of one packet. Its position is the number of soft bits that came before its first.
pub data Report { position: u64, frame_size: FrameSize, outcome: Outcome }

// A frame that's too long for the receiver isn't decoded.
pub type Outcome = decoded(Decoded) | lost(Lost) | too_long

// Finds and decodes the packets in a stream of soft bits.
pub type Receiver { settings: Settings, scanner: Scanner, combiner: Combiner? }
  // It keeps room for one packet of its largest size, and never more.
  claim @scanner.capacity() == 24 * @settings.largest_frame + 368
  claim is_up_to_date(@scanner, @settings.largest_frame)
  // If it combines repeats, it also keeps at most one body of that size.
  claim kept_bits(@combiner) <= 24 * @settings.largest_frame + 112

data Settings { seed: u32, largest_frame: FrameSize, round_limit: Size }

// With `combine_repeats`, it keeps its latest lost packet. The next that can't be recovered by
// itself is tried together with that one, if they have the same length. Its two tries share the
// round limit, so the default of 16 is then doubled.
pub fn Receiver.new(
  seed: u32,
  largest_frame: FrameSize,
  round_limit: Size? = none,
  combine_repeats: Bool = false,
) -> Receiver {
  tries = if combine_repeats { 2 } else { 1 }
  Receiver {
    settings: Settings {
      seed,
      largest_frame,
      round_limit: round_limit else (tries * default_round_limit),
    },
    scanner: Scanner(largest_frame),
    combiner: if combine_repeats { Combiner {} } else { none },
  }
}

// Takes the next piece of the stream, of any size, and returns the reports that are now ready, in
// the order that their packets began. A report is ready by its packet's last bit, unless an earlier
// packet's announced length hasn't run out.
pub fn Receiver.listen(edit self, soft: [SoftBit]) -> List<Report> {
  claim terminates
  claim bit_by_bit(old self, soft) is some(end) and self == end.receiver and result == end.reports
  claim @settings == old @settings
  claim every report in result { is_within_limit_and_fits_its_packet(report, @settings) }

  var reports = List<Report>()
  for at, bit in soft {
    invariant bit_by_bit(old self, soft[..at]) is some(so_far)
      and self == so_far.receiver
      and reports == so_far.reports
    invariant @settings == old @settings
    invariant every report in reports { is_within_limit_and_fits_its_packet(report, @settings) }

    reports.append(@hear(bit))
  }

  reports
}

fn Receiver.hear(edit self, bit: SoftBit) -> List<Report> {
  claim every report in result { is_within_limit_and_fits_its_packet(report, @settings) }

  @scanner.hear(bit)

  // Few bits give a report, and calling `collect_reports` for every one would slow listening.
  if next_to_report(@scanner, @settings, has_ended: false) is none { return [] }
  collect_reports(edit @scanner, edit @combiner, @settings, has_ended: false)
}

// Reports every packet that's still waiting, with any missing bits unheard. The receiver is then as
// new, and its positions start again from 0.
pub fn Receiver.end_stream(edit self) -> List<Report> {
  claim terminates
  claim @settings == old @settings
  claim every report in result { is_within_limit_and_fits_its_packet(report, @settings) }
  claim self == Receiver(
    @settings.seed,
    @settings.largest_frame,
    @settings.round_limit,
    old @combiner is not none,
  )

  reports = collect_reports(edit @scanner, edit @combiner, @settings, has_ended: true)
  @scanner = Scanner(@settings.largest_frame)
  if @combiner is not none { @combiner = Combiner {} }
  reports
}

// The found packet's lead-in, unless that packet has to wait for the rest of its body.
fn next_to_report(scanner: Scanner, settings: Settings, has_ended: Bool) -> LeadIn? {
  found = try scanner.found
  is_ready = has_ended
    or found.frame_size > settings.largest_frame
    or scanner.backlog() >= packet_bits(found.frame_size)
  if is_ready { found } else { none }
}

// Reports packets until there are no more, or one has to wait for the rest of its body.
fn collect_reports(
  edit scanner: Scanner,
  edit combiner: Combiner?,
  settings: Settings,
  has_ended: Bool,
) -> List<Report> {
  proved require scanner.has_searched()
  claim scanner.capacity() == (old scanner).capacity()
  claim is_up_to_date(scanner, settings.largest_frame)
  claim if has_ended { scanner.found is none }
  claim (combiner is none) == (old combiner is none)
  claim kept_bits(combiner) <= max(kept_bits(old combiner), 24 * settings.largest_frame + 112)
  claim every report in result { is_within_limit_and_fits_its_packet(report, settings) }

  // No lead-in can make it build a larger decoder than it was made for.
  claim before Decoder.new(frame_size, _) { frame_size <= settings.largest_frame }
  claim every report in result {
    (report.outcome is :too_long) == (report.frame_size > settings.largest_frame)
  }

  // Combining changes only what becomes of lost packets, and never which ones are found.
  claim collect_alone(old scanner, settings, has_ended) is some(alone)
    and scanner == alone.scanner
    and is_no_worse(result, alone.reports)
    and (combiner is not none or result == alone.reports)

  var reports = List<Report>()
  spec var as_alone: [Report] = []
  while next_to_report(scanner, settings, has_ended) is some(found) {
    decreases scanner.backlog()
    invariant every report in reports { is_within_limit_and_fits_its_packet(report, settings) }
    invariant is_no_worse(reports, as_alone), combiner is not none or reports == as_alone
    invariant if collect_alone(scanner, settings, has_ended) is some(rest) {
      collect_alone(old scanner, settings, has_ended) is some(whole)
        and whole.scanner == rest.scanner
        and whole.reports == as_alone + rest.reports
    }

    spec tried = try_alone(scanner, settings)

    outcome: Outcome = if found.frame_size > settings.largest_frame {
      :too_long
    } else {
      receive_packet(edit scanner, edit combiner, found, settings)
    }

    reports.push(Report { position: scanner.position, frame_size: found.frame_size, outcome })
    scanner.skip()
    spec as_alone += if tried is some(step) { [step.report] } else { [] }
  }

  reports
}

// Tries the found packet by itself. If that gives a frame, the scanner and any combiner are told
// what was sent. If it doesn't, any combiner gives the packet a second try.
fn receive_packet(
  edit scanner: Scanner,
  edit combiner: Combiner?,
  found: LeadIn,
  settings: Settings,
) -> Outcome {
  spec body = heard_of((old scanner).body(), found)

  // Every packet has one try by itself, whose answer stands unless a combiner tries again.
  claim decode_alone.calls.size == 1
  claim before decode_alone(given, frame_size, used) {
    given == body and frame_size == found.frame_size and used == settings
  }

  claim every decode_alone returned alone {
    result == outcome_of(alone) or (alone is :lost(_) and old combiner is not none)
  }

  // Only a packet that's lost by itself is tried again.
  claim Combiner.retry.calls.size
    == Int(old combiner is not none and decode_alone returned :lost(_))
  claim before Combiner.retry(repeats, given, frame_size, alone, used) {
    repeats == old combiner
      and given == body
      and frame_size == found.frame_size
      and used == settings
      and decode_alone returned :lost(alone)
  }

  claim every Combiner.retry(repeats) returned outcome { result == outcome and combiner == repeats }

  // One that's recovered by itself drops any kept copy of its frame, and changes nothing else.
  claim (combiner is none) == (old combiner is none)
  claim Combiner.drop_copy_of.calls.size + Combiner.retry.calls.size == Int(combiner is not none)
  claim before Combiner.drop_copy_of(repeats, coded, frame_size) {
    repeats == old combiner
      and frame_size == found.frame_size
      and last decode_alone returned alone
      and alone is :recovered(decoded, _)
      and encodes_to(decoded.frame, coded, settings.seed)
  }

  claim every Combiner.drop_copy_of(repeats) returned _ { combiner == repeats }

  // However many tries it has, the rules on the checksum and the rounds hold for the whole packet.
  claim rounds_of(result) == Decoder.run_round.calls.size
  claim is_within_limit_and_fits_body(result, body, settings)

  heard = scatter.gather(scanner.body(), layout.body_bits(found.frame_size), found.is_inverted)
  match decode_alone(heard, found.frame_size, settings) {
    :recovered(decoded, coded) => {
      scanner.recognize(packet_of(coded, found.frame_size))
      if edit combiner is some(repeats) { repeats.drop_copy_of(coded, found.frame_size) }
      :decoded(decoded)
    }
    :lost(alone) => if edit combiner is some(repeats) {
      repeats.retry(heard, found.frame_size, alone, settings)
    } else {
      :lost(alone)
    }
  }
}

// What came of one try at a body. A frame comes with the bytes that `encode` gives for it, so that
// what was heard can be compared with them.
type Attempt = recovered(Decoded, List<u8>) | lost(Lost)

// A packet's first try, which may use the whole round limit.
fn decode_alone(heard: [SoftBit], frame_size: FrameSize, settings: Settings) -> Attempt {
  proved require heard.size == 24 * frame_size + 112
  claim if result is :recovered(decoded, coded) {
    decoded.frame.size == frame_size
      and passed_checksum(decoded.frame)
      and is_given_by(decoded.frame, heard, settings)
      and encodes_to(decoded.frame, coded, settings.seed)
  }

  // The outcome is that of one decoding of the body, so a decoder's rules hold for each packet.
  claim Decoder.decode.calls.size == 1
  claim before Decoder.decode(used, given, limit) {
    used == Decoder(frame_size, settings.seed) and given == heard and limit == settings.round_limit
  }

  claim every Decoder.decode(_, _, _) returned answer { outcome_of(result) == :decoded(answer) }
  claim every Decoder.decode(_, _, _) failed problem {
    problem is Lost(answer) and result == :lost(answer)
  }

  claim (result is :recovered(_, _)) == (layout.passes_checksum returned true)
  claim Decoder.run_round.calls.size <= settings.round_limit
  claim rounds_of(outcome_of(result)) == Decoder.run_round.calls.size

  decode_body(heard, frame_size, settings.seed, settings.round_limit)
}

// Gives a body, the right way up and in the code's order, to a new decoder.
fn decode_body(soft: [SoftBit], frame_size: FrameSize, seed: u32, round_limit: Size) -> Attempt {
  proved require soft.size == 24 * frame_size + 112

  var decoder = Decoder(frame_size, seed)
  decoded = decoder.decode(soft, round_limit) catch failure {
    match failure {
      Lost(lost) => return :lost(lost)
      WrongSize(_) => never
    }
  }

  coded = decoder.into_encoder().encode(decoded.frame) catch _ { never }
  :recovered(decoded, coded)
}

// The rest is only for the proofs.

// All that's waiting is less than a lead-in, or less than the announced length of a packet that the
// receiver accepts.
spec fn is_up_to_date(scanner: Scanner, largest_frame: Int) -> Bool {
  waiting = scanner.found else return scanner.backlog() < 256
  waiting.frame_size <= largest_frame and scanner.backlog() < 24 * waiting.frame_size + 368
}

// Unless it's too long, a report has the answer for the packet that the scanner found at its
// position, and that answer is within the limit and fits that packet's body.
spec fn is_within_limit_and_fits_its_packet(report: Report, settings: Settings) -> Bool {
  report.outcome is :too_long or any receive_packet(scanner, _, found, _) returned outcome {
    report == Report { position: scanner.position, frame_size: found.frame_size, outcome }
      and scanner.found == found
      and is_within_limit_and_fits_body(outcome, heard_of(scanner.body(), found), settings)
  }
}

// It's within the round limit. Any frame passed the checksum, and what was heard of this packet
// either gives that frame by itself or bears it out. That doesn't make it the frame that was sent,
// since noise can make a body bear out an earlier packet's frame.
spec fn is_within_limit_and_fits_body(
  outcome: Outcome,
  heard: [SoftBit],
  settings: Settings,
) -> Bool {
  rounds_of(outcome) <= settings.round_limit and match outcome {
    :decoded(Decoded { frame, .. }) => passed_checksum(frame)
      and (is_given_by(frame, heard, settings) or is_borne_out(frame, heard, settings.seed))
    :lost(_) | :too_long => true
  }
}

spec fn passed_checksum(frame: [u8]) -> Bool {
  any layout.passes_checksum(block) returned passed {
    passed and block.size == frame.size + 4 and block[..frame.size] == frame
  }
}

// Whether a new decoder gets this frame from these soft bits.
spec fn is_given_by(frame: [u8], heard: [SoftBit], settings: Settings) -> Bool {
  frame.size <= max_frame_size
    and heard.size == 24 * frame.size + 112
    and layout.is_block_of(
      last_stage(Decoder(frame.size, settings.seed), heard, settings.round_limit, 0).block,
      frame,
    )
}

spec fn encodes_to(frame: [u8], coded: [u8], seed: u32) -> Bool {
  frame.size <= max_frame_size
    and coded == (Encoder(frame.size, seed).encode(frame) catch _ { return false })
}

// A packet's body, the right way up and in the code's order.
spec fn heard_of(body: [SoftBit], found: LeadIn) -> [SoftBit] {
  scatter.gather(body, 24 * found.frame_size + 112, found.is_inverted)
}

internal spec fn Receiver.round_limit(self) -> Int { @settings.round_limit }

spec fn kept_bits(combiner: Combiner?) -> Int { combiner?.kept?.size else 0 }

spec fn outcome_of(attempt: Attempt) -> Outcome {
  match attempt {
    :recovered(decoded, _) => :decoded(decoded)
    :lost(lost) => :lost(lost)
  }
}

spec fn rounds_of(outcome: Outcome) -> Int {
  match outcome {
    :decoded(decoded) => decoded.rounds
    :lost(lost) => lost.rounds
    :too_long => 0
  }
}

data Step { receiver: Receiver, reports: List<Report> }

// A spec function can't call `hear` itself. To a proof, this is none if `hear` doesn't return.
fn after_bit(take receiver: Receiver, bit: SoftBit) -> Step? {
  // Without these, the proofs about `bit_by_bit` would have to assume that it does.
  claim never panics
  claim terminates

  reports = receiver.hear(bit)
  Step { receiver, reports }
}

spec data Listened { receiver: Receiver, reports: List<Report> }

// What a receiver makes of a stream that it's given one bit at a time.
spec fn bit_by_bit(start: Receiver, soft: [SoftBit]) -> Listened? {
  bit = soft.last() else return Listened { receiver: start, reports: [] }
  before = try bit_by_bit(start, soft[..soft.size - 1])
  step = try after_bit(before.receiver, bit)
  Listened { receiver: step.receiver, reports: before.reports + step.reports }
}

internal proof fn pieces_join(start: Receiver, soft: [SoftBit], cut: Int) {
  require 0 <= cut <= soft.size
  decreases soft.size
  claim if bit_by_bit(start, soft[..cut]) is some(first)
      and bit_by_bit(first.receiver, soft[cut..]) is some(second) {
    bit_by_bit(start, soft) is some(whole)
      and whole.receiver == second.receiver
      and whole.reports == first.reports + second.reports
  }

  if cut < soft.size { pieces_join(start, soft[..soft.size - 1], cut) }
}
