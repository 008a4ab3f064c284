// Combining repeats: a packet that's lost by itself is tried together with the last one that was.

part of turbo

// Holds the latest lost packet's soft bits, the right way up and in the code's order. It's empty if
// nothing is kept, and no packet's body is.
type Combiner { kept: List<SoftBit> = [] }

// Gives a second try to the packet that the scanner has found, which was lost when tried `alone`.
//
// The scanner isn't told of a frame that this recovers. It would take some lead-ins for that
// frame's own bits, and so could hide a packet that comes back without combining.
fn Combiner.retry(
  edit self,
  body: [SoftBit],
  found: LeadIn,
  alone: Lost,
  settings: Settings,
) -> Outcome {
  proved require alone.rounds <= settings.round_limit

  latest = scatter.gather(body, 8 * coded_size(found.frame_size), found.is_inverted)
  var both = replace(edit @kept, latest)
  if both.size != @kept.size { return :lost(alone) }

  // A sum, unlike a mean, doesn't round faint bits away.
  for at, bit in @kept { both[at] = both[at].saturating_add(bit) }

  // The round limit is for the packet, so its two tries share it.
  var decoder = Decoder(found.frame_size, settings.seed)
  {
    decoded = decoder.decode(both, settings.round_limit - alone.rounds)
    @kept = []
    :decoded(Decoded { ..decoded, rounds: alone.rounds + decoded.rounds })
  } catch failure {
    match failure {
      Lost(lost) => :lost(Lost { ..lost, rounds: alone.rounds + lost.rounds })
      WrongSize(_) => never
    }
  }
}
