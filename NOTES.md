# Notes

## Open questions about the spec
None.

## Rules that must always hold
1. Two stations with the same frame length and seed get the same shuffle. It never loses or repeats
   a bit, and never leaves two neighbors side by side.
2. What's sent is the block and both parities with their tails, as README.md lays them out. A packet
   is a lead-in of one size, and then each of those bits exactly once.
3. A frame that meets no noise comes back exactly, whatever its length. If no bit is wrong and
   either parity was heard in full, it comes back within 16 rounds, however much else is missing.
4. Frames get through a path that's too weak for a plain checksum.
5. I'm never handed a frame that failed its checksum, whether it came bare or in a packet.
6. Decoding a bare frame or a packet stops at the first round that passes the checksum, and gives it
   up as stalled only by the rule below. It never runs past my round limit, which a packet's two
   tries share, and it tells me truly how many rounds it ran.
7. However strong or contrary the signal, the 16-bit scores never saturate on the best path.
8. Nothing that comes over the air can crash a decoder or a receiver, hang it, or take it past the
   memory that its largest frame needs.
9. Noiseless packets that my receiver accepts, back to back or with silence between, each come back
   exactly, once and in order, with no other report, whatever bytes they hold and whether or not
   they're inverted.
10. How I cut the stream into pieces never changes the reports, and silence at its start changes
    only their positions.
11. Reports come in the order that the packets began. Each comes by its packet's last bit, unless
    it's waiting for an earlier packet's announced length to run out.
12. A packet that's lost, too long or cut short doesn't hide one that begins inside its announced
    length, even if the cut one is recovered.
13. Ending the stream reports every packet whose lead-in was heard, and leaves the receiver as new.
14. One frame never affects another, except through the one lost packet, its latest, that a receiver
    keeps if I ask it to combine repeats. That copy is dropped once it has helped to give a frame,
    or once a frame that it bears out has come back by itself.
15. A frame from combining is always borne out by its report's own packet, by README.md's rule.
16. At the same round limit, a packet that comes back without combining comes back with it, with the
    same report.
17. Listening costs my program at most 0.5% more instructions than it did at commit ed80088, on the
    loads that test/listening_cost.sh lists.

## Other rules
- A round's confidence has two measures, each added up over both decoders: the strength of their
  advice, and the number of bits that they have any advice on. A measure gains if it's more than
  1/64 above its value in the last round where it gained, or above 0 if there's been none. Decoding
  has stalled after four rounds in a row where neither gains.
- A frame that stalls on the last round that's allowed is reported as stalled.
- With a round limit of 0, only a frame whose block arrived intact is returned.
- A bit with no evidence either way is taken to be 0.
- A lost frame's best guess isn't returned.
- The seed isn't an address: a strong frame can decode under the wrong one.
- A packet that's too long is reported as soon as its lead-in is read, and nothing waits for its
  announced length.
- In an inverted packet, a soft bit of -128 is read as 127.
- A lead-in that begins inside a packet that was recovered by itself is taken for that packet's own
  bits if the packet fits those signs at least as well, and also fits two thirds of the signs in the
  body that the lead-in announces, as far as the two overlap. It then counts only if its part after
  the packet's end is enough alone. This is where rule 9 outranks rule 12, and it can only hide a
  noiseless packet if the cut one was about to send the same lead-in at that very bit.
- Two copies are combined by adding their soft bits, each the right way up. A sum stops at -128 or
  127.
- Each of a packet's two tries is judged for stalling by itself. If the packet is still lost, the
  reason is the second try's, or the first's if the second gave a frame that wasn't borne out.
- A lookalike that's reported as lost takes the kept packet's place, like any other lost packet.
- Positions are counted in 64 bits, and start again from 0 after 2^64 soft bits.
