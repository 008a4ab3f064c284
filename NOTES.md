# Notes

## Open questions about the spec
None.

## Rules that must always hold
1. Two stations with the same frame length and seed get the same shuffle, and it never loses or
   repeats a bit.
2. Bits that are neighbors in the frame are never neighbors after the shuffle.
3. A frame that meets no noise comes back exactly, whatever its length.
4. I'm never handed a frame that failed its checksum.
5. Decoding stops at the first round that passes the checksum, never runs past my round limit, and
   tells me truly how many rounds it ran.
6. Frames get through a path that's too weak for a plain checksum.
7. Nothing that comes over the air can crash a decoder or a receiver, hang it, or take it past the
   memory that its largest frame needs.
8. What's sent is the block and both parities with their tails, as README.md lays them out.
9. A frame is given up as stalled only by the rule below.
10. One frame never affects the next, except by rule 20.
11. However strong or contrary the signal, the 16-bit scores never saturate on the best path.
12. If no bit is wrong and either parity was heard in full, the frame comes back within 16 rounds,
    however much of the rest is missing.
13. A packet is a lead-in of one size, and then the bits of rule 8, each exactly once.
14. Noiseless packets that my receiver accepts, back to back or with silence between, each come back
    exactly, once and in order, with no other report, whatever bytes they hold and whether or not
    they're inverted.
15. How I cut the stream into pieces never changes the reports.
16. Reports come in the order that the packets began. Each comes by its packet's last bit, unless
    it's waiting for an earlier packet's announced length to run out.
17. A packet that's lost, too long or cut short doesn't hide one that begins inside its announced
    length, even if the cut one is recovered.
18. Ending the stream reports every packet whose lead-in was heard, and leaves the receiver as new.
19. Rules 4, 5 and 9 hold for each packet, and its two tries share the round limit. A frame from
    combining is always borne out by its report's own packet.
20. A receiver that I ask to combine repeats keeps what it heard of its latest lost packet, and of
    that one alone. A packet of the same length that can't be recovered by itself is tried together
    with it. If that gives a frame that the later packet bears out, by README.md's rule, the later
    report has it, and nothing is kept. Otherwise the later packet is lost, and is kept instead,
    whatever its length. A packet that's recovered by itself drops the kept one just if that has its
    length and bears its frame out. One that's too long leaves it alone. Ending the stream drops it,
    after the waiting packets have been tried.
21. At the same round limit, a packet that comes back without combining comes back with it, with the
    same report.
22. Unless I ask it to combine repeats, a receiver's reports and speed are unaffected by the option.
23. Silence at the start of a stream changes nothing in the reports but their positions.

## Other rules
- A round's confidence has two measures, each added up over both decoders: the strength of their
  advice, and the number of bits that they have any advice on. A measure gains if it's more than
  1/64 above its value in the last round where it gained, or above 0 if there's been none. Decoding
  has stalled after four rounds in a row where neither gains.
- A frame that stalls on the last round that's allowed is reported as stalled.
- With a round limit of 0, only a frame whose block arrived intact is returned.
- A bit with no evidence either way is taken to be 0.
- A lost frame's best guess isn't returned.
- The seed isn't an address: a strong frame can decode under the wrong one.
- A packet that's too long is reported as soon as its lead-in is read, and nothing waits for its
  announced length.
- If the stream ends before a lead-in's last bit, that packet isn't reported.
- In an inverted packet, a soft bit of -128 is read as 127.
- A lead-in that begins inside a packet that was recovered by itself is taken for that packet's own
  bits if the packet fits those signs at least as well, and also fits two thirds of the signs in the
  body that the lead-in announces, as far as the two overlap. It then counts only if its part after
  the packet's end is enough alone. This is where rule 14 outranks rule 17, and it can only hide a
  noiseless packet if the cut one was about to send the same lead-in at that very bit.
- Two copies are combined by adding their soft bits, each the right way up. A sum stops at -128 or
  127.
- A packet that's tried twice reports the rounds of both tries. If it's still lost, the reason is
  the second try's, or the first's if the second gave a frame that wasn't borne out. Each try is
  judged for stalling by itself.
- A lookalike that's reported as lost takes the kept packet's place, like any other lost packet.
- Positions are counted in 64 bits, and start again from 0 after 2^64 soft bits.
