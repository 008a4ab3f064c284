# Notes

## Open questions about the spec
- **Which lengths are supported?** The spec names none. We take 0 to 8,188 bytes, the most whose
  bits, with the checksum's, can be numbered in 16 bits. Wider numbers would double the shuffle's table.
- **Does a frame that arrives intact take a round?** We say no: the checksum is tried before the
  first round too, and such a frame reports 0 rounds.
- **How does the receiver learn the length and the seed?** We leave that to the caller's link
  layer. Neither is sent.
- **How many frames may early stopping cost?** We give up after four rounds without a gain, whatever
  the round limit. Of the 16-byte frames that stall at -3 dB, about a third would pass within 16
  rounds. More patience, or an option for it, would cost time on every hopeless frame.
- **Should a noisy frame survive losing a whole parity?** If the block is cut short too, one faint
  wrong bit in the other parity can lose it. The tail could mend that bit, but what it says moves
  back only 32 bits a round. A decoder without windows mends it at once, but keeps eight scores for
  every bit.

## Rules that must always hold
1. Two stations with the same frame length and seed get the same shuffle, and it never loses or
   repeats a bit.
2. Bits that are neighbors in the frame are never neighbors after the shuffle.
3. A frame that meets no noise comes back exactly, whatever its length.
4. I'm never handed a frame that failed its checksum.
5. Decoding stops at the first round that passes the checksum, never runs past my round limit, and
   tells me truly how many rounds it ran.
6. Frames get through a path that's too weak for a plain checksum.
7. Nothing that comes over the air can crash the decoder, hang it, or make it use more memory.
8. What's sent is the block and both parities with their tails, as README.md lays them out.
9. A frame is given up as stalled only by the rule below.
10. One frame never affects the next.
11. However strong or contrary the signal, the 16-bit scores never saturate on the best path.
12. If no bit is wrong and either parity was heard in full, the frame comes back within 16 rounds,
    however much of the rest is missing.

## Other rules
- A round's confidence has two measures, each added up over both decoders: the strength of their
  advice, and the number of bits that they have any advice on. A measure gains if it's more than
  1/64 above its value in the last round where it gained, or above 0 if there's been none. Decoding
  has stalled after four rounds in a row where neither gains.
- A frame that stalls on the last round that's allowed is reported as stalled.
- With a round limit of 0, only a frame whose block arrived intact is returned.
- A bit with no evidence either way is taken to be 0.
- A lost frame's best guess isn't returned.
- The seed isn't an address: a strong frame can decode under the wrong one.
