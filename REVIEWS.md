# Reviews

## 2027-01-08, at 2e585c9

**No bug was found.** Four gaps that README.md or NOTES.md name can hurt a user, and are below.

### What was tried

- The streams of the ticket on repeats, on 1,500 random pairs of frames, with round limits of 16 and
  32, and with one copy at ±1 and the other at ±127.
- Repeats of 0 to 8,188 bytes in noise, from -4.5 to -5.5 dB, with limits from 4 to 1,000. At 256
  bytes, also text, constant bytes, hard bits, and a quarter to four times the usual scale.
- Every frame length in one noiseless stream, either way up, with and without gaps. Each came back
  once, at its position. A receiver that takes only empty frames gave one extra report in those 800
  million bits, which is about README.md's rate for noise.
- Silence and both stuck carriers as a bare frame of every length. None gave a frame.
- 300,000 bare frames with one whole parity, random seeds, gaps and uneven strengths. All came back.
- Floods of whole and half lead-ins for 8,188 bytes, with a limit of 2^50 rounds: 8 ms a lead-in, or
  16 ms with combining. Of 1,000 seeds, the slowest shuffle of that size took 6 ms.

### For the owner to decide, worst first

The seed is 73, and combining is on. F, G, "front" and "back" are as in tests/repeats.tests, and
noise is from demo/channel.stet.

1. **Should the second try be sure of some rounds?** The two tries share the round limit, so with
   the default of 16, long frames do much worse on a slightly *better* path. Of 100 frames that were
   each sent twice running, these came back:

   | Frame | Path | Limit 8 | 16 | 32 | 64 |
   |-|-|-|-|-|-|
   | 256 bytes | -5.5 dB | 23 | 91 | 92 | 92 |
   | 256 bytes | -4.7 dB | 8 | 93 | 100 | 100 |
   | 2,000 bytes | -5.5 dB | 9 | 90 | 91 | 91 |
   | 2,000 bytes | -4.7 dB | 0 | **53** | 98 | 100 |
   | 8,188 bytes | -5.5 dB | 1 | 94 | 94 | 94 |
   | 8,188 bytes | -4.7 dB | 0 | **27** | 92 | 100 |

2. **May a report have the frame of an earlier, different packet?** Send "CQ de N0CALL #1" and then
   "CQ de N0CALL #2", back to back and both at -5.5 dB, with noise from `random.new(254)`. It reports
   lost at 0, and **#1** at 728, where #2 was sent. Nothing shows that #2 was lost. With the option
   off, both are lost. That happened for 51 of 20,000 noise seeds, so the later packet needn't be
   fainter. It follows the ticket's rule, and the frame is one that was really sent.

3. **Should a cut copy still help when something other than silence follows it?** Give the lead-in
   and the first 1,900 body bits of F, then G's whole packet, then F's back. G comes back, but F was
   lost 1,500 times of 1,500, though the receiver has recovered the packet that spoils it. With
   noise in place of G, up to F's announced end, F came back 200 times of 200 at a standard
   deviation of 16, and never at 23 or 32. So a modem without a squelch may gain nothing from a
   badly cut copy.

4. **Should a frame that spells out a lead-in be able to combine?** Take
   `frame_that_sends(packet("A")[..256], 700, 256)` from tests/forging.tests, and give its front and
   then its back. It reports lost at 0, 700 and 6,512, since the lookalike takes the kept packet's
   place. Sent twice at -5.5 dB, it came back 0 times of 50. If it spells out all of the packet for
   "A", its back and then its front give the frame, and also an "A" that nobody sent. Such frames
   have to be made on purpose.

### What's called proved

In a scratch copy, all 177 claims were still proved with these three slips together:

- the receiver forgets the kept packet at every bit;
- with combining on, every lost packet is reported as an empty frame that took 999 rounds;
- each body is taken from one bit too early in the stream.

So the rules for combining, with those on its checksum and round limit, are proved of the step that
handles one packet, and not of what `listen` returns. README.md is corrected to say so.
