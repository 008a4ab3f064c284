# Reviews

## 2027-01-08, at 2e585c9

**No bug was found.** Four gaps that README.md or NOTES.md name can hurt a user, and are below.

### What was tried

- The streams of the ticket on repeats, on 1,500 random pairs of frames, with round limits of 16 and
  32, and with one copy at ±1 and the other at ±127.
- Repeats of 0 to 8,188 bytes in noise, from -4.5 to -5.5 dB, with limits from 4 to 1,000. At 256
  bytes, also text, constant bytes, hard bits, and a quarter to four times the usual scale.
- Every frame length in one noiseless stream, either way up, with and without gaps. Each came back
  once, at its position. A receiver that takes only empty frames gave one extra report in those 800
  million bits, which is about README.md's rate for noise.
- Silence and both stuck carriers as a bare frame of every length. None gave a frame.
- 300,000 bare frames with one whole parity, random seeds, gaps and uneven strengths. All came back.
- Floods of whole and half lead-ins for 8,188 bytes, with a limit of 2^50 rounds: 8 ms a lead-in, or
  16 ms with combining. Of 1,000 seeds, the slowest shuffle of that size took 6 ms.

### For the owner to decide, worst first

The seed is 73, and combining is on. F, G, "front" and "back" are as in tests/repeats.tests, and
noise is from demo/channel.stet.

1. **Should the second try be sure of some rounds?** The two tries share the round limit, so with
   the default of 16, long frames do much worse on a slightly *better* path. Of 100 frames that were
   each sent twice running, these came back:

   | Frame | Path | Limit 8 | 16 | 32 | 64 |
   |-|-|-|-|-|-|
   | 256 bytes | -5.5 dB | 23 | 91 | 92 | 92 |
   | 256 bytes | -4.7 dB | 8 | 93 | 100 | 100 |
   | 2,000 bytes | -5.5 dB | 9 | 90 | 91 | 91 |
   | 2,000 bytes | -4.7 dB | 0 | **53** | 98 | 100 |
   | 8,188 bytes | -5.5 dB | 1 | 94 | 94 | 94 |
   | 8,188 bytes | -4.7 dB | 0 | **27** | 92 | 100 |

2. **May a report have the frame of an earlier, different packet?** Send "CQ de N0CALL #1" and then
   "CQ de N0CALL #2", back to back and both at -5.5 dB, with noise from `random.new(254)`. It reports
   lost at 0, and **#1** at 728, where #2 was sent. Nothing shows that #2 was lost. With the option
   off, both are lost. That happened for 51 of 20,000 noise seeds, so the later packet needn't be
   fainter. It follows the ticket's rule, and the frame is one that was really sent.

3. **Should a cut copy still help when something other than silence follows it?** Give the lead-in
   and the first 1,900 body bits of F, then G's whole packet, then F's back. G comes back, but F was
   lost 1,500 times of 1,500, though the receiver has recovered the packet that spoils it. With
   noise in place of G, up to F's announced end, F came back 200 times of 200 at a standard
   deviation of 16, and never at 23 or 32. So a modem without a squelch may gain nothing from a
   badly cut copy.

4. **Should a frame that spells out a lead-in be able to combine?** Take
   `frame_that_sends(packet("A")[..256], 700, 256)` from tests/forging.tests, and give its front and
   then its back. It reports lost at 0, 700 and 6,512, since the lookalike takes the kept packet's
   place. Sent twice at -5.5 dB, it came back 0 times of 50. If it spells out all of the packet for
   "A", its back and then its front give the frame, and also an "A" that nobody sent. Such frames
   have to be made on purpose.

### What's called proved

In a scratch copy, all 177 claims were still proved with these three slips together:

- the receiver forgets the kept packet at every bit;
- with combining on, every lost packet is reported as an empty frame that took 999 rounds;
- each body is taken from one bit too early in the stream.

So the rules for combining, with those on its checksum and round limit, are proved of the step that
handles one packet, and not of what `listen` returns. README.md is corrected to say so.

## 2027-01-08, a second review, at be13d11

**No bug was found.** Three more gaps can hurt a user, and are below.

### What was tried

- The packets of every length, against a separate program written from README.md's format. The
  lead-in, the checksum and the body's order all matched. A JavaScript build gave the same bytes and
  reports as a native one, at 42 lengths.
- A 30% fade and a 2% crash in the body, at 0 dB: at every length, and from every fourth bit of a
  256-byte body. The worst was 16 lost of 400, for a crash on 4-byte frames.
- 400 seeds, on the tickets' targets for 16 bytes at -3 dB, 256 at -4 dB, a crash, and repeats at
  -5.5 dB. Every seed met all four. The worst brought back 171 of 200 repeated frames.
- 30,000 streams of whole, cut and overlong packets, with many cuts inside a lead-in. All 102,497
  whole packets that fitted came back in order, and no report was at a wrong position. Four reports
  had the kept packet's frame, as in gap 2 of the last review.
- 100,000 tones, every pattern that repeats within 18 bits, and overlong packets of one repeated
  byte, up to 600 bytes. None gave a false lead-in.
- 40,000 bare frames with one whole parity at ±1 and the rest at full strength with regular gaps, or
  with the strengths swapped. All came back within 16 rounds. slow/every_length.stet passes.
- 3,000 noisy packets with combining off, against 6ddc7ec, from before the option. The reports were
  the same, and the times were within 6% either way, in pieces of 1 bit and of 4,096.
- Memory over 30,000 lead-ins of random sizes. It rose by 1.0 MB, or by 1.3 MB with each sent twice
  and combined, which is within README.md's figures.

### For the owner to decide, worst first

The seed is 73, the round limit is 16, and noise is from demo/channel.stet.

1. **Should a kept copy be dropped once its own frame has come back?** It isn't, so an old frame can
   be delivered again, after a newer one. With combining on, send these back to back, with the noise
   for the first and then the last from one `random.new(509)`:

   | Sent | Report |
   |-|-|
   | "RELAY 1" at -5 dB | lost at 0 |
   | "RELAY 1", noiseless | "RELAY 1" at 536 |
   | "RELAY 0", noiseless | "RELAY 0" at 1,072 |
   | "RELAY 0" at -5 dB | **"RELAY 1"** at 1,608 |

   The listener ends with the old command, and nothing warns it. With the option off, the last is
   lost. That happened for 52 of 20,000 noise seeds, and ten million bits of silence before the last
   packet made no difference to this one. It follows the ticket's rule that a packet recovered by
   itself leaves the kept one as it is, but it does more harm than gap 2 of the last review shows.

2. **Should a receiver's work for each bit have a tighter bound?** README.md gives 40,000 bits a
   second under jamming, and says only that overlapping lead-ins slow it further. Repeat these 44
   bits at ±32, to a receiver that accepts 8,188 bytes:

       01001100111100001000110001010110001100001011

   Each repeat passes for a lead-in of about 8,000 bytes. After the first 200,000 bits, a server
   core handled **7,700 bits a second, or 3,600 with combining**, so it can't keep up with a
   9,600-baud modem. One call of `end_stream` then took 31 s, or 61 s, and gave 4,440 reports.

3. **Should a partly damaged lead-in lose a packet whose body is fine?**
   - Give a new or just-ended receiver the noiseless packet for "CQ de N0CALL", without its first
     bit. There's no report. With one soft bit of 0 before it, the frame comes back in 0 rounds. So
     a station that ends the stream when its squelch closes loses every packet for which the squelch
     opens a bit late. Such a packet has no position, but README.md doesn't warn of this.
   - The crash of 126 random ±127 bits that a 256-byte body survives at 0 dB lost 1,358 of 2,000
     packets when it fell inside the lead-in.
   - README.md says that a clean lead-in survives having half of its bits unheard. That held for
     every unbroken run, at every length. But with its even bits unheard, the packet above is
     missed, and with its odd bits unheard, it's reported lost with length 0.
