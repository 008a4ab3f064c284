# turbo

A turbo code for packet radio, as a Stet package. It sends about three bits for each bit of a
frame, and recovers the frame from a path that gets one bit in six wrong, or one in eight if the
modem can't say how sure it is of each bit.

A frame and its checksum are encoded twice, once in order and once through a shuffle that's
generated from the frame's length and a seed. Two decoders then take turns refining each other's
beliefs, until the checksum passes, progress stalls or the round limit is reached. They use
saturating 16-bit integers and sliding windows, and no floating point.

A frame can be sent as a packet, which a listening station finds by itself, or bare, if the other
end already knows its length and where it starts.

## Using it

Add the package with `stet add PATH_TO_THIS_FOLDER radio/turbo`.

### Packets

```stet
import radio/turbo

fn main() {
  frame = "CQ de N0CALL"
  seed: u32 = 73  // Both ends have to agree on this. It isn't sent.
  packet = turbo.Encoder(frame.size, seed).encode_packet(frame)

  // A demodulator would supply these. Here there's some silence, and then a packet with a fade.
  var heard = List.filled(5, i8(0)) + turbo.soft_bits(packet)
  heard[400..500].fill(0)

  var receiver = turbo.Receiver(seed, largest_frame: 256)
  for piece in heard.chunks(64) {
    for report in receiver.listen(piece) { show(report) }
  }

  for report in receiver.end_stream() { show(report) }
}

fn show(report: turbo.Report) {
  outcome = match report.outcome {
    :decoded(decoded) => "{decoded.frame.utf8_lossy()}, in round {decoded.rounds}"
    :lost(lost) => "{lost}"
    :too_long => "too long"
  }

  Console.print("{report.frame_size} bytes at bit {report.position}: {outcome}")
}
```

| Call | What it does |
|-|-|
| `encoder.encode_packet(frame)` | Returns `packet_size(size)` bytes to send, which is `3 * size + 46`. The first 32 (`lead_in_size`) are the lead-in. |
| `Receiver(seed, largest_frame, round_limit: none, combine_repeats: false)` | Makes a receiver for frames of 0 to `largest_frame` bytes, which is at most 8,188. If you give no round limit, it's 16, or 32 with combining. |
| `receiver.listen(soft)` | Takes the next piece of the stream, of any size, and returns the `Report`s that are ready. |
| `receiver.end_stream()` | Reports all that's waiting. An unfinished packet is tried with its missing bits unheard, if the stream reached the end of its lead-in. The receiver is then as new. |

A report has the `position` of the packet's first bit, from 0, its `frame_size` and its `outcome`.
Packets may start at any bit, and may arrive with every sign inverted. Reports come in the order
that the packets began, each no later than the piece with its last bit, unless it has to wait for an
earlier packet's announced length to run out. A packet that's lost, too long or cut short doesn't
hide one that begins inside it.

Bits from before a stream's start count as unheard, so a stream may begin up to 140 bits into a
clean lead-in. A packet that began before the start is reported at position 0.

### Combining repeats

With `combine_repeats: true`, a repeat makes use of the copy that was lost. The sender does nothing
different.

```stet
import radio/turbo

fn main() {
  frame = "CQ de N0CALL"
  seed: u32 = 73
  packet = turbo.Encoder(frame.size, seed).encode_packet(frame)

  // The packet is sent twice, and each copy loses too much of its body to a fade.
  var first = turbo.soft_bits(packet), second = turbo.soft_bits(packet)
  first[376..].fill(0)
  second[256..536].fill(0)

  var receiver = turbo.Receiver(seed, largest_frame: 256, combine_repeats: true)
  for report in receiver.listen(first + second) {
    if report.outcome is :decoded(decoded) {
      Console.print("{decoded.frame.utf8_lossy()}, at bit {report.position}")
    }
  }
}
```

- The receiver keeps what it heard of its latest lost packet, and of that one alone. That packet is
  reported as lost, and doesn't wait for a repeat.
- If a later one of the same length can't be recovered by itself, the two are tried together. Either
  may be inverted or cut short. If that gives a frame that the later packet bears out, the later
  report has it, and nothing is kept. If it doesn't bear the frame out, it's lost, with its first
  try's reason.
- A packet that stays lost takes the kept one's place, whatever its length.
- A packet that's recovered by itself drops the kept one if that has its length and bears its frame
  out. Otherwise it leaves it alone, as one that's too long does. Ending the stream drops the kept
  one, after the waiting packets have been tried.
- A packet's two tries share the round limit, and its report counts the rounds of both. So the
  default limit is 32. A lower one that you give is kept, but costs long frames most. Of 100 frames
  of 8,188 bytes sent twice at -4.7 dB, 27 come back with a limit of 16, and 92 with 32. With 8,
  most second tries have too few rounds, and with 4 they have none.

**A packet bears a frame out** if some of its body was heard and, in each of the three parts that
the frame would send, the soft bits that agree add up to at least twice the strength of those that
disagree. The parts are the block and each parity with its tail. Unheard bits count for neither
side. This makes wrong frames rarer, but doesn't rule them out: see [Repeats](#repeats).

### Bare frames

```stet
import radio/turbo

fn main() {
  frame = "CQ de N0CALL"
  seed: u32 = 73  // Both ends have to agree on this, and on the frame's size.
  coded = turbo.Encoder(frame.size, seed).encode(frame)

  // A demodulator would supply these. Here every twelfth bit arrives wrong.
  var heard = turbo.soft_bits(coded)
  for at in 0..heard.size by 12 { heard[at] = -heard[at] }

  var decoder = turbo.Decoder(frame.size, seed)
  decoded = decoder.decode(heard) catch turbo.Lost(lost) {
    Console.print("Ask for it again: {lost}")
    return
  }

  Console.print("{decoded.frame.utf8_lossy()}, in round {decoded.rounds}")
}
```

| Call | What it does |
|-|-|
| `Encoder(size, seed)`, `Decoder(size, seed)` | Prepare for frames of one size, from 0 to 8,188 bytes. Keep them from frame to frame. |
| `FrameSize.of(n)` | Is none if `n` is outside that range. Use it on a size that came over the air, since passing such a size panics. |
| `encoder.encode(frame)` | Returns `coded_size(size)` bytes to send, which is `3 * size + 14`. |
| `decoder.decode(soft, round_limit: 16)` | Takes a soft bit for each bit that was sent, and returns the `frame` and the `rounds` it took. If no round passes, it fails with `Lost`, whose `reason` is `:stalled` or `:out_of_rounds`. |
| `soft_bits(bytes)` | Makes soft bits for a modem that only gives bytes. That costs about 2 dB. |

`encode`, `encode_packet` and `decode` fail with `WrongSize` for an input of another size.

### Soft bits

A soft bit is an `i8`: positive for a 1, negative for a 0, and further from zero the surer the
demodulator is. Scale a clean bit to about 32, and use 0 for one that wasn't heard. The noise level
needn't be known, but the scale matters: on a path where bits given as ±32 lose 3% of frames, the
same bits as ±1 lose 59%. With bare frames, finding where one starts is the modem's job, and so is
spreading out long fades.

`stet run demo/main.stet` sends a message over weaker and weaker paths.

## What's sent

A bare frame is sent as:

    parity of the block | its tail | block | parity of the shuffled block | its tail

- Each byte goes from its highest bit down.
- The block is the frame and then a CRC-32C, low byte first. The CRC covers the frame's size, as two
  bytes with the high one first, and then the frame.
- Each parity is as long as the block, and comes from LTE's 8-state recursive code. A tail is one
  byte: three pairs of an input and a parity bit, and two zeros.
- The shuffle is an S-random interleaver, which codec/interleaver.stet defines. It isn't LTE's.

A packet is a lead-in of 256 bits, and then a body. Bits are numbered from 0, in the order sent.

**The lead-in** starts from these 32 bytes:

    bf cc 4a 96 67 ef c6 49 9a 9c 4d 0f e0 76 e6 ac
    a0 6e 4d 15 77 59 0d a1 cd 02 40 f9 8d 89 f3 0a

1. Write the frame's size in bytes as 14 bits, highest first. The first seven are `a[0]` to `a[6]`,
   and the rest are `b[0]` to `b[6]`.
2. For `i` from 7 to 127, `a[i] = a[i-4] ^ a[i-7]` and `b[i] = b[i-4] ^ b[i-5] ^ b[i-6] ^ b[i-7]`,
   where `^` is XOR.
3. For `i` from 0 to 127, XOR `a[i] ^ b[i]` into bit `2 * i + 1` of those bytes.

**The body** is the `n = 24 * size + 112` bits of the bare frame, reordered. The stride is the first
whole number, from `floor(618 * n / 1000)` up, that has no factor in common with `n`. Bit `i` of the
bare frame is bit `(i * stride) mod n` of the body.

For example, "CQ CQ" with the seed 73 is:

    bare     7b3a4e27834642ecf8c043512043516264e48f226bf01dff4fb89934dc
    lead-in  bf881a8632eb874dcb8d4d1bf073a2f8b56f0810775d08f58c4644ac99dda65e
    body     2367cc6713039b05a46c62aef1a933c8f111636b21da8668971c1f591d

## How well it does

### Bare frames

Frames lost, with soft bits from BPSK in simulated white noise (bench/losses.stet). The ratios are
Es/N0, for each bit that's sent. The seed is 1, and the counts vary a little with other seeds.

| Frame | -4.5 dB (20% of bits wrong) | -4 dB (19%) | -3 dB (16%) | -2 dB (13%) |
|-|-|-|-|-|
| 16 bytes | 44% | 16% | 0.3% | 1 of 100,000 |
| 256 bytes | 28% | 3 of 20,000 | 0 | 0 |
| 8,188 bytes | 2 of 500 | 0 | 0 | 0 |

Times on one x86-64 server core with AVX2 (bench/speed.stet). It hasn't been timed on a small board.

| Frame | Make a decoder | Encode | One round | Decode at -3 dB | A decoder's memory |
|-|-|-|-|-|-|
| 16 bytes | 4.7 µs | 0.16 µs | 2.1 µs | 3.9 µs | 12 KB |
| 256 bytes | 76 µs | 2.2 µs | 9.1 µs | 24 µs | 22 KB |
| 8,188 bytes | 3.6 ms | 68 µs | 380 µs | 1.2 ms | 333 KB |

Two choices cost some frames, bare or in packets:

- **The stall rule** gives up after four rounds without a gain, whatever the round limit, which
  saves time on every hopeless frame. Of the 16-byte frames that stall at -3 dB, about a third
  would have passed within 16 rounds.
- **The windows** save keeping eight scores for every bit, but what a tail says moves back only 32
  bits a round. So if a frame loses one whole parity and the end of its block, one faint wrong bit
  in the other parity can lose it, where a decoder without windows would mend it at once.

### Packets

Of 10,000 packets in one stream, with noise between them and half of them inverted
(tests/optimized/packet_losses.stet). There were no other reports.

| Frame | Path | Missed | Lost |
|-|-|-|-|
| 256 bytes | -4 dB | 8 | 2 |
| 16 bytes | -3 dB | 0 | 21 |
| 256 bytes | -2 dB, hard bits only | 0 | 0 |
| 256 bytes | 0 dB, and a run of 30% of the body unheard | 0 | 0 |
| 256 bytes | 0 dB, and a run of 2% of the body replaced by random ±127 | 0 | 0 |

A lead-in is read by its signs alone. It needs 116 more right than wrong, and 44 more among its even
bits. That sets these limits, which bench/lead_ins.stet measures:

- **A lead-in that's wiped out loses its packet,** with no report. A clean one survives having half
  of its bits unheard in one unbroken run, but not every second bit, and a noisy one survives less.
  At 0 dB, a static crash of 126 bits inside it loses about two packets in three (1,358 of 2,000).
- **In white noise,** the share that are missed or misread is 0.04% at -4 dB, 0.24% at -4.5 dB, 1.1%
  at -5 dB and 10% at -6 dB. A misread one is reported with the wrong size, as lost or too long.
- **Noise passes for a lead-in** about once in 600 million bits (16 in ten billion). It's reported
  as lost or too long. Unless it's too long, later reports wait for its announced length to run
  out, so a smaller `largest_frame` makes that wait rarer and shorter.

A frame can be chosen so that its body spells out a lead-in. If that frame is recovered by itself,
the receiver encodes it again, and ignores what its bits explain. If it's lost, too long or only
recovered by combining, the lookalike is reported too.

Times on the same core (bench/receiver_speed.stet). Listening to noise takes 34 ns a bit. Memory is
for a receiver whose largest frame is that size.

| Frame | Encode a packet | Receive at -3 dB | A false lead-in | Memory at rest | While decoding |
|-|-|-|-|-|-|
| 16 bytes | 1.4 µs | 51 µs | 57 µs | 1.5 KB | 16 KB |
| 256 bytes | 15 µs | 350 µs | 160 µs | 13 KB | 51 KB |
| 8,188 bytes | 660 µs | 13 ms | 6.3 ms | 394 KB | 1.2 MB |

The peak is about 145 bytes for each byte of the largest frame, plus 14 KB, apart from the reports
that a call returns. It's added up from the buffers' sizes, and was measured at 8,188 bytes.

Each lead-in that's accepted costs a decoding, so a jammer who sends them back to back slows the
largest receiver to about 40,000 bits a second. **Overlapping false lead-ins slow it to below 9,600,
and ending the stream can then take a minute.** These figures are for a repeating pattern that
announces nearly the largest frame every 43 to 53 bits (bench/jamming.stet). They vary by about a
third from run to run, and another pattern could be worse.

| Largest frame | Bits a second | With combining | Ending the stream | With combining |
|-|-|-|-|-|
| 8,188 bytes | 6,200 | 3,000 | 33 s | 70 s |
| 4,096 bytes | 13,000 | 7,000 | 7 s | 15 s |
| 2,048 bytes | 38,000 | 18,000 | 1.3 s | 2.8 s |
| 1,024 bytes | 60,000 | 30,000 | 0.4 s | 0.7 s |
| 256 bytes | 200,000 | 130,000 | 0.02 s | 0.04 s |

So halving `largest_frame` about doubles the speed, and ends the stream in a quarter of the time.

### Repeats

Frames that come back, of 2,000 that have 256 bytes and are each sent twice running, in white noise
(tests/optimized/repeats.stet). At -5.5 dB, combining takes that from none to 93%.

| Path | Without combining | With it, and a round limit of 16 | With it, and the default of 32 |
|-|-|-|-|
| -4.5 dB | 1,834 | 1,947 | 2,000 |
| -5 dB | 49 | 1,853 | 1,962 |
| -5.5 dB | 0 | 1,836 | 1,863 |
| -6 dB | 0 | 1,605 | 1,643 |

- **Each copy's lead-in has to be read by itself,** which accounts for most of the losses at -5.5 dB
  and below.
- **The extra memory** is one body: 24 bytes for each byte of the kept packet's frame, plus 112.
  That's 6.3 KB at 256 bytes, and 197 KB at 8,188, where the peak was measured to rise by about
  0.2 MB.
- **The extra time** is a second decoding for a lost packet of the kept one's length. That can halve
  the speed in a flood of lead-ins.
- **All that's heard in a packet's announced length counts as its body,** so noise or another packet
  that follows a cut copy makes it less useful than silence would.

**A wrong frame can still get through.** If the kept packet was nearly good enough, one with a
similar frame can tip it over, and noise can make that one seem to bear the earlier frame out. Its
report then has the earlier frame. Here's how often, in 200,000 draws of noise on two packets
(tests/optimized/wrong_frames.stet, with more draws):

| Earlier frame | Later frame | Path | Without the rule | With it |
|-|-|-|-|-|
| "RELAY 1" | "RELAY 0" | -5 dB | 440 | 27 |
| "RELAY 1", which then comes back by itself | "RELAY 0" | -5 dB | 440 | 0 |
| "CQ de N0CALL #1" | "CQ de N0CALL #2" | -5.5 dB | 817 | 0 |
| 54 bytes | The same but for the last byte | -5 dB | 2,045 | 0 |

The rule helps less if very little of the later packet was heard, or if the shuffle happens to leave
the two frames' second parities alike.

**The rule costs some true repeats of very short frames.** Of 10,000 frames that are each sent
twice, these come back without it and with it:

| Path | 0 bytes | 16 bytes | 256 bytes |
|-|-|-|-|
| -5.5 dB | 9,565 and 9,541 | 9,347 for both | 9,272 for both |
| -3 dB, and a run of 30% of each body faded into noise | 8,779 and 8,651 | 8,180 for both | 9,185 for both |

It costs more when a short, noisy repeat is also mostly unheard. With a tenth of its body heard at
-5 dB, the rule refuses 15% of the frames that combining gives at 4 bytes, 3% at 16, and none at
256. It takes the time of encoding the frame once more, and of one pass over the body.

## What's proved

- Both ends derive the same shuffle from the length and the seed. It has every bit exactly once,
  and never leaves two neighboring bits side by side.
- The encoder sends the block, both parities and both tails, each in its place. Every bit of a
  parity or a tail is the one that the code's polynomials give.
- A noiseless frame of every supported length returns exactly. It takes 0 rounds, since the checksum
  is tried first, so this proof says nothing about the two trellis decoders.
- A frame is returned only if it passed the checksum.
- Decoding stops at the first round that passes, never runs past the round limit, and reports the
  number of rounds that it ran. A round is one turn for each decoder, on the block and its own
  parity and tail, and what's checked is the second decoder's decisions.
- A frame that hasn't passed is given up as stalled exactly when NOTES.md's rule says so. That's
  never before four rounds, or while any of the last four is more than 1/64 above the best before
  them, in the strength or the reach of both decoders' advice.
- One frame never affects the next. Decoders of the same size and seed give the same answer,
  whatever each has decoded before.
- The 16-bit scores never saturate on the best path, whatever is received. From the evidence and
  the edge scores that it's given, each window works out the same decisions, advice and scores for
  its neighbors as it would in unlimited integers. Advice is capped on purpose, in both.
- A window decides just the bits that were encoded, if its evidence is noiseless and neither edge
  prefers a wrong state.
- Encoding and decoding never panic or hang, whatever is received, and a round allocates no memory.

A window is a stretch of up to 32 bits that's decoded at once. The two proofs about windows stop at
one window. What it's given is proved to be within bounds, but not to be the right part of the
frame.

Of packets:

- A body has each bit of the bare frame exactly once. Putting a noiseless one back in order gives
  a noiseless bare frame, whether or not it's inverted.
- How the stream is cut into pieces never changes the reports.
- Every report that `listen` or `end_stream` returns is within the round limit. Any frame in it
  passed the checksum, and the body that was taken for that report either gives that frame by itself
  or bears it out.
- A receiver never panics or hangs, whatever it hears, and its buffer never grows.
- A packet is reported as too long exactly when its frame is longer than the receiver accepts, and
  no decoder is made for it.
- Without combining, every other packet gets the answer of a new decoder, with the receiver's seed
  and round limit. So the rules above on the checksum, rounds and stalling hold for each packet.
- After each piece, all that a receiver holds back is less than a lead-in, or less than the
  announced length of one packet that it accepts.
- Ending the stream leaves the receiver as new.

Finding the right packets, and taking the right bits of the stream for each body, is only tested.

Of combining repeats:

- At the same round limit, it changes only what becomes of lost packets. With it or without, the
  same packets are reported, by the same calls, and one that comes back without it has the same
  report with it.
- A round limit that's given is kept exactly. Otherwise it's 32 with combining, and 16 without.
- What's kept is never larger than the body of the largest frame.
- A body that wasn't heard bears no frame out. Any other that has no wrong bits bears out its own.

These rules of combining are proved only for the step that handles one packet:

- A packet gets a second try exactly when it's lost by itself and the kept one has its length. For
  that try, a new decoder is given the sum of the two bodies, each the right way up.
- The second try's frame is reported exactly when the later packet bears it out, and then nothing is
  kept. A packet that stays lost takes the kept one's place. One that's recovered by itself drops
  the kept one exactly when that has its length and bears its frame out.
- A packet's two tries together never run past the round limit, and their rounds are counted truly.

It's only tested that a receiver gives each step the packet that the last one kept, and that two
copies are enough to give a frame.

## What's only tested

- That it corrects errors, over simulated noise and fades. slow/every_length.stet mends a wrong bit
  at every length, and test/lengths.stet at a sample of them.
- That a frame with no wrong bits returns within 16 rounds if either parity was heard in full, at
  any strength. slow/every_length.stet tries that at every length.
- That it loses no more frames than the table above says, on the same simulated noise
  (tests/optimized/frame_losses.stet).
- That each window gets the right evidence and its neighbors' scores, and that its answers go to
  the right bits. Whole turns are compared with a plain decoder, and whole rounds are run on
  noiseless frames.
- That each decoder gets the other's advice, which only the loss rates show.
- That what's sent, and so the choice of shuffle, matches samples from a separate encoder.
- That the shuffle of n bits keeps bits within √(n/8) of each other further apart than that. It
  usually reaches √(n/3).
- That a hopeless frame stalls early.
- That noiseless packets, back to back or with silence between, each come back once and in order,
  with no other report. The tests include frames whose bodies spell out lead-ins and whole packets,
  and tests/optimized/listening.stet reads the lead-in of every size, after every amount of silence. One step is
  proved: bits that agree with those recorded for a recovered packet give no lead-in that silence
  wouldn't.
- That reports have the right positions, come in order and on time, and that no packet hides
  another, on generated streams of whole, cut, weak and overlong packets.
- That silence at the start of a stream changes only the positions, on the same streams, begun at
  any bit.
- That at most 1% of packets are missed or lost on each path above (tests/optimized/packet_losses.stet), and that
  noise, silence and a stuck carrier give no frames.
- That combining brings back at least four in five frames at -5.5 dB, and 85 of 100 frames of 2,000
  bytes at -4.7 dB (tests/optimized/repeats.stet), and that a packet that's too long leaves the kept one alone.
  Whole streams of damaged copies are compared with a plain version of the rules.
- That bearing a frame out takes two to one in each part, makes the wrong frames above at least five
  times rarer, and costs at most 2% of the true repeats in the table (tests/optimized/wrong_frames.stet).
- That a packet matches samples from a separate program that follows the format above.
- That the package can be added to a new program, where the examples above run (test/add.sh).

A wrong frame can pass a 32-bit checksum by chance, about once in four billion rounds on noise. The
checksum is no defense against a forged frame.
