# turbo

This Stet package carries packet radio messages over paths that are too weak for a plain checksum.
It sends about three bits for each bit of a message, or *frame*. It recovers the frame from a path
that gets one bit in six wrong, or one in eight if the modem can't say how sure it is of each bit.

It's a turbo code. A frame and its checksum are encoded twice, once in order and once through a
shuffle that's generated from the frame's length and a seed. Two decoders then take turns refining
each other's beliefs, and a *round* is one turn for each. They stop when the checksum passes,
progress stalls or the round limit is reached. They use 16-bit integers, and no floating point.

Start with [sending and receiving a packet](#sending-and-receiving-a-packet), and read the
[limits](#limits) before you go on the air. After those come
[what's proved](#whats-proved-and-whats-only-tested) and [the format](#whats-sent).

## Sending and receiving a packet

Add the package to your program with `stet add PATH_TO_THIS_FOLDER radio/turbo`.

```stet
import radio/turbo

fn main() {
  frame = "CQ de N0CALL"
  seed: u32 = 73  // Both ends have to agree on this. It isn't sent.
  packet = turbo.Encoder(frame.size, seed).encode_packet(frame)

  // A demodulator would supply these. Here there's some silence, and then a packet with a fade.
  var heard = List.filled(5, i8(0)) + turbo.soft_bits(packet)
  heard[400..500].fill(0)

  var receiver = turbo.Receiver(seed, largest_frame: 256)
  for piece in heard.chunks(64) {
    for report in receiver.listen(piece) { show(report) }
  }

  for report in receiver.end_stream() { show(report) }
}

fn show(report: turbo.Report) {
  outcome = match report.outcome {
    :decoded(decoded) => "{decoded.frame.utf8_lossy()}, in round {decoded.rounds}"
    :lost(lost) => "{lost}"
    :too_long => "too long"
  }

  Console.print("{report.frame_size} bytes at bit {report.position}: {outcome}")
}
```

It prints:

```text
12 bytes at bit 5: CQ de N0CALL, in round 1
```

The sender gives the packet's bytes to its modem. The receiver takes a stream of *soft bits*, and
finds the packets in it, which may start at any bit or have every sign inverted. A soft bit is an
`i8` that's positive for a 1, negative for a 0, and further from zero the surer the demodulator is.
Scale a clean bit to about 32, and use 0 for one that wasn't heard.

| Call | What it does |
|-|-|
| `Encoder(size, seed)` | Prepares to send frames of one size. Keep it from frame to frame. |
| `encoder.encode_packet(frame)` | Returns `packet_size(size)` bytes, which is `3 * size + 46`. The first 32 (`lead_in_size`) are a *lead-in* that announces the size, and the rest are the *body*. |
| `soft_bits(bytes)` | Makes soft bits for a modem that only gives bytes. |
| `Receiver(seed, largest_frame, round_limit: none, combine_repeats: false)` | Makes a receiver for frames of up to `largest_frame` bytes. If you give no round limit, it's 16, or 32 with combining. |
| `receiver.listen(soft)` | Takes the next piece of the stream, of any size, and returns the `Report`s that are ready. |
| `receiver.end_stream()` | Reports all that's waiting, and leaves the receiver as new. An unfinished packet is tried with its missing bits unheard, but isn't reported if the stream ended inside its lead-in. |

A report has the `position` of the packet's first bit, from 0, its `frame_size` and its `outcome`. A
packet that began before the stream did is reported at 0. Reports come in the order that the packets
began, each no later than the piece with its last bit, unless it has to wait for an earlier packet's
announced length to run out. A packet that's lost, too long or cut short doesn't hide one that
begins inside it.

## Combining repeats

With `combine_repeats: true`, a repeat makes use of the copy that was lost. The sender does nothing
different.

```stet
import radio/turbo

fn main() {
  frame = "CQ de N0CALL"
  seed: u32 = 73
  packet = turbo.Encoder(frame.size, seed).encode_packet(frame)

  // The packet is sent twice, and each copy loses too much of its body to a fade.
  var first = turbo.soft_bits(packet), second = turbo.soft_bits(packet)
  first[376..].fill(0)
  second[256..536].fill(0)

  var receiver = turbo.Receiver(seed, largest_frame: 256, combine_repeats: true)
  for report in receiver.listen(first + second) {
    if report.outcome is :decoded(decoded) {
      Console.print("{decoded.frame.utf8_lossy()}, at bit {report.position}")
    }
  }
}
```

It prints:

```text
CQ de N0CALL, at bit 656
```

- A lost packet is reported without waiting for a repeat. The receiver keeps what it heard of that
  one, in place of any that it kept before, whatever their lengths.
- If a later packet of the same length can't be recovered by itself, the two are tried together.
  Either may be inverted or cut short. If that gives a frame that the later packet bears out, the
  later report has it, and nothing is kept. Otherwise the later packet is lost.
- A packet's two tries share the round limit, and its report counts the rounds of both.
- A packet that's recovered by itself drops the kept one if that has its length and bears its frame
  out. Otherwise it leaves it alone, as one that's too long does. Ending the stream drops the kept
  one, after the waiting packets have been tried.

A packet *bears a frame out* if some of its body was heard and, in each of the
[three parts](#whats-sent) that the frame would send, the soft bits that agree add up to at least
twice the strength of those that disagree. The parts are the block and each parity with its tail.

## Bare frames

If the other end already knows a frame's length and where it starts, you can send the frame bare.
Spreading out long fades is then the modem's job.

```stet
import radio/turbo

fn main() {
  frame = "CQ de N0CALL"
  seed: u32 = 73  // Both ends have to agree on this, and on the frame's size.
  coded = turbo.Encoder(frame.size, seed).encode(frame)

  // A demodulator would supply these. Here every twelfth bit arrives wrong.
  var heard = turbo.soft_bits(coded)
  for at in 0..heard.size by 12 { heard[at] = -heard[at] }

  var decoder = turbo.Decoder(frame.size, seed)
  decoded = decoder.decode(heard) catch turbo.Lost(lost) {
    Console.print("Ask for it again: {lost}")
    return
  }

  Console.print("{decoded.frame.utf8_lossy()}, in round {decoded.rounds}")
}
```

It prints:

```text
CQ de N0CALL, in round 1
```

| Call | What it does |
|-|-|
| `encoder.encode(frame)` | Returns `coded_size(size)` bytes, which is `3 * size + 14`. |
| `Decoder(size, seed)` | Prepares to decode frames of one size. Keep it from frame to frame. |
| `decoder.decode(soft, round_limit: 16)` | Takes a soft bit for each bit that was sent, and returns the `frame` and the `rounds` it took. If no round passes, it fails with `Lost`, whose `reason` is `:stalled` or `:out_of_rounds`. |

In this folder, `stet run demo/main.stet` sends a bare frame over weaker and weaker paths.

## Limits

[MEASUREMENTS.md](MEASUREMENTS.md) has the figures behind these. They come from simulated paths,
whose strength is given as Es/N0 for each bit that's sent.

### Frames and signals

- **A frame has 0 to 8,188 bytes.** Passing any other size panics, so check a size that came over
  the air with `FrameSize.of(n)`, which is none outside that range. An encoder or a decoder fails
  with `WrongSize` if its input isn't of the size that it was made for.
- **The weakest useful path is about -4 dB** for frames of 256 bytes or more, and -3 dB for 16
  bytes. With two copies combined, most frames of 256 bytes cross a path of -5.5 dB.
- **Soft bits matter.** A modem that only gives bytes needs about 2 dB more. The noise level needn't
  be known, but bits that are scaled far below 32 lose many more frames.
- **With combining, a round limit below 32 loses repeats,** and those of long frames most.
- **Some frames that could be mended are lost.** Decoding stalls after four rounds without a gain,
  whatever the round limit. It also works in windows of 32 bits, so if one whole parity and the end
  of the block are missing, a single faint wrong bit in the other parity can lose the frame.

### Finding packets

- **A packet whose lead-in is wiped out gets no report.** A lead-in is read by its signs alone, and
  needs 116 more right than wrong, and 44 more among its even bits. A clean one survives having half
  of its bits unheard in one unbroken run, but not every second bit, and a noisy one survives less.
- **A stream may begin up to 140 bits into a clean lead-in,** since earlier bits count as unheard.
- **A misread lead-in gives a report with the wrong size,** as lost or too long.
- **Noise passes for a lead-in about once in 600 million bits,** and is reported as lost or too
  long. Unless it's too long, later reports wait for it, so a smaller `largest_frame` makes that
  wait rarer and shorter.
- **A frame can be chosen so that its body spells out a lead-in.** The receiver ignores that
  lookalike if it recovers the frame without combining, and otherwise reports it too.
- **Combining needs each copy's lead-in to be read by itself.** All that's heard in a copy's
  announced length counts as its body, so a cut copy is less useful if noise or another packet
  follows it than if silence does.

### Wrong frames

- **A wrong frame passes the checksum by chance** about once in four billion rounds on noise. The
  checksum is no defense against a forged frame.
- **Combining can report an earlier frame in a later packet's place.** If the kept packet was nearly
  good enough, one with a similar frame can tip it over, and noise can make that one seem to bear
  the earlier frame out. That's likelier if very little of the later packet was heard, or if the
  shuffle happens to leave the two frames' second parities alike.
- **Some true repeats fail to bear their frame out,** and are lost. That mostly happens to very
  short frames, especially if the repeat is noisy and little of it was heard.

### Time and memory

- **A receiver's memory peaks at about 145 bytes for each byte of `largest_frame`, plus 14 KB,**
  apart from the reports that a call returns. Combining adds 24 bytes for each byte of the kept
  packet's frame, plus 112.
- **A jammer can slow the largest receiver to below 9,600 bits a second,** and ending the stream can
  then take a minute. Each lead-in that's accepted costs a decoding, or up to two with combining.
  Halving `largest_frame` about doubles that speed, and ends the stream in a quarter of the time.
- **The package has only been timed on a server core,** and not on a small board.

## What's proved, and what's only tested

`stet prove --thorough` checks the proofs, and `stet test --thorough --scripts` runs the tests. Run
slow/every_length.stet by hand.

### Sending

These are proved:

- Both ends derive the same shuffle from the length and the seed. It has every bit exactly once,
  and never leaves two neighboring bits side by side.
- The encoder sends the block, both parities and both tails, each in its place and as the code's
  polynomials give them.
- A packet's body has each of those bits exactly once. Putting a noiseless body back in order gives
  a noiseless bare frame, whether or not it's inverted.

These are only tested:

- Bare frames and packets, and so the choice of shuffle, match samples from a separate encoder.
- The shuffle of n bits keeps bits within √(n/8) of each other further apart than that. It usually
  reaches √(n/3).

### Decoding

These are proved:

- A frame is returned only if it passed the checksum.
- A noiseless frame of every supported length returns exactly. It takes 0 rounds, since the checksum
  is tried first, so this proof says nothing about correcting errors.
- Decoding stops at the first round that passes, never runs past the round limit, and reports the
  rounds that it ran. In a round, each decoder works on the block and its own parity and tail, and
  the second one's decisions are checked.
- A frame that hasn't passed is given up as stalled exactly when the rule in [NOTES.md](NOTES.md)
  says so, which is never before four rounds.
- Decoders of the same size and seed give the same answer, whatever each has decoded before.
- The 16-bit scores never saturate on the best path. From what it's given, each window works out the
  same answers as it would in unlimited integers, with the same cap on its advice.
- A window decides just the bits that were encoded, if its evidence is noiseless and neither of its
  edges prefers a wrong state.
- Encoding and decoding never panic or hang, whatever is received, and a round allocates no memory.

These are only tested:

- Decoding corrects errors, and loses no more bare frames than MEASUREMENTS.md says, on the same
  noise. A hopeless frame stalls early.
- At every length, one wrong bit is mended, and a frame with no wrong bits returns within 16 rounds
  if either parity was heard in full, at any strength.
- Each window gets the right part of the frame and its neighbors' scores, and its answers go to the
  right bits. Each decoder gets the other's advice, which only the loss rates show.

### Receiving packets

These are proved:

- Every report is within the round limit, which is the one that you gave or else the default. Any
  frame in it passed the checksum, and the body that was taken for that report either gives that
  frame by itself or bears it out.
- A packet is reported as too long exactly when its frame is longer than the receiver accepts, and
  no decoder is made for it. Without combining, every other packet gets the answer of a new decoder
  with the receiver's seed and round limit, so the rules of decoding hold for it.
- How the stream is cut into pieces never changes the reports.
- A receiver never panics or hangs, whatever it hears, and its buffer never grows. After each piece,
  it holds back less than a lead-in, or less than the announced length of a packet that it accepts.
- Bits that agree with those recorded for a recovered packet give no lead-in that silence wouldn't.
- Ending the stream leaves the receiver as new.

These are only tested:

- The receiver finds the right packets, and takes the right bits for each body. Its reports have the
  right positions and come in order and on time, and no packet hides another.
- Noiseless packets each come back once, with no other report, even if they spell out lead-ins.
- Silence at the start of a stream changes only the positions.
- At most 1% of packets are missed or lost on each of the five paths in MEASUREMENTS.md. Noise,
  silence and a stuck carrier give no frames.
- Listening keeps to a budget of instructions on eight loads, from noise to a flood of lead-ins.
  That test is skipped without valgrind and an x86-64 processor with AVX2.

### Combining

These are proved:

- At the same round limit, combining changes only what becomes of lost packets. The same packets are
  reported by the same calls, and one that comes back without it has the same report with it.
- What's kept is never larger than the body of the largest frame.
- A body that wasn't heard bears no frame out. Any other that has no wrong bits bears out its own.
- The step that handles one accepted packet follows [the rules above](#combining-repeats) on when
  there's a second try, whether its frame is reported, how the rounds are shared and counted, and
  what's then kept. That try gives a new decoder the sum of the two bodies, each the right way up.

These are only tested:

- The receiver gives each step the packet that the last one kept, even after one that's too long.
- Two copies bring back at least four in five frames of 256 bytes at -5.5 dB, and 85 of 100 frames
  of 2,000 bytes at -4.7 dB.
- Bearing a frame out takes two to one in each part. On the paths in MEASUREMENTS.md's tables, that
  makes wrong frames at least five times rarer, and costs at most 2% of true repeats.

## What's sent

A bare frame is sent as:

    parity of the block | its tail | block | parity of the shuffled block | its tail

- Each byte goes from its highest bit down.
- The block is the frame and then a CRC-32C, low byte first. The CRC covers the frame's size, as two
  bytes with the high one first, and then the frame.
- Each parity is as long as the block, and comes from LTE's 8-state recursive code. A tail is one
  byte: three pairs of an input and a parity bit, and two zeros.
- The shuffle is an S-random interleaver, which codec/interleaver.stet defines. It isn't LTE's.

A packet is a lead-in of 256 bits, and then a body. Bits are numbered from 0, in the order sent.

**The lead-in** starts from these 32 bytes:

    bf cc 4a 96 67 ef c6 49 9a 9c 4d 0f e0 76 e6 ac
    a0 6e 4d 15 77 59 0d a1 cd 02 40 f9 8d 89 f3 0a

1. Write the frame's size in bytes as 14 bits, highest first. The first seven are `a[0]` to `a[6]`,
   and the rest are `b[0]` to `b[6]`.
2. For `i` from 7 to 127, `a[i] = a[i-4] ^ a[i-7]` and `b[i] = b[i-4] ^ b[i-5] ^ b[i-6] ^ b[i-7]`,
   where `^` is XOR.
3. For `i` from 0 to 127, XOR `a[i] ^ b[i]` into bit `2 * i + 1` of those bytes.

**The body** is the `n = 24 * size + 112` bits of the bare frame, reordered. The stride is the first
whole number, from `floor(618 * n / 1000)` up, that has no factor in common with `n`. Bit `i` of the
bare frame is bit `(i * stride) mod n` of the body.

For example, "CQ CQ" with the seed 73 is:

    bare     7b3a4e27834642ecf8c043512043516264e48f226bf01dff4fb89934dc
    lead-in  bf881a8632eb874dcb8d4d1bf073a2f8b56f0810775d08f58c4644ac99dda65e
    body     2367cc6713039b05a46c62aef1a933c8f111636b21da8668971c1f591d
