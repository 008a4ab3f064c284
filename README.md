# turbo

A turbo code for packet radio, as a Stet package. It sends about three bits for each bit of a
frame, and recovers the frame from a path that gets one bit in six wrong, or one in eight if the
modem can't say how sure it is of each bit.

A frame and its checksum are encoded twice, once in order and once through a shuffle that's
generated from the frame's length and a seed. Two decoders then take turns refining each other's
beliefs, until the checksum passes, progress stalls or the round limit is reached. They use
saturating 16-bit integers and sliding windows, and no floating point.

## Using it

Add the package with `stet add PATH_TO_THIS_FOLDER radio/turbo`.

```stet
import radio/turbo

fn main() {
  frame = "CQ de N0CALL"
  seed: u32 = 73  // Both ends have to agree on this, and on the frame's size.
  coded = turbo.Encoder(frame.size, seed).encode(frame)

  // A demodulator would supply these. Here every twelfth bit arrives wrong.
  var heard = turbo.soft_bits(coded)
  for at in 0..heard.size by 12 { heard[at] = -heard[at] }

  var decoder = turbo.Decoder(frame.size, seed)
  decoded = decoder.decode(heard) catch turbo.Lost(lost) {
    Console.print("Ask for it again: {lost}")
    return
  }

  Console.print("{decoded.frame.utf8_lossy()}, in round {decoded.rounds}")
}
```

| Call | What it does |
|-|-|
| `Encoder(size, seed)`, `Decoder(size, seed)` | Prepare for frames of one size, from 0 to 8,188 bytes. Keep them from frame to frame. |
| `FrameSize.of(n)` | Is none if `n` is outside that range. Use it on a size that came over the air, since passing such a size panics. |
| `encoder.encode(frame)` | Returns `coded_size(size)` bytes to send, which is `3 * size + 14`. |
| `decoder.decode(soft, round_limit: 16)` | Takes a soft bit for each bit that was sent, and returns the `frame` and the `rounds` it took. If no round passes, it fails with `Lost`, whose `reason` is `:stalled` or `:out_of_rounds`. |
| `soft_bits(bytes)` | Makes soft bits for a modem that only gives bytes. That costs about 2 dB. |

`encode` and `decode` fail with `WrongSize` for an input of another size.

A soft bit is an `i8`: positive for a 1, negative for a 0, and further from zero the surer the
demodulator is. Scale a clean bit to about 32, and use 0 for one that wasn't heard. The noise level
needn't be known, but the scale matters: on a path where bits given as ±32 lose 3% of frames, the
same bits as ±1 lose 59%. Finding where a frame starts is the modem's job, and so is spreading out
long fades.

`stet run demo/main.stet` sends a message over weaker and weaker paths.

## What's sent

    parity of the block | its tail | block | parity of the shuffled block | its tail

- Each byte goes from its highest bit down.
- The block is the frame and then a CRC-32C, low byte first. The CRC covers the frame's size, as two
  bytes with the high one first, and then the frame.
- Each parity is as long as the block, and comes from LTE's 8-state recursive code. A tail is one
  byte: three pairs of an input and a parity bit, and two zeros.
- The shuffle is an S-random interleaver, which codec/interleaver.stet defines. It isn't LTE's.

## How well it does

Frames lost, with soft bits from BPSK in simulated white noise (bench/losses.stet). The ratios are
Es/N0, for each bit that's sent. The seed is 1, and the counts vary a little with other seeds.

| Frame | -4.5 dB (20% of bits wrong) | -4 dB (19%) | -3 dB (16%) | -2 dB (13%) |
|-|-|-|-|-|
| 16 bytes | 44% | 16% | 0.3% | 1 of 100,000 |
| 256 bytes | 28% | 3 of 20,000 | 0 | 0 |
| 8,188 bytes | 2 of 500 | 0 | 0 | 0 |

Times on one x86-64 server core with AVX2 (bench/speed.stet). It hasn't been timed on a small board.

| Frame | Make a decoder | Encode | One round | Decode at -3 dB | A decoder's memory |
|-|-|-|-|-|-|
| 16 bytes | 4.7 µs | 0.16 µs | 2.1 µs | 3.9 µs | 12 KB |
| 256 bytes | 76 µs | 2.2 µs | 9.1 µs | 24 µs | 22 KB |
| 8,188 bytes | 3.6 ms | 68 µs | 380 µs | 1.2 ms | 333 KB |

## What's proved

- Both ends derive the same shuffle from the length and the seed. It has every bit exactly once,
  and never leaves two neighboring bits side by side.
- The encoder sends the block, both parities and both tails, each in its place. Every bit of a
  parity or a tail is the one that the code's polynomials give.
- A noiseless frame of every supported length returns exactly. It takes 0 rounds, since the checksum
  is tried first, so this proof says nothing about the two trellis decoders.
- A frame is returned only if it passed the checksum.
- Decoding stops at the first round that passes, never runs past the round limit, and reports the
  number of rounds that it ran. A round is one turn for each decoder, on the block and its own
  parity and tail, and what's checked is the second decoder's decisions.
- A frame that hasn't passed is given up as stalled exactly when NOTES.md's rule says so. That's
  never before four rounds, or while any of the last four is more than 1/64 above the best before
  them, in the strength or the reach of both decoders' advice.
- One frame never affects the next. Decoders of the same size and seed give the same answer,
  whatever each has decoded before.
- The 16-bit scores never saturate on the best path, whatever is received. From the evidence and
  the edge scores that it's given, each window works out the same decisions, advice and scores for
  its neighbors as it would in unlimited integers. Advice is capped on purpose, in both.
- A window decides just the bits that were encoded, if its evidence is noiseless and neither edge
  prefers a wrong state.
- Encoding and decoding never panic or hang, whatever is received, and a round allocates no memory.

The two proofs about windows stop at one window. What it's given is proved to be within bounds, but
not to be the right part of the frame.

## What's only tested

- That it corrects errors, over simulated noise and fades. slow/every_length.stet mends a wrong bit
  at every length, and test/lengths.stet at a sample of them.
- That a frame with no wrong bits returns within 16 rounds if either parity was heard in full, at
  any strength. slow/every_length.stet tries that at every length.
- That it loses no more frames than the table above says, on the same simulated noise
  (test/losses.sh).
- That each window gets the right evidence and its neighbors' scores, and that its answers go to
  the right bits. Whole turns are compared with a plain decoder, and whole rounds are run on
  noiseless frames.
- That each decoder gets the other's advice, which only the loss rates show.
- That what's sent, and so the choice of shuffle, matches samples from a separate encoder.
- That the shuffle of n bits keeps bits within √(n/8) of each other further apart than that. It
  usually reaches √(n/3).
- That a hopeless frame stalls early.
- That the package can be added to a new program, where the example above runs (test/add.sh).

A wrong frame can pass a 32-bit checksum by chance, about once in four billion rounds on noise. The
checksum is no defense against a forged frame.
