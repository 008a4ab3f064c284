# Measurements

These are the figures behind the [limits in README.md](README.md#limits). Each section names the
program that measures them, which you can build with `stet build FILE -o PROGRAM`.

Soft bits come from BPSK in simulated white noise, and ratios are Es/N0 for each bit that's sent.
Times are for one x86-64 server core with AVX2.

## Bare frames that are lost

These come from bench/losses.stet. The seed is 1, and the counts vary a little with other seeds.

| Frame | -4.5 dB (20% of bits wrong) | -4 dB (19%) | -3 dB (16%) | -2 dB (13%) |
|-|-|-|-|-|
| 16 bytes | 44% | 16% | 0.3% | 1 of 100,000 |
| 256 bytes | 28% | 3 of 20,000 | 0 | 0 |
| 8,188 bytes | 2 of 500 | 0 | 0 | 0 |

- **The scale of soft bits** matters. On a path where bits given as ±32 lose 3% of frames, the same
  bits as ±1 lose 59%.
- **The stall rule** saves time on every hopeless frame. But of the 16-byte frames that stall at
  -3 dB, about a third would have passed within 16 rounds.
- **The windows** save keeping eight scores for every bit, but what a tail says moves back only 32
  bits a round. So they lose some frames that a decoder without windows would mend at once.

## Packets that are missed or lost

Each path had 10,000 packets in one stream, with noise between them and half of them inverted
(tests/optimized/packet_losses.stet). There were no other reports.

| Frame | Path | Missed | Lost |
|-|-|-|-|
| 256 bytes | -4 dB | 8 | 2 |
| 16 bytes | -3 dB | 0 | 21 |
| 256 bytes | -2 dB, hard bits only | 0 | 0 |
| 256 bytes | 0 dB, and a run of 30% of the body unheard | 0 | 0 |
| 256 bytes | 0 dB, and a run of 2% of the body replaced by random ±127 | 0 | 0 |

## Lead-ins

These come from bench/lead_ins.stet.

- In white noise, the share that are missed or misread is 0.04% at -4 dB, 0.24% at -4.5 dB, 1.1% at
  -5 dB and 10% at -6 dB.
- At 0 dB, a static crash of 126 bits inside the lead-in loses about two packets in three (1,358 of
  2,000).
- Noise passed for a lead-in 16 times in ten billion bits.

## Repeats that come back

Of 2,000 frames of 256 bytes that are each sent twice running, these come back
(tests/optimized/repeats.stet). At -5.5 dB, combining takes that from none to 93%. There and below,
most of the losses are from a lead-in that wasn't read.

| Path | Without combining | With it, and a round limit of 16 | With it, and the default of 32 |
|-|-|-|-|
| -4.5 dB | 1,834 | 1,947 | 2,000 |
| -5 dB | 49 | 1,853 | 1,962 |
| -5.5 dB | 0 | 1,836 | 1,863 |
| -6 dB | 0 | 1,605 | 1,643 |

A round limit below the default costs long frames most. Of 100 frames of 8,188 bytes sent twice at
-4.7 dB, 27 come back with a limit of 16, and 92 with 32. With 8, most second tries have too few
rounds, and with 4 they have none.

## Wrong frames from combining

This is how often the later packet's report has the earlier frame, without and with the rule that it
has to bear the frame out. Each row is of 200,000 draws of noise on two packets
(tests/optimized/wrong_frames.stet, with more draws).

| Earlier frame | Later frame | Path | Without the rule | With it |
|-|-|-|-|-|
| "RELAY 1" | "RELAY 0" | -5 dB | 440 | 27 |
| "RELAY 1", which then comes back by itself | "RELAY 0" | -5 dB | 440 | 0 |
| "CQ de N0CALL #1" | "CQ de N0CALL #2" | -5.5 dB | 817 | 0 |
| 54 bytes | The same but for the last byte | -5 dB | 2,045 | 0 |

The rule also costs some true repeats. Of 10,000 frames that are each sent twice, these come back
without it and with it:

| Path | 0 bytes | 16 bytes | 256 bytes |
|-|-|-|-|
| -5.5 dB | 9,565 and 9,541 | 9,347 for both | 9,272 for both |
| -3 dB, and a run of 30% of each body faded into noise | 8,779 and 8,651 | 8,180 for both | 9,185 for both |

With a tenth of the repeat's body heard at -5 dB, the rule refuses 15% of the frames that combining
gives at 4 bytes, 3% at 16, and none at 256.

## Time and memory

These are for bare frames (bench/speed.stet).

| Frame | Make a decoder | Encode | One round | Decode at -3 dB | A decoder's memory |
|-|-|-|-|-|-|
| 16 bytes | 4.7 µs | 0.16 µs | 2.1 µs | 3.9 µs | 12 KB |
| 256 bytes | 76 µs | 2.2 µs | 9.1 µs | 24 µs | 22 KB |
| 8,188 bytes | 3.6 ms | 68 µs | 380 µs | 1.2 ms | 333 KB |

These are for packets, and a receiver whose largest frame is that size (bench/receiver_speed.stet).
Listening to noise takes 34 ns a bit. The peak memory is added up from the buffers' sizes, and was
measured at 8,188 bytes.

| Frame | Encode a packet | Receive at -3 dB | A false lead-in | Memory at rest | While decoding |
|-|-|-|-|-|-|
| 16 bytes | 1.4 µs | 51 µs | 57 µs | 1.5 KB | 16 KB |
| 256 bytes | 15 µs | 350 µs | 160 µs | 13 KB | 51 KB |
| 8,188 bytes | 660 µs | 13 ms | 6.3 ms | 394 KB | 1.2 MB |

The body that combining keeps takes 6.3 KB at 256 bytes, and 197 KB at 8,188, where the peak was
measured to rise by about 0.2 MB. Checking that a packet bears a frame out takes the time of
encoding the frame once more, and of one pass over the body.

## Jamming

Lead-ins that are sent back to back slow the largest receiver to about 40,000 bits a second, and
combining can halve that. Overlapping ones are worse. These figures are for a repeating pattern that
announces nearly the largest frame every 43 to 53 bits (bench/jamming.stet). They vary by about a
third from run to run, and another pattern could be worse.

| Largest frame | Bits a second | With combining | Ending the stream | With combining |
|-|-|-|-|-|
| 8,188 bytes | 6,200 | 3,000 | 33 s | 70 s |
| 4,096 bytes | 13,000 | 7,000 | 7 s | 15 s |
| 2,048 bytes | 38,000 | 18,000 | 1.3 s | 2.8 s |
| 1,024 bytes | 60,000 | 30,000 | 0.4 s | 0.7 s |
| 256 bytes | 200,000 | 130,000 | 0.02 s | 0.04 s |
