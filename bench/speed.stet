// Times each part of the codec, for short, usual and the longest frames.

import random
import extra/timing

import turbo
import ../demo/channel

fn main() {
  for size in [16, 256, turbo.max_frame_size] {
    var decoder = turbo.Decoder(size, 1), rng = random.new(1)
    encoder = turbo.Encoder(size, 1)
    frames = List.filled_by(16, _ => rng.bytes(size))
    coded = frames.map(frame => encoder.encode(frame))
    clean = coded.map(bytes => turbo.soft_bits(bytes))
    weak = coded.map(bytes => channel.transmit(bytes, -3.0, edit rng))

    report = timing.run((edit bench) => {
      bench.time(
        "make a decoder",
        timing.inputs([u32(1), 2, 3]),
        seed => turbo.Decoder(size, seed).frame_size,
      )
      bench.time("encode", timing.inputs(frames), frame => encoder.encode(frame))
      bench.time(
        "decode, clean",
        timing.inputs(clean),
        soft => count_rounds(edit decoder, soft, 16),
      )
      bench.time(
        "decode, one round",
        timing.inputs(weak),
        soft => count_rounds(edit decoder, soft, 1),
      )
      bench.time(
        "decode at -3 dB",
        timing.inputs(weak),
        soft => count_rounds(edit decoder, soft, 16),
      )
    })

    Console.print("{size} bytes\n{report.text()}")
  }
}

fn count_rounds(edit decoder: turbo.Decoder, soft: [turbo.SoftBit], limit: Size) -> Size {
  (decoder.decode(soft, limit).rounds) catch turbo.Lost(lost) { lost.rounds }
}
