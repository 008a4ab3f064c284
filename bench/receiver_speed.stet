// Times sending and receiving packets, listening to noise, and the costliest kind of junk.

import random
import extra/timing

import turbo
import ../demo/channel

fn main() {
  for size in [16, 256, turbo.max_frame_size] {
    var receiver = turbo.Receiver(1, size), rng = random.new(1)
    encoder = turbo.Encoder(size, 1)
    frames = List.filled_by(16, _ => rng.bytes(size))
    packets = frames.map(frame => encoder.encode_packet(frame))
    weak = packets.map(bytes => channel.transmit(bytes, -3.0, edit rng))
    noise = List.filled_by(1000, _ => channel.noise(1000, 32.0, edit rng))
    lead_ins = packets.map(bytes => turbo.soft_bits(bytes[..turbo.lead_in_size]))

    report = timing.run((edit bench) => {
      bench.time("encode a packet", timing.inputs(frames), frame => encoder.encode_packet(frame))
      bench.time("receive at -3 dB", timing.inputs(weak), soft => receiver.listen(soft).size)
      bench.time("1,000 bits of noise", timing.inputs(noise), soft => receiver.listen(soft).size)
    })

    // The first of these aren't decoded until their announced length has run out.
    for _ in 0..1000 { _ = receiver.listen(lead_ins[0]) }
    flood = timing.run((edit bench) => {
      bench.time(
        "a lead-in in a flood",
        timing.inputs(lead_ins),
        soft => receiver.listen(soft).size,
      )
    })

    Console.print("{size} bytes\n{report.text()}\n{flood.text()}")
  }
}
