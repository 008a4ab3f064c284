// Sends one message over weaker and weaker paths, and shows what the receiver makes of it.

import random
import turbo

import ./channel

const message = "CQ CQ de N0CALL, net at 1900Z on 145.010"
const seed = 73

fn main() {
  encoder = turbo.Encoder(message.size, seed)
  coded = encoder.encode(message)
  Console.print("Sending {message.size} bytes as {8 * coded.size} bits.")

  // The receiver needs only the frame's size and the seed.
  var decoder = turbo.Decoder(message.size, seed), rng = random.new(1)
  for snr_db in [10.0, 3.0, 0.0, -2.0, -3.0, -4.0, -6.0] {
    heard = channel.transmit(coded, snr_db, edit rng)
    wrong_bits = "{channel.count_wrong_bits(coded, heard)}"
    path = "{snr_db.to_fixed(0).pad_start(2)} dB, {wrong_bits.pad_start(3)} bits wrong"

    decoded = decoder.decode(heard) catch turbo.Lost(lost) {
      Console.print("{path}: {lost}")
      continue
    }

    Console.print(
      "{path}: {decoded.frame.utf8_lossy()} ({decoded.rounds.with_noun("round", "rounds")})"
    )
  }
}
