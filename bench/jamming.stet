// Times a receiver under overlapping false lead-ins. It takes a few minutes.

import turbo { FrameSize, Receiver }

// Sent over and over, each pattern passes for a lead-in at every repeat, of nearly the largest
// frame beside it.
const patterns: List<(FrameSize, Text)> = [
  (8188, "01001100111100001000110001010110001100001011"),
  (4096, "11001001000010000111011111001111001110000001111"),
  (2048, "0110011111111101110011011100000101100111100011100100"),
  (1024, "11011011110111101100111011000010001001011111010010000"),
  (256, "1100010011010100010010101101000101100101001"),
]

fn main() {
  Console.print("largest frame | combining | bits a second | ending the stream | its reports")
  for (largest_frame, pattern) in patterns {
    soft = pattern.bytes.map(digit => i8(if digit == '1' { 32 } else { -32 }))
    for combine_repeats in [false, true] {
      var receiver = Receiver(73, largest_frame, combine_repeats: combine_repeats)

      // Nothing is decoded until the first announced length has run out.
      for _ in 0..8 * turbo.packet_size(largest_frame) by soft.size { _ = receiver.listen(soft) }

      started = Clock.monotonic()
      for _ in 0..2000 { _ = receiver.listen(soft) }
      listened = Clock.monotonic()
      reports = receiver.end_stream()
      ending = Clock.monotonic() - listened

      rate = F64(2000 * soft.size) / (listened - started).float_seconds()
      Console.print(
        "{largest_frame} | {combine_repeats} | {rate.round()} | {ending} | {reports.size}"
      )
    }
  }
}
