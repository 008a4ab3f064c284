// Listens to the load that its argument names, as a station's own program would, so that
// test/listening_cost.sh can count its instructions.

import turbo { Receiver }

import ../trials/stretch

// Each load repeats a `gap` of noise and the first `sent` of a packet's 6,512 bits.
table Load   | gap: Size | sent: Size | times: Size | piece: Size | accepts: Size | combines: Bool {
  packets    | 5         | 6512       | 600         | 64          | 256           | false
  combining  | 5         | 6512       | 600         | 4096        | 256           | true
  noise      | 60_000    | 6512       | 80          | 64          | 256           | false
  bit_by_bit | 5         | 6512       | 100         | 1           | 256           | false
  too_long   | 5         | 6512       | 100         | 64          | 255           | false
  lost       | 6000      | 1000       | 100         | 64          | 256           | false
  retried    | 6000      | 1000       | 100         | 64          | 256           | true
  flood      | 0         | 256        | 200         | 64          | 256           | false
}

fn main() {
  [name] = Env.args() else panic("name one load")
  load = Load.from_name("{name}") else panic("there's no such load")
  soft = stretch.with_gap(load.gap)[..load.gap + load.sent]

  var receiver = Receiver(stretch.seed, load.accepts, combine_repeats: load.combines)
  var reports = 0
  for _ in 0..load.times {
    for piece in soft.chunks(load.piece) { reports += receiver.listen(piece).size }
  }

  // A program that never ends its stream can get different machine code for `listen`.
  reports += receiver.end_stream().size
  Console.print("{reports} reports")
}
