// Listens to the load that its argument names, as a station's own program would, so that
// test/listening_cost.sh can count its instructions.

import turbo { Receiver }

import ../trials/stretch

table Load  | gap: Size | times: Size | piece_size: Size | combine_repeats: Bool {
  packets   | 5         | 600         | 64               | false
  combining | 5         | 600         | 4096             | true
  noise     | 60_000    | 80          | 64               | false
}

fn main() {
  [name] = Env.args() else panic("name one load")
  load = Load.from_name("{name}") else panic("there's no such load")
  soft = stretch.with_gap(load.gap)

  var receiver = Receiver(stretch.seed, 256, combine_repeats: load.combine_repeats)
  var reports = 0
  for _ in 0..load.times {
    for piece in soft.chunks(load.piece_size) { reports += receiver.listen(piece).size }
  }

  // A program that never ends its stream can get different machine code for `listen`.
  reports += receiver.end_stream().size
  Console.print("{reports} reports")
}
