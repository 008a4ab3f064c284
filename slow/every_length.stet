// Tries every supported frame length. Unless it's built with optimization, this takes minutes.

import parallel
import turbo

import ./lengths { try_length, try_lone_parities }

fn main() {
  sizes = List.filled_by(turbo.max_frame_size + 1, size => size)
  results = parallel.map(sizes, size => {
    try_length(size)
    try_lone_parities(size)
  })

  Console.print("{results.size} lengths passed")
}
