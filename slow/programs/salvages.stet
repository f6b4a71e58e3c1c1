// Opens what's left of the sample without its last byte, and takes a window a block at a time.

import photons { Recording }
import ./sample

fn main() {
  whole = sample.packed()
  bytes = whole[..whole.size - 1]
  (recording, fault) =
    Recording.salvage(bytes.size, (offset, count) => bytes.slice(offset, offset + count))
  if fault is some(error) { Console.print(error.problem.description) }

  var blocks = recording.blocks(sample.usual)
  while blocks.next((offset, count) => bytes.slice(offset, offset + count)) is some(block) {
    Console.print("{block.clicks.size} clicks")
  }
}
