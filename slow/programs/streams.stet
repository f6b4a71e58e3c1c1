// Packs and unpacks the sample a piece at a time.

import photons { Click, Unpacker }
import ./sample

fn main() {
  var unpacker = Unpacker.new(), sizes = List<Int>(), clicks = List<Click>()
  for piece in sample.packed().chunks(500) {
    unpacker.push(piece)
    while unpacker.next() is some(block) {
      sizes.push(block.clicks.size)
      clicks.extend(block.clicks)
    }
  }

  unpacker.finish()
  Console.print("{sizes}")
  Console.print("exact: {clicks == sample.clicks()}")
}
