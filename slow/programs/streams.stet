// Packs and unpacks W a piece at a time.

import photons { Click, Unpacker }
import ./w

fn main() {
  var unpacker = Unpacker.new(), sizes = List<Int>(), clicks = List<Click>()
  for piece in w.packed().chunks(500) {
    unpacker.push(piece)
    while unpacker.next() is some(block) {
      sizes.push(block.clicks.size)
      clicks.extend(block.clicks)
    }
  }

  unpacker.finish()
  Console.print("{sizes}")
  Console.print("exact: {clicks == w.clicks()}")
}
