// Makes every call that reads with each kind of closure, since a release checks the package afresh
// for each.

import io
import photons { Click, Error, Recording }
import ./sample

data Unplugged {}

fn main() {
  bytes = sample.packed()
  Console.print("unpacked: {photons.unpack(bytes) == sample.clicks()}")
  report("memory", bytes.size, (offset, count) => bytes.slice(offset, offset + count))

  var offsets = List<Size>()
  report("edits", bytes.size, (offset, count) => {
    offsets.push(offset)
    bytes.slice(offset, offset + count)
  })

  report("own failure", bytes.size, (offset, count) => {
    if offset > bytes.size { fail Unplugged {} }
    bytes.slice(offset, offset + count)
  })

  report("panics", bytes.size, (offset, count) => {
    if offset > bytes.size { panic("a read is past the end") }
    bytes.slice(offset, offset + count)
  })

  io.save("run.pho", bytes)
  file = io.open("run.pho")
  report("file", bytes.size, (offset, count) => file.read_exact(offset, count))
}

// Prints whether each call gives the right answer, with this way of reading the sample.
fn report<E>(way: Str, size: Size, read_range: fn(Size, Size) -> List<u8>? fails E)
    fails Error | E {
  at_once = Recording.open(size, read_range).clicks(sample.usual, read_range)

  (salvaged, fault) = Recording.salvage(size, read_range)
  var blocks = salvaged.blocks(sample.usual), joined = List<Click>()
  while blocks.next(read_range) is some(block) { joined.extend(block.clicks) }

  is_right =
    fault is none and joined == at_once and sample.clicks().slice(2500, 3500) == at_once[..]
  Console.print("{way}: {is_right}")
}
