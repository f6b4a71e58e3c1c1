// Packs clicks, checks that they come back, and looks at what the packer made of them.

import photons { Click, Rhythm, Unpacker }
import ../../stream/frame

// How a block was packed. `bits` are for each click, and include its frame's header.
pub data Packed { rhythm: Rhythm?, bits: F64 }

// Packs the clicks, checks that they come back, and describes each block.
pub fn pack_and_describe(clicks: [Click]) -> List<Packed> {
  bytes = photons.pack(clicks)
  var unpacker = Unpacker.new(), received = List<Click>(), blocks = List<Packed>(), offset = 0
  unpacker.push(bytes)
  while unpacker.next() is some(block) {
    size = frame.header_size + Int(bytes.load_le32(offset + 12))
    blocks.push(Packed { rhythm: block.rhythm, bits: F64(8 * size) / F64(block.clicks.size) })
    received += block.clicks
    offset += size
  }

  unpacker.finish()
  is_exact = received == clicks
  expect is_exact
  blocks
}

// Returns the period that the first block of these clicks reports.
pub fn period_of(clicks: [Click]) -> F64? { pack_and_describe(clicks)[0].rhythm?.period }

// Every block has to report this period, to within 0.01 ps, and together they have to be this
// small.
pub fn expect_laser(clicks: [Click], period: F64, max_bits: F64) {
  blocks = pack_and_describe(clicks)
  wrong = blocks
    .map(block => block.rhythm?.period)
    .filter(told => not (told is some(found) and (found - period).abs() <= 0.01))
  expect wrong == []
  expect blocks.sum(block => block.bits) / F64(blocks.size) <= max_bits
}
