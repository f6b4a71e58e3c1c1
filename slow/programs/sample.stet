// A sample recording, of 10,000 clicks in ten blocks, for the programs beside this file.
// slow/released.sh copies them out of the package, so they can't share the tests' own sample.

import photons { Click, Packer, Window }

pub const usual = Window { start: 31_250_000, end: 43_750_000 }

pub fn clicks() -> List<Click> {
  List.filled_by(10_000, i => Click { channel: i32(1 + i % 3), time: 12_500 * i + i * i % 1999 })
}

pub fn packed() -> List<u8> {
  var packer = Packer.new(), bytes = List<u8>()
  for thousand in clicks().chunks(1000) { bytes += packer.push(thousand) + packer.flush() }
  bytes + packer.finish()
}
