// Prints a digest of each of some recordings, for test/same_bytes.sh to compare between runs. It
// fails if a Packer gives other bytes than `pack`.

import codec
import photons { Packer, block_size }
import sha256
import ../helpers/lights { herald_with, in_buffers, opposite_peaks, peaks_on_four_channels }

fn main() {
  recordings = [
    ("like peaks", opposite_peaks(2)),
    ("unlike peaks", opposite_peaks(4)),
    ("peaks in buffers", in_buffers(peaks_on_four_channels(), 2048)),
    ("a herald in buffers", in_buffers(herald_with(64, block_size), 2048)),
  ]

  for (name, clicks) in recordings {
    var packer = Packer.new(), bytes = List<u8>()
    for thousand in clicks.chunks(1000) { bytes.append(packer.push(thousand)) }
    bytes.append(packer.finish())
    if bytes != photons.pack(clicks) { panic("{name}: a Packer gave other bytes than pack") }
    Console.print("{name}: {codec.hex(sha256.sha256(bytes))}")
  }
}
