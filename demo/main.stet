// Packs a simulated run of a photon-pair source, unpacks it, and shows what the packer learned.

import photons { Click, Packer, Unpacker }
import ./lab

fn main() -> u8 {
  clicks = lab.photon_pairs.record(300_000)

  // A time tagger hands over its clicks a buffer at a time.
  var packer = Packer.new(), file = List<u8>()
  for buffer in clicks.chunks(10_000) { file.append(packer.push(buffer)) }
  file.append(packer.finish())

  bits = (F64(8 * file.size) / F64(clicks.size)).to_fixed(2)
  Console.print("{clicks.size.with_commas()} clicks in {file.size.with_commas()} bytes")
  Console.print("{bits} bits a click, down from 96")

  var unpacker = Unpacker.new(), restored = List<Click>()
  for piece in file.chunks(65_536) {
    unpacker.push(piece)
    while unpacker.next() is some(block) {
      describe(block)
      restored.extend(block.clicks)
    }
  }

  unpacker.finish()  // This fails if the file was cut off.
  if restored != clicks {
    Log.line("the clicks didn't come back as they were")
    return 1
  }

  Console.print("\nEvery click came back exactly.")
  0
}

fn describe(block: photons.Block) {
  heading = "\nA block of {block.clicks.size.with_commas()} clicks"
  rhythm = block.rhythm else return Console.print("{heading}, as plain gaps")
  Console.print("{heading}, with a pulse every {rhythm.period.to_fixed(4)} ps")
  for habit in rhythm.channels {
    partner = habit.partner.map(channel => ", often followed by channel {channel}") else ""
    Console.print("  channel {habit.channel}: blind for {habit.blind_pulses} pulses{partner}")
  }
}
