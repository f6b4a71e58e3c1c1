// Streams a long recording through a Packer and an Unpacker, and fails if the process's memory
// grows with it by more than the argument, in MB. A few blocks of clicks are played again and
// again.

import photons { Click, Packer, Unpacker, block_size }
import ../demo/lab { Tagger }
import ../tests/helpers/memory { peak_memory }

const megabyte = 1 << 20

// The first rounds let every core meet every coding. The rest have 50 million clicks, in 500
// blocks.
const first_rounds = 30
const later_rounds = 100
const max_peak = 60 * megabyte

type Stream { packer: Packer, unpacker: Unpacker, clicks_in_flight: Int = 0 }

fn main() {
  max_growth = Env.args().first()?.to_int() else panic("usage: memory MEGABYTES_OF_GROWTH")
  free_running = Tagger { step: 78.125, counts_from_pulse: false }
  count = block_size + 1
  lights = [
    lab.fluorescence.record(count),
    lab.photon_pairs.retime(lab.photon_pairs.record(count), free_running),
    lab.pixel_array.record(count).map(click => Click { ..click, channel: click.channel - 1000 }),
    lab.lamp.record(count),
  ]

  var stream = Stream { packer: Packer.new(), unpacker: Unpacker.new() }
  for _ in 0..first_rounds { stream.play(lights) }
  settled = peak_memory()
  for _ in 0..later_rounds { stream.play(lights) }
  Console.print("{settled / megabyte} MB, and then {peak_memory() / megabyte} MB")
  if peak_memory() > settled + max_growth * megabyte { panic("memory grew with the recording") }
  if peak_memory() > max_peak { panic("streaming takes too much memory") }
}

// Each light fills a block, and the few clicks that are left over are flushed.
fn Stream.play(edit self, lights: [List<Click>]) {
  for light in lights {
    for clicks in light.chunks(10_000) {
      @clicks_in_flight += clicks.size
      @receive(@packer.push(clicks))
      if @clicks_in_flight >= block_size { panic("a whole block was held back") }
    }
  }

  @receive(@packer.flush())
  if @clicks_in_flight != 0 { panic("a flush held clicks back") }
}

fn Stream.receive(edit self, bytes: [u8]) {
  for piece in bytes.chunks(65_536) {
    @unpacker.push(piece)
    while @unpacker.next() is some(block) { @clicks_in_flight -= block.clicks.size }
  }
}
