// Streams simulated recordings through a Packer and an Unpacker, checks every click, and times
// both. Its argument is how many millions of clicks to use for each recording.

import photons { Click, Packer, Unpacker }
import ../demo/lab { Tagger }

type Mismatch { recording: Text }

Mismatch is Shown {
  fn text(self) -> Text { "the clicks of {@recording} didn't come back as they were" }
}

fn main() -> u8 {
  millions = Env.args().first().map(arg => arg.to_int() else 0) else 20
  if millions < 1 or millions > 1_000_000 {
    Log.line("usage: bench [MILLIONS_OF_CLICKS]")
    return 2
  }

  Console.print("recording       bits a click  packed a second  unpacked a second")
  measure("fluorescence", lab.fluorescence, millions)
  measure("photon pairs", lab.photon_pairs, millions)
  measure("pixel array", lab.pixel_array, millions)
  measure("lamp", lab.lamp, millions)
  measure("free steps", lab.fluorescence, millions, Tagger {
    step: 78.125,
    counts_from_pulse: false,
  })

  measure("pulse steps", lab.fluorescence, millions, Tagger { step: 64.0, counts_from_pulse: true })
  0
}

// Simulating is much slower than packing, so one run is played again and again, later each time.
// The Packer gets one block at a time, and so uses one core.
fn measure(name: Str, setup: lab.Setup, millions: Int, tagger: Tagger? = none) {
  var run = setup.record(8 * photons.block_size)
  if tagger is some(coarse) { run = setup.retime(run, coarse) }
  duration = run[run.size - 1].time + 1
  var packer = Packer.new(), unpacker = Unpacker.new()
  var click_count = 0, byte_count = 0, packing = 0s, unpacking = 0s
  while click_count < millions * 1_000_000 {
    for clicks in run.chunks(photons.block_size) {
      start = Clock.monotonic()
      bytes = packer.push(clicks)
      packed = Clock.monotonic()
      unpacker.push(bytes)
      block = unpacker.next() else fail Mismatch { recording: name }
      packing += packed - start
      unpacking += Clock.monotonic() - packed
      if block.clicks != clicks { fail Mismatch { recording: name } }
      click_count += clicks.size
      byte_count += bytes.size
    }

    for edit click in run { click.time += duration }
  }

  unpacker.push(packer.finish())
  if unpacker.next() is not none { fail Mismatch { recording: name } }
  unpacker.finish()

  bits = (F64(8 * byte_count) / F64(click_count)).to_fixed(2)
  speeds = rate(click_count, packing).pad_start(17) + rate(click_count, unpacking).pad_start(19)
  Console.print("{name.pad_end(14)}{bits.pad_start(14)}{speeds}")
}

fn rate(clicks: Int, time: Duration) -> Text {
  "{(F64(clicks) / time.float_seconds() / 1e6).to_fixed(1)} million"
}
