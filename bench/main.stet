// Packs and unpacks simulated recordings, whole, streamed and as a window over everything, checks
// every click, and times each way. Its arguments are how many millions of clicks a recording has,
// and a word from the names of the recordings to use.

import photons { Click, Packer, Recording, Unpacker, Window }
import ../demo/lab { Setup, Tagger }

type Mismatch { recording: Text }

Mismatch is Shown {
  fn text(self) -> Text { "the clicks of {@recording} didn't come back as they were" }
}

fn main() -> u8 {
  args = Env.args()
  millions = args.first().map(arg => arg.to_float() else 0.0) else 20.0
  count = (millions * 1e6).to_int(1, 1_000_000_000) else {
    Log.line("usage: bench [MILLIONS_OF_CLICKS [WORD]]")
    return 2
  }

  var recordings = List<(Text, Setup, Tagger?)>()
  for (light, setup) in [
    ("fluorescence", lab.fluorescence),
    ("photon pairs", lab.photon_pairs),
    ("64 pixels", lab.pixel_array),
  ] {
    recordings.push(("{light}, 1 ps", setup, none))
    recordings.push(
      ("{light}, 78.125 ps", setup, Tagger { step: 78.125, counts_from_pulse: false })
    )
    recordings.push(("{light}, 16 ps", setup, Tagger { step: 16.0, counts_from_pulse: true }))
  }

  recordings.push(("lamp", lab.lamp, none))
  Console.print("{"".pad_end(24)}  bits a      nanoseconds a click")
  Console.print(
    "{"recording".pad_end(24)}   click    pack  Packer  unpack Unpacker  window  blocks"
  )
  for (name, setup, tagger) in recordings {
    if args.get(1) is some(word) and not name.contains(word) { continue }
    measure(name, replayed(setup, tagger, count))
  }

  0
}

// Simulating is much slower than packing, so one run is played again and again, later each time.
fn replayed(setup: Setup, tagger: Tagger?, count: Size) -> List<Click> {
  var run = setup.record(min(8 * photons.block_size, count))
  if tagger is some(coarse) { run = setup.retime(run, coarse) }
  duration = run[run.size - 1].time + 1
  List.filled_by(count, i => {
    click = run[i % run.size]
    Click { ..click, time: click.time + i / run.size * duration }
  })
}

fn measure(name: Str, clicks: [Click]) {
  var row = "", start = Clock.monotonic()
  bytes = photons.pack(clicks)
  row.add(time_since(start, clicks.size))

  start = Clock.monotonic()
  var packer = Packer.new(), streamed_bytes = 0
  for buffer in clicks.chunks(10_000) { streamed_bytes += packer.push(buffer).size }
  streamed_bytes += packer.finish().size
  row.add(time_since(start, clicks.size))

  start = Clock.monotonic()
  restored = photons.unpack(bytes)
  row.add(time_since(start, clicks.size))
  if restored != clicks or streamed_bytes != bytes.size { fail Mismatch { recording: name } }

  // Looking at every click would time the caller, so that's left to the call above.
  start = Clock.monotonic()
  var unpacker = Unpacker.new(), streamed_clicks = 0
  for piece in bytes.chunks(65_536) {
    unpacker.push(piece)
    while unpacker.next() is some(block) {
      streamed_clicks += block.clicks.size
      if block.clicks.last() != clicks[streamed_clicks - 1] { fail Mismatch { recording: name } }
    }
  }

  unpacker.finish()
  row.add(time_since(start, clicks.size))
  if streamed_clicks != clicks.size { fail Mismatch { recording: name } }

  start = Clock.monotonic()
  recording = Recording.open(bytes.size, (offset, count) => bytes.slice(offset, offset + count))
  windowed = recording.clicks(Window {}, (offset, count) => bytes.slice(offset, offset + count))
  row.add(time_since(start, clicks.size))
  if windowed != clicks { fail Mismatch { recording: name } }

  start = Clock.monotonic()
  var blocks = recording.blocks(Window {}), given = 0
  while blocks.next((offset, count) => bytes.slice(offset, offset + count)) is some(block) {
    given += block.clicks.size
    if block.clicks.last() != clicks[given - 1] { fail Mismatch { recording: name } }
  }

  row.add(time_since(start, clicks.size))
  if given != clicks.size { fail Mismatch { recording: name } }

  bits = (F64(8 * bytes.size) / F64(clicks.size)).to_fixed(3)
  Console.print("{name.pad_end(24)}{bits.pad_start(8)}{row}")
}

fn time_since(start: MonotonicTime, clicks: Int) -> Text {
  ((Clock.monotonic() - start).float_seconds() * 1e9 / F64(clicks)).to_fixed(2).pad_start(8)
}
