# Windows
A *window* takes just the clicks of some times and channels from a recording, without unpacking the rest.
[README.md](README.md) introduces the package and its words, and says what's proved.

## Reading a window
You give a recording's size, and a closure that returns `count` bytes from an `offset`. A closure can't
be stored, so each call that reads takes it again. If your package.stet has `limits`, this example needs
`may edit run.pho` there.

```stet
import io
import lab/photons { Click, Recording, Window }

fn main() {
  run = List.filled_by(1_000_000, i => Click { channel: i32(i % 4), time: 12_500 * i })
  io.save("run.pho", photons.pack(run))

  file = io.open("run.pho")
  recording = Recording.open(file.size(), (offset, count) => file.read_exact(offset, count))
  Console.print("{recording.click_count} clicks, up to {recording.latest else 0} ps")

  // The fifth millisecond, on two channels.
  window = Window { start: 4_000_000_000, end: 5_000_000_000, channels: Set.of([i32(1), 2]) }
  clicks = recording.clicks(window, (offset, count) => file.read_exact(offset, count))
  Console.print("{clicks.size} in the window")

  var blocks = recording.blocks(window)
  while blocks.next((offset, count) => file.read_exact(offset, count)) is some(block) {
    Console.print("{block.clicks.size} from one block")
  }
}
```
```text
1000000 clicks, up to 12499987500 ps
40000 in the window
36608 from one block
3392 from one block
```

A window includes its `start` and not its `end`. Leave either out for no limit, and `channels` for all of
them. It has its clicks in recorded order, and reads only the blocks whose span, from earliest to latest
click, it meets. So one wild time makes its block part of many windows.

| Call | What it does |
|-|-|
| `Recording.open(size, read_range)` | Reads 52 bytes a block, and gives the `click_count`, and the `earliest` and `latest` times, if any. It refuses a cut, a damaged header, a block out of order or trailing bytes, as `unpack` would. |
| `Recording.salvage(size, read_range)` | Opens what's left of a run that crashed or is still being written. Returns a Recording of the whole blocks before any fault, and that fault or none. |
| `recording.clicks(window, read_range)` | Returns the window's clicks, using all cores. Add `max_clicks` to limit them, as you should for bytes that you don't trust. |
| `recording.blocks(window)` | Gives them a block at a time, with its `rhythm`, in steady memory. Call `next(read_range)` until it returns none. Blocks with no click for you are left out. |

- Damage in a block's body only fails the windows that need that block, at its offset.
- If your closure fails, the call fails in the same way. If it returns none or the wrong number of bytes,
  the call fails with the problem `bad_read`.
- If the bytes change after opening, a window gives the clicks as they were, or fails. That rests on the
  blocks' checksums, which have 64 bits, or 32 before `PHO4`, and don't stop forgery.
- A header's count and times are checked whenever its block is unpacked, and believed until then. So a
  forged header can hide its block from a window, though `unpack` would refuse that recording.
- `salvage` counts a block whose body a crash left as zeros, and a window that needs that block fails as damaged.
- If `salvage` returns a fault, its last block's count and times could be another recording's, which hides its clicks.
- A recording from before `PHO5` gives the same windows. But opening it unpacks all of it, a block at a
  time, so any damage is a fault in opening. To save doing that each time, pack it again.

## Taking out cable delays
A window may have `delays`, in picoseconds, for any of its channels. A click's **corrected time** is its
recorded time minus its channel's delay, which is 0 unless you give one. The window's clicks come with their
corrected times, and its `start` and `end` are corrected times too.

```stet
import lab/photons { Click, Recording, Window }

fn main() {
  // Photons arrive in pairs, every microsecond, but channel 2 records them 50 ns late.
  run = List.filled_by(1000, i => {
    Click { channel: i32(1 + i % 2), time: 1_000_000 * (i / 2) + 50_000 * (i % 2) }
  })

  bytes = photons.pack(run)
  recording = Recording.open(bytes.size, (offset, count) => bytes.slice(offset, offset + count))

  window = Window { start: 7_000_000, end: 8_000_001, delays: Map.of_pairs([(2, 50_000)]) }
  for click in recording.clicks(window, (offset, count) => bytes.slice(offset, offset + count)) {
    Console.print("channel {click.channel} at {click.time} ps")
  }
}
```
```text
channel 1 at 7000000 ps
channel 2 at 7000000 ps
channel 1 at 8000000 ps
channel 2 at 8000000 ps
```

- A delay may be negative. The clicks stay in recorded order, even where their corrected times tie or cross.
- A delay doesn't choose its channel, and may be for one that you haven't chosen or that never fired.
- Delays belong to that one window. A recording's `earliest` and `latest` are recorded times, and a block's
  `rhythm` is the one that unpacking gives.
- A block is read if its span meets the window under the delay of some channel that the window takes.
- If a click that you want has a corrected time that doesn't fit in an `Int`, the window fails at its block,
  with the problem `time_overflow`, however you take it. That can't happen if it has both a `start` and an `end`.
