# photons
This Stet package packs photon timestamps without loss. A lab's time tagger records billions of *clicks*, each a
detector's channel and a time in picoseconds. Under a pulsed laser, most clicks come just after a pulse. The package
finds the laser's period from the clicks themselves, follows its drift, and codes each click as the pulses skipped and
the delay after the pulse. Our simulated recordings take 9 to 22 bits a click in place of 96, and pack at tens of
millions of clicks a second. There's nothing to configure.

These words are used throughout:
- A **block** is up to 131,072 clicks in a row that are packed together. A recording is a series of blocks, each with a
  small header. Each block learns the period afresh, and also each channel's usual delays, how long it's blind after a
  click, and any *partner* channel that tends to fire with it.
- A **stray** is a click that no pulse caused, such as a dark count. It's kept like any other, and just takes more bits.
- **Plain gaps** are the times from each click to the next. A block is coded that way if no rhythm would make it
  smaller, as under a lamp, and then it has no period.
- A tagger's **step** is the unit that it counts time in, such as 78.125 ps.

Every click comes back with its exact time and channel, in your order. A channel is any `i32`, and a time is any `Int`.
Clicks may tie, or be out of order, as when each of a tagger's buffers comes a channel at a time.

## Recording a run, and reading it back
Add the package to your project with `stet add PATH/TO/THIS/FOLDER lab/photons`. This program streams a run into a
file, and then reads back its clicks and the laser's period. Its memory doesn't grow with the run. If your package.stet
has `limits`, it needs `may edit run.pho` there.

```stet
import io
import lab/photons { Click, Packer, Unpacker }
import random

// Stands in for your tagger, which hands over its clicks a buffer at a time. Its laser fires every
// 12,500.37 ps.
fn buffer(number: Int) -> List<Click> {
  var rng = random.new(number), pulse = 2_000_000 * number
  List.filled_by(10_000, _ => {
    pulse += rng.between(1, 200)
    Click { channel: i32(rng.between(1, 2)), time: pulse * 1_250_037 / 100 + rng.below(300) }
  })
}

fn record() {
  file = io.open_to_write("run.pho")
  file.resize(0)  // This discards any earlier run in the file.
  var packer = Packer.new()
  for number in 0..40 { file.add(packer.push(buffer(number))) }
  file.add(packer.finish())  // Without these last bytes, the recording counts as cut off.
  file.sync()
}

fn read_back() {
  var unpacker = Unpacker.new()
  io.open("run.pho").read_with(bytes => {
    unpacker.push(bytes)
    while unpacker.next() is some(block) {
      period = block.rhythm.map(rhythm => "{rhythm.period.to_fixed(2)} ps") else "none"
      Console.print("{block.clicks.size} clicks from {block.clicks[0].time} ps, period {period}")
    }
  })

  unpacker.finish()  // This fails if the file was cut off.
}

fn main() {
  record()
  read_back()
}
```
```text
131072 clicks from 1512574 ps, period 12500.37 ps
131072 clicks from 326345209669 ps, period 12500.37 ps
131072 clicks from 652755371051 ps, period 12500.37 ps
6784 clicks from 979082505205 ps, period 12500.37 ps
```

A Packer holds clicks back until it has a full block. To save them sooner, write out what `packer.flush()` returns,
though short blocks pack less well. A block's `rhythm` is none if it's plain gaps. Some light hides its laser, or gives
another period, so read [the limits](RHYTHM.md#limits-on-finding-the-laser) before you rely on one.

A recording that fits in memory takes just one call each way:

```stet
import lab/photons { Click }

fn main() {
  clicks = List.filled_by(100_000, i => Click { channel: 1, time: 12_500 * (5 * i + i % 3) })
  bytes = photons.pack(clicks)
  Console.print("{bytes.size} bytes, exact: {photons.unpack(bytes) == clicks}")
}
```
```text
11649 bytes, exact: true
```

The demo streams a simulated source of photon pairs, and prints all that each block learned. Run it from this folder:

    stet build demo/main.stet -o tmp/demo && tmp/demo

## If a recording is damaged
`unpack` and an Unpacker refuse a recording that's damaged or cut off, with an `Error` that says what's wrong and at
which byte. A few bytes can stand for many clicks, so give `unpack` a `max_clicks` for bytes that you don't trust.

The pieces of different recordings don't open as one, since a block or an ending has to follow the very blocks that it
was packed after. That rests on 64-bit checksums, which stop accidents but not forgery.

Today's format is `PHO5`. Recordings in the four older formats still open, but older versions of the package refuse new
recordings. **Recordings from before `PHO4` can be mixed with each other unnoticed,** though not with new ones, because
their blocks are only numbered.

## Where to read more
- [WINDOWS.md](WINDOWS.md) shows how to open a recording where it lies and read a *window*, which is just the clicks of
  some times and channels. It also shows how to take out cable delays, and how to salvage a run that crashed.
- [RHYTHM.md](RHYTHM.md) says which period and partners are reported, and has every limit on finding them.
- [SPEED.md](SPEED.md) gives sizes, speeds and memory, and shows how to measure them.
- [FORMAT.md](FORMAT.md) describes the bytes, and [FORMAT-PHO2.md](FORMAT-PHO2.md) describes the older formats.

## What's proved
The proofs cover the parts below, and not a whole recording from end to end. These gaps apply throughout:
- Unless a rule says that something never panics, it's only about the calls that return. Running out of memory is
  never ruled out.
- That a good recording is accepted, and that a block's refusal reaches you, are only tested.
- Nothing is proved about whether a reported period, blind interval or partner is right.

**Clicks come back.** A block's clicks are coded in strips of up to 32,768. Decoding a strip succeeds, and
gives every click with its exact time and channel, in its place. That holds for any clicks, however
wrong the period and all else that the packer learned. [proved.stet](proved.stet) has the claim, which calls
the real coder and decoder of a strip.
- The proof hands the decoder the block's tables, pulse times and channel numbers directly. Writing those as
  bytes and reading them back is only tested, and so is putting strips into blocks and blocks into a recording.
- It assumes that the packer's plan fits the block, as in having pulse times for all of its clicks. That's only tested.
- That the coder's tables aren't overfull, and that its stretches of steady period are in order, are checked on
  every call.

**Rounding doesn't build up.** However many pulses have passed, a pulse's time is within one of the tagger's
steps of what the stored period gives without rounding, as long as that fits in an `Int`.

**No bytes make unpacking panic or hang,** in any of the five formats.
- For an Unpacker, that's until it has read 2^56 bytes.
- For `unpack`, it's proved of finding the blocks and of decoding each. Sharing them among the cores is only tested.

**No bytes make opening or a window panic or hang,** if your own reading doesn't. That's so even if the bytes
change or fall short between reads. [proved.stet](proved.stet) has the claim.
- Opening would panic after 2^46 blocks.
- For a window that's taken all at once, it's proved of choosing, decoding and filtering each block, and that
  joining them stays in bounds. Sharing them among the cores is only tested.

**A block is only decoded if it passes its checks.**
- Its body has to match its checksum, which doesn't stop a deliberate forgery. The checks of a header's own
  checksums, and of the blocks' order, are only tested.
- In today's format, it has to have as many clicks as its header says, all within its header's span of time. That
  the span is no wider than the clicks is checked too, but that check is only tested.

**`unpack` and a window never return more than `max_clicks` clicks.**

**A window's rules for choosing blocks and clicks are right.** That a whole window gives you the right clicks is
only tested.
- The rule for blocks never passes over a span that could hold a wanted click. A window only reads a block if
  its span has one of the window's times, under the delay of some channel that the window takes.
- The rule for clicks keeps just the wanted ones of a block, in order, each with its own channel and exactly its
  corrected time. It only refuses a wanted click whose corrected time doesn't fit in an `Int`. With no delays, or
  only delays of 0, it never refuses, and changes no click.
- For `recording.blocks` in today's format, decoding a block and then applying that rule is proved too. For
  `recording.clicks`, and for older formats, it's only tested.
- Listing the blocks on opening, going through all that a window needs, and joining their clicks are only tested.
  So are a recording's `click_count`, `earliest` and `latest`.

**Streaming holds little.**
- A Packer holds back fewer than a block's clicks, and none after `flush`. It makes the right number of full
  blocks. That each gets the right clicks is only tested.
- After a `push`, an Unpacker holds every byte that it hasn't read, and at most twice that many in all.
- Whatever the bytes, `next` never waits for more once 16,777,268 are unread, which is a header and the largest
  body. That a header which claims a larger body is refused at once, and that no packed block is so large, are
  only tested.

## What's only tested
- **A whole recording comes back exactly,** in bytes that are as FORMAT.md says. The tests draw clicks with ties,
  strays, wild times and wrong periods, in short blocks and long ones. A plain decoder that shares no code with the
  package has to agree, and so it must on a sample of the forged blocks that are accepted.
- **No clicks make packing panic.** That's tried on the same clicks, and at paces from picoseconds to seconds. The
  indexes and sums in rhythm/search.stet, agreement.stet and bursts.stet are proved safe, and many elsewhere are
  checked at run time.
- **The bytes are the same** on one core or four, and however the clicks are divided among pushes.
- **The laser is found and followed,** within RHYTHM.md's limits, and a lamp has none. The tests draw slow lasers,
  taggers' steps, strays, overloaded detectors, several peaks, cameras, bursts and buffers. A drifting laser with one
  detector packs to within 0.1 bit a click of its entropy.
- **Each channel's delays, blind interval and partner are learned.** Partners are tried on independent and paired
  detectors, and among up to 5,000 dim pixels.
- **Older recordings still open.** One is stored for PHO1, and eleven for each later format, by the versions that wrote
  those formats. The lab's recordings also get the same period as from PHO2's packer, in at most 1% more bytes.
- **Damage is refused.** The tests cut recordings, flip bits, drop blocks, and mix recordings and formats. Opening a
  recording finds the same faults as unpacking it, and reads and holds as little as it should.
- **A whole window is what unpacking, correcting and filtering give,** and it reads just the blocks that it meets. If
  the bytes are spoiled, before or after opening, it's exact or it fails.
- **Streaming's memory doesn't grow.** Over 50 million clicks, a script allows it 1 MB on one core and 16 MB on four.
- **A new program can add the package, use any of its calls and be released,** and the examples here and in WINDOWS.md
  print what's shown. slow/released.sh tries that. It takes some minutes, so it's run by hand.

Speed, and the memory of `pack` and `unpack`, are only measured.

## Where things are
[photons.stet](photons.stet) has all that a program can call, and [NOTES.md](NOTES.md) has the rules that must hold.

| Folder | What's in it |
|-|-|
| rhythm/ | Finding the period, tracking its drift, and the fixed-point grid of pulses |
| model/ | Choosing a block's coding from a sample, and turning its strips into columns of numbers |
| entropy/ | Learning a column's shapes, and coding it with tANS tables |
| stream/ | Frames, their checksums and the links between them, and reading windows by their headers |
| legacy/ | Reading blocks in the older formats |
| tests/ | Tests of whole recordings, which `stet test` runs. [tests/README.md](tests/README.md) lists their helpers |
| test/ | Scripts that need a built program, which only `stet test --scripts` runs |
| slow/ | A script that adds the package to new programs and releases them, and those programs |

The proofs rest on three files that say what things mean: entropy/stack.stet for bits,
entropy/meaning.stet for a column's code, and model/source.stet for a click's numbers. A folder's lemmas
are in its proofs/. To read a file without its proofs, run `stet doc FILE --code`.
