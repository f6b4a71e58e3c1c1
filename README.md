# photons
A Stet package that packs photon timestamps without loss. It finds the laser's rhythm in the clicks
themselves, follows its drift, and codes each click as the pulses skipped and the delay after the
pulse. It learns each channel's delay shape, blind interval and partner. There's nothing to
configure, and a block with no useful rhythm is coded as plain gaps.

Add it to your project with `stet add PATH/TO/THIS/FOLDER lab/photons`.

```stet
import lab/photons { Click }

fn main() {
  clicks = List.filled_by(100_000, i => Click { channel: 1, time: 12_500 * (5 * i + i % 3) })
  bytes = photons.pack(clicks)
  Console.print("{bytes.size} bytes, exact: {photons.unpack(bytes) == clicks}")
}
```

A channel is any `i32`, and a time any `Int` of picoseconds. Clicks may tie, or be out of order, as when
each of a tagger's buffers comes a channel at a time.

| Call | What it does |
|-|-|
| `pack(clicks)` | Packs a recording that fits in memory, on all cores. |
| `unpack(bytes)` | Returns its clicks, using all cores, or fails with what's wrong and where. Add `max_clicks` for bytes that you don't trust. |
| `Packer.new()` | Packs a recording of any length. Write out the bytes that `push(clicks)`, `flush()` and lastly `finish()` return. |
| `Unpacker.new()` | Unpacks one. After each `push(bytes)`, call `next()` for blocks until it returns none. Lastly call `finish()`, which fails if the recording was cut off. |
| `Recording.open(size, read_range)` | Opens one where it lies, to [read windows of time](WINDOWS.md) from it. |

[demo/main.stet](demo/main.stet) streams a simulated recording, and prints what was learned from it.
[FORMAT.md](FORMAT.md) describes the bytes, which start with `PHO5`. Recordings in the
[older formats](FORMAT-PHO2.md) still open, but older versions of the package refuse new recordings.

A block or an ending is refused as out of order unless it follows the very blocks that it was packed
after, so the pieces of different recordings don't open as one. That rests on 64-bit checksums, which
stop accidents but not forgery. **Recordings from before `PHO4` lack this protection.** Their blocks
are only numbered, so they can be mixed with each other unnoticed, though not with new ones.

    stet build demo/main.stet -o tmp/demo && tmp/demo

## Where to read more
- [WINDOWS.md](WINDOWS.md) shows how to read part of a recording, take out cable delays, and salvage a run that crashed.
- [RHYTHM.md](RHYTHM.md) says which period and partners are reported, and has every limit on finding them.
- [SPEED.md](SPEED.md) gives sizes, speeds and memory, and shows how to measure them.

## What's proved
The proofs cover the parts below, and not a whole recording from end to end. These gaps apply throughout:
- Unless a rule says that something never panics, it's only about the calls that return. Running out of memory is
  never ruled out.
- That a good recording is accepted, and that a block's refusal reaches you, are only tested.
- Nothing is proved about whether a reported period, blind interval or partner is right.

**Clicks come back.** A block's clicks are coded in strips of up to 32,768. Decoding a strip succeeds, and
gives every click with its exact time and channel, in its place. That holds for any clicks, however
wrong the period and all else that the packer learned. [proved.stet](proved.stet) has the claim, which calls
the real coder and decoder of a strip.
- The proof hands the decoder the block's tables, pulse times and channel numbers directly. Writing those as
  bytes and reading them back is only tested, and so is putting strips into blocks and blocks into a recording.
- It assumes that the packer's plan fits the block, as in having pulse times for all of its clicks. That's only tested.
- That the coder's tables aren't overfull, and that its stretches of steady period are in order, are checked on
  every call.

**Rounding doesn't build up.** However many pulses have passed, a pulse's time is within one of the tagger's
steps of what the stored period gives without rounding, as long as that fits in an `Int`.

**No bytes make unpacking panic or hang,** in any of the five formats.
- For an Unpacker, that's until it has read 2^56 bytes.
- For `unpack`, it's proved of finding the blocks and of decoding each. Sharing them among the cores is only tested.

**No bytes make opening or a window panic or hang,** if your own reading doesn't. That's so even if the bytes
change or fall short between reads. [proved.stet](proved.stet) has the claim.
- Opening would panic after 2^46 blocks.
- For a window that's taken all at once, it's proved of choosing, decoding and filtering each block, and that
  joining them stays in bounds. Sharing them among the cores is only tested.

**A block is only decoded if it passes its checks.**
- Its body has to match its checksum, which doesn't stop a deliberate forgery. The checks of a header's own
  checksums, and of the blocks' order, are only tested.
- In today's format, it has to have as many clicks as its header says, all within its header's span of time. That
  the span is no wider than the clicks is checked too, but that check is only tested.

**`unpack` and a window never return more than `max_clicks` clicks.**

**A window's rules for choosing blocks and clicks are right.** That a whole window gives you the right clicks is
only tested.
- The rule for blocks never passes over a span that could hold a wanted click. A window only reads a block if
  its span has one of the window's times, under the delay of some channel that the window takes.
- The rule for clicks keeps just the wanted ones of a block, in order, each with its own channel and exactly its
  corrected time. It only refuses a wanted click whose corrected time doesn't fit in an `Int`. With no delays, or
  only delays of 0, it never refuses, and changes no click.
- For `recording.blocks` in today's format, decoding a block and then applying that rule is proved too. For
  `recording.clicks`, and for older formats, it's only tested.
- Listing the blocks on opening, going through all that a window needs, and joining their clicks are only tested.
  So are a recording's `click_count`, `earliest` and `latest`.

**Streaming holds little.**
- A Packer holds back fewer than a block's clicks, and none after `flush`. It makes the right number of full
  blocks. That each gets the right clicks is only tested.
- After a `push`, an Unpacker holds every byte that it hasn't read, and at most twice that many in all.
- Whatever the bytes, `next` never waits for more once 16,777,268 are unread, which is a header and the largest
  body. That a header which claims a larger body is refused at once, and that no packed block is so large, are
  only tested.

## What's only tested
- That a whole recording comes back exactly, headers and frames included, and that the bytes are as
  FORMAT.md says. It's tried on drawn clicks with ties, strays, wild times and wrong periods, in short
  blocks and in long ones with oddities at the edges of strips and runs. A plain decoder that shares no
  code with the package has to agree, and so it must on a sample of the forged blocks that are accepted.
- That no clicks make packing panic. It's tried on those, and at paces from picoseconds to seconds. The
  indexes and sums in rhythm/search.stet are proved safe, and many elsewhere are checked at run time.
- Finding the rhythm, following its drift, learning each channel, and falling back on plain gaps. A
  drifting laser with one detector packs to within 0.1 bit a click of its entropy.
- That lasers of 10 Hz to 100 kHz are reported and pack about as a 1 MHz one does, on drawn ones.
- Partners, on drawn detectors that are independent or paired, with cables, pauses, ringing and overload, and on
  heralds with up to 5,000 dim pixels.
- Finding the laser behind a tagger's steps, strays or overloaded detectors, on drawn ones of each.
- That up to four drawn peaks in a period report the whole period, within the limit in RHYTHM.md.
- That cameras of 200 to 600 pixels report their laser, with drawn cables, and have none under a lamp.
- That bursts of 10 to 1,000 clicks report their laser among strays, and that a lamp's have none.
- That buffers of any size, a channel at a time, change neither the period nor the partners.
- That older recordings still open. One is stored for PHO1, and eleven for each later format, with
  every coding. The versions whose formats those were wrote them.
- That the lab's recordings get the same period as from the plain packer of the second format, in at
  most 1% more bytes.
- That cut-off recordings, flipped bits and missing blocks are refused, and so are drawn mixtures of
  recordings, and of formats.
- That a whole window is what unpacking, correcting and filtering give, in both ways of taking it, and that it
  reads just the blocks that it meets. It's tried on drawn recordings, windows and delays, out to the ends of
  time, and on 20 million clicks. Its clicks are also tried on every stored recording.
- That a window is exact or fails if drawn bytes are spoiled, before or after opening.
- That opening finds the same faults as unpacking, in every format, and reads and holds as little as it should.
- That streaming's memory doesn't grow. Over 50 million clicks, a script allows it 1 MB on one core and
  16 MB on four.
- That a new program can add the package, prove its claims, use any of its calls and be released, and that the
  examples here and in WINDOWS.md run there. slow/released.sh tries that. It takes some minutes, so run it by hand.

Speed, and the memory of `pack` and `unpack`, are only measured.

## Where things are
| Folder | What's in it |
|-|-|
| rhythm/ | Finding the period, tracking its drift, and the fixed-point grid of pulses |
| model/ | Choosing a block's coding from a sample, and turning its strips into columns of numbers |
| entropy/ | Learning a column's shapes, and coding it with tANS tables |
| stream/ | Frames, their checksums and the links between them, and reading windows by their headers |
| legacy/ | Reading blocks in the older formats |
| tests/ | Tests of whole recordings, the plain decoder, in pho2/ the plain packer, and in stored/ old recordings |
| slow/ | A script that adds the package to new programs and releases them, and those programs |

The proofs rest on three files that say what things mean: entropy/stack.stet for bits,
entropy/meaning.stet for a column's code, and model/source.stet for a click's numbers. A folder's lemmas
are in its proofs/. To read a file without its proofs, run `stet doc FILE --code`.
