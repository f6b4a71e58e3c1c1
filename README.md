# photons
A Stet package that packs photon timestamps without loss. It finds the laser's rhythm in the clicks
themselves, follows its drift, and codes each click as the pulses skipped and the delay after the
pulse. It learns each channel's delay shape, blind interval and partner. There's nothing to
configure, and a block with no useful rhythm is coded as plain gaps.

Add it to your project with `stet add PATH/TO/THIS/FOLDER lab/photons`.

```stet
import lab/photons { Click }

fn main() {
  clicks = List.filled_by(100_000, i => Click { channel: 1, time: 12_500 * (5 * i + i % 3) })
  bytes = photons.pack(clicks)
  Console.print("{bytes.size} bytes, exact: {photons.unpack(bytes) == clicks}")
}
```

A channel is any `i32`, and a time any `Int` of picoseconds. Clicks may tie, or be out of order, as when
each of a tagger's buffers comes a channel at a time.

| Call | What it does |
|-|-|
| `pack(clicks)` | Packs a recording that fits in memory, on all cores. |
| `unpack(bytes)` | Returns its clicks, using all cores, or fails with what's wrong and where. Add `max_clicks` for bytes that you don't trust. |
| `Packer.new()` | Packs a recording of any length. Write out the bytes that `push(clicks)`, `flush()` and lastly `finish()` return. |
| `Unpacker.new()` | Unpacks one. After each `push(bytes)`, call `next()` for blocks until it returns none. Lastly call `finish()`, which fails if the recording was cut off. |
| `Recording.open(size, read_range)` | Opens one where it lies, to [read windows of time](#reading-a-window) from it. |

[demo/main.stet](demo/main.stet) streams a simulated recording, and prints what was learned from it.
[FORMAT.md](FORMAT.md) describes the bytes, which start with `PHO5`. Recordings in the
[older formats](FORMAT-PHO2.md) still open, but older versions of the package refuse new recordings.

A block or an ending is refused as out of order unless it follows the very blocks that it was packed
after, so the pieces of different recordings don't open as one. That rests on 64-bit checksums, which
stop accidents but not forgery. **Recordings from before `PHO4` lack this protection.** Their blocks
are only numbered, so they can be mixed with each other unnoticed, though not with new ones.

    stet build demo/main.stet -o tmp/demo && tmp/demo

## Reading a window
You give a recording's size, and a closure that returns `count` bytes from an `offset`. A closure can't
be stored, so each call that reads takes it again. If your package.stet has `limits`, this example needs
`may edit run.pho` there.

```stet
import io
import lab/photons { Click, Recording, Window }

fn main() {
  run = List.filled_by(1_000_000, i => Click { channel: i32(i % 4), time: 12_500 * i })
  io.save("run.pho", photons.pack(run))

  file = io.open("run.pho")
  recording = Recording.open(file.size(), (offset, count) => file.read_exact(offset, count))
  Console.print("{recording.click_count} clicks, up to {recording.latest else 0} ps")

  // The fifth millisecond, on two channels.
  window = Window { start: 4_000_000_000, end: 5_000_000_000, channels: Set.of([i32(1), 2]) }
  clicks = recording.clicks(window, (offset, count) => file.read_exact(offset, count))
  Console.print("{clicks.size} in the window")

  var blocks = recording.blocks(window)
  while blocks.next((offset, count) => file.read_exact(offset, count)) is some(block) {
    Console.print("{block.clicks.size} from one block")
  }
}
```
```text
1000000 clicks, up to 12499987500 ps
40000 in the window
36608 from one block
3392 from one block
```

A window includes its `start` and not its `end`. Leave either out for no limit, and `channels` for all of
them. It has its clicks in recorded order, and reads only the blocks whose span, from earliest to latest
click, it meets. So one wild time makes its block part of many windows.

| Call | What it does |
|-|-|
| `Recording.open(size, read_range)` | Reads 52 bytes a block, and gives the `click_count`, and the `earliest` and `latest` times, if any. It refuses a cut, a damaged header, a block out of order or trailing bytes, as `unpack` would. |
| `Recording.salvage(size, read_range)` | Opens what's left of a run that crashed or is still being written. Returns a Recording of the whole blocks before any fault, and that fault or none. |
| `recording.clicks(window, read_range)` | Returns the window's clicks, using all cores. Add `max_clicks` to limit them, as you should for bytes that you don't trust. |
| `recording.blocks(window)` | Gives them a block at a time, with its `rhythm`, in steady memory. Call `next(read_range)` until it returns none. Blocks with no click for you are left out. |

- Damage in a block's body only fails the windows that need that block, at its offset.
- If your closure fails, the call fails in the same way. If it returns none or the wrong number of bytes,
  the call fails with the problem `bad_read`.
- If the bytes change after opening, a window gives the clicks as they were, or fails. That rests on the
  blocks' checksums, which have 64 bits, or 32 before `PHO4`, and don't stop forgery.
- A header's count and times are checked whenever its block is unpacked, and believed until then. So a
  forged header can hide its block from a window, though `unpack` would refuse that recording.
- `salvage` counts a block whose body a crash left as zeros, and a window that needs that block fails as damaged.
- If `salvage` returns a fault, its last block's count and times could be another recording's, which hides its clicks.
- A recording from before `PHO5` gives the same windows. But opening it unpacks all of it, a block at a
  time, so any damage is a fault in opening. To save doing that each time, pack it again.

## Taking out cable delays
A window may have `delays`, in picoseconds, for any of its channels. A click's **corrected time** is its
recorded time minus its channel's delay, which is 0 unless you give one. The window's clicks come with their
corrected times, and its `start` and `end` are corrected times too.

```stet
import lab/photons { Click, Recording, Window }

fn main() {
  // Photons arrive in pairs, every microsecond, but channel 2 records them 50 ns late.
  run = List.filled_by(1000, i => {
    Click { channel: i32(1 + i % 2), time: 1_000_000 * (i / 2) + 50_000 * (i % 2) }
  })

  bytes = photons.pack(run)
  recording = Recording.open(bytes.size, (offset, count) => bytes.slice(offset, offset + count))

  window = Window { start: 7_000_000, end: 8_000_001, delays: Map.of_pairs([(2, 50_000)]) }
  for click in recording.clicks(window, (offset, count) => bytes.slice(offset, offset + count)) {
    Console.print("channel {click.channel} at {click.time} ps")
  }
}
```
```text
channel 1 at 7000000 ps
channel 2 at 7000000 ps
channel 1 at 8000000 ps
channel 2 at 8000000 ps
```

- A delay may be negative. The clicks stay in recorded order, even where their corrected times tie or cross.
- A delay doesn't choose its channel, and may be for one that you haven't chosen or that never fired.
- Delays belong to that one window. A recording's `earliest` and `latest` are recorded times, and a block's
  `rhythm` is the one that unpacking gives.
- A block is read if its span meets the window under the delay of some channel that the window takes.
- If a click that you want has a corrected time that doesn't fit in an `Int`, the window fails at its block,
  with the problem `time_overflow`, however you take it. That can't happen if it has both a `start` and an `end`.

## Which period is reported
Each block from an Unpacker has a `rhythm` with the laser's `period`, or none if it's plain gaps. Your
tagger may count in steps of up to about 160 ps, freely or from each pulse. The steps needn't be whole
picoseconds, and strays may be off them.

The clicks can't always say which rhythm is the laser's, so there's one rule. **A block reports the
rhythm that packs it smallest, but one of 180 ps or less is taken for the tagger's step, and passed
over, if there's a slower one. Its period is the whole time after which the light repeats,** however many
peaks that holds. These are the limits:

- **Like peaks that are almost evenly spaced may be reported as a faster laser.** That's if a shift by a half, a third
  or another fraction of the period brings over about two thirds of the light onto itself, to within 250 ps or 1% of
  the period. Two narrow peaks are told apart if they're further than that from even, or one is over twice as bright.
- Light that's switched on and off at about 500 kHz or more may report the switch's period, or the time after which
  the switch and the laser both repeat.
- With no laser, or one that's too faint to find, a block may report the step or a fraction of it.
  Don't fold by a period of 180 ps or less unless your laser is that fast.
- In a block of a few thousand clicks, a laser that's barely found may be reported with a half, a third
  or a smaller fraction of its period.
- A sync channel that marks every Nth pulse can be reported as a laser that's N times as slow, and blind
  intervals are then in those periods. So can any slower rhythm on top of a laser of over 5.5 GHz.
- With such a sync channel, blocks can disagree, and some may give the tagger's step, or a period that nothing has.
- A clock that isn't the laser's, such as a marker on a channel of its own, can be reported as the laser.
- A lamp whose clicks go to hundreds of channels in strict rotation can get a made-up period. It then packs only
  about half a million clicks a second on one core.
- An overloaded detector fires at a pace of its own. If it gets more than about four photons a pulse, or
  a dozen in each blind interval, you may get a period that isn't the laser's, or plain gaps.
- The laser's period has to be more than four steps long. Otherwise you may get the step, a beat
  between the two, or plain gaps.
- Plain gaps can be smaller than pulses if a bright pulse is only a few steps wide, or if nearly every pulse gives a
  click, as with a sync on each. The block is then plain gaps, with no period, blind intervals or partners.
- A single wild time can cost a block of narrow, stepped pulses its period.
- **A large camera may have no period.** Pixels with under 512 clicks in a block share one set of tables, but for
  the 16 busiest. If their cables differ by much of the period, pulses save little. So from about 600 such pixels on,
  plain gaps or the tagger's steps can be smallest, and from about a thousand on they often are.

A dim channel's `blind_pulses` is mostly chance, and can be hundreds or thousands for one that's never blind.

## Which partner is reported
**A channel's `partner` is one that fires after it, at one lag of 0 to 31 pulses, clearly more often than
their two rates would give by chance.** Chance is how often the two fire at a lag of one pulse more or
less, whichever is oftener. If a block has C of those, it needs over 16 + 6√C more at the lag itself. Of
several such channels, it's the one that beats chance by most. Within a pulse, both orders count, and two
channels are each other's partners if each comes second in a fair part of their pairs.

So independent detectors under a steady laser have none, at up to one click in five pulses each. The
limits are:
- It's a statistical test. Of 145,000 drawn blocks, two had a partner by luck, so trust one that recurs.
- A short block has fewer pairs to show. It takes at least 17 in one order.
- Only the channels that a block's `rhythm` lists have partners, or are partners. Those are its 16 busiest, and up to
  255 if they have 512 clicks in it. Any number of dimmer ones may fire too, but none of them is named, even if it
  would beat chance by most.
- From a lag of two pulses on, a pair only counts if no other click comes between. So in a bright light,
  a partner at the end of a long cable can be missed. So can one whose pairs are spread over several lags.
- Two channels that both keep a regular pace, as overloaded detectors do, need more pairs, since they stay
  in step by chance. Two that are perfectly regular are never partners.
- Light that varies from one pulse to the next makes detectors fire together, and they may be partners.
- The lags are in the period that was found. If that's wrong, partners can be too.

## Size and speed
These are for 100 million clicks each, on four cores of a Xeon with AVX-512, and vary by about a
quarter between runs. Speeds are in millions of clicks a second. A raw click is 96 bits. Each recording
replays a million clicks from [a simulated lab](demo/lab.stet). The Packer is pushed 10,000 clicks at a
time, and the Unpacker 64 KiB.

| Light | Tagger's step | Bits a click | `pack` | Packer | `unpack` | Unpacker |
|-|-|-:|-:|-:|-:|-:|
| Fluorescence | 1 ps | 20.7 | 120 | 55 | 245 | 130 |
| Fluorescence | 78.125 ps, free-running | 14.4 | 105 | 55 | 245 | 135 |
| Fluorescence | 16 ps from each pulse | 18.0 | 90 | 40 | 195 | 105 |
| Photon pairs | 1 ps | 14.2 | 105 | 50 | 200 | 120 |
| Photon pairs | 78.125 ps, free-running | 8.6 | 100 | 45 | 185 | 120 |
| Photon pairs | 16 ps from each pulse | 12.2 | 90 | 40 | 145 | 100 |
| 64 pixels | 1 ps | 21.3 | 50 | 25 | 180 | 105 |
| 64 pixels | 78.125 ps, free-running | 15.1 | 45 | 25 | 185 | 100 |
| 64 pixels | 16 ps from each pulse | 18.2 | 45 | 20 | 130 | 80 |
| A lamp | 1 ps | 21.7 | 125 | 65 | 335 | 135 |

All four use every core. On one, expect to pack 25 to 50 million a second, or half that with 64 pixels,
and to unpack 40 to 90 million. A laser among many strays takes a longer search, which can slow packing
on one core to 4 million a second, and take about 10 MB more. Several detectors that each fire at one
pulse in five, or a laser below 500 kHz, can take about half as long again to pack. Several peaks in a period, or
hundreds of pixels, can take about twice as long.

Streaming through a Packer and an Unpacker takes a process of 15 MB on one core, however long the
recording is. On four, its peak starts at about 20 MB and creeps up ever more slowly, to 43 MB after six
billion clicks. `pack` needs up to about 50 MB besides its clicks and bytes, and `unpack` almost nothing.
With hundreds of channels, packing can take about twice the memory.

A window over everything takes up to about a quarter longer than `unpack`, mostly for its reading, and a
block at a time it's as fast as an Unpacker. Choosing channels can double that time. With delays it takes two
to four times as long, which on 64 pixels was 65 million clicks a second, or 35 million a block at a time. An
open recording holds about 100 bytes a block. From a cached file of 6.8 GB, with 20,000 blocks, opening took
15 ms, and a window of five million clicks 22 ms. Taken all at once, a window needs up to about 70 MB besides
its clicks. Hundreds of thousands of delays can make one over short blocks dozens of times as slow.

To measure your machine, on 20 million of each, or of those with a word in their names:

    stet build bench/main.stet -o tmp/bench && tmp/bench 20 && tmp/bench 20 pixels

It locks onto lasers from 10 Hz to 10 GHz, and at 80 MHz with one click in 10,000 pulses. It misses a
rhythm in these cases, which costs the block its period and a few bits a click:
- More than about three clicks in four are strays, or more than half if the decay fills much of the period.
- Several peaks have decays so long that together they fill the period almost evenly.
- The phase slips by about half a period within 128 clicks.
- Each channel clicks less than about once in a million pulses, or once in 50,000 if half are strays. Among
  hundreds of pixels whose cables differ, it's about once in 200,000.
- Its light comes in bursts, and they're under about 50 pulses long, or have fewer than about five clicks each, or
  are never closer than a thousand times their length.
- The channels take turns, as behind a switch or a scanner. The period can then also be a little off.
- Frequent flushes leave a block about 100 clicks, or up to a few thousand if it has dozens of channels.
- Each pulse gives over about 128 clicks. With 80, it already misses it in some blocks.
- Buffers come a channel at a time, and each channel's own clicks are out of order too, as when the clock wraps.

Such buffers otherwise give the period and partners that the same clicks would in order of time. They take up to
three times as long to pack. They're larger by up to about two bits a click, or by more if they part pairs, or if
the laser drifts within a buffer of many channels.

A steady laser of 10 Hz or more isn't missed for being slow, and its blocks pack as evenly as a fast
one's. But its clicks are too sparse to follow a tagger's step that isn't whole picoseconds, so such a
step can cost them up to about six bits a click:
- A free-running step is only used if it's in sixteenths of a picosecond, as 78.125 ps is, and strays are on
  it too. With any other, a pulse that's a few steps wide is often smaller as plain gaps.
- Steps that are counted from each pulse may be used for the pulse's clicks, but not for strays.

## What's proved
The proofs cover the parts below, and not a whole recording from end to end. These gaps apply throughout:
- Unless a rule says that something never panics, it's only about the calls that return. Running out of memory is
  never ruled out.
- That a good recording is accepted, and that a block's refusal reaches you, are only tested.
- Nothing is proved about whether a reported period, blind interval or partner is right.

**Clicks come back.** A block's clicks are coded in strips of up to 32,768. Decoding a strip succeeds, and
gives every click with its exact time and channel, in its place. That holds for any clicks, however
wrong the period and all else that the packer learned. [proved.stet](proved.stet) has the claim, which calls
the real coder and decoder of a strip.
- The proof hands the decoder the block's tables, pulse times and channel numbers directly. Writing those as
  bytes and reading them back is only tested, and so is putting strips into blocks and blocks into a recording.
- It assumes that the packer's plan fits the block, as in having pulse times for all of its clicks. That's only tested.
- That the coder's tables aren't overfull, and that its stretches of steady period are in order, are checked on
  every call.

**Rounding doesn't build up.** However many pulses have passed, a pulse's time is within one of the tagger's
steps of what the stored period gives without rounding, as long as that fits in an `Int`.

**No bytes make unpacking panic or hang,** in any of the five formats.
- For an Unpacker, that's until it has read 2^56 bytes.
- For `unpack`, it's proved of finding the blocks and of decoding each. Sharing them among the cores is only tested.

**No bytes make opening or a window panic or hang,** if your own reading doesn't. That's so even if the bytes
change or fall short between reads. [proved.stet](proved.stet) has the claim.
- Opening would panic after 2^46 blocks.
- For a window that's taken all at once, it's proved of choosing, decoding and filtering each block, and that
  joining them stays in bounds. Sharing them among the cores is only tested.

**A block is only decoded if it passes its checks.**
- Its body has to match its checksum, which doesn't stop a deliberate forgery. The checks of a header's own
  checksums, and of the blocks' order, are only tested.
- In today's format, it has to have as many clicks as its header says, all within its header's span of time. That
  the span is no wider than the clicks is checked too, but that check is only tested.

**`unpack` and a window never return more than `max_clicks` clicks.**

**A window's rules for choosing blocks and clicks are right.** That a whole window gives you the right clicks is
only tested.
- The rule for blocks never passes over a span that could hold a wanted click. A window only reads a block if
  its span has one of the window's times, under the delay of some channel that the window takes.
- The rule for clicks keeps just the wanted ones of a block, in order, each with its own channel and exactly its
  corrected time. It only refuses a wanted click whose corrected time doesn't fit in an `Int`. With no delays, or
  only delays of 0, it never refuses, and changes no click.
- For `recording.blocks` in today's format, decoding a block and then applying that rule is proved too. For
  `recording.clicks`, and for older formats, it's only tested.
- Listing the blocks on opening, going through all that a window needs, and joining their clicks are only tested.
  So are a recording's `click_count`, `earliest` and `latest`.

**Streaming holds little.**
- A Packer holds back fewer than a block's clicks, and none after `flush`. It makes the right number of full
  blocks. That each gets the right clicks is only tested.
- After a `push`, an Unpacker holds every byte that it hasn't read, and at most twice that many in all.
- Whatever the bytes, `next` never waits for more once 16,777,268 are unread, which is a header and the largest
  body. That a header which claims a larger body is refused at once, and that no packed block is so large, are
  only tested.

## What's only tested
- That a whole recording comes back exactly, headers and frames included, and that the bytes are as
  FORMAT.md says. It's tried on drawn clicks with ties, strays, wild times and wrong periods, in short
  blocks and in long ones with oddities at the edges of strips and runs. A plain decoder that shares no
  code with the package has to agree, and so it must on a sample of the forged blocks that are accepted.
- That no clicks make packing panic. It's tried on those, and at paces from picoseconds to seconds. The
  indexes and sums in rhythm/search.stet are proved safe, and many elsewhere are checked at run time.
- Finding the rhythm, following its drift, learning each channel, and falling back on plain gaps. A
  drifting laser with one detector packs to within 0.1 bit a click of its entropy.
- That lasers of 10 Hz to 100 kHz are reported and pack about as a 1 MHz one does, on drawn ones.
- Partners, on drawn detectors that are independent or paired, with cables, pauses, ringing and overload, and on
  heralds with up to 5,000 dim pixels.
- Finding the laser behind a tagger's steps, strays or overloaded detectors, on drawn ones of each.
- That up to four drawn peaks in a period report the whole period, within the limit above.
- That cameras of 200 to 600 pixels report their laser, with drawn cables, and have none under a lamp.
- That bursts of 10 to 1,000 clicks report their laser among strays, and that a lamp's have none.
- That buffers of any size, a channel at a time, change neither the period nor the partners.
- That older recordings still open. One is stored for PHO1, and eleven for each later format, with
  every coding. The versions whose formats those were wrote them.
- That the lab's recordings get the same period as from the plain packer of the second format, in at
  most 1% more bytes.
- That cut-off recordings, flipped bits and missing blocks are refused, and so are drawn mixtures of
  recordings, and of formats.
- That a whole window is what unpacking, correcting and filtering give, in both ways of taking it, and that it
  reads just the blocks that it meets. It's tried on drawn recordings, windows and delays, out to the ends of
  time, and on 20 million clicks. Its clicks are also tried on every stored recording.
- That a window is exact or fails if drawn bytes are spoiled, before or after opening.
- That opening finds the same faults as unpacking, in every format, and reads and holds as little as it should.
- That streaming's memory doesn't grow. Over 50 million clicks, a script allows it 1 MB on one core and
  16 MB on four.
- That a new program can add the package, prove its claims, use any of its calls and be released, and that the
  examples above run there. slow/released.sh tries that. It takes some minutes, so run it by hand.

Speed, and the memory of `pack` and `unpack`, are only measured.

## Where things are
| Folder | What's in it |
|-|-|
| rhythm/ | Finding the period, tracking its drift, and the fixed-point grid of pulses |
| model/ | Choosing a block's coding from a sample, and turning its strips into columns of numbers |
| entropy/ | Learning a column's shapes, and coding it with tANS tables |
| stream/ | Frames, their checksums and the links between them, and reading windows by their headers |
| legacy/ | Reading blocks in the older formats |
| tests/ | Tests of whole recordings, the plain decoder, in pho2/ the plain packer, and in stored/ old recordings |
| slow/ | A script that adds the package to new programs and releases them, and those programs |

The proofs rest on three files that say what things mean: entropy/stack.stet for bits,
entropy/meaning.stet for a column's code, and model/source.stet for a click's numbers. A folder's lemmas
are in its proofs/. To read a file without its proofs, run `stet doc FILE --code`.
