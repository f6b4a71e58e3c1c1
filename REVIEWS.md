# Reviews

## 2027-01-09, at a5f7af8
No click was lost or changed, and nothing panicked. There are four bugs, all in finding the laser.

**Tried**
- About 110,000 drawn recordings, with ties, wild times, wrapped clocks, disorder and up to 100,000 channels.
  All came back exactly. On a quarter of them, drawn windows with delays matched a plain filter, taken both ways.
- Every cut and flipped bit of a three-block recording, and that recording joined to itself and replaced after
  opening. The bytes were the same for any size of push, and on one core or four.
- About 6,000 simulated labs, from 10 Hz to 10 GHz, with taggers' steps, sync channels, pairs and modulated light.
  Among 1,500 that checked them, no partner or blind interval was wrong for a rightly found period.

### Bugs
The inputs use demo/lab.stet, whose laser has a period of 12,500.37 ps. Each is ten full blocks, so `n` is
1,310,720. Pack it, and read each block's `rhythm` from an Unpacker.

**1. Light with two peaks in each period is reported with a half, a third or a fifth of the period.** Interleaved
excitation and an unbalanced interferometer both give such light. Folding by that period mixes the two peaks.

    Setup { detectors: [
      Detector { channel: 1, photons: 0.005 },
      Detector { channel: 1, photons: 0.005, delay: 5500.0 },
    ] }.record(n)

- Right: 12,500.37, by rule 3 in NOTES.md. The light doesn't repeat any sooner, and README.md only allows a
  fraction for a barely found laser in a short block. With a `delay` of 3,000 it's reported, at 16.48 bits a click.
- Got: 4,166.79 in all ten blocks, at 17.75 bits. A `delay` of 5,000 or 6,000 gives 6,250.2 in all ten. One of
  5,800 gives 2,500.07 in six and 6,250.2 in four.

**2. Light that's switched on and off at 1 MHz is reported as a 1 MHz laser.**

    lab.fluorescence.record(3 * n).filter(click => click.time % 1_000_000 < 500_000)[..n]

- Right: 12,500.37. README.md says that a block reports the rhythm that packs it smallest. A scratch copy that was
  handed the laser's period packed these clicks in 21.48 bits each.
- Got: 1,000,000 in all ten blocks, at 22.31 bits. Switched at 500 kHz, one block in ten is wrong.

**3. With a divided sync channel, a bright laser is reported as the tagger's step, or as a period that nothing has.**

    setup = Setup { detectors: List.filled_by(4, i => Detector {
      channel: i32(i + 1), photons: 0.005, strays: 1e-4, lifetime: 2000.0, delay: F64(2000 + 700 * i), blind: 50_000,
    }) }
    light = setup.record(n)
    sync = List.filled_by(light[n - 1].time / (12_500 * 256), i => Click { channel: 0, time: i * 256 * 1_250_037 / 100 })
    setup.retime((light + sync).sorted_by(click => click.time)[..n], Tagger { step: 78.125, counts_from_pulse: false })

- Right: 12,500.37, as all ten blocks give without the sync, or 256 times that, which README.md allows. Rule 3
  holds whatever the tagger's step, and this laser gives 98% of the detectors' clicks.
- Got: 78.125 in seven blocks of ten. With one detector, and 64 in place of each 256, the sixth block gives 2,507.91.

**4. The laser is lost if each buffer's clicks come a channel at a time,** as from a tagger with a queue for each.

    clicks = Setup {
      detectors: List.filled_by(16, i => Detector { channel: i32(i), photons: 0.01, blind: 50_000 }),
    }.record(n)
    List.filled_by(n.ceil_div(2048), i => clicks.chunk_up_to(i, 2048).sorted_by(click => click.channel)).flatten()

- Right: 12,500.37. README.md allows clicks out of order, and none of its limits on rule 3 applies. These clicks
  take 15.23 bits in order of time, and 15.60 as they are in the scratch copy that was handed the period.
- Got: plain gaps and no period in eight blocks of ten, at 20.12 bits. With buffers of 1,000 it's 20.63 bits, and
  the periods run from 12,499.53 to 12,501.15.

### For the owner to decide
These follow README.md or NOTES.md, but could hurt.
- **A clock that isn't the laser's can be reported as the laser.** Add a marker every 2 µs on a channel of its own
  to `lab.fluorescence`, and every block gives 2,000,000. The rule of the smallest allows that, but README.md's
  limits only warn of a sync channel. With one of those, the period can flip between 1 and N pulses from block
  to block.
- **A plain laser can have no period, and so no partners or blind intervals.** Bug 3's light, with a sync click on
  every pulse, was plain gaps in all ten blocks. So were eight detectors that each saw a photon a pulse at 1 MHz.
  Plain gaps may well be smaller there, but README.md only says "now and then", for narrow pulses.
- **`salvage` counts a block whose body a crash left as zeros.** If the file kept its length, `click_count` includes
  that block, and a window over everything fails as damaged. A block at a time, the earlier blocks can be had.
- **A forged header hides clicks without warning.** With a block's `latest` lowered and the checksums redone, a
  window that should have had 50 clicks had none. `unpack` refused it.
- **Pieces of different PHO3 recordings open as one.** The first block of the stored pho3-lamp.bin, and then the rest
  of pho3-long.bin, gave 1,300 clicks. The same in PHO4 is refused.
- **A corrected time that doesn't fit in an `Int`** fails with "the recording has more than max_clicks clicks", even
  for one click and no limit. NOTES.md already asks about it.

## 2027-01-09, at ee1dbe1
This one looked where the last didn't: at uneven light, many channels, earlier versions, speed and memory. Again no
click was lost or changed, and nothing panicked. There are five more bugs, and the four above aren't fixed yet.

**Tried**
- The versions at 61a044e, 895e4f5, 4804ba1 and a5eae65, which write PHO1 to PHO4, each packed 300 drawn recordings.
  Today's gave them all back exactly, and 3,600 windows with a delay matched a plain filter.
- Over 50,000 drawn full blocks, each timed, with bursts, pauses, regular patterns and up to 5,000 channels.
- Wild times, clocks near the ends of an `Int`, two lasers, afterpulses, both edges of a click, offsets between a
  tagger's channels, fast drift, and cameras of up to 65,536 pixels.
- The bytes were the same from a `--dev` build, under valgrind, and from several tasks packing at once.
  slow/released.sh passes. A build for ARM couldn't be tried, since this toolchain lacks its runtime.

### Bugs
As above, the inputs use demo/lab.stet and `n` is 1,310,720. `rng` starts as `random.new(1)` in each. Sizes "by the
period" are from a scratch copy that was handed the true period, and wrote today's format.

**1. A channel loses its partner if it also fires with many dim channels,** as a herald does with a camera's pixels.

    Setup { pairs: 0.002, detectors: [
      Detector { channel: 0, photons: 0.002 },
      Detector { channel: 1, delay: 1000.0 },
    ] }.record(n).map(click => {
      if click.channel == 1 and rng.chance(0.6) { Click { ..click, channel: i32(2 + rng.below(64)) } } else { click }
    })

- Right: channel 0's partner is 1. README.md says that it's the one that beats chance by most. In the first block,
  channel 1 follows it in the same pulse 17,472 times, and no pixel more than 461 times. None of the limits applies.
- Got: no partner, in all ten blocks, though the period is right and both channels are listed. With 32 pixels in
  place of 64, all ten give 1.

**2. A steady laser is lost if its light comes in bursts,** as from single molecules that cross the focus. These have
about 40 photons, a hundred times a second, and the laser keeps its phase between them.

    var shift = 0
    light = Setup { detectors: [Detector { channel: 1, photons: 0.01, lifetime: 2000.0 }] }.record(n).map(click => {
      if rng.below(40) == 0 { shift += 1_250_037 * rng.below(16_000) }
      Click { ..click, time: click.time + shift }
    })
    dark = Setup { detectors: [Detector { channel: 1, strays: 1e-5 }] }.record(n, 2)
    (light + dark).sorted_by(click => click.time)[..n]

- Right: 12,500.37, by rule 3 in NOTES.md, at 23.49 bits a click by the period. One click in six is a stray, and
  there's a click in every 17,000 pulses, both well within README.md's limits. Even light at those rates is found.
- Got: plain gaps and no period in all ten blocks, at 24.19 bits. With a `lifetime` of 0 it's four blocks, at 22.85
  bits against 19.39.

**3. A steady laser is lost if the channels take turns,** as behind a switch or a scanner. The clicks are in order.

    Setup { detectors: [Detector { channel: 1, photons: 0.01, lifetime: 2000.0, blind: 50_000 }] }.record(n)
      .map(click => Click { ..click, channel: i32(click.time / 100_000_000 % 16) })

- Right: 12,500.37, as all ten blocks give for the same times on one channel. It's 20.73 bits by the period.
- Got: plain gaps in all ten, at 21.72 bits. With turns of 10 µs in place of 100, one block gives 12,502.32.

**4. A camera of 256 pixels or more can lose its laser.** This is much like `lab.pixel_array`, with more pixels.

    Setup { period: 25_000.01, detectors: List.filled_by(256, i => Detector {
      channel: i32(i), photons: 0.0005, delay: F64(131 * i), lifetime: 500.0, blind: 100_000,
    }) }.record(n)

- Right: 25,000.01 in every block, as with 240 pixels. It's 25.22 bits by the period, and README.md has no limit on
  the number of channels.
- Got: plain gaps in two blocks of ten, at 25.59 bits. With 300 pixels it's all ten, at 27.06 bits against 26.88.

**5. A lamp whose clicks go to 256 channels in strict rotation gets a made-up period, and packs slowly.** Few labs
would have this.

    lamp = lab.lamp.retime(lab.lamp.record(n), Tagger { step: 78.125, counts_from_pulse: false })
    List.filled_by(n, i => Click { ..lamp[i], channel: i32(i % 256) })

- Right: the step or no period, at millions of clicks a second, by rule 5. README.md's worst case on one core is
  4 million. On its own two channels, this lamp gives the step, at 48 million.
- Got: eight different periods, from 89 to 174 µs, in ten blocks. It packs 0.5 million clicks a second on one core,
  and 1.3 million on four.

### For the owner to decide
- **A large camera whose delays fill the period gets no rhythm at all.** With 512 or 1,024 pixels in bug 4, nearly all
  share one set of tables, so plain gaps are about as small. NOTES.md implies that, but README.md doesn't warn of it.
- **A dim channel's `blind_pulses` is mostly chance.** Bug 1's pixels are never blind, yet report up to hundreds of
  pulses, or over 20,000 if there are 512 of them. Nothing tells a reader which figures to trust.
- **Two of README.md's gaps are easy to meet.** A 1 kHz laser with 80 photons a pulse was plain gaps in two or three
  blocks of ten, with no blind time and under NOTES.md's 128. With a 4 ns decay, a clear pair had no partner at two
  cable lengths of 80.
- **Frequent flushes cost speed and the period.** With one every 100 clicks, `lab.fluorescence` had no period in any
  block, and packed under a million clicks a second on a busy machine. With one every 1,000, `lab.pixel_array` had
  none in 94%. The docs only say that short blocks pack less well.
- **Many channels go beyond README.md's figures.** With 240, streaming took 26 MB on one core, against 15, and `pack`
  94 MB, against 50. With 262,144 delays, half of those channels chosen and blocks of 1,000, a window over 4 million
  clicks took 2.5 s, which is 45 times as long as without the delays.
- **A summary can be replaced without redoing any checksum.** With bytes 28 to 51 from another recording, `salvage`
  kept the first block with the other's times, and a window on its real times was empty. It did return a fault, for
  the next block, and `open` and `unpack` refuse the file.
