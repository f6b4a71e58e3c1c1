# Reviews

## 2027-01-09, at a5f7af8
No click was lost or changed, and nothing panicked. There are four bugs, all in finding the laser.

**Tried**
- About 110,000 drawn recordings, with ties, wild times, wrapped clocks, disorder and up to 100,000 channels.
  All came back exactly. On a quarter of them, drawn windows with delays matched a plain filter, taken both ways.
- Every cut and flipped bit of a three-block recording, and that recording joined to itself and replaced after
  opening. The bytes were the same for any size of push, and on one core or four.
- About 6,000 simulated labs, from 10 Hz to 10 GHz, with taggers' steps, sync channels, pairs and modulated light.
  Among 1,500 that checked them, no partner or blind interval was wrong for a rightly found period.

### Bugs
The inputs use demo/lab.stet, whose laser has a period of 12,500.37 ps. Each is ten full blocks, so `n` is
1,310,720. Pack it, and read each block's `rhythm` from an Unpacker.

**1. Light with two peaks in each period is reported with a half, a third or a fifth of the period.** Interleaved
excitation and an unbalanced interferometer both give such light. Folding by that period mixes the two peaks.

    Setup { detectors: [
      Detector { channel: 1, photons: 0.005 },
      Detector { channel: 1, photons: 0.005, delay: 5500.0 },
    ] }.record(n)

- Right: 12,500.37, by rule 3 in NOTES.md. The light doesn't repeat any sooner, and README.md only allows a
  fraction for a barely found laser in a short block. With a `delay` of 3,000 it's reported, at 16.48 bits a click.
- Got: 4,166.79 in all ten blocks, at 17.75 bits. A `delay` of 5,000 or 6,000 gives 6,250.2 in all ten. One of
  5,800 gives 2,500.07 in six and 6,250.2 in four.

**2. Light that's switched on and off at 1 MHz is reported as a 1 MHz laser.**

    lab.fluorescence.record(3 * n).filter(click => click.time % 1_000_000 < 500_000)[..n]

- Right: 12,500.37. README.md says that a block reports the rhythm that packs it smallest. A scratch copy that was
  handed the laser's period packed these clicks in 21.48 bits each.
- Got: 1,000,000 in all ten blocks, at 22.31 bits. Switched at 500 kHz, one block in ten is wrong.

**3. With a divided sync channel, a bright laser is reported as the tagger's step, or as a period that nothing has.**

    setup = Setup { detectors: List.filled_by(4, i => Detector {
      channel: i32(i + 1), photons: 0.005, strays: 1e-4, lifetime: 2000.0, delay: F64(2000 + 700 * i), blind: 50_000,
    }) }
    light = setup.record(n)
    sync = List.filled_by(light[n - 1].time / (12_500 * 256), i => Click { channel: 0, time: i * 256 * 1_250_037 / 100 })
    setup.retime((light + sync).sorted_by(click => click.time)[..n], Tagger { step: 78.125, counts_from_pulse: false })

- Right: 12,500.37, as all ten blocks give without the sync, or 256 times that, which README.md allows. Rule 3
  holds whatever the tagger's step, and this laser gives 98% of the detectors' clicks.
- Got: 78.125 in seven blocks of ten. With one detector, and 64 in place of each 256, the sixth block gives 2,507.91.

**4. The laser is lost if each buffer's clicks come a channel at a time,** as from a tagger with a queue for each.

    clicks = Setup {
      detectors: List.filled_by(16, i => Detector { channel: i32(i), photons: 0.01, blind: 50_000 }),
    }.record(n)
    List.filled_by(n.ceil_div(2048), i => clicks.chunk_up_to(i, 2048).sorted_by(click => click.channel)).flatten()

- Right: 12,500.37. README.md allows clicks out of order, and none of its limits on rule 3 applies. These clicks
  take 15.23 bits in order of time, and 15.60 as they are in the scratch copy that was handed the period.
- Got: plain gaps and no period in eight blocks of ten, at 20.12 bits. With buffers of 1,000 it's 20.63 bits, and
  the periods run from 12,499.53 to 12,501.15.

### For the owner to decide
These follow README.md or NOTES.md, but could hurt.
- **A clock that isn't the laser's can be reported as the laser.** Add a marker every 2 µs on a channel of its own
  to `lab.fluorescence`, and every block gives 2,000,000. The rule of the smallest allows that, but README.md's
  limits only warn of a sync channel. With one of those, the period can flip between 1 and N pulses from block
  to block.
- **A plain laser can have no period, and so no partners or blind intervals.** Bug 3's light, with a sync click on
  every pulse, was plain gaps in all ten blocks. So were eight detectors that each saw a photon a pulse at 1 MHz.
  Plain gaps may well be smaller there, but README.md only says "now and then", for narrow pulses.
- **`salvage` counts a block whose body a crash left as zeros.** If the file kept its length, `click_count` includes
  that block, and a window over everything fails as damaged. A block at a time, the earlier blocks can be had.
- **A forged header hides clicks without warning.** With a block's `latest` lowered and the checksums redone, a
  window that should have had 50 clicks had none. `unpack` refused it.
- **Pieces of different PHO3 recordings open as one.** The first block of the stored pho3-lamp.bin, and then the rest
  of pho3-long.bin, gave 1,300 clicks. The same in PHO4 is refused.
- **A corrected time that doesn't fit in an `Int`** fails with "the recording has more than max_clicks clicks", even
  for one click and no limit. NOTES.md already asks about it.
