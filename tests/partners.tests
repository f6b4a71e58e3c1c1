// Tells detectors that fire together from those that only do so by chance.

import photons { Click, block_size }
import random { Rng }
import ../demo/lab { Detector, Setup, Tagger }
import ../model/choice
import ./helpers/batches { of_clicks }
import ./helpers/draws { any_of, draw, pulse_time }
import ./helpers/lights { herald_with }
import ./helpers/packing { pack_and_describe }

// Returns each block's channels that have partners, with those partners, in order.
fn partners_in(clicks: [Click]) -> List<List<(i32, i32)>> {
  pack_and_describe(clicks).map(block => {
    rhythm = block.rhythm else panic("the laser wasn't found")
    rhythm.channels.filter_map(it => it.partner.map(other => (it.channel, other))).sorted()
  })
}

// Each channel fires at one pulse in `alone`. Channels 1 and 2 also do at one in `paired`.
fn three_blocks(channels: i32, alone: Int, paired: Int? = none) -> List<Click> {
  var clicks = List<Click>(), x = 1, pulse = 0
  while clicks.size < 3 * block_size {
    is_pair = paired is some(odds) and draw(edit x) % odds == 0
    start = clicks.size
    for channel in 1..=channels {
      if draw(edit x) % alone == 0 or (is_pair and channel <= 2) {
        clicks.push(Click { channel, time: 12_500 * pulse + draw(edit x) % 2000 })
      }
    }

    clicks[start..].sort_by(click => click.time)
    pulse += 1
  }

  clicks.truncate(3 * block_size)
  clicks
}

test "bright, independent detectors have no partners" {
  set_time_limit(120s)
  (channels, alone) = each((i32(4), 20), (i32(2), 10), (i32(4), 5))
  expect partners_in(three_blocks(channels, alone)) == [[], [], []]
}

test "a real pair is reported among independent detectors, and they aren't" {
  set_time_limit(120s)
  (alone, paired) = each((20, 100), (200, 1000), (5, 100))
  for found in partners_in(three_blocks(4, alone, paired)) { expect found == [(1, 2), (2, 1)] }
}

// Detectors that each click at up to one pulse in five, with any cables, decays and blind times.
fn independent(edit rng: Rng, count: Size) -> Setup {
  most = any_of(edit rng, [0.002, 0.02, 0.05, 0.2, 0.2])
  (cable, lifetime) = (any_of(edit rng, [0.0, 2000.0, 40_000.0]), any_of(edit rng, [0.0, 1500.0]))
  (strays, blind) = (any_of(edit rng, [0.0, 0.1]), any_of(edit rng, [0, 5000, 30_000, 80_000]))
  detectors = List.filled_by(count, at => {
    clicks = most * any_of(edit rng, [1.0, 1.0, 0.5, 0.1])
    Detector {
      channel: i32(at),
      photons: clicks * (1.0 - strays),
      strays: clicks * strays,
      delay: cable * rng.float(),
      lifetime,
      blind,
    }
  })

  Setup { detectors }
}

fn any_tagger(edit rng: Rng) -> Tagger {
  Tagger {
    step: any_of(edit rng, [1.0, 1.0, 16.0, 78.125, 156.25]),
    counts_from_pulse: rng.chance(0.3),
  }
}

// Adds what changes the detectors' rates, but doesn't make them fire together.
fn disturbed(edit rng: Rng, take clicks: List<Click>) -> List<Click> {
  at = rng.below(clicks.size)
  match rng.below(6) {
    // The recording is paused.
    0 => for edit click in clicks[at..] { click.time += 1_250_037 * 1_000_000 }

    // Two detectors are switched on late.
    1 => clicks = clicks[..at].filter(click => click.channel >= 2) + clicks[at..]

    // Each detector rings.
    2 => {
      rings = rng.between(2, 4)
      clicks = clicks
        .flat_map(it => List.filled_by(rings, k => Click { ..it, time: it.time + 625 * k }))
        .sorted_by(click => click.time)
    }
    else => {}
  }

  clicks
}

// Plain gaps have no partners.
fn has_partners(clicks: [Click]) -> Bool {
  pack_and_describe(clicks).any(block => {
    block.rhythm is some(found) and found.channels.any(it => it.partner is not none)
  })
}

fn independent_clicks(edit rng: Rng) -> List<Click> {
  setup = independent(edit rng, any_of(edit rng, [2, 2, 3, 4, 8, 16, 64]))
  clicks = setup.record(any_of(edit rng, [3000, 30_000, block_size]), rng.below(1 << 30))
  disturbed(edit rng, setup.retime(clicks, any_tagger(edit rng)))
}

test "no independent detectors have partners" (seed: Int) {
  set_time_limit(120s)
  var rng = random.new(seed)
  expect not has_partners(independent_clicks(edit rng))
}

// The first has the laser's period noted, and the second doesn't.
test "nor do they in a block that's coded by the tagger's steps" {
  var rng = random.new(each(2018, 1558))
  clicks = independent_clicks(edit rng)
  (batch, legend) = of_clicks(clicks)
  expect choice.smallest(batch, legend).counting is :by_laser(_)
  expect not has_partners(clicks)
}

// Two of these can stay in step for hundreds of clicks.
fn overloaded_clicks(edit rng: Rng) -> List<Click> {
  detector = Detector {
    channel: 0,
    photons: 1.0 + 3.0 * rng.float(),
    delay: 200.0,
    lifetime: any_of(edit rng, [200.0, 1000.0]),
    blind: rng.between(55_000, 100_000),
  }

  detectors = List.filled_by(rng.between(2, 4), at => Detector { ..detector, channel: i32(at) })
  Setup { detectors }.record(any_of(edit rng, [2000, 8000]), rng.below(1 << 30))
}

test "nor do detectors that fire almost as soon as they can" (seed: Int) {
  set_time_limit(120s)
  var rng = random.new(seed)
  expect not has_partners(overloaded_clicks(edit rng))
}

// Channel 1 follows channel 0 in the same pulse, or after a cable. The pairs are a few times as
// many as RHYTHM.md says that they need to be, or far more.
fn paired_clicks(edit rng: Rng) -> List<Click> {
  var setup = independent(edit rng, any_of(edit rng, [2, 3, 4, 8, 16]))
  for edit detector in setup.detectors { (detector.blind, detector.lifetime) = (5000, 0.0) }
  rates = setup.detectors.map(detector => detector.photons + detector.strays)

  // After a longer cable, the partner has to be the next click.
  lag = rng.below(max((0.3 / rates.sum()).to_int_clamped(0, 31), 2))
  setup.detectors[1].delay = setup.detectors[0].delay + 200.0 + F64(lag) * setup.period

  pulses = F64(block_size) / rates.sum()
  needed = 16.0 + 6.0 * (pulses * rates[0] * rates[1]).sqrt()
  setup.pairs = any_of(edit rng, [4.0, 10.0, 100.0]) * needed / pulses
  setup.pairs = min(setup.pairs, 0.2)
  setup.retime(setup.record(block_size, rng.below(1 << 30)), any_tagger(edit rng))
}

test "a real pair is reported, bright or dim, and nothing else is" (seed: Int) {
  set_time_limit(120s)
  var rng = random.new(seed)
  clicks = paired_clicks(edit rng)

  // With more clicks than pulses, plain gaps can be the smallest coding.
  is_crowded = clicks[block_size - 1].time < 12_500 * block_size
  if is_crowded and pack_and_describe(clicks)[0].rhythm is none { return }
  found = partners_in(clicks)[0]
  expect found == [(0, 1)] or found == [(0, 1), (1, 0)]
}

test "a herald keeps its partner if it also fires with many dim pixels" {
  set_time_limit(120s)
  pixels = each(32, 64, 128)
  clicks = herald_with(pixels, 4 * block_size)
  expect pixels != 64
    or clicks[..3].map(it => (it.channel, it.time))
      == [(0, 950_122), (0, 1_475_084), (19, 1_476_048)]
  expect partners_in(clicks) == [[(0, 1)], [(0, 1)], [(0, 1)], [(0, 1)]]
}

// A herald's other photon goes to one of a few detectors, or to any pixel of a camera. Each of
// those has its own cable. Returns the clicks, and how many of the herald's pairs each channel has.
fn heralded_clicks(edit rng: Rng) -> (List<Click>, Map<i32, Int>) {
  (detectors, pixels) = (rng.between(1, 3), any_of(edit rng, [1, 14, 15, 40, 250, 300, 5000]))
  (pixel_share, paired) = (any_of(edit rng, [0.1, 0.6, 0.9]), 0.3 + 0.7 * rng.float())
  lags = List.filled_by(detectors + 1, _ => any_of(edit rng, [0, 0, 1, 7]))
  step = any_of(edit rng, [8, 8, 625])  // The tagger's, in eighths of a picosecond.
  count = any_of(edit rng, [10_000, 40_000, block_size])
  var clicks = List<Click>(), pairs = Map<i32, Int>(), pulse = 0
  while clicks.size < count - 1 {
    pulse += 10 + rng.below(200)
    clicks.push(Click { channel: 0, time: pulse_time(pulse) + rng.below(300) })
    if not rng.chance(paired) { continue }
    path = if rng.chance(pixel_share) { detectors } else { rng.below(detectors) }
    channel = i32(1 + path + if path == detectors { rng.below(pixels) } else { 0 })
    clicks.push(Click { channel, time: pulse_time(pulse + lags[path]) + 1000 + rng.below(300) })
    pairs.increment(channel)
  }

  (clicks.map(it => Click { ..it, time: it.time * 8 / step * step / 8 }), pairs)
}

test "a herald's partner is the channel that follows it most, however many others do" (seed: Int) {
  set_time_limit(120s)
  var rng = random.new(seed)
  (clicks, pairs) = heralded_clicks(edit rng)
  [(0, partner)] = partners_in(clicks)[0] else panic("just the herald should have a partner")
  expect pairs.get(partner) == pairs.values().max()
}
