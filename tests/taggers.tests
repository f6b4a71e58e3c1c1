// Times the same light with all sorts of taggers. The step must never change what I'm told.

import photons { Click }
import random { Rng }
import ../demo/lab { Detector, Setup, Tagger }
import ./helpers/draws { any_of }
import ./helpers/reading { first_block }
import ./plain

fn any_setup(edit rng: Rng) -> Setup {
  period = any_of(edit rng, [2000.3, 12_500.0, 12_500.37, 13_157.894, 25_000.01])
  detectors = List.filled_by(rng.between(1, 3), i => {
    Detector {
      channel: i32(i),
      photons: any_of(edit rng, [0.003, 0.01]),
      strays: any_of(edit rng, [0.0, 1e-4]),
      delay: period * rng.float(),
      lifetime: period * any_of(edit rng, [0.02, 0.1, 0.2]),
      blind: 50_000,
    }
  })

  Setup { period, wander: any_of(edit rng, [0.0, 1e-7]), detectors }
}

fn any_tagger(edit rng: Rng) -> Tagger {
  step = 1.0 + 159.0 * rng.float()
  Tagger {
    step: if rng.chance(0.5) { step.round() } else { step },
    counts_from_pulse: rng.chance(0.5),
  }
}

// The clicks have to come back from both decoders, in one block that reports this period.
fn expect_period(clicks: [Click], period: F64) {
  bytes = photons.pack(clicks)
  block = first_block(bytes)
  expect block.clicks == clicks and plain.unpack(bytes) == clicks
  expect block.rhythm is some(found) and (found.period / period - 1.0).abs() < 2e-6
}

test "the laser's period is reported whatever the tagger's step" (seed: Int) {
  set_time_limit(120s)
  var rng = random.new(seed)
  setup = any_setup(edit rng)
  light = setup.record(8000, seed)
  var clicks = setup.retime(light, any_tagger(edit rng))
  for _ in 0..rng.below(2) * rng.below(80) { clicks[rng.below(clicks.size)].time += rng.below(500) }

  expect_period(light, setup.period)
  expect_period(clicks, setup.period)
}

test "ties, wild times and pauses come back from among a tagger's steps" (seed: Int) {
  set_time_limit(120s)
  var rng = random.new(seed)
  setup = any_setup(edit rng)
  var clicks = setup.retime(setup.record(4000, seed), any_tagger(edit rng))
  for _ in 0..rng.below(6) {
    at = rng.between(1, clicks.size - 1)
    any_size = Int.wrap(rng.next()) >> rng.below(64)
    match rng.below(4) {
      0 => clicks[at].time = clicks[at - 1].time
      1 => clicks.swap(at, rng.below(at))
      2 => clicks[at].time = clicks[at].time +% any_size
      else => for edit click in clicks[at..] { click.time = click.time +% any_size }
    }
  }

  bytes = photons.pack(clicks)
  expect photons.unpack(bytes) == clicks and plain.unpack(bytes) == clicks
}
