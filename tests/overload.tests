// Overloads detectors, so that they fire almost as soon as they can and make a rhythm of their own.

import photons { Click }
import random
import ../demo/lab { Detector, Setup }
import ../rhythm/search
import ./helpers/batches { of_clicks }
import ./helpers/packing { period_of }

test "an 80 MHz laser is reported by two detectors that fire at nearly every seventh pulse" {
  detector = Detector { channel: 1, photons: 4.0, delay: 200.0, lifetime: 1000.0, blind: 80_000 }
  setup = Setup { detectors: [detector, Detector { ..detector, channel: 2 }] }
  expect period_of(setup.record(4000)) is some(found) and (found - setup.period).abs() < 0.01
}

// Plain gaps can be the smallest coding of such clicks, and then the block has no period.
test "a laser is found behind overloaded detectors, and their own rhythm isn't reported" (
  seed: Int,
) {
  set_time_limit(120s)
  var rng = random.new(seed)
  detector = Detector {
    channel: 1,
    photons: 2.0 + 2.0 * rng.float(),
    delay: 200.0,
    lifetime: 1000.0,
    blind: rng.between(20_000, 100_000),
  }

  period = 10_000.0 + 15_000.0 * rng.float()
  clicks =
    Setup { period, detectors: [detector, Detector { ..detector, channel: 2 }] }.record(4000, seed)
  found = search.beats(of_clicks(clicks).0, 1.0)
  expect found.lasers.any(beat => (beat.frequency * period - 1.0).abs() < 1e-4)
  if period_of(clicks) is some(told) { expect (told / period - 1.0).abs() < 1e-5 }
}
