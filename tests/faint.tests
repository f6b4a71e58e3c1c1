// Buries a laser in strays. It may be missed in the end, but nothing else may be reported for it.

import photons { Click, block_size }
import random
import ../demo/lab { Detector, Setup }
import ./helpers/packing { period_of }

// `stray_share` of the clicks are strays.
fn buried(period: F64, clicks_per_pulse: F64, stray_share: F64) -> Setup {
  strays = clicks_per_pulse * stray_share
  Setup {
    period,
    detectors: [Detector { channel: 1, photons: clicks_per_pulse - strays, strays, blind: 50_000 }],
  }
}

test "an 80 MHz laser among 65% strays isn't reported as its 11th harmonic" {
  period = period_of(buried(12_500.37, 0.01, 0.65).record(block_size, 7))
  expect period is some(found) and (found - 12_500.37).abs() < 0.01
}

// The search sees both, and the harmonic is tracked so much better that it would pack smaller.
test "a faint laser's harmonic isn't tried beside it" {
  period = period_of(buried(1e8, 0.5, 0.6809209968686745).record(40_000, 7025))
  expect period is some(found) and (found / 1e8 - 1.0).abs() < 2e-6
}

test "a laser among strays is reported exactly, and is only missed if over two thirds are strays" (
  seed: Int,
) {
  set_time_limit(120s)
  var rng = random.new(seed)
  (period, clicks_per_pulse) = rng.choice([
    (12_500.37, 0.01),
    (50_000.3, 0.002),
    (1e6, 0.05),
    (1e8, 0.5),
  ]) else panic("there are four")
  stray_share = 0.4 + 0.45 * rng.float()
  match period_of(buried(period, clicks_per_pulse, stray_share).record(40_000, seed)) {
    some(found) => expect (found / period - 1.0).abs() < 2e-6
    none => expect stray_share > 2.0 / 3.0
  }
}
