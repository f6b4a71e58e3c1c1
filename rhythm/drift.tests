import ../tests/helpers/batches { of_clicks }
import ../demo/lab { Detector, Setup }
import ../model/batch { Click }

// Returns the interquartile range of the delays on the tracked grid, and the count of spans. With a
// jitter of 30 ps and no strays, perfect tracking gives a range of 40 ps.
fn tracked(clicks: [Click], period: F64) -> (Int, Int) {
  arrivals = of_clicks(clicks).0
  found = track(arrivals, Beat { frequency: 1.0 / period, strength: 0.8 })?.ruler()
    else panic("the period is in range")
  var pulses = List.filled(clicks.size, 0), delays = List.filled(clicks.size, 0)
  found.split(0, arrivals.times, edit pulses, edit delays)
  expect found.spans.last()?.end == clicks.size
  delays.sort()
  (delays[delays.size * 3 / 4] - delays[delays.size / 4], found.spans.size)
}

const steady = Setup { detectors: [Detector { channel: 1, photons: 0.01 }] }

test "a steady laser takes one span, even if the frequency given is a little off" {
  (spread, span_count) = tracked(steady.record(8000), steady.period * 1.000001)
  expect spread <= 43 and span_count == 1
}

test "a phase that wanders by more than a period is followed" {
  setup = Setup { ..steady, wander: 4e-6, wander_time: 2e10 }
  expect tracked(setup.record(16_000), setup.period).0 <= 45
}

test "a sharp pulse in a long period isn't blurred by strays" {
  setup = Setup { period: 1e9, detectors: [Detector { channel: 1, photons: 0.1, strays: 0.01 }] }
  expect tracked(setup.record(8000), setup.period).0 <= 48
}

test "the lock is regained after a pause and a jump in phase" {
  var clicks = steady.record(8000)
  for edit click in clicks[3000..] { click.time += 60_000_000_004_321 }
  expect tracked(clicks, steady.period).0 <= 45
}

test "a frequency that no grid can have is refused" {
  arrivals = of_clicks(steady.record(10)).0
  expect track(arrivals, Beat { frequency: each(0.0, -1.0, 0.5, 1e-15, F64.nan()), strength: 1.0 })
    is none
}

test "a long batch is followed as closely from glimpses" {
  set_time_limit(120s)
  setup = Setup { ..steady, wander: 1e-7 }
  expect tracked(setup.record(100_000), setup.period).0 <= 43
}
