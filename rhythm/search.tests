import ../tests/helpers/batches { of_clicks }
import ../model/batch { Click }
import ../demo/lab { Detector, Setup, Tagger }

type Frequencies { lasers: List<F64>, steps: List<F64> }

fn search(clicks: [Click]) -> Frequencies {
  found = beats(of_clicks(clicks).0, 1.0)
  Frequencies {
    lasers: found.lasers.map(it => it.frequency),
    steps: found.steps.map(it => it.frequency),
  }
}

fn periods_found(setup: Setup, count: Size = 8000) -> List<F64> {
  found = search(setup.record(count))
  (found.lasers + found.steps).map(frequency => 1.0 / frequency)
}

test "lasers from 10 Hz to 10 GHz are found, and not their harmonics" {
  for period in [100.3, 997.0, 12_500.37, 16_384.0, 1_000_000.5, 1e9, 1e11] {
    detectors = [Detector { channel: 1, photons: 0.02, strays: 0.002, jitter: 8.0 }]
    found = periods_found(Setup { period, detectors: copy detectors })
    expect found.size == 1
    expect (found[0] / period - 1.0).abs() < 1e-5
  }
}

test "a slow decay, and channels half a period apart, don't hide the rhythm" {
  for setup in [lab.fluorescence, lab.photon_pairs] {
    expect (periods_found(setup)[0] / setup.period - 1.0).abs() < 1e-5
  }
}

test "the rhythm is found with one click in 10,000 pulses" {
  setup = Setup { detectors: [Detector { channel: 1, photons: 1e-4 }] }
  expect (periods_found(setup)[0] / setup.period - 1.0).abs() < 1e-8
}

test "a lamp has no rhythm" { expect periods_found(lab.lamp) == [] }

test "the rhythm is found by a detector that's blind for 10,000 pulses" {
  detectors = [Detector { channel: 1, photons: 1e-3, blind: 10_000_000 }]
  setup = Setup { period: 1000.01, detectors: copy detectors }
  expect (periods_found(setup, 2000)[0] / setup.period - 1.0).abs() < 1e-8
}

const steady = Setup { period: 12_500.0, detectors: [Detector { channel: 1, photons: 0.01 }] }

fn finds_the_laser(clicks: [Click]) -> Bool {
  search(clicks).lasers.any(found => (found * steady.period - 1.0).abs() < 1e-5)
}

test "a shutter's rhythm doesn't crowd out the laser's" {
  var clicks = steady.record(8000)
  for i in 0..clicks.size { clicks[i].time += i / 300 * 1_000_000_000_777 }
  expect finds_the_laser(clicks)
}

test "a channel that marks every 128th pulse doesn't hide the fundamental" {
  sync = List.filled_by(6000, i => Click { channel: 0, time: i * 128 * 12_500 + i * i % 7 })
  expect finds_the_laser((steady.record(8000) + sync).sorted_by(click => click.time))
}

test "a wild first click doesn't hide the rhythm" {
  expect finds_the_laser([Click { channel: 1, time: 1 << 50 }] + steady.record(2000))
}

test "a tagger's steps don't crowd out the laser" {
  setup = Setup { ..steady, detectors: [Detector { channel: 1, photons: 0.05, lifetime: 2500.0 }] }
  tagger = Tagger { step: each(16.3, 64.0, 78.125, 156.25), counts_from_pulse: each(false, true) }
  var clicks = setup.retime(setup.record(8000), tagger)
  clicks[1].time += 1  // This leaves the batch no common tick.
  expect finds_the_laser(clicks)
  expect search(clicks).steps != []
}

test "a step doesn't pass off one of the laser's harmonics as the laser" {
  detector = Detector { channel: 1, photons: 0.03, delay: 1000.0, lifetime: 1600.0, blind: 50_000 }
  setup = Setup { period: 50_000.3, detectors: [detector] }
  found = search(setup.retime(setup.record(8000), Tagger { step: 64.0, counts_from_pulse: true }))
  expect found.lasers.map(frequency => (frequency * setup.period).round()) == [1.0]
  expect not found.steps.is_empty()
  expect found.steps.all(frequency => (1.0 / frequency - 64.0).abs() < 0.2)
}
