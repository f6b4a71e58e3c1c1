// A simulated photonics lab, for the demo, the benchmark and the tests. Times are in picoseconds.

import math { tau }
import photons { Click }
import random { Rng }

pub data Detector {
  channel: i32,
  photons: F64 = 0.0,   // Photons that it sees from each pulse, on average.
  strays: F64 = 0.0,    // Dark counts and room light in each period, on average.
  delay: F64 = 0.0,     // The time that light and cables take.
  lifetime: F64 = 0.0,  // The mean of the sample's decay.
  jitter: F64 = 30.0,   // The standard deviation of its timing.
  blind: Int = 0,       // How long it's dead after a click.
}

pub data Setup {
  detectors: List<Detector>,
  period: F64 = 12_500.37,
  wander: F64 = 0.0,        // The period swings by this fraction either way,
  wander_time: F64 = 5e10,  // and takes this long to swing back.
  pairs: F64 = 0.0,         // Pairs from each pulse that both of the first two detectors see.
  tick: Int = 1,            // The tagger's resolution.
}

// Returns the first `count` clicks of a run, in order of time.
pub fn Setup.record(self, count: Size, seed: Int = 1) -> List<Click> {
  rates = @detectors.flat_map(detector => [detector.photons, detector.strays]) + [@pairs]
  total_rate = rates.sum()
  var rng = random.new(seed), hits = List<Hit>(), pulses = 0.0
  loop {
    for _ in 0..count + count / 8 {
      pulses += exponential(edit rng) / total_rate
      source = rng.weighted(rates) else panic("a setup needs some light")
      if source == rates.size - 1 {
        for detector in 0..2 { hits.push(@photon(detector, pulses.floor(), edit rng)) }
      } else if source % 2 == 0 {
        hits.push(@photon(source / 2, pulses.floor(), edit rng))
      } else {
        hits.push(@hit(source / 2, @time_of(pulses)))
      }
    }

    hits.sort_by_int(hit => hit.time)
    clicks = @detect(hits)
    if clicks.size >= count { return copy clicks[..count] }
  }
}

// A tagger whose steps, in picoseconds, needn't be whole. It counts them from each pulse, or
// freely.
pub data Tagger { step: F64, counts_from_pulse: Bool }

// Returns this setup's clicks as a coarser tagger would have timed them.
pub fn Setup.retime(self, clicks: [Click], tagger: Tagger) -> List<Click> {
  clicks.map(click => {
    time = F64(click.time)
    origin = if tagger.counts_from_pulse { @last_pulse_time(time) } else { 0.0 }
    delay = tagger.step * ((time - origin) / tagger.step).floor()
    Click { ..click, time: picoseconds(origin.round() + delay.round()) }
  })
}

fn Setup.last_pulse_time(self, time: F64) -> F64 {
  if_steady = time / @period
  @time_of((if_steady + (time - @time_of(if_steady)) / @period).floor())
}

// Light that reaches a detector, which clicks unless it's blind.
type Hit { detector: Int, time: Int }

fn Setup.time_of(self, pulses: F64) -> F64 {
  steady = pulses * @period
  steady + @wander * @wander_time / tau * (tau * steady / @wander_time).sin()
}

fn Setup.photon(self, detector: Int, pulse: F64, edit rng: Rng) -> Hit {
  Detector { delay, lifetime, jitter, .. } = @detectors[detector]
  @hit(detector, @time_of(pulse) + delay + lifetime * exponential(edit rng) + jitter * rng.normal())
}

fn Setup.hit(self, detector: Int, time: F64) -> Hit {
  Hit { detector, time: picoseconds(time).round_down(@tick) }
}

fn picoseconds(time: F64) -> Int {
  time.floor().to_int() else panic("a run can't last for months")
}

fn Setup.detect(self, hits: [Hit]) -> List<Click> {
  var ready = List.filled(@detectors.size, Int.min_value()), clicks = List<Click>()
  for hit in hits {
    if hit.time < ready[hit.detector] { continue }
    ready[hit.detector] = hit.time + @detectors[hit.detector].blind
    clicks.push(Click { channel: @detectors[hit.detector].channel, time: hit.time })
  }

  clicks
}

fn exponential(edit rng: Rng) -> F64 { -(1.0 - rng.float()).ln() }

// A dye's decay under a drifting 80 MHz laser, seen by two detectors.
pub const fluorescence = Setup {
  wander: 1e-7,
  detectors: [
    Detector { channel: 1, photons: 0.01, strays: 1e-4, lifetime: 2500.0, blind: 50_000 },
    Detector { channel: 2, photons: 0.005, delay: 900.0, lifetime: 800.0, blind: 80_000 },
  ],
}

// A source of photon pairs, with fast detectors.
pub const photon_pairs = Setup {
  period: 13_157.894,
  wander: 1e-7,
  pairs: 0.004,
  detectors: [
    Detector { channel: 1, photons: 0.004, strays: 2e-4, jitter: 20.0, blind: 40_000 },
    Detector { channel: 2, photons: 0.004, strays: 2e-4, delay: 6500.0, blind: 40_000 },
  ],
}

// A camera of 64 pixels, each with its own cable, under a drifting 40 MHz laser.
pub const pixel_array = Setup {
  period: 25_000.01,
  wander: 1e-7,
  detectors: List.filled_by(64, i => {
    Detector {
      channel: i32(i),
      photons: 0.002,
      strays: 2e-5,
      delay: F64(i * 131),
      lifetime: 500.0,
      blind: 100_000,
    }
  }),
}

// A long decay, on a detector that fires almost as soon as it can. Behind a free-running tagger,
// it's smallest by the steps alone.
pub const saturated = Setup {
  detectors: [Detector { channel: 1, photons: 0.5, strays: 0.3, lifetime: 2500.0, blind: 55_000 }],
}

// A lamp, which has no rhythm.
pub const lamp = Setup {
  detectors: [
    Detector { channel: 1, strays: 0.01, blind: 50_000 },
    Detector { channel: 2, strays: 0.01, blind: 50_000 },
  ],
}
