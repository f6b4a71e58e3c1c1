// Tries light with several peaks in each period, as from interleaved excitation.

import photons { Click, block_size }
import random { Rng }
import ../demo/lab { Detector, Setup, Tagger }
import ./helpers/draws { any_of, draw, pulse_time }
import ./helpers/lights { opposite_peaks }
import ./helpers/packing { expect_laser, period_of }

test "light with two peaks in each period is reported with the whole period" {
  set_time_limit(120s)
  var x = 1, pulse = 0
  later = each(3000, 5000, 5500, 5800, 6000)
  clicks = List.filled_by(4 * block_size, _ => {
    pulse += 5 + draw(edit x) % 200
    Click { channel: 1, time: pulse_time(pulse) + later * (draw(edit x) % 2) + draw(edit x) % 100 }
  })

  expect later != 5500 or clicks[..3].map(click => click.time) == [950_114, 1_480_626, 3_555_696]
  expect_laser(clicks, 12_500.37, if later == 3000 { 15.81 } else { 16.3 })
}

test "a laser that really is twice as fast is reported so" {
  set_time_limit(120s)
  var x = 1, pulse = 0
  clicks = List.filled_by(4 * block_size, _ => {
    pulse += 5 + draw(edit x) % 200
    Click { channel: 1, time: pulse_time(pulse) / 2 + draw(edit x) % 100 }
  })

  expect clicks[0].time == 475_108
  expect_laser(clicks, 6250.185, 14.4)
}

test "opposite peaks are taken for a faster laser if they're alike, and not if one is brighter" {
  set_time_limit(120s)
  (odds, first_time, period) = each((2, 956_364, 6250.185), (4, 950_114, 12_500.37))
  clicks = opposite_peaks(odds)
  expect clicks[0].time == first_time
  expect period_of(clicks) is some(told) and (told - period).abs() <= 0.01
}

type Peak { delay: F64, brightness: F64 }

// Each peak decays with this `lifetime`. There are this many `strays` for each of their clicks.
type Light { period: F64, peaks: List<Peak>, lifetime: F64, strays: F64 }

// Up to four peaks, which are often at or near a simple fraction of the period.
fn any_light(edit rng: Rng) -> Light {
  period = any_of(edit rng, [12_500.0, 12_500.37, 25_000.01, 1_000_000.7, 1_000_000_000.3])
  (count, are_alike) = (any_of(edit rng, [1, 2, 2, 2, 3, 4]), rng.chance(0.5))
  (slots, scatter) = (count + rng.below(3), any_of(edit rng, [0.0, 0.03, 0.1, 1.0]))
  peaks = List.filled_by(count, at => Peak {
    delay: period * (F64(at) / F64(slots) + scatter * rng.float()),
    brightness: if are_alike { 1.0 } else { any_of(edit rng, [0.1, 0.3, 0.7, 1.0]) },
  })

  (lifetime, strays) = (any_of(edit rng, [0.0, 300.0]), any_of(edit rng, [0.0, 0.02, 0.2]))
  Light { period, peaks, lifetime, strays }
}

// A block of this light, on up to 16 channels with their own cables, from any tagger.
fn Light.any_block(self, edit rng: Rng) -> List<Click> {
  var detectors = List<Detector>()
  channels = any_of(edit rng, [1, 1, 2, 16])
  for channel in 0..channels {
    cable = 12_500.0 * rng.float()
    for peak in @peaks {
      photons = 0.01 * peak.brightness / F64(channels)
      (strays, delay) = (photons * @strays, cable + peak.delay)
      detectors.push(Detector {
        channel: i32(channel),
        photons,
        strays,
        delay,
        lifetime: @lifetime,
      })
    }
  }

  wander = if @period < 100_000.0 { any_of(edit rng, [0.0, 1e-7]) } else { 0.0 }
  setup = Setup { detectors, period: @period, wander }
  step = any_of(edit rng, [1.0, 1.0, 16.0, 78.125])
  light = setup.record(block_size, rng.below(1_000_000))
  var clicks = setup.retime(light, Tagger { step, counts_from_pulse: rng.chance(0.5) })

  // After a pause, the laser has another phase.
  if rng.chance(0.3) {
    for edit click in clicks[rng.below(block_size)..] { click.time += 10_000 * 100_000_007 }
  }

  clicks
}

// Returns the share of this light that has a match one of so many `parts` of a period later.
// RHYTHM.md gives its limit in these terms.
fn Light.matched_share(self, parts: F64) -> F64 {
  reach = (max(250.0, @period / 100.0) + @lifetime) / @period
  matched = @peaks.sum(peak => {
    near = @peaks.filter(other => {
      miss = (other.delay - peak.delay) / @period - 1.0 / parts
      (miss - miss.round()).abs() < reach
    })

    min(peak.brightness, near.sum(other => other.brightness))
  })

  (matched / @peaks.sum(peak => peak.brightness) + @strays) / (1.0 + @strays)
}

test "any peaks report the whole period, unless they're nearly a faster laser's" (seed: Int) {
  set_time_limit(120s)
  var rng = random.new(seed)
  light = any_light(edit rng)
  told = period_of(light.any_block(edit rng)) else panic("the laser wasn't found")
  parts = (light.period / told).round()
  expect (parts * told / light.period - 1.0).abs() < 1e-6
  expect parts == 1.0 or (parts <= 6.0 and light.matched_share(parts) > 2.0 / 3.0)
}
