// Finds the laser's frequency from the clicks alone.
//
// Most pulses give no click, so the clicks can't be transformed directly. But the lag between two
// clicks of one lane tends to be a whole number of periods, whatever that lane's delay. So a
// histogram of lags has a ripple, which is a peak in its spectrum. That's tried at every scale, and
// a peak's frequency is then sharpened on longer and longer lags.
//
// All of this is only advice. A wrong answer costs bytes, and never changes a timestamp.

import math { tau }
import ./batch { Batch }
import ./drift
import ./spectrum { Phasor }

const window_bins = spectrum.size

// Each scale looks for periods of 4 to a little over 32 bins, and the next has bins 8 times as
// wide.
const scale_step_bits = 3
const max_bin_bits = 36  // Wider bins would only find periods that a grid can't hold.
const first_entry = spectrum.size / 32 - 8
const last_entry = spectrum.size / 4 + 2

const wanted_lags = 8192
const max_lags_per_click = 16

// How many standard deviations a peak has to rise above the noise.
const min_significance = 5.5

const nearly_as_strong = 0.6

// A tagger's steps make a rhythm too. One of up to this many picoseconds may be theirs.
const max_step = 180.0

// Frequencies, in pulses for each tick. One of `lasers` may be the laser's. One of `steps` may
// come from the tagger, or else from a laser that's too fast to tell from it.
pub data Frequencies { lasers: List<F64> = [], steps: List<F64> = [] }

// Returns a few frequencies that are worth trying. `tick` is the batch's unit, in picoseconds.
pub fn frequencies(batch: Batch, tick: F64) -> Frequencies {
  trains = Trains.of(batch)
  min_step_frequency = tick / max_step
  var peaks = List<Peak>(), buried_steps = List<Peak>()
  for bin_bits in 0..=max_bin_bits by scale_step_bits {
    // A slower rhythm, such as a shutter's, couldn't be tracked, and would crowd out the laser's.
    if 4 << bin_bits > trains.chunk_time { break }
    at_scale = trains.peaks(bin_bits)
    peaks.append(at_scale.filter(peak => peak.stands_out))

    // A step doesn't stand out among a short pulse's harmonics. But those fade as they rise, so a
    // fast peak that beats all the slower ones in its scale is worth trying.
    strongest = at_scale.max_by(peak => peak.strength) else continue
    if F64(first_entry) / F64(strongest.window) < min_step_frequency < strongest.frequency {
      buried_steps.push(strongest)
    }
  }

  // Steps are sharper than any pulse, so their peaks can crowd out the laser's. So can their beats
  // with it, which are up to two steps long. So slower peaks get a pick of their own.
  max_slow_frequency = min_step_frequency / 2.0
  slow_peaks = peaks.filter(peak => peak.frequency < max_slow_frequency)
  slow = trains.pick(slow_peaks)
  picked = if slow_peaks.size < peaks.size { trains.pick(peaks) + slow } else { slow }

  var distinct = List<Peak>(), found = Frequencies {}
  for peak in picked + buried_steps {
    if distinct.any(other => peak.is_same_as(other)) { continue }
    distinct.push(peak)
    frequency = trains.sharpen(peak) else continue

    // Looking for a step's undertone can end at one of the laser's harmonics.
    is_harmonic = frequency < max_slow_frequency
      and slow.any(base => peak.is_multiple_of(base))
      and not slow.any(base => peak.is_same_as(base))
    if frequency >= min_step_frequency or is_harmonic {
      found.steps.push(frequency)
    } else {
      found.lasers.push(frequency)
    }
  }

  found
}

// The times of each lane's clicks. A detector may be blind for longer than a whole window of lags,
// so lags are counted from `min_lag`, which is about where they start to occur. `chunk_time` is how
// long the tracker usually goes between measurements.
type Trains { lanes: List<List<Int>>, click_count: Int, min_lag: Int, chunk_time: Int }

fn Trains.of(batch: Batch) -> Trains {
  var lanes = List.filled(batch.lane_count, List<Int>())
  for i, time in batch.times { lanes[batch.lanes[i]].push(time) }

  var gaps = List<Int>()
  for times in lanes {
    for i in 1..times.size by batch.times.size / 256 + 1 { gaps.push(times[i] -% times[i - 1]) }
  }

  min_lag = max(gaps.sorted().get(gaps.size / 16) else 0, 0)
  Trains {
    lanes,
    click_count: batch.times.size,
    min_lag,
    chunk_time: median_chunk_time(batch.times),
  }
}

fn median_chunk_time(times: [Int]) -> Int {
  lengths = times.chunks(drift.chunk_size).map(chunk => chunk[chunk.size - 1] -% chunk[0])
  lengths.sorted().get(lengths.size / 2) else 0
}

// Returns a sample of the lags below `window`. Each round draws on the whole block.
fn Trains.lags(self, window: Int) -> List<Int> {
  var lags = List<Int>()
  rounds = (@click_count * max_lags_per_click / wanted_lags) | 1
  for round in 0..rounds {
    for times in @lanes {
      for start in round..times.size - 1 by rounds {
        origin = times[start] +% @min_lag
        if u64.wrap(times[start + 1] -% origin) < window {
          add_lags(origin, times[start + 1..], window, edit lags)
        }
      }
    }

    if lags.size >= wanted_lags - wanted_lags / 8 { break }
  }

  lags
}

// Adds the lags from `origin` to some of these times.
fn add_lags(origin: Int, times: [Int], window: Int, edit lags: List<Int>) {
  var reach = 1
  while reach < times.size and times[reach] -% origin < window { reach *= 2 }
  reach = min(reach, times.size)

  // If there are too many, they're picked at random. A fixed stride would make its own ripple.
  var scramble = u64.wrap(origin)
  for i in 0..min(reach, max_lags_per_click) {
    scramble = scramble *% 6_364_136_223_846_793_005 +% 1_442_695_040_888_963_407
    later = if reach <= max_lags_per_click { i } else { Int(scramble.mul_high(u64(reach))) }
    lag = times[later] -% origin
    if 0 < lag < window { lags.push(lag) }
  }
}

// `strength` is 1 if every lag is a whole number of periods. It was seen in lags below `window`.
// It `stands_out` if it's far above the spectrum around it.
type Peak { frequency: F64, strength: F64, window: Int, stands_out: Bool }

fn Trains.peaks(self, bin_bits: Int) -> List<Peak> {
  window = window_bins << bin_bits
  lags = @lags(window)
  if F64(2 * lags.size) < min_significance * min_significance { return [] }

  sums = spectrum.magnitudes(histogram(lags, bin_bits)[..window_bins])
  total = F64(sums[0])
  counting_noise = (total / 2.0).sqrt()
  var peaks = List<Peak>()
  for entry in first_entry..=last_entry {
    (left, middle, right) = (F64(sums[entry - 1]), F64(sums[entry]), F64(sums[entry + 1]))
    if middle <= min_significance * counting_noise or middle < left or middle <= right { continue }

    // Afterpulses and bursts lift whole stretches of the spectrum, which isn't a rhythm.
    stands_out = middle >= 4.0 * sums[entry - 32..entry + 32].sum(sum => F64(sum)) / 64.0

    // This finds the top of a peak exactly, for the taper that's used.
    weight = left + 2.0 * middle + right
    top = F64(entry) + 2.0 * (right - left) / weight
    peaks.push(Peak {
      frequency: top / F64(window),
      strength: (weight - middle) / (2.0 * total),
      window,
      stands_out,
    })
  }

  peaks
}

// A Hann window, which keeps a strong peak from spilling over the spectrum.
const taper: List<F32> = List.filled_by(window_bins + 1, bin => {
  F32(0.5 - 0.5 * Phasor.exactly_at(F64(bin) / F64(window_bins)).re)
})

fn histogram(lags: [Int], bin_bits: Int) -> List<F32> {
  var counts = List.filled(window_bins + 1, F32(0))
  bins_per_tick = 1.0 / F32(1 << bin_bits)
  for lag in lags {
    // Sharing a lag between two bins damps the aliases of periods that are too short for this
    // scale.
    bin = lag >> bin_bits
    share = F32(lag - (bin << bin_bits)) * bins_per_tick
    counts[bin] += (1.0 - share) * taper[bin]
    counts[bin + 1] += share * taper[bin + 1]
  }

  counts
}

fn Trains.pick(self, peaks: [Peak]) -> List<Peak> {
  fundamentals(copy peaks).map(peak => @undertone(peak))
}

// Short pulses give a peak at every multiple of their frequency. This picks the lowest of each of
// the two strongest families, and the lowest that's nearly as strong as the best. Those differ if,
// say, one channel marks every eighth pulse.
fn fundamentals(take peaks: List<Peak>) -> List<Peak> {
  peaks.sort_by(peak => peak.frequency)
  var chosen = List<Peak>()
  for _ in 0..2 {
    best = peaks.max_by(peak => peak.strength) else break
    family = peaks.filter(peak => best.is_multiple_of(peak))
    lowest = family.first() else best
    strong = family.first_where(peak => peak.strength > nearly_as_strong * best.strength) else best
    chosen.push(strong)
    if not lowest.is_multiple_of(strong) { chosen.push(lowest) }
    peaks.retain(peak => not peak.is_multiple_of(lowest) and not peak.is_multiple_of(strong))
  }

  chosen
}

fn Peak.is_multiple_of(self, base: Peak) -> Bool {
  multiple = (@frequency / base.frequency).round()
  tolerance = 0.25 / F64(@window) + 0.25 * multiple / F64(base.window)
  1.0 <= multiple <= 256.0 and (@frequency - multiple * base.frequency).abs() < tolerance
}

fn Peak.is_same_as(self, other: Peak) -> Bool {
  @is_multiple_of(other) and other.is_multiple_of(self)
}

// A fundamental can be missing from its own scale's peaks, if it's faint or among a sync channel's
// harmonics. This looks for it in the lags that showed its harmonic.
fn Trains.undertone(self, peak: Peak) -> Peak {
  lags = @lags(peak.window)
  needed = nearly_as_strong * misfit(lags, peak.frequency).0
  var frequency = peak.frequency
  for divisor in [2.0, 3.0, 5.0, 7.0] {
    // With only a few periods in the window, any lags would seem to agree.
    while frequency / divisor * F64(peak.window) > 16.0
        and misfit(lags, frequency / divisor).0 > needed {
      frequency /= divisor
    }
  }

  Peak { ..peak, frequency }
}

// Returns a peak's frequency, exact enough to stay in step for a few hundred clicks. Returns none
// if the lags themselves don't bear it out, as with an alias.
fn Trains.sharpen(self, peak: Peak) -> F64? {
  var sharpest: F64? = none, window = peak.window
  loop {
    frequency = sharpest else peak.frequency
    (significance, error) = misfit(@lags(window), frequency)
    if significance < min_significance { return sharpest }

    sharpest = frequency - error
    if window >= min(@chunk_time, window_bins << max_bin_bits) { return sharpest }
    window *= (significance / 6.0).to_int_clamped(2, 16)
  }
}

// Returns how significantly the lags agree on a phase, and how fast that phase moves as they grow.
fn misfit(lags: [Int], frequency: F64) -> (F64, F64) {
  var total = Phasor {}, moment = Phasor {}, spread = 1.0
  count = F64(max(lags.size, 1))
  mean = lags.sum(lag => F64(lag)) / count
  for lag in lags {
    offset = F64(lag) - mean
    phasor = Phasor.at(F64(lag) * frequency)
    total.add(phasor)
    moment.add(phasor.scaled(offset))
    spread += offset * offset
  }

  power = total.power() / count
  ((2.0 * power).sqrt(), moment.against(total).im / (tau * spread * power))
}
