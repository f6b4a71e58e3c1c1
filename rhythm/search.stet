// Finds the laser's frequency from the clicks alone.
//
// Most pulses give no click, so the clicks can't be transformed directly. But the lag between two
// clicks of one lane tends to be a whole number of periods, whatever that lane's delay. So a
// histogram of lags has a ripple, which is a peak in its spectrum. That's tried at every scale, and
// a peak's frequency is then sharpened on longer and longer lags.
//
// All of this is only advice. A wrong answer costs bytes, and never changes a timestamp.

must only panic explicitly

import math
import parallel
import ../model/batch { Batch }
import ./agreement { fit, min_significance }
import ./bursts
import ./lags { Lags, Sampler }
import ./spectrum { Phasor }

const window_bins = spectrum.size

// Each scale looks for periods of 4 to a little over 32 bins, and the next has bins 8 times as
// wide.
const scale_step_bits = 3
const max_bin_bits = 36  // Wider bins would only find periods that a grid can't hold.
const first_entry = spectrum.size / 32 - 8
const last_entry = spectrum.size / 4 + 2

// A glance at each scale shows most lasers. Only if it doesn't show one clearly are there more
// lags.
const glance_lags = 1536
const lag_counts = [glance_lags, 8192, 32_768, 131_072]

// Until a beat rises this far, noise decides which of its harmonics are seen, and how sharply.
const clear_significance = 14.0

const as_strong = 0.95
const nearly_as_strong = 0.6

// A peak is only taken for another's harmonic up to this one. Higher harmonics are so close
// together that any frequency would pass for one.
const max_harmonic = 256.0

// A tagger's steps make a rhythm too. One of up to this many picoseconds may be theirs.
pub const max_step = 180.0

// A `frequency` is in pulses for each tick. Its `strength` is 1 if every lag is a whole number of
// periods.
pub data Beat { frequency: F64, strength: F64 }

// One of `lasers` may be the laser's. One of `steps` may come from the tagger, or else from a laser
// that's too fast to tell from it.
pub data Beats { lasers: List<Beat> = [], steps: List<Beat> = [] }

pub fn Beats.laser_strength(self) -> F64 { @lasers.map(beat => beat.strength).max() else 0.0 }

// Returns a few frequencies that are worth trying. `tick` is the batch's unit, in picoseconds.
pub fn beats(batch: Batch, tick: F64) -> Beats {
  sampler = Sampler(batch)
  var found = Beats {}
  for wanted in lag_counts {
    found = Search.new(sampler, wanted).beats(tick)
    clear_strength = clear_significance / F64(2 * wanted).sqrt()
    if found.lasers.any(beat => beat.strength >= clear_strength) { break }

    // The longer searches are too slow to spend on a block that shows no sign of a laser.
    if found.lasers.is_empty() and wanted > glance_lags { break }
  }

  found
}

type Search { sampler: read Sampler, wanted: Size, scales: List<Scale> }
type Scale { lags: Lags, peaks: List<Peak> }

fn Search.new(sampler: Sampler, wanted: Size) -> Search {
  // A slower rhythm, such as a shutter's, couldn't be tracked, and would crowd out the laser's.
  count = min((sampler.chunk_time / 4).bit_width(), max_bin_bits + 1).ceil_div(scale_step_bits)
  scales = parallel.filled_by(count, at => {
    sampled = sampler.lags(window_bins << (at * scale_step_bits), wanted)
    Scale { peaks: peaks_of(sampled.values, at * scale_step_bits), lags: sampled }
  })

  Search { sampler, wanted, scales }
}

fn Search.beats(self, tick: F64) -> Beats {
  min_step_frequency = tick / max_step
  var steps = List<Beat>(), lasers = List<Beat>()
  for beat in @sharpen_all(@peaks_to_try(min_step_frequency)) {
    if beat.frequency >= min_step_frequency { steps.push(beat) } else { lasers.push(beat) }
  }

  Beats { lasers: @without_harmonics(lasers), steps: without_weak_ones(steps) }
}

// Picks from the peaks in three ways, and returns each frequency once.
fn Search.peaks_to_try(self, min_step_frequency: F64) -> List<Peak> {
  peaks = @scales.flat_map(scale => scale.peaks.filter(peak => peak.stands_out))
  slow = @slow_picks(peaks, min_step_frequency)
  overall = @overall_picks(peaks, slow, min_step_frequency)
  var distinct = List<Peak>()
  for peak in overall + slow + @buried_steps(min_step_frequency) {
    if not distinct.any(other => peak.is_same_as(other)) { distinct.push(peak) }
  }

  distinct
}

// Whether a peak is too slow for a step, or for a step's beat with the laser, which is up to two
// steps long.
fn Peak.is_slow(self, min_step_frequency: F64) -> Bool { @frequency < min_step_frequency / 2.0 }

// Steps are sharper than any pulse, so their peaks and their beats can crowd out the laser's. So
// the slow peaks get a pick of their own.
fn Search.slow_picks(self, peaks: [Peak], min_step_frequency: F64) -> List<Peak> {
  fundamentals(peaks.filter(peak => peak.is_slow(min_step_frequency)))
    .flat_map(peak => @with_undertone(peak))
}

// Picks from all of the peaks together, for what the `slow` picks don't already stand for.
fn Search.overall_picks(self, peaks: [Peak], slow: [Peak], min_step_frequency: F64) -> List<Peak> {
  if peaks.all(peak => peak.is_slow(min_step_frequency)) { return [] }

  var picks = List<Peak>()
  for peak in fundamentals(peaks) {
    // Looking for a step's undertone can end at the laser, or at one of its harmonics.
    lowest = @undertone(peak)
    is_picked = lowest.is_slow(min_step_frequency) and slow.any(base => lowest.is_multiple_of(base))
    if not is_picked {
      picks.push(lowest)
    } else if peak.frequency >= min_step_frequency {
      picks.push(@undertone(peak, as_strong, min_step_frequency))
    }
  }

  picks
}

// A step doesn't stand out among a short pulse's harmonics. But those fade as they rise, so a fast
// peak that beats all the slower ones in its scale is worth trying.
fn Search.buried_steps(self, min_step_frequency: F64) -> List<Peak> {
  @scales.filter_map(scale => {
    has_slower_ones = F64(first_entry) / F64(scale.lags.window) < min_step_frequency
    if has_slower_ones { scale.strongest_step(min_step_frequency) } else { none }
  })
}

// The much weaker steps are really a step's beats with the laser.
fn without_weak_ones(steps: [Beat]) -> List<Beat> {
  most = steps.map(beat => beat.strength).max() else 0.0
  steps.filter(beat => beat.strength > nearly_as_strong * most)
}

// A laser's harmonic may have been picked beside it, and the tracker can do better on that.
fn Search.without_harmonics(self, lasers: [Beat]) -> List<Beat> {
  lasers.filter(beat => not lasers.any(base => @is_harmonic_of(beat, base)))
}

// Whether a beat stays in step with a slower one that's as strong, but for noise.
fn Search.is_harmonic_of(self, beat: Beat, base: Beat) -> Bool {
  multiple = (beat.frequency / base.frequency).round()
  turns_slipped = (beat.frequency / multiple - base.frequency).abs() * F64(@sampler.chunk_time)
  2.0 <= multiple <= max_harmonic
    and turns_slipped < 0.05
    and (beat.strength - base.strength) * F64(2 * @wanted).sqrt() < min_significance
}

// Returns the strongest peak if it's fast enough for a step, or the step that it's a harmonic of.
fn Scale.strongest_step(self, min_frequency: F64) -> Peak? {
  (best, significance) = try @strongest(0.0, F64.infinity())
  if best.frequency <= min_frequency { return none }
  for divisor in [5.0, 4.0, 3.0, 2.0] {
    near = best.frequency / divisor
    (lower, its_significance) =
      @strongest(max(0.97 * near, min_frequency), 1.03 * near) else continue
    if its_significance > as_strong * significance { return lower }
  }

  best
}

// Returns the strongest peak between two frequencies, and its significance. The spectrum can't tell
// the best few apart, so the lags themselves are asked.
fn Scale.strongest(self, low: F64, high: F64) -> (Peak, F64)? {
  // Sharing each lag between two bins has damped the faster peaks.
  var rivals = @peaks.filter(peak => low < peak.frequency < high).map(peak => {
    angle = math.pi * peak.frequency * F64(peak.window / window_bins)
    (peak, peak.strength * (angle / angle.sin()).powi(2))
  })

  most = try rivals.map(rival => rival.1).max()
  rivals.retain(rival => rival.1 > as_strong * most)
  rivals.sort_by(rival => -rival.1)
  rivals.truncate(12)
  for edit rival in rivals {
    rival.1 = fit(@lags.values, fit(@lags.values, rival.0.frequency).frequency).significance
  }

  rivals.max_by(rival => rival.1)
}

// `strength` is 1 if every lag is a whole number of periods. It was seen in lags below `window`.
// It `stands_out` if it's far above the spectrum around it.
type Peak { frequency: F64, strength: F64, window: Size, stands_out: Bool }

simd fn peaks_of(sampled: [Int], bin_bits: Int) -> List<Peak> {
  require 0 <= bin_bits <= max_bin_bits

  if F64(2 * sampled.size) < min_significance * min_significance { return [] }

  var counts = spectrum.histogram(sampled, bin_bits)
  for bin, edit count in counts { count *= taper[bin] }
  total = F64(math.sum(counts))
  sums = spectrum.magnitudes(counts, last_entry + 33)
  threshold = F32(min_significance * (total / 2.0).sqrt())
  window = window_bins << bin_bits
  var peaks = List<Peak>(), from = first_entry
  while sums[from..=last_entry].find_where(sum => sum > threshold) is some(skipped) {
    entry = from + skipped
    from = entry + 1
    (left, middle, right) = (F64(sums[entry - 1]), F64(sums[entry]), F64(sums[entry + 1]))
    if middle < left or middle <= right { continue }

    // Afterpulses and bursts lift whole stretches of the spectrum, which isn't a rhythm.
    stands_out = middle >= 4.0 * F64(math.sum(sums[entry - 32..entry + 32])) / 64.0

    // This finds the top of a peak exactly, for the taper that's used.
    weight = left + 2.0 * middle + right
    top = F64(entry) + 0.5 + 2.0 * (right - left) / weight
    peaks.push(Peak {
      frequency: top / F64(window),
      strength: (weight - middle) / (2.0 * total),
      window,
      stands_out,
    })
  }

  peaks
}

// A Hann window, which keeps a strong peak from spilling over the spectrum.
const taper: List<F32> = List.filled_by(window_bins, bin => {
  F32(0.5 - 0.5 * Phasor.exactly_at(F64(bin) / F64(window_bins)).re)
})

// Short pulses give a peak at every multiple of their frequency. This picks the lowest of each of
// the two strongest families, and the lowest that's nearly as strong as the best. Those differ if,
// say, one channel marks every eighth pulse.
fn fundamentals(take peaks: List<Peak>) -> List<Peak> {
  peaks.sort_by(peak => peak.frequency)
  var chosen = List<Peak>()
  for _ in 0..2 {
    best = peaks.max_by(peak => peak.strength) else break
    family = peaks.filter(peak => best.is_multiple_of(peak))
    lowest = family.first() else best
    strong = family.first_where(peak => peak.strength > nearly_as_strong * best.strength) else best
    chosen.push(strong)
    if not lowest.is_multiple_of(strong) { chosen.push(lowest) }
    peaks.retain(peak => not peak.is_multiple_of(lowest) and not peak.is_multiple_of(strong))
  }

  chosen
}

fn Peak.is_multiple_of(self, base: Peak) -> Bool {
  multiple = (@frequency / base.frequency).round()
  tolerance = 0.25 / F64(@window) + 0.25 * multiple / F64(base.window)
  1.0 <= multiple <= max_harmonic and (@frequency - multiple * base.frequency).abs() < tolerance
}

fn Peak.is_same_as(self, other: Peak) -> Bool {
  @is_multiple_of(other) and other.is_multiple_of(self)
}

// A fundamental can be missing from its own scale's peaks, if it's faint or among a sync channel's
// harmonics. This looks for it in the lags that showed its harmonic. It has to have this `share` of
// the harmonic's strength.
fn Search.undertone(
  self,
  peak: Peak,
  share: F64 = nearly_as_strong,
  min_frequency: F64 = 0.0,
) -> Peak {
  sampled = @lags_of(peak)
  needed = share * fit(sampled, peak.frequency).significance

  // With only a few periods in the window, any lags would seem to agree.
  lowest = max(min_frequency, 16.0 / F64(peak.window))
  var frequency = peak.frequency
  for divisor in [2.0, 3.0, 5.0, 7.0] {
    while frequency / divisor > lowest and fit(sampled, frequency / divisor).significance > needed {
      frequency /= divisor
    }
  }

  Peak { ..peak, frequency }
}

// An overloaded detector fires once in every few pulses, which makes a false undertone. So a peak
// that's too clear to be noise is kept beside its undertone.
fn Search.with_undertone(self, peak: Peak) -> List<Peak> {
  lowest = @undertone(peak)
  is_kept = lowest.frequency < peak.frequency
    and fit(@lags_of(peak), peak.frequency).significance > clear_significance
  if is_kept { [lowest, peak] } else { [lowest] }
}

fn Search.lags_of(self, peak: Peak) -> [Int] {
  @scale_from(peak.window)?.values else panic("each peak is from a scale")
}

// Returns the lags of the first scale whose window is at least this long.
fn Search.scale_from(self, window: Int) -> read Lags? {
  @scales.first_where(scale => scale.lags.window >= window)?.lags
}

// Returns the beats of those peaks that the lags bear out.
fn Search.sharpen_all(self, peaks: [Peak]) -> List<Beat> {
  if peaks.is_empty() { return [] }

  across = bursts.lags_across(@sampler)
  parallel
    .map(peaks, peak => {
      beat = try @sharpen(peak)
      some(across?.bridge(peak.frequency, peak.window) else beat)
    })
    .filter_map(beat => beat)
}

// A window is up to eight chunks long, and has to be a Size.
const max_chunk_time = 1 << 52

// Returns a peak's frequency, exact enough to stay in step for a few hundred clicks. Returns none
// if the lags themselves don't bear it out, as with an alias.
fn Search.sharpen(self, peak: Peak) -> Beat? {
  chunk_time = min(@sampler.chunk_time, max_chunk_time)
  var sharpest: Beat? = none, window = peak.window
  loop {
    sampled = @lags_below(window)
    found = fit(sampled, fit(sampled, sharpest?.frequency else peak.frequency).frequency)
    if found.significance < min_significance { return sharpest }

    // Drift can blur a window that's much longer than a chunk, so the strength isn't taken from
    // one.
    var strength = found.significance / (2.0 * F64(sampled.size)).sqrt()
    if window > 2 * chunk_time and sharpest is some(last) { strength = last.strength }
    sharpest = Beat { frequency: found.frequency, strength }
    if window >= 4 * chunk_time { return sharpest }

    // The next window is as long as this frequency will stay in step for. But a scale's lags are to
    // hand, so its window is used if that's in reach.
    in_step = (0.87 * found.significance * found.spread).to_int_clamped(2 * window, 16 * window)
    longest = min(in_step, if window < chunk_time { 2 * chunk_time } else { 8 * chunk_time })
    window = if @scale_from(window + 1) is some(next) { min(next.window, longest) } else { longest }
  }
}

fn Search.lags_below(self, window: Size) -> List<Int> {
  if @scale_from(window) is some(known) and (known.window == window or known.is_exhaustive) {
    return known.values.filter(lag => lag < window)
  }

  @sampler.lags(window, @wanted).values
}
