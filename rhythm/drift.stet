// Follows the laser's phase through a block, and cuts the block into spans of steady period.
//
// The phase is measured in each chunk of clicks, and straight lines are fitted to those marks. The
// first marks come from the pulses' fundamental, which is hard to lose. Sharp pulses are then
// measured again on higher harmonics, which stray clicks disturb far less. A slow laser's take many
// such passes.
//
// Like the search, this is only advice.

import math { tau }
import ../model/batch { Batch }
import ./glimpses { Glimpses, chunk_size }
import ./grid { Period }
import ./lateness
import ./lines { Line, Mark, marks_by }
import ./ruler { Ruler }
import ./search { Beat }
import ./spectrum { Phasor, cosine, phase_of, sine }
import ./survey { Survey }

const max_refinements = 5

// A laser is slow if its period is over this many picoseconds.
const slow_period = 2e6

// The lines that follow a beat, and the clicks that they were measured on.
pub data Track {
  frequency: F64,
  nominal: Period,
  click_count: Size,
  glimpsed: Glimpses,
  survey: Survey,
  fitted: List<Line>,
  pulse_phase: F64,
}

pub fn Track.ruler(self) -> Ruler {
  lines.ruler_of(@fitted, @pulse_phase, @nominal, @click_count)
}

// Returns none if a grid can't have a period near this beat's. With `steps`, the beat and the track
// are in counts of those. `unit` is a tick, or one of those steps, in picoseconds.
pub fn track(batch: Batch, beat: Beat, steps: Ruler? = none, unit: F64 = 1.0) -> Track? {
  nominal = try grid.period_of(beat.frequency)
  (click_count, is_slow) = (batch.times.size, unit > slow_period * beat.frequency)
  survey = Survey.of(batch, steps, beat.strength, is_slow)
  var glimpsed = Glimpses.of(batch, steps, glimpse_size(click_count, beat.strength), 1)
  var fitted = follow(glimpsed, survey, beat.frequency, nominal, is_slow)
  if glimpsed.size < chunk_size and fitted.size * min_chunks_per_line > glimpsed.count() {
    glimpsed = Glimpses.of(batch, steps, chunk_size, 1)
    fitted = follow(glimpsed, survey, beat.frequency, nominal, is_slow)
  }

  pulse_phase = survey.quietest_phase(fitted)
  Track { frequency: beat.frequency, nominal, click_count, glimpsed, survey, fitted, pulse_phase }
}

// A phase that wanders faster than this is followed again on every click.
const min_chunks_per_line = 12

fn follow(
  glimpsed: Glimpses,
  survey: Survey,
  frequency: F64,
  nominal: Period,
  is_slow: Bool,
) -> List<Line> {
  var fitted = lines.fit(coarse_marks(glimpsed, survey.clicks, frequency), glimpsed.size, frequency)
  octaves = (nominal >> grid.period_bits).bit_width() - 1
  if is_slow { return climb(glimpsed, survey, frequency, octaves, fitted) }

  var finest = 0
  for _ in 0..max_refinements {
    probes = choose_probes(survey, fitted, octaves)
    harmonic = highest(probes)

    // A small gain is worth another pass only if the phase wanders, so that it may lead to more.
    growth = if fitted.size * 2 * min_chunks_per_line > glimpsed.count() { 2 } else { 4 }
    if harmonic < max(growth * finest, 1) { break }
    finest = harmonic
    fitted = lines.fit(fine_marks(glimpsed, fitted, probes), glimpsed.size, frequency)
  }

  fitted
}

// A slow laser's pulse can be 30 octaves shorter than its period. A line that's half a turn out at
// one harmonic is lost at all the higher ones, and a leap to suit the long lines would lose the
// short ones. So this goes up two octaves at a time, which is safe even for a line through one
// mark.
fn climb(
  glimpsed: Glimpses,
  survey: Survey,
  frequency: F64,
  octaves: Size,
  take fitted: List<Line>,
) -> List<Line> {
  var finest = 0
  for reach in 3..octaves + 2 by 2 {
    probes = choose_probes(survey, fitted, min(reach, octaves), sees_past_glow: true)
    if highest(probes) <= finest { continue }
    finest = highest(probes)

    // A pulse that's narrower than an entry of `pulls` has all of its clicks rounded the same way.
    rounding = 1.0 / (F64(2 << pull_bits) * F64(finest))
    var marks = fine_marks(glimpsed, fitted, probes)
    for edit mark in marks {
      mark.weight = 1.0 / (1.0 / mark.weight + rounding * rounding)
    }

    fitted = lines.fit(marks, glimpsed.size, frequency)
  }

  fitted
}

// A fainter beat needs more clicks to show its phase. A short batch can spare none.
fn glimpse_size(click_count: Size, strength: F64) -> Size {
  size = (12.0 / strength).to_int_clamped(16, chunk_size).round_up(8)
  max(size, min(16_384 * chunk_size / click_count, chunk_size))
}

fn coarse_marks(glimpsed: Glimpses, survey: Glimpses, frequency: F64) -> List<Mark> {
  usual = lateness.usual_phasors(survey, frequency)
  var marks = lateness.marks_of(glimpsed, usual, frequency), late = 0.0
  for edit mark in marks {
    change = mark.turns - late
    late += change - change.round_half_even()
    mark.turns = -late
  }

  marks
}

const pull_bits = 7

// A lane is measured on the harmonic `multiple`. `pulls` says how late a click seems, by where it
// is in that harmonic's turn. `gain` is their mean for each radian of the fundamental that clicks
// are late. A lane with no rhythm has zeros, and so has no say.
type Probe {
  multiple: Int = 0,
  gain: F32 = 0.0,
  pulls: [F32; 1 << pull_bits] = [0.0; 1 << pull_bits],
}

// A slow decay's sharp edge shows in the next few octaves, so they're used too. Above a high
// harmonic they'd only show the lines' own errors.
const octaves_used = 4

// Adds the pull of the harmonic that's `above` octaves over the probe's, given its mean phasor.
inline fn Probe.add(edit self, above: Int, usual: Phasor) {
  require 0 <= above < octaves_used

  strength = F32(F64(@multiple) * F64(1 << above) * usual.power().sqrt())
  phase = i32(phase_of(usual.turns()) >> 32)
  @gain += strength * strength
  for at, edit pull in @pulls {
    middle = (2 *% i32.wrap(at) +% 1) <<% (31 - pull_bits)
    pull += strength * sine((middle <<% above) -% phase)
  }
}

// Sums of phasors at 16 octaves.
type Octaves { re: [F32; 16] = [0.0; 16], im: [F32; 16] = [0.0; 16] }

// Gives each lane the highest octave at which its clicks are still nearly as well in step as at
// any. If it `sees_past_glow`, that can be any of the last few.
simd fn choose_probes(
  survey: Survey,
  fitted: [Line],
  octaves: Size,
  sees_past_glow: Bool = false,
) -> List<Probe> {
  lane_count = survey.clicks.lane_count
  var counts = [0.0; 256], sums = List.filled(lane_count, List<Phasor>())
  for lane in survey.clicks.lanes { counts[lane] += 1.0 }
  for lowest in 0..min(octaves, 48) by 16 {
    var rows = List.filled(lane_count, Octaves {})
    survey.each(fitted, (lane, phase) => {
      top = i32((phase <<% lowest) >> 32)
      edit row = rows[lane]
      for k in 0..16 {
        row.re[k] += cosine(top <<% k)
        row.im[k] += sine(top <<% k)
      }
    })

    for lane, row in rows {
      for k in 0..min(octaves - lowest, 16) {
        sums[lane].push(Phasor { re: F64(row.re[k]), im: F64(row.im[k]) })
      }
    }
  }

  List.filled_by(lane_count, lane => {
    strongest = sums[lane].max_by(sum => sum.power())?.power() else 0.0
    needed = max(0.6 * strongest, 12.0 * counts[lane])
    var octave = sums[lane].find_last_where(sum => sum.power() > needed) else return Probe {}
    if sees_past_glow { octave = last_level_octave(sums[lane], counts[lane], octave) }
    var probe = Probe { multiple: 1 << octave }
    for above, sum in sums[lane][octave..].first_items(if octave <= 1 { octaves_used } else { 1 }) {
      if sum.power() > 12.0 * counts[lane] { probe.add(above, sum.scaled(1.0 / counts[lane])) }
    }

    probe
  })
}

// A broad glow fades out at a low octave, and a sharp pulse within it then keeps the power level
// again. Returns the last octave where it does, or else `lowest`.
fn last_level_octave(sums: [Phasor], count: F64, lowest: Size) -> Size {
  for octave in reverse max(lowest + 1, 2)..sums.size {
    below = max(sums[octave - 1].power(), sums[octave - 2].power())
    if sums[octave].power() > max(0.6 * below, 24.0 * count) { return octave }
  }

  lowest
}

fn highest(probes: [Probe]) -> Int { probes.map(probe => probe.multiple).max() else 0 }

fn fine_marks(glimpsed: Glimpses, fitted: [Line], probes: [Probe]) -> List<Mark> {
  marks_by(glimpsed, (first, edit part) => measure_pull(glimpsed, fitted, probes, first, edit part))
}

simd fn measure_pull(
  glimpsed: Glimpses,
  fitted: [Line],
  probes: [Probe],
  first: Size,
  edit marks: [Mark],
) {
  var line_at = fitted.partition_point(line => line.end <= first)
  for at, edit mark in marks {
    if fitted[line_at].end == first + at { line_at += 1 }
    (lanes, times) = (glimpsed.lanes_of(first + at), glimpsed.times_of(first + at))
    middle = glimpsed.time_of(first + at)
    line = fitted[line_at]
    var pulls = F32(0), squares = F32(1), gains = F32(1)
    for i, time in times {
      probe = probes[lanes[i]]
      pull = probe.pulls[Int(u64.wrap(line.phase_at(time) *% probe.multiple) >> (64 - pull_bits))]
      pulls += pull
      squares += pull * pull
      gains += probe.gain
    }

    (total_pull, scatter, gain) = (F64(pulls), F64(squares), F64(gains))
    mark = Mark {
      time: middle,
      turns: line.turns_at(middle) - total_pull / (tau * gain),
      weight: (tau * gain).powi(2) / scatter,
    }
  }
}
