// Follows the laser's phase through a block, and cuts the block into spans of steady period.
//
// The phase is measured in each chunk of clicks, and straight lines are fitted to those marks. The
// first marks come from the pulses' fundamental, which is hard to lose. Sharp pulses are then
// measured again on higher harmonics, which stray clicks disturb far less. A slow laser's take many
// such passes.
//
// Like the search, this is only advice.

import math { tau }
import ../model/batch { Batch }
import ./glimpses { Glimpses, chunk_size }
import ./lines { Line, Mark, line_of }
import ./ruler { Ruler }
import ./search { Beat }
import ./spectrum { Phasor, cosine, phase_of, sine }
import ./grid { Period }

const max_refinements = 5

// A laser is slow if its period is over this many picoseconds.
const slow_period = 2e6

// The lines that follow a beat, and the clicks that they were measured on.
pub data Track {
  frequency: F64,
  nominal: Period,
  click_count: Size,
  glimpsed: Glimpses,
  survey: Survey,
  fitted: List<Line>,
  pulse_phase: F64,
}

pub fn Track.ruler(self) -> Ruler {
  lines.ruler_of(@fitted, @pulse_phase, @nominal, @click_count)
}

// Returns none if a grid can't have a period near this beat's. With `steps`, the beat and the track
// are in counts of those. `unit` is a tick, or one of those steps, in picoseconds.
pub fn track(batch: Batch, beat: Beat, steps: Ruler? = none, unit: F64 = 1.0) -> Track? {
  nominal = try grid.period_of(beat.frequency)
  (click_count, is_slow) = (batch.times.size, unit > slow_period * beat.frequency)
  survey = Survey.of(batch, steps, beat.strength, is_slow)
  var glimpsed = Glimpses.of(batch, steps, glimpse_size(click_count, beat.strength), 1)
  var fitted = follow(glimpsed, survey, beat.frequency, nominal, is_slow)
  if glimpsed.size < chunk_size and fitted.size * min_chunks_per_line > glimpsed.count() {
    glimpsed = Glimpses.of(batch, steps, chunk_size, 1)
    fitted = follow(glimpsed, survey, beat.frequency, nominal, is_slow)
  }

  pulse_phase = survey.quietest_phase(fitted)
  Track { frequency: beat.frequency, nominal, click_count, glimpsed, survey, fitted, pulse_phase }
}

// A phase that wanders faster than this is followed again on every click.
const min_chunks_per_line = 12

fn follow(
  glimpsed: Glimpses,
  survey: Survey,
  frequency: F64,
  nominal: Period,
  is_slow: Bool,
) -> List<Line> {
  var fitted = lines.fit(coarse_marks(glimpsed, survey.clicks, frequency), glimpsed.size, frequency)
  octaves = (nominal >> grid.period_bits).bit_width() - 1
  if is_slow { return climb(glimpsed, survey, frequency, octaves, fitted) }

  var finest = 0
  for _ in 0..max_refinements {
    probes = survey.choose_probes(fitted, octaves)
    harmonic = highest(probes)

    // A small gain is worth another pass only if the phase wanders, so that it may lead to more.
    growth = if fitted.size * 2 * min_chunks_per_line > glimpsed.count() { 2 } else { 4 }
    if harmonic < max(growth * finest, 1) { break }
    finest = harmonic
    fitted = lines.fit(fine_marks(glimpsed, fitted, probes), glimpsed.size, frequency)
  }

  fitted
}

// A slow laser's pulse can be 30 octaves shorter than its period. A line that's half a turn out at
// one harmonic is lost at all the higher ones, and a leap to suit the long lines would lose the
// short ones. So this goes up two octaves at a time, which is safe even for a line through one
// mark.
fn climb(
  glimpsed: Glimpses,
  survey: Survey,
  frequency: F64,
  octaves: Size,
  take fitted: List<Line>,
) -> List<Line> {
  var finest = 0
  for reach in 3..octaves + 2 by 2 {
    probes = survey.choose_probes(fitted, min(reach, octaves), sees_past_glow: true)
    if highest(probes) <= finest { continue }
    finest = highest(probes)

    // A pulse that's narrower than an entry of `pulls` has all of its clicks rounded the same way.
    rounding = 1.0 / (F64(2 << pull_bits) * F64(finest))
    var marks = fine_marks(glimpsed, fitted, probes)
    for edit mark in marks {
      mark.weight = 1.0 / (1.0 / mark.weight + rounding * rounding)
    }

    fitted = lines.fit(marks, glimpsed.size, frequency)
  }

  fitted
}

// A fainter beat needs more clicks to show its phase. A short batch can spare none.
fn glimpse_size(click_count: Size, strength: F64) -> Size {
  size = (12.0 / strength).to_int_clamped(16, chunk_size).round_up(8)
  max(size, min(16_384 * chunk_size / click_count, chunk_size))
}

// Whole chunks from all over the batch, one in every `stride`.
pub data Survey { clicks: Glimpses, stride: Size }

fn Survey.of(batch: Batch, steps: Ruler?, strength: F64, is_slow: Bool) -> Survey {
  var wanted = (F64(48 * batch.lane_count) / strength).to_int_clamped(2048, 8192)

  // A beat's strength may be mostly a glow's, and each lane has to show its pulse within that.
  if is_slow { wanted = max(wanted, 512 * batch.lane_count) }
  stride = max(batch.times.size / wanted, 1)
  Survey { clicks: Glimpses.of(batch, steps, chunk_size, stride), stride }
}

// Returns the pulse and the delay of each click.
pub fn Survey.split(self, given: Ruler) -> (List<Int>, List<Int>) {
  var pulses = List.filled(@clicks.times.size, 0), delays = List.filled(@clicks.times.size, 0)
  for at in 0..@clicks.count() {
    edit its_pulses = pulses.chunk_up_to(at, chunk_size)
    edit its_delays = delays.chunk_up_to(at, chunk_size)
    given.split(at * @stride * chunk_size, @clicks.times_of(at), edit its_pulses, edit its_delays)
  }

  (pulses, delays)
}

// Visits the lane and the phase of each click.
inline fn Survey.each(self, fitted: [Line], visit: fn(u8, Int)) {
  for at in 0..@clicks.count() {
    (line, lanes) = (line_of(fitted, at * @stride), @clicks.lanes_of(at))
    for i, time in @clicks.times_of(at) { visit(lanes[i], line.phase_at(time)) }
  }
}

// Makes a mark for each glimpse, on all cores.
inline fn marks_by(glimpsed: Glimpses, measure: pure fn(Size, edit [Mark])) -> List<Mark> {
  var marks = List.filled(glimpsed.count(), Mark { time: 0, turns: 0.0, weight: 0.0 })
  marks.parallel_chunks(128, (first, edit part) => measure(first, edit part))
  marks
}

// Each lane has its own delay, so this returns each one's mean phasor, once every chunk is turned
// to agree with those before it.
pub simd fn usual_phasors(survey: Glimpses, frequency: F64) -> [Phasor; 256] {
  var totals = [Phasor {}; 256], seen = [1.0; 256], usual = [Phasor {}; 256]
  rate = phase_of(frequency)
  for at in 0..survey.count() {
    (lanes, times) = (survey.lanes_of(at), survey.times_of(at))
    var agreement = Phasor {}
    for i, time in times {
      agreement.add(Phasor.at(time *% rate).against(usual[lanes[i]]))
    }

    late = phase_of(agreement.turns())
    for i, time in times {
      totals[lanes[i]].add(Phasor.at(time *% rate -% late))
      seen[lanes[i]] += 1.0
    }

    for lane in 0..survey.lane_count { usual[lane] = totals[lane].scaled(1.0 / seen[lane]) }
  }

  usual
}

fn coarse_marks(glimpsed: Glimpses, survey: Glimpses, frequency: F64) -> List<Mark> {
  var marks = lateness_marks(glimpsed, usual_phasors(survey, frequency), frequency), lateness = 0.0
  for edit mark in marks {
    change = mark.turns - lateness
    lateness += change - change.round_half_even()
    mark.turns = -lateness
  }

  marks
}

// Returns marks whose turns say how late each glimpse is, give or take whole turns.
pub fn lateness_marks(glimpsed: Glimpses, usual: [Phasor; 256], frequency: F64) -> List<Mark> {
  marks_by(
    glimpsed,
    (first, edit part) => measure_lateness(glimpsed, usual, frequency, first, edit part),
  )
}

simd fn measure_lateness(
  glimpsed: Glimpses,
  usual: [Phasor; 256],
  frequency: F64,
  first: Size,
  edit marks: [Mark],
) {
  rate = phase_of(frequency)
  for at, edit mark in marks {
    (lanes, times) = (glimpsed.lanes_of(first + at), glimpsed.times_of(first + at))
    middle = glimpsed.time_of(first + at)
    start = phase_of(F64(middle) * frequency) -% middle *% rate
    var agreement = Phasor {}, power = 1e-9
    for i, time in times {
      agreement.add(Phasor.at(start +% time *% rate).against(usual[lanes[i]]))
      power += usual[lanes[i]].power()
    }

    mark = Mark {
      time: middle,
      turns: agreement.turns(),
      weight: weight_of(agreement, power, times.size),
    }
  }
}

// Returns one over the variance of a sum's angle, in turns. `power` is that of its `count` terms.
inline fn weight_of(sum: Phasor, power: F64, count: Size) -> F64 {
  coherence = sum.power() / (F64(count) * power)
  2.0 * tau * tau * F64(count) * coherence / (1.0001 - coherence) + 1e-9
}

const pull_bits = 7

// A lane is measured on the harmonic `multiple`. `pulls` says how late a click seems, by where it
// is in that harmonic's turn. `gain` is their mean for each radian of the fundamental that clicks
// are late. A lane with no rhythm has zeros, and so has no say.
type Probe {
  multiple: Int = 0,
  gain: F32 = 0.0,
  pulls: [F32; 1 << pull_bits] = [0.0; 1 << pull_bits],
}

// A slow decay's sharp edge shows in the next few octaves, so they're used too. Above a high
// harmonic they'd only show the lines' own errors.
const octaves_used = 4

// Adds the pull of the harmonic that's `above` octaves over the probe's, given its mean phasor.
inline fn Probe.add(edit self, above: Int, usual: Phasor) {
  require 0 <= above < octaves_used

  strength = F32(F64(@multiple) * F64(1 << above) * usual.power().sqrt())
  phase = i32(phase_of(usual.turns()) >> 32)
  @gain += strength * strength
  for at, edit pull in @pulls {
    middle = (2 *% i32.wrap(at) +% 1) <<% (31 - pull_bits)
    pull += strength * sine((middle <<% above) -% phase)
  }
}

// Sums of phasors at 16 octaves.
type Octaves { re: [F32; 16] = [0.0; 16], im: [F32; 16] = [0.0; 16] }

// Gives each lane the highest octave at which its clicks are still nearly as well in step as at
// any. If it `sees_past_glow`, that can be any of the last few.
simd fn Survey.choose_probes(
  self,
  fitted: [Line],
  octaves: Size,
  sees_past_glow: Bool = false,
) -> List<Probe> {
  lane_count = @clicks.lane_count
  var counts = [0.0; 256], sums = List.filled(lane_count, List<Phasor>())
  for lane in @clicks.lanes { counts[lane] += 1.0 }
  for lowest in 0..min(octaves, 48) by 16 {
    var rows = List.filled(lane_count, Octaves {})
    @each(fitted, (lane, phase) => {
      top = i32((phase <<% lowest) >> 32)
      edit row = rows[lane]
      for k in 0..16 {
        row.re[k] += cosine(top <<% k)
        row.im[k] += sine(top <<% k)
      }
    })

    for lane, row in rows {
      for k in 0..min(octaves - lowest, 16) {
        sums[lane].push(Phasor { re: F64(row.re[k]), im: F64(row.im[k]) })
      }
    }
  }

  List.filled_by(lane_count, lane => {
    strongest = sums[lane].max_by(sum => sum.power())?.power() else 0.0
    needed = max(0.6 * strongest, 12.0 * counts[lane])
    var octave = sums[lane].find_last_where(sum => sum.power() > needed) else return Probe {}
    if sees_past_glow { octave = last_level_octave(sums[lane], counts[lane], octave) }
    var probe = Probe { multiple: 1 << octave }
    for above, sum in sums[lane][octave..].first_items(if octave <= 1 { octaves_used } else { 1 }) {
      if sum.power() > 12.0 * counts[lane] { probe.add(above, sum.scaled(1.0 / counts[lane])) }
    }

    probe
  })
}

// A broad glow fades out at a low octave, and a sharp pulse within it then keeps the power level
// again. Returns the last octave where it does, or else `lowest`.
fn last_level_octave(sums: [Phasor], count: F64, lowest: Size) -> Size {
  for octave in reverse max(lowest + 1, 2)..sums.size {
    below = max(sums[octave - 1].power(), sums[octave - 2].power())
    if sums[octave].power() > max(0.6 * below, 24.0 * count) { return octave }
  }

  lowest
}

fn highest(probes: [Probe]) -> Int { probes.map(probe => probe.multiple).max() else 0 }

fn fine_marks(glimpsed: Glimpses, fitted: [Line], probes: [Probe]) -> List<Mark> {
  marks_by(glimpsed, (first, edit part) => measure_pull(glimpsed, fitted, probes, first, edit part))
}

simd fn measure_pull(
  glimpsed: Glimpses,
  fitted: [Line],
  probes: [Probe],
  first: Size,
  edit marks: [Mark],
) {
  var line_at = fitted.partition_point(line => line.end <= first)
  for at, edit mark in marks {
    if fitted[line_at].end == first + at { line_at += 1 }
    (lanes, times) = (glimpsed.lanes_of(first + at), glimpsed.times_of(first + at))
    middle = glimpsed.time_of(first + at)
    line = fitted[line_at]
    var pulls = F32(0), squares = F32(1), gains = F32(1)
    for i, time in times {
      probe = probes[lanes[i]]
      pull = probe.pulls[Int(u64.wrap(line.phase_at(time) *% probe.multiple) >> (64 - pull_bits))]
      pulls += pull
      squares += pull * pull
      gains += probe.gain
    }

    (total_pull, scatter, gain) = (F64(pulls), F64(squares), F64(gains))
    mark = Mark {
      time: middle,
      turns: line.turns_at(middle) - total_pull / (tau * gain),
      weight: (tau * gain).powi(2) / scatter,
    }
  }
}

// Clicks don't show when the laser really fires. The pulse is put where they're rarest, so that
// those from one flash fall after the same pulse.
pub simd fn Survey.quietest_phase(self, fitted: [Line]) -> F64 {
  var counts = [0; 32]
  @each(fitted, (_, phase) => { counts[Int(u64.wrap(phase) >> 59)] += 1 })

  var quietest = 0, least = F64.infinity()
  for slot in 0..32 {
    var crowding = 0.0
    for step in -15..=15 {
      crowding += F64(counts[(slot + step) & 31]) * nearness[step + 15]
    }

    if crowding < least { (quietest, least) = (slot, crowding) }
  }

  (F64(quietest) + 0.5) / 32.0
}

const nearness: List<F64> = List.filled_by(31, at => 1.0 / F64(1 + (at - 15) * (at - 15)))
