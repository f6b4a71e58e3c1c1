// Finds a tagger that counts its steps from each pulse. Its delays make a comb, whose teeth also
// mark the pulses far more sharply than the light does.

import math
import ./drift { Track }
import ./glimpses { Glimpses }
import ./grid { Grid, fraction_bits }
import ./lateness
import ./lines { Mark, line_of }
import ./ruler { Ruler, Span }
import ./search { max_step }
import ./spectrum

// Delays are measured in sixteenths of a tick.
const parts = F64(1 << fraction_bits)

// The teeth of a finer comb would run together.
const min_step = 6.0

// Returns a ruler of the pulses, and one of the steps in a delay. `tick` is in picoseconds.
pub fn follow(track: Track, tick: F64) -> (Ruler, Ruler)? {
  survey = delays_of(track, track.survey.clicks, track.survey.stride)
  step = try step_of(differences(survey), max_step / tick)
  period = try grid.period_of(1.0 / step)
  frequency = 1.0 / (parts * step)
  usual = lateness.usual_phasors(survey, frequency)
  var marks = lateness.marks_of(delays_of(track, track.glimpsed, 1), usual, frequency)

  // The first lane's teeth are put at the middle of a tick, where they're least often rounded away.
  tooth = usual[0].turns() * step + 0.5
  shift = (tooth - tooth.round()) / grid.in_ticks(track.nominal)
  to_pulses(track, step, edit marks)
  fitted = lines.fit(marks, glimpses.chunk_size, track.frequency)
  pulses = lines.ruler_of(fitted, track.pulse_phase + shift, track.nominal, track.click_count)
  time = (tooth.round() - step / 2.0).floor().to_int_clamped()
  steps = Grid { pulse: 0, time, sixteenths: 0, period }
  (pulses, Ruler { spans: [Span { end: track.click_count, grid: steps }] })
}

// Returns the glimpses with delays in place of times. There's one for every `stride` chunks.
simd fn delays_of(track: Track, given: Glimpses, stride: Size) -> Glimpses {
  var delays = List.filled(given.times.size, 0)
  for at in 0..given.count() {
    (line, middle, times) =
      (line_of(track.fitted, at * stride), given.time_of(at), given.times_of(at))
    start = line.since(track.pulse_phase, middle)
    frequency = track.frequency + line.gain
    scale = parts / frequency
    edit glimpse = delays.chunk_up_to(at, given.size)
    var done: Size = 0
    while done + 8 <= times.size {
      var row = [0; 8]
      for k in 0..8 {
        row[k] = delay_of(times[done + k] -% middle, start, frequency, scale)
      }

      for k in 0..8 { glimpse[done + k] = row[k] }
      done += 8
    }

    for i in done..times.size {
      glimpse[i] = delay_of(times[i] -% middle, start, frequency, scale)
    }
  }

  Glimpses { lane_count: given.lane_count, size: given.size, lanes: given.lanes, times: delays }
}

inline fn delay_of(time: Int, start: F64, frequency: F64, scale: F64) -> Int {
  (lines.fraction(F64(time).mul_add(frequency, start)) * scale).to_int_clamped()
}

const max_difference = (spectrum.size - 1) << fraction_bits
const wanted_differences = 1024

// Returns how far some delays are from the last in their lanes, which the lines' errors barely
// change.
fn differences(survey: Glimpses) -> List<Int> {
  var found = List.filled(wanted_differences + survey.size, 0), count = 0
  for at in 0..survey.count() {
    var last = [-max_difference; 256]
    lanes = survey.lanes_of(at)
    for i, delay in survey.times_of(at) {
      difference = delay -% replace(edit last[lanes[i]], delay)
      found[count] = max(difference, 0 -% difference)
      count += Int((0 <= found[count]) & (found[count] < max_difference))
    }

    if count >= wanted_differences { break }
  }

  found.truncate(count)
  found
}

// Returns the step, in ticks, that many of these differences are a whole number of.
simd fn step_of(found: [Int], longest: F64) -> F64? {
  if found.size < 100 or longest < min_step { return none }

  (first, last) = (entry_of(longest), entry_of(min_step))
  sums = spectrum.magnitudes(spectrum.histogram(found, fraction_bits), last + 2)

  // A short pulse lifts all of the low entries, so a peak has to come after a dip.
  lowest_peak = 0.4 * F32(found.size)
  dip = try sums.find_where(sum => sum < 0.6 * lowest_peak)
  var peaks = List<Int>(), at = max(dip, first)
  while at <= last and sums[at..=last].find_where(sum => sum > lowest_peak) is some(skipped) {
    at += skipped + 1
    if sums[at - 1] >= sums[at - 2] and sums[at - 1] > sums[at] { peaks.push(at - 1) }
  }

  most = try peaks.map(peak => sums[peak]).max()
  entry = try peaks.first_where(peak => sums[peak] > 0.8 * most)
  (left, middle, right) = (F64(sums[entry - 1]), F64(sums[entry]), F64(sums[entry + 1]))
  top = F64(entry) + 0.5 + 0.5 * (right - left) / (2.0 * middle - left - right)
  sharpen(found, F64(spectrum.size) / top)
}

fn entry_of(step: F64) -> Int {
  (F64(spectrum.size) / step).to_int_clamped(2, spectrum.size / 4)
}

// Fits the step to the differences that are near a whole number of it. The rest have a click on the
// other side of a pulse. If the pulse is short, those can move the peak, so whole ticks are tried
// too.
inline fn sharpen(found: [Int], guess: F64) -> F64 {
  ticks = found.map(difference => F32(difference) / F32(parts))
  var step = guess, most = 0, spread = 1.0
  for tried in [guess, guess.floor() - 1.0, guess.floor(), guess.ceil(), guess.ceil() + 1.0] {
    near = ticks.count(each => miss(each, F32(tried)).abs() < 1.0)
    if near > most { (step, most) = (tried, near) }
  }

  for reach in [min(0.2 * step, 3.0), 1.5] {
    misses = ticks.map(each => miss(each, F32(step)))
    counts = List.filled_by(ticks.size, i => {
      if misses[i].abs() < F32(reach) { (ticks[i] - misses[i]) / F32(step) } else { F32(0) }
    })

    squares = F64(math.dot(counts, counts)) + 1e-3
    step += F64(math.dot(counts, misses)) / squares
    spread = (squares / F64(found.size)).sqrt()
  }

  // Most taggers' steps are whole ticks, and those need no rounding.
  if (step - step.round()).abs() * spread < 0.25 { step.round() } else { step }
}

inline fn miss(ticks: F32, step: F32) -> F32 { ticks - step * (ticks / step).round_half_even() }

// Turns marks of how late the teeth are, in steps, into marks of the pulses.
fn to_pulses(track: Track, step: F64, edit marks: [Mark]) {
  var late = 0.0, line_at = 0
  for at, edit mark in marks {
    // A new line moves the delays, but not the teeth.
    if track.fitted[line_at].end == at {
      line_at += 1
      time = track.glimpsed.time_of(at)
      jump = track.fitted[line_at].turns_at(time) - track.fitted[line_at - 1].turns_at(time)
      late += (jump - jump.round()) / (step * track.frequency)
      if late.abs() > max_lateness / step { late = 0.0 }
    }

    change = mark.turns - late
    late += change - change.round_half_even()
    time = track.glimpsed.time_of(at)

    // A miss of a tenth of a tick isn't worth a new span.
    variance = step * step / mark.weight + 0.01
    mark = Mark {
      time,
      turns: track.fitted[line_at].turns_at(time) - late * step * track.frequency,
      weight: 1.0 / (variance * track.frequency * track.frequency),
    }
  }
}

// Teeth that seem this many ticks from the light's own lines have been miscounted, as after a
// pause.
const max_lateness = 250.0
