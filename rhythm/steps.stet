// Finds a free-running tagger's step exactly, if a grid can hold it, as it can 78.125 ps. Then one
// grid covers the block, with nothing to track and no remainders to code.

import ./glimpses { chunk_size }
import ./grid { Grid, Period, fraction_bits, period_bits }
import ./ruler { Ruler, Span }

const clicks_checked = 256

// `frequency` has to stay in step for a few dozen clicks. Returns none if a sample of the clicks
// isn't exactly on the steps.
pub fn exact(times: [Int], frequency: F64) -> Ruler? {
  ruler_with(times, try period_across(times, frequency))
}

// Does the same with no frequency to go by, as under a slow laser, whose clicks are too far apart
// to show one. It tries every step of up to `longest` ticks that's in sixteenths, as a grid's phase
// is.
pub fn guess(times: [Int], longest: F64) -> Ruler? {
  // A few gaps rule out nearly every step, unless they're ties or too long for a float.
  var gaps = List<F64>()
  for i in 1..times.size by (times.size / 32) | 1 {
    gap = times[i] -% times[i - 1]
    if 1 < gap < 1 << 48 { gaps.push(F64(gap)) }
  }

  if gaps.is_empty() { return none }
  for sixteenths in reverse 64..=(16.0 * longest).to_int_clamped() {
    step = F64(sixteenths) / 16.0
    if gaps.any(gap => (gap - step * (gap / step).round_half_even()).abs() > 1.1) { continue }
    if ruler_with(times, sixteenths << (period_bits - fraction_bits)) is some(found) {
      return found
    }
  }

  none
}

fn ruler_with(times: [Int], period: Period) -> Ruler? {
  steps_per_tick = 1.0 / grid.in_ticks(period)

  // Each click's step is somewhere in the tick that starts `offset` after the grid's.
  var earliest = Int.max_value(), latest = Int.min_value()
  for i in 0..times.size by (times.size / clicks_checked) | 1 {
    time = times[i] -% times[0]
    count = (F64(time) * steps_per_tick).round_half_even().to_int_clamped()

    // Days into a block, the float is some steps out.
    offset =
      ((time <<% period_bits) -% count *% period +% period / 2).floor_mod(period) - period / 2
    (earliest, latest) = (min(earliest, offset), max(latest, offset))
  }

  sixteenths = i128(latest.ceil_div(1 << (period_bits - fraction_bits)))
  if (sixteenths << (period_bits - fraction_bits)) - earliest >= 1 << period_bits { return none }

  // The grid is put half a step early, so that no click is near the edge of its step.
  time = times[0] +% Int(sixteenths >> fraction_bits) -% (period >> (period_bits + 1))
  steps = Grid { pulse: 0, time, sixteenths: Int(sixteenths & 15), period }
  Ruler { spans: spans_of(times, steps) }
}

// A click's step is chosen by a float, which is only sure of this many.
const max_span_steps = 1 << 48

// Covers the clicks with one grid, which is timed afresh whenever they have gone too far from it.
fn spans_of(times: [Int], first: Grid) -> List<Span> {
  var spans = List<Span>(), steps = first
  for start in chunk_size..times.size by chunk_size {
    count = steps.split(times[start], steps.frequency()).0
    if count -% steps.pulse > max_span_steps {
      spans.push(Span { end: start, grid: steps })

      // This many steps are a whole number of ticks.
      pulse = count.round_down(1 << period_bits)
      steps = Grid { ..steps, pulse, time: steps.time_of(pulse) }
    }
  }

  spans + [Span { end: times.size, grid: steps }]
}

// Counts the steps to later and later clicks, and returns the roundest period that fits the last.
fn period_across(times: [Int], first_guess: F64) -> Period? {
  var frequency = first_guess, count = 1.0, at = min(32, times.size - 1)
  loop {
    time = F64(times[at] -% times[0])
    steps = (time * frequency).round_half_even()
    if not ((time * frequency - steps).abs() < 0.3) { return none }
    if steps > count { (frequency, count) = (steps / time, steps) }
    if at == times.size - 1 { break }
    at = min(at + at / 2 + 1, times.size - 1)
  }

  // The last time was rounded to a tick, which is shared among its steps.
  unit = 1 << (2.0 * F64(1 << period_bits) / count).to_int_clamped(0, 1 << period_bits).bit_width()
  Period.of(((try grid.period_of(frequency)) + unit / 2).round_down(unit))
}
