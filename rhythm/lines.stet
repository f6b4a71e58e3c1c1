// Fits straight lines to measurements of a rhythm's phase. Phases are in turns, with one turn for
// each pulse. They're counted as gained on the nominal frequency, which keeps them small enough for
// a float.

import ./grid { Grid, Period }
import ./glimpses { Glimpses, chunk_size }
import ./ruler { Ruler, Span }
import ./spectrum { Rate, advance, phase_of, rate_bits, rate_of }

// The phase at a time, as measured in one chunk of clicks. Its weight is one over its variance.
pub data Mark { time: Int, turns: F64, weight: F64 }

// Makes a mark for each glimpse, on all cores.
pub inline fn marks_by(glimpsed: Glimpses, measure: pure fn(Size, edit [Mark])) -> List<Mark> {
  var marks = List.filled(glimpsed.count(), Mark { time: 0, turns: 0.0, weight: 0.0 })
  marks.parallel_chunks(128, (first, edit part) => measure(first, edit part))
  marks
}

// The phase of the chunks from the last line's end up to `end`. It has gained `turns` by `time`,
// and goes on gaining `gain` a tick. `phase` and `rate` say the same, with the nominal frequency
// added.
pub data Line { end: Size, time: Int, turns: F64, gain: F64, phase: Int, rate: Rate }

fn Line.new(end: Size, time: Int, turns: F64, gain: F64, frequency: F64) -> Line {
  nominal = rate_of(frequency)
  phase = advance(nominal, time) +% phase_of(turns)
  Line { end, time, turns, gain, phase, rate: nominal + rate_of(gain) }
}

// Returns the line that turns once for each `multiple` of this one's turns, and is `skipped` of
// them ahead.
pub fn Line.slowed(self, frequency: F64, multiple: Int, skipped: Int) -> Line {
  parts = F64(multiple)
  Line.new(@end, @time, (@turns + F64(skipped)) / parts, @gain / parts, frequency / parts)
}

pub inline fn Line.turns_at(self, time: Int) -> F64 { @turns + F64(time -% @time) * @gain }
pub inline fn Line.phase_at(self, time: Int) -> Int { @phase +% advance(@rate, time -% @time) }

// Returns the part of a turn since the line was last at `pulse_phase`.
pub inline fn Line.since(self, pulse_phase: F64, time: Int) -> F64 {
  fraction(F64(@phase_at(time)) / 18_446_744_073_709_551_616.0 - pulse_phase)
}

// A line through noise can have any slope, and so no period.
fn Line.period(self) -> Period? {
  if @rate <= 0 { return none }
  Period.of(try Int.of(((i128(1) << (rate_bits + grid.period_bits)) + @rate / 2) / @rate))
}

pub fn line_of(lines: [Line], chunk: Size) -> Line {
  lines[lines.partition_point(line => line.end <= chunk)]
}

// Covers the marks, of which each chunk has one, with as few lines as fit them. Each was measured
// on `clicks` of its chunk's.
pub fn fit(marks: [Mark], clicks: Size, frequency: F64) -> List<Line> {
  var lines = List<Line>(), done: Size = 0
  while done < marks.size {
    line = fit_from(marks, done, frequency, max_strain(clicks))
    lines.push(line)
    done = line.end
  }

  lines
}

// Noise alone gives a mark a squared miss of about one variance. A line ends once its marks have
// missed by so much more than that, that a new span would pay for its bytes. That's sooner if the
// marks saw few of the clicks that pay for a miss.
const usual_miss = 1.5

fn max_strain(clicks: Size) -> F64 { 12.0 + 13.0 * F64(clicks) / F64(chunk_size) }

// Over more pulses than this, as across a pause, rounding the period would smear the delays.
const max_span_pulses = F64(2 << grid.period_bits)

// Fits a line by least squares to as many of the marks from `start` on as it can.
fn fit_from(marks: [Mark], start: Size, frequency: F64, limit: F64) -> Line {
  first = marks[start]

  // x is the time since the first mark, and y the turns gained on the nominal frequency.
  var weight = first.weight, mean_x = 0.0, mean_y = 0.0, sum_xx = 1.0, sum_xy = 0.0
  var end = start + 1, strain = 0.0, per_weight = 1.0 / first.weight
  for mark in marks[start + 1..] {
    x = F64(mark.time -% first.time)
    if x.abs() * frequency > max_span_pulses { break }

    (dx, dy) = (x - mean_x, mark.turns - first.turns - mean_y)
    per_xx = 1.0 / sum_xx
    miss = dy - dx * sum_xy * per_xx
    variance_by_weight = 1.0 + mark.weight * (per_weight + dx * dx * per_xx)
    strain = max(strain + miss * miss * mark.weight / variance_by_weight - usual_miss, 0.0)
    if strain > limit { break }

    per_weight = 1.0 / (weight + mark.weight)
    share = mark.weight * per_weight
    sum_xx += weight * share * dx * dx
    sum_xy += weight * share * dx * dy
    mean_x += share * dx
    mean_y += share * dy
    weight += mark.weight
    end += 1
  }

  gain = sum_xy / sum_xx
  Line.new(end, first.time, first.turns + mean_y - gain * mean_x, gain, frequency)
}

// Returns the ruler whose pulses come when the lines are at `pulse_phase`.
pub fn ruler_of(lines: [Line], pulse_phase: F64, nominal: Period, click_count: Size) -> Ruler {
  var last: Grid? = none
  spans = lines.map(line => {
    period = line.period() else nominal
    lead = line.since(pulse_phase, line.time) * grid.in_ticks(period)
    sixteenths = (-16.0 * lead).round().to_int_clamped()
    time = line.time +% (sixteenths >> grid.fraction_bits)

    // Pulses are numbered on from the nearest one of the last span.
    half_later = time +% (period >> (grid.period_bits + 1))
    pulse = last.map(it => it.split(half_later, it.frequency()).0) else 0
    pulses = Grid { pulse, time, sixteenths: sixteenths & 15, period }
    last = pulses
    Span { end: min(line.end * chunk_size, click_count), grid: pulses }
  })

  Ruler { spans }
}

pub inline fn fraction(turns: F64) -> F64 { turns - turns.floor() }
