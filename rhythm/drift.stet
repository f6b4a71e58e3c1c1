// Follows the laser's phase through a block, and cuts the block into spans of steady period.
//
// The phase is measured in each chunk of clicks, and straight lines are fitted to those marks. The
// first marks come from the pulses' fundamental, which is hard to lose. Sharp pulses are then
// measured again on higher harmonics, which stray clicks disturb far less.
//
// Like the search, this is only advice. Phases are in turns, with one turn for each pulse.

import math { tau }
import ../model/batch { Batch }
import ./grid { Grid, Period, period_of }
import ./ruler { Ruler, Span }
import ./spectrum { Phasor }

pub const chunk_size = 128
const sample_size = 4096
const max_refinements = 5

// Returns spans that cover the batch, or none if a grid can't have a period near this frequency's.
pub fn track(batch: Batch, frequency: F64) -> Ruler? {
  nominal = try period_of(frequency)
  var lines = fit(coarse_marks(batch, frequency), batch, frequency), finest = 0.5
  for _ in 0..max_refinements {
    probes = choose_probes(batch, lines, (nominal >> grid.period_bits).bit_width() - 1)
    harmonic = probes.map(probe => probe.harmonic).max() else 0.0
    if harmonic < 4.0 * finest { break }
    finest = harmonic
    lines = fit(fine_marks(batch, lines, probes), batch, frequency)
  }

  ruler_of(batch, lines, nominal)
}

// The phase at a time, as measured on the clicks from `start` to `end`. Its weight is one over its
// variance.
type Mark { start: Int, end: Int, time: F64, turns: F64, weight: F64 }

// The phase of the clicks from `start` to `end`.
type Line { start: Int, end: Int, time: F64, turns: F64, frequency: F64 }

inline fn Line.turns_at(self, time: Int) -> F64 { @turns + (F64(time) - @time) * @frequency }

fn coarse_marks(batch: Batch, frequency: F64) -> List<Mark> {
  // Each lane has its own delay, so it's compared with where its own earlier clicks fell.
  var usual = List.filled(batch.lane_count, Phasor {}), seen = List.filled(batch.lane_count, 1)
  var sums = List.filled(batch.lane_count, Phasor {}), marks = List<Mark>(), lateness = 0.0
  for start in 0..batch.times.size by chunk_size {
    end = min(start + chunk_size, batch.times.size)
    sums.fill(Phasor {})
    for i in start..end {
      sums[batch.lanes[i]].add(Phasor.at(spectrum.phase_of(F64(batch.times[i]) * frequency)))
      seen[batch.lanes[i]] += 1
    }

    var agreement = Phasor {}, in_step = 0.0
    for lane, sum in sums {
      agreement.add(sum.against(usual[lane]).scaled(1.0 / F64(seen[lane])))
      in_step += sum.power().sqrt()
    }

    change = agreement.turns() - lateness
    lateness += change - change.round()
    late = Phasor.exactly_at(lateness)
    for lane, sum in sums { usual[lane].add(sum.against(late)) }

    coherence = (in_step / F64(end - start)).powi(2)
    weight = 2.0 * tau * tau * F64(end - start) * coherence / (1.0001 - coherence)
    time = F64(batch.times[(start + end) / 2])
    marks.push(Mark { start, end, time, turns: time * frequency - lateness, weight })
  }

  marks
}

// The harmonic that a lane is measured on, and its clicks' mean phasor there. A lane with no rhythm
// has zeros, and so has no say.
type Probe { harmonic: F64 = 0.0, usual: Phasor = Phasor {} }

// Gives each lane the highest octave at which its clicks are still nearly as well in step as at
// any.
fn choose_probes(batch: Batch, lines: [Line], octaves: Size) -> List<Probe> {
  var sums = List.filled(batch.lane_count, List.filled(octaves, Phasor {}))
  var counts = List.filled(batch.lane_count, 0.0)
  each_sampled(batch, lines, (lane, turns) => {
    counts[lane] += 1.0
    var multiple = turns
    for edit sum in sums[lane] {
      sum.add(Phasor.at(spectrum.phase_of(multiple)))
      multiple *= 2.0
    }
  })

  List.filled_by(batch.lane_count, lane => {
    strongest = sums[lane].map(sum => sum.power()).max() else 0.0
    needed = max(0.6 * strongest, 12.0 * counts[lane])
    octave = sums[lane].find_last_where(sum => sum.power() > needed) else return Probe {}
    Probe { harmonic: F64(1 << octave), usual: sums[lane][octave].scaled(1.0 / counts[lane]) }
  })
}

fn fine_marks(batch: Batch, lines: [Line], probes: [Probe]) -> List<Mark> {
  // How hard one click of each lane pulls, on average, for each radian that it's late.
  gains = probes.map(probe => probe.harmonic * probe.harmonic * probe.usual.power())
  var marks = List<Mark>()
  for line in lines {
    for start in line.start..line.end by chunk_size {
      end = min(start + chunk_size, line.end)
      var total_pull = 0.0, scatter = 1.0, gain = 1.0
      for i in start..end {
        probe = probes[batch.lanes[i]]
        phasor = Phasor.at(spectrum.phase_of(line.turns_at(batch.times[i]) * probe.harmonic))
        pull = probe.harmonic * phasor.against(probe.usual).im
        total_pull += pull
        scatter += pull * pull
        gain += gains[batch.lanes[i]]
      }

      time = batch.times[(start + end) / 2]
      turns = line.turns_at(time) - total_pull / (tau * gain)
      marks.push(Mark {
        start,
        end,
        time: F64(time),
        turns,
        weight: (tau * gain).powi(2) / scatter,
      })
    }
  }

  marks
}

// Covers the marks with as few lines as fit them.
fn fit(marks: [Mark], batch: Batch, frequency: F64) -> List<Line> {
  var lines = List<Line>(), done = 0
  while done < marks.size {
    (line, count) = fit_first(marks[done..], batch, frequency)
    lines.push(line)
    done += count
  }

  lines
}

// Noise alone gives a mark a squared miss of about one variance. A line ends once its marks have
// missed by so much more than that, that a new span would pay for its bytes.
const usual_miss = 1.5
const max_strain = 25.0

// Over more pulses than this, as across a pause, rounding the period would smear the delays.
const max_span_pulses = F64(2 << grid.period_bits)

// Fits a line by least squares to as many of the first marks as it can. Also returns how many.
fn fit_first(marks: [Mark], batch: Batch, frequency: F64) -> (Line, Int) {
  first = marks[0]
  anchor = F64(batch.times[first.start])

  // x is the time since the first mark, and y the turns gained on the nominal frequency.
  var weight = first.weight, mean_x = 0.0, mean_y = 0.0, sum_xx = 1.0, sum_xy = 0.0
  var count = 1, strain = 0.0
  for mark in marks[1..] {
    if (F64(batch.times[mark.end - 1]) - anchor).abs() * frequency > max_span_pulses { break }

    x = mark.time - first.time
    (dx, dy) = (x - mean_x, mark.turns - first.turns - x * frequency - mean_y)
    miss = dy - dx * sum_xy / sum_xx
    variance = 1.0 / mark.weight + 1.0 / weight + dx * dx / sum_xx
    strain = max(strain + miss * miss / variance - usual_miss, 0.0)
    if strain > max_strain { break }

    share = mark.weight / (weight + mark.weight)
    sum_xx += weight * share * dx * dx
    sum_xy += weight * share * dx * dy
    mean_x += share * dx
    mean_y += share * dy
    weight += mark.weight
    count += 1
  }

  line = Line {
    start: first.start,
    end: marks[count - 1].end,
    time: first.time + mean_x,
    turns: first.turns + mean_x * frequency + mean_y,
    frequency: frequency + sum_xy / sum_xx,
  }

  (line, count)
}

fn ruler_of(batch: Batch, lines: [Line], nominal: Period) -> Ruler {
  pulse_phase = quietest_phase(batch, lines)
  var last: Grid? = none
  spans = lines.map(line => {
    // A line through noise can have any slope.
    period = period_of(line.frequency) else nominal
    anchor = batch.times[line.start]
    lead = fraction(line.turns_at(anchor) - pulse_phase) * grid.in_ticks(period)
    sixteenths = (-16.0 * lead).to_int_clamped()
    time = anchor +% (sixteenths >> grid.fraction_bits)

    // Pulses are numbered on from the nearest one of the last span.
    pulse = last.map(
      it => it.split(time +% (it.period >> (grid.period_bits + 1)), it.frequency()).0
    ) else 0
    pulses = Grid { pulse, time, sixteenths: sixteenths & 15, period }
    last = pulses
    Span { end: line.end, grid: pulses }
  })

  Ruler { spans }
}

// Clicks don't show when the laser really fires. The pulse is put where they're rarest, so that
// those from one flash fall after the same pulse.
fn quietest_phase(batch: Batch, lines: [Line]) -> F64 {
  var counts = [0.0; 32]
  each_sampled(batch, lines, (_, turns) => { counts[(turns * 32.0).to_int_clamped(0, 31)] += 1.0 })

  var quietest = 0, least = F64.infinity()
  for slot in 0..32 {
    var crowding = 0.0
    for step in -15..=15 {
      crowding += counts[(slot + step) & 31] / F64(1 + step * step)
    }

    if crowding < least { (quietest, least) = (slot, crowding) }
  }

  (F64(quietest) + 0.5) / 32.0
}

// Visits the lane and the phase, from 0 to 1, of clicks from all over the batch. They're taken in
// short runs, since lanes may take turns.
inline fn each_sampled(batch: Batch, lines: [Line], visit: fn(u8, F64)) {
  run = 8
  stride = run * (batch.times.size / sample_size + 1)
  for line in lines {
    for start in line.start..line.end by stride {
      for i in start..min(start + run, line.end) {
        visit(batch.lanes[i], fraction(line.turns_at(batch.times[i])))
      }
    }
  }
}

fn fraction(turns: F64) -> F64 { turns - turns.floor() }
