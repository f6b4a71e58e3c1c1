// Measures how late each glimpse's clicks are against a steady frequency. The tracker does that for
// the laser's pulses, and comb.stet for a tagger's steps.

import math { tau }
import ./glimpses { Glimpses }
import ./lines { Mark, marks_by }
import ./spectrum { Phasor, phase_of }

// Each lane has its own delay, so this returns each one's mean phasor, once every chunk is turned
// to agree with those before it.
pub simd fn usual_phasors(survey: Glimpses, frequency: F64) -> [Phasor; 256] {
  var totals = [Phasor {}; 256], seen = [1.0; 256], usual = [Phasor {}; 256]
  rate = phase_of(frequency)
  for at in 0..survey.count() {
    (lanes, times) = (survey.lanes_of(at), survey.times_of(at))
    var agreement = Phasor {}
    for i, time in times {
      agreement.add(Phasor.at(time *% rate).against(usual[lanes[i]]))
    }

    late = phase_of(agreement.turns())
    for i, time in times {
      totals[lanes[i]].add(Phasor.at(time *% rate -% late))
      seen[lanes[i]] += 1.0
    }

    for lane in 0..survey.lane_count { usual[lane] = totals[lane].scaled(1.0 / seen[lane]) }
  }

  usual
}

// Returns marks whose turns say how late each glimpse is, give or take whole turns.
pub fn marks_of(glimpsed: Glimpses, usual: [Phasor; 256], frequency: F64) -> List<Mark> {
  marks_by(glimpsed, (first, edit part) => measure(glimpsed, usual, frequency, first, edit part))
}

simd fn measure(
  glimpsed: Glimpses,
  usual: [Phasor; 256],
  frequency: F64,
  first: Size,
  edit marks: [Mark],
) {
  rate = phase_of(frequency)
  for at, edit mark in marks {
    (lanes, times) = (glimpsed.lanes_of(first + at), glimpsed.times_of(first + at))
    middle = glimpsed.time_of(first + at)
    start = phase_of(F64(middle) * frequency) -% middle *% rate
    var agreement = Phasor {}, power = 1e-9
    for i, time in times {
      agreement.add(Phasor.at(start +% time *% rate).against(usual[lanes[i]]))
      power += usual[lanes[i]].power()
    }

    mark = Mark {
      time: middle,
      turns: agreement.turns(),
      weight: weight_of(agreement, power, times.size),
    }
  }
}

// Returns one over the variance of a sum's angle, in turns. `power` is that of its `count` terms.
inline fn weight_of(sum: Phasor, power: F64, count: Size) -> F64 {
  coherence = sum.power() / (F64(count) * power)
  2.0 * tau * tau * F64(count) * coherence / (1.0001 - coherence) + 1e-9
}
