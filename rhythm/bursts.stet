// Carries a frequency across the dark between bursts of light.
//
// The search sharpens a frequency on ever longer lags, and counts on having plenty of each length.
// Bursts give few between their own length and that of the gaps, so it can lose count of the pulses
// there. This keeps several counts open, until longer lags tell them apart.

import math
import ./spectrum { cosine }

const max_rivals = 64

// Returns the frequency that these lags agree with best, from within half a turn of `guess` over
// `window`.
pub fn bridge(lags: [Int], guess: F64, window: Size) -> F64 {
  longest = lags.max() else 0

  // Each rival stands for the frequencies that stay within half a turn of it over `reach`.
  var rivals: List<F64> = [guess], reach = F64(window)
  while reach < 16.0 * F64(longest) {
    in_reach = lags.filter(lag => F64(lag) < reach)
    reach *= 4.0
    var parts = rivals
      .flat_map(rival => List.filled_by(4, k => rival + (F64(k) - 1.5) / reach))
      .map(frequency => (frequency, agreement(in_reach, frequency)))
    parts.sort_by(part => -part.1)

    // Those that noise could have put behind the best stay open.
    least = parts[0].1 - 3.0 * F64(in_reach.size).sqrt()
    rivals = parts.first_items(max_rivals).filter(part => part.1 >= least).map(part => part.0)
  }

  rivals[0]
}

// A lag adds 1 if it's a whole number of periods, and -1 if it's halfway between two.
pub simd fn agreement(lags: [Int], frequency: F64) -> F64 {
  rate = spectrum.phase_of(frequency)
  var sums = [F32(0); 16], at: Size = 0
  while at + 16 <= lags.size {
    for k in 0..16 { sums[k] += cosine(i32((lags[at + k] *% rate) >> 32)) }
    at += 16
  }

  for lag in lags[at..] { sums[0] += cosine(i32((lag *% rate) >> 32)) }
  F64(math.sum(sums))
}
