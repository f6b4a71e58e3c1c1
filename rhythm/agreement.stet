// Measures how well some lags agree with a frequency.

must only panic explicitly

import math { tau }
import ./spectrum { Phasor, cosine, sine }

// How many standard deviations a peak has to rise above the noise.
pub const min_significance = 5.5

// How significantly some lags agree on a phase, and a frequency at which that wouldn't move as they
// grow. `spread` is their standard deviation.
pub data Fit { significance: F64, frequency: F64, spread: F64 }

pub simd fn fit(sampled: [Int], frequency: F64) -> Fit {
  count = max(sampled.size, 1)
  (mean, rate) = (Int(sampled.sum(lag => i128(lag)) / count), spectrum.phase_of(frequency))

  // The last row is filled out with lags that have no weight.
  var sums = [[F32(0); 16]; 5]
  for part in sampled.chunks(16) {
    var row = [mean; 16], weights = [F32(1); 16]
    if part.size == 16 {
      for k in 0..16 { row[k] = part[k] }
    } else {
      row[..part.size].copy_from(part)
      weights[part.size..].fill(0.0)
    }

    for k in 0..16 {
      phase = i32((row[k] *% rate) >> 32)
      (re, im, offset) = (cosine(phase) * weights[k], sine(phase) * weights[k], F32(row[k] -% mean))
      sums[0][k] += re
      sums[1][k] += im
      sums[2][k] += re * offset
      sums[3][k] += im * offset
      sums[4][k] += offset * offset
    }
  }

  total = Phasor { re: F64(math.sum(sums[0])), im: F64(math.sum(sums[1])) }
  moment = Phasor { re: F64(math.sum(sums[2])), im: F64(math.sum(sums[3])) }
  squares = 1.0 + F64(math.sum(sums[4]))
  power = total.power() / F64(count)
  Fit {
    significance: (2.0 * power).sqrt(),
    frequency: frequency - moment.against(total).im / (tau * squares * max(power, 1e-9)),
    spread: (squares / F64(count)).sqrt(),
  }
}
