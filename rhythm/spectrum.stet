// Quick sines, and a Fourier transform of one fixed size.

import math { tau }

pub const size = 1 << 13

pub data Phasor { re: F64 = 0.0, im: F64 = 0.0 }

// Returns the point this many turns around the unit circle.
pub fn Phasor.exactly_at(turns: F64) -> Phasor {
  Phasor { re: (tau * turns).cos(), im: (tau * turns).sin() }
}

// A *phase* is an Int in units of 2^-64 of a turn, so it wraps around with the circle. This returns
// the phase of these turns. A float that's too large to have a fraction gets phase 0.
pub inline fn phase_of(turns: F64) -> Int {
  ((turns - turns.round_half_even()) * 18_446_744_073_709_551_616.0).to_int_clamped()
}

const circle_bits = 10

// Each step's entry is taken at its middle, so that rounding down adds no bias.
const circle: List<Phasor> =
  List.filled_by(1 << circle_bits, i => Phasor.exactly_at((F64(i) + 0.5) / F64(1 << circle_bits)))

// Returns the point at a phase, good to 0.0005 of a turn.
pub inline fn Phasor.at(phase: Int) -> Phasor { circle[Int(u64.wrap(phase) >> (64 - circle_bits))] }

// The sine of a phase's top 32 bits, good to 0.002. Unlike a table, this can be vectorized.
pub inline fn sine(phase: i32) -> F32 {
  half_turns = F32(phase) / 2_147_483_648.0
  parabola = 4.0 * half_turns * (1.0 - half_turns.abs())
  parabola * parabola.abs().mul_add(0.225, 0.775)
}

pub inline fn cosine(phase: i32) -> F32 { sine(phase +% (1 << 30)) }

pub inline fn Phasor.add(edit self, other: Phasor) {
  @re += other.re
  @im += other.im
}

pub fn Phasor.scaled(self, factor: F64) -> Phasor { Phasor { re: @re * factor, im: @im * factor } }

// Multiplies by the conjugate of `other`, which subtracts its angle.
pub inline fn Phasor.against(self, other: Phasor) -> Phasor {
  Phasor { re: @re * other.re + @im * other.im, im: @im * other.re - @re * other.im }
}

pub fn Phasor.power(self) -> F64 { @re * @re + @im * @im }

pub fn Phasor.turns(self) -> F64 { @im.atan2(@re) / tau }

// Counts numbers in `size` bins that are 2^`bin_bits` wide.
pub fn histogram(numbers: [Int], bin_bits: Int) -> List<F32> {
  require 0 <= bin_bits <= 48

  var counts = List.filled(size + 1, F32(0))
  bins_per_unit = 1.0 / F32(1 << bin_bits)
  for number in numbers {
    // Sharing a number between two bins damps the aliases of periods that are too short for this
    // scale.
    bin = number >> bin_bits
    share = F32(number & ((1 << bin_bits) - 1)) * bins_per_unit
    counts[bin] += 1.0 - share
    counts[bin + 1] += share
  }

  counts.truncate(size)
  counts
}

// The samples are taken as 32 series of 256. Mixing the series gives the frequencies their low five
// bits, which are a vector's lanes, and then whole vectors are transformed, with no shuffles. The
// samples are real, so 16 lanes give the other 16 as their mirror image.
const series = 32
const length = size / series

type Row = [F32; 16]
type Wave { re: Row = [0.0; 16], im: Row = [0.0; 16] }

fn wave(turns: F64) -> Wave {
  var made = Wave {}
  for k in 0..16 {
    point = Phasor.exactly_at(turns * (F64(k) + 0.5))
    (made.re[k], made.im[k]) = (F32(point.re), F32(point.im))
  }

  made
}

const mixes: List<Wave> = List.filled_by(series / 2 + 1, at => wave(F64(at) / F64(series)))
const twists: List<Wave> = List.filled_by(length, at => wave(F64(at) / F64(size)))

const twiddles: List<(F32, F32)> = List.filled_by(length / 2, at => {
  point = Phasor.exactly_at(F64(at) / F64(length))
  (F32(point.re), F32(point.im))
})

// Entry k of the result is the length of the sum of `samples[i]` at `i * (k + 0.5) / size` turns.
pub simd fn magnitudes(samples: [F32], count: Size) -> List<F32> {
  require samples.size == size, count <= size / 2

  var waves = List.filled(length, Wave {})
  mix(samples, edit waves)
  for stage in 0..8 {
    half = length >> (stage + 1)
    for start in 0..length by 2 * half {
      for i in 0..half {
        (cos, sin) = twiddles[i << stage]
        (first, second) = (waves[start + i], waves[start + half + i])
        var sum = Wave {}, turned = Wave {}
        for k in 0..16 {
          (sum.re[k], sum.im[k]) = (first.re[k] + second.re[k], first.im[k] + second.im[k])
          (re, im) = (first.re[k] - second.re[k], first.im[k] - second.im[k])
          (turned.re[k], turned.im[k]) = (re.mul_add(cos, -im * sin), re.mul_add(sin, im * cos))
        }

        (waves[start + i], waves[start + half + i]) = (sum, turned)
      }
    }
  }

  // The waves are now in the order of their numbers' reversed bits.
  var sums = List.filled(count.round_up(series), F32(0))
  for at in 0..sums.size / series {
    (own, mirror) = (waves[u8(at).reverse_bits()], waves[~u8(at).reverse_bits()])
    edit entries = sums.chunk(at, series)
    for k in 0..16 { entries[k] = length_of(own, k) }
    for k in 0..16 { entries[31 - k] = length_of(mirror, k) }
  }

  sums.truncate(count)
  sums
}

inline fn length_of(sum: Wave, k: Int) -> F32 {
  require 0 <= k < 16

  sum.re[k].mul_add(sum.re[k], sum.im[k] * sum.im[k]).sqrt()
}

// Series r and 32 - r have opposite cosines and the same sines, so they're folded together first.
inline fn mix(samples: [F32], edit waves: [Wave]) {
  require samples.size == size, waves.size == length

  for start in 0..length by 16 {
    var evens = [[F32(0); 16]; 17], odds = [[F32(0); 16]; 17]
    for k in 0..16 {
      (evens[0][k], odds[16][k]) = (samples[start + k], samples[size / 2 + start + k])
    }

    for r in 1..16 {
      for k in 0..16 {
        (early, late) = (samples[r * length + start + k], samples[size - r * length + start + k])
        (evens[r][k], odds[r][k]) = (early - late, early + late)
      }
    }

    for i in 0..16 {
      var sum = Wave {}, twisted = Wave {}
      for r in 0..16 {
        (even, odd) = (evens[r][i], odds[r + 1][i])
        for k in 0..16 {
          sum.re[k] = even.mul_add(mixes[r].re[k], sum.re[k])
          sum.im[k] = odd.mul_add(mixes[r + 1].im[k], sum.im[k])
        }
      }

      twist = twists[start + i]
      for k in 0..16 {
        twisted.re[k] = sum.re[k].mul_add(twist.re[k], -sum.im[k] * twist.im[k])
        twisted.im[k] = sum.re[k].mul_add(twist.im[k], sum.im[k] * twist.re[k])
      }

      waves[start + i] = twisted
    }
  }
}
