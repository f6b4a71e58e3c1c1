// Quick sines, and a Fourier transform of one fixed size.

import math { tau }

pub const size = 1 << 13

pub data Phasor { re: F64 = 0.0, im: F64 = 0.0 }

// Returns the point this many turns around the unit circle.
pub fn Phasor.exactly_at(turns: F64) -> Phasor {
  Phasor { re: (tau * turns).cos(), im: (tau * turns).sin() }
}

// A *phase* is an Int in units of 2^-64 of a turn, so it wraps around with the circle. This returns
// the phase of these turns. A float that's too large to have a fraction gets phase 0.
pub inline fn phase_of(turns: F64) -> Int {
  ((turns - turns.round_half_even()) * 18_446_744_073_709_551_616.0).to_int_clamped()
}

// A frequency in units of 2^-102 of a turn for each tick. A slow laser's pulse can be a billionth
// of its period, and a block can last for weeks, so neither a float nor a phase is fine enough.
pub type Rate = i128

pub const rate_bits = 102

pub fn rate_of(frequency: F64) -> Rate {
  phase = phase_of(frequency)
  rest = (frequency * 18_446_744_073_709_551_616.0 - F64(phase)) * F64(1 << (rate_bits - 64))
  (i128(phase) << (rate_bits - 64)) + rest.round().to_int_clamped()
}

// Returns how far the phase moves in this many ticks.
pub inline fn advance(rate: Rate, ticks: Int) -> Int {
  Int.wrap((rate *% i128(ticks)) >> (rate_bits - 64))
}

const circle_bits = 10

// Each step's entry is taken at its middle, so that rounding down adds no bias.
const circle: List<Phasor> =
  List.filled_by(1 << circle_bits, i => Phasor.exactly_at((F64(i) + 0.5) / F64(1 << circle_bits)))

// Returns the point at a phase, good to 0.0005 of a turn.
pub inline fn Phasor.at(phase: Int) -> Phasor { circle[Int(u64.wrap(phase) >> (64 - circle_bits))] }

// The sine of a phase's top 32 bits, good to 0.002. Unlike a table, this can be vectorized.
pub inline fn sine(phase: i32) -> F32 {
  half_turns = F32(phase) / 2_147_483_648.0
  parabola = 4.0 * half_turns * (1.0 - half_turns.abs())
  parabola * parabola.abs().mul_add(0.225, 0.775)
}

pub inline fn cosine(phase: i32) -> F32 { sine(phase +% (1 << 30)) }

pub inline fn Phasor.add(edit self, other: Phasor) {
  @re += other.re
  @im += other.im
}

pub fn Phasor.scaled(self, factor: F64) -> Phasor { Phasor { re: @re * factor, im: @im * factor } }

// Multiplies by the conjugate of `other`, which subtracts its angle.
pub inline fn Phasor.against(self, other: Phasor) -> Phasor {
  Phasor { re: @re * other.re + @im * other.im, im: @im * other.re - @re * other.im }
}

pub fn Phasor.power(self) -> F64 { @re * @re + @im * @im }

pub fn Phasor.turns(self) -> F64 { @im.atan2(@re) / tau }

// Counts numbers in `size` bins that are 2^`bin_bits` wide.
pub fn histogram(numbers: [Int], bin_bits: Int) -> List<F32> {
  require 0 <= bin_bits <= 48

  var counts = List.filled(size + 1, F32(0))
  bins_per_unit = 1.0 / F32(1 << bin_bits)
  for number in numbers {
    // Sharing a number between two bins damps the aliases of periods that are too short for this
    // scale.
    bin = number >> bin_bits
    share = F32(number & ((1 << bin_bits) - 1)) * bins_per_unit
    counts[bin] += 1.0 - share
    counts[bin + 1] += share
  }

  counts.truncate(size)
  counts
}

// The samples are taken as 32 series of 256. Mixing the series gives the frequencies their low five
// bits, which are a vector's lanes, and then whole vectors are transformed, with no shuffles. The
// samples are real, so 16 lanes give the other 16 as their mirror image.
const series = 32
const length = size / series

// A *wave* is the real parts of 16 phasors, and then their imaginary parts.
const wave_size = 32

fn waves_of(count: Size, turns: F64) -> List<F32> {
  List.filled_by(count * wave_size, i => {
    point = Phasor.exactly_at(turns * F64(i / wave_size) * (F64(i % 16) + 0.5))
    F32(if i % wave_size < 16 { point.re } else { point.im })
  })
}

const mixes: List<F32> = waves_of(series / 2 + 1, 1.0 / F64(series))
const twists: List<F32> = waves_of(length, 1.0 / F64(size))

const twiddles: List<(F32, F32)> = List.filled_by(length / 2, at => {
  point = Phasor.exactly_at(F64(at) / F64(length))
  (F32(point.re), F32(point.im))
})

// Entry k of the result is the length of the sum of `samples[i]` at `i * (k + 0.5) / size` turns.
pub fn magnitudes(take samples: List<F32>, count: Size) -> List<F32> {
  require samples.size == size, count <= size / 2

  var waves = List.filled(length * wave_size, F32(0))
  fold(edit samples)
  mix(samples, edit waves)
  for stage in 0..8 { join(edit waves, stage) }
  samples.truncate(count.round_up(series))
  measure(waves, edit samples)
  samples.truncate(count)
  samples
}

// Series r and 32 - r have opposite cosines and the same sines, so they're replaced by their
// difference and their sum.
simd fn fold(edit samples: [F32]) {
  require samples.size == size

  for r in 1..series / 2 {
    samples.edit_split(size / 2, (edit first, edit second) => {
      edit early = first.chunk(r, length)
      edit late = second.chunk(series / 2 - r, length)
      for i in 0..length {
        (early[i], late[i]) = (early[i] - late[i], early[i] + late[i])
      }
    })
  }
}

simd fn mix(folded: [F32], edit waves: [F32]) {
  require folded.size == size, waves.size == length * wave_size

  var cosines = [[F32(0); 16]; 16], sines = [[F32(0); 16]; 16]
  for r in 0..16 {
    for k in 0..16 { cosines[r][k] = mixes[r * wave_size + k] }
    for k in 0..16 { sines[r][k] = mixes[(r + 1) * wave_size + 16 + k] }
  }

  for i in 0..length {
    var re = [F32(0); 16], im = [F32(0); 16]
    for r in 0..16 {
      (difference, sum) = (folded[r * length + i], folded[size - (r + 1) * length + i])
      for k in 0..16 { re[k] = difference.mul_add(cosines[r][k], re[k]) }
      for k in 0..16 { im[k] = sum.mul_add(sines[r][k], im[k]) }
    }

    twist = twists.chunk(i, wave_size)
    edit wave = waves.chunk(i, wave_size)
    for k in 0..16 { wave[k] = re[k].mul_add(twist[k], -im[k] * twist[16 + k]) }
    for k in 0..16 {
      wave[16 + k] = re[k].mul_add(twist[16 + k], im[k] * twist[k])
    }
  }
}

// One stage of the transform. After the last, the waves are in the order of their reversed bits.
simd fn join(edit waves: [F32], stage: Int) {
  require waves.size == length * wave_size, 0 <= stage < 8

  half = length >> (stage + 1)
  for pair in 0..length / 2 {
    within = pair & (half - 1)
    (cos, sin) = twiddles[(within << stage) & (length / 2 - 1)]
    first = Int(u8.wrap(2 * pair - within)) * wave_size
    second = Int(u8.wrap(2 * pair - within + half)) * wave_size
    var re = [F32(0); 16], im = [F32(0); 16], sum_re = [F32(0); 16], sum_im = [F32(0); 16]
    for k in 0..16 {
      (sum_re[k], re[k]) =
        (waves[first + k] + waves[second + k], waves[first + k] - waves[second + k])
      (early, late) = (waves[first + 16 + k], waves[second + 16 + k])
      (sum_im[k], im[k]) = (early + late, early - late)
    }

    for k in 0..16 { waves[first + k] = sum_re[k] }
    for k in 0..16 { waves[first + 16 + k] = sum_im[k] }
    for k in 0..16 { waves[second + k] = re[k].mul_add(cos, -im[k] * sin) }
    for k in 0..16 { waves[second + 16 + k] = re[k].mul_add(sin, im[k] * cos) }
  }
}

simd fn measure(waves: [F32], edit sums: [F32]) {
  for at in 0..sums.size / series {
    own = waves.chunk(u8(at).reverse_bits(), wave_size)
    mirror = waves.chunk(~u8(at).reverse_bits(), wave_size)
    edit entries = sums.chunk(at, series)
    var first = [F32(0); 16], second = [F32(0); 16]
    for k in 0..16 {
      first[k] = own[k].mul_add(own[k], own[16 + k] * own[16 + k]).sqrt()
    }

    for k in 0..16 {
      second[k] = mirror[k].mul_add(mirror[k], mirror[16 + k] * mirror[16 + k]).sqrt()
    }

    for k in 0..16 { entries[k] = first[k] }
    for k in 0..16 { entries[16 + k] = second[15 - k] }
  }
}
