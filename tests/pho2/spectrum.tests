// Sines from a table, and a Fourier transform of one fixed size.

import math { tau }

const size_bits = 13
pub const size = 1 << size_bits

pub data Phasor { re: F64 = 0.0, im: F64 = 0.0 }

const circle_steps = 1024

// Each step's entry is taken at its middle, so that rounding down adds no bias.
const circle: List<Phasor> =
  List.filled_by(circle_steps, i => { Phasor.exactly_at((F64(i) + 0.5) / F64(circle_steps)) })

// Returns the point this many turns around the unit circle.
pub fn Phasor.exactly_at(turns: F64) -> Phasor {
  Phasor { re: (tau * turns).cos(), im: (tau * turns).sin() }
}

// The same, but quick, and good to 0.0015 of a turn. A float too large for an Int has no
// fraction left, so any point will do for it.
pub inline fn Phasor.at(turns: F64) -> Phasor {
  circle[(turns * F64(circle_steps)).to_int_clamped() & (circle_steps - 1)]
}

pub inline fn Phasor.add(edit self, other: Phasor) {
  @re += other.re
  @im += other.im
}

pub fn Phasor.scaled(self, factor: F64) -> Phasor { Phasor { re: @re * factor, im: @im * factor } }

// Multiplies by the conjugate of `other`, which subtracts its angle.
pub inline fn Phasor.against(self, other: Phasor) -> Phasor {
  Phasor { re: @re * other.re + @im * other.im, im: @im * other.re - @re * other.im }
}

pub fn Phasor.power(self) -> F64 { @re * @re + @im * @im }

pub fn Phasor.turns(self) -> F64 { @im.atan2(@re) / tau }

// The transform's stage that joins halves of n points uses entries n to 2n - 1.
fn twiddle(entry: Int) -> Phasor {
  half = 1 << (max(entry, 1).bit_width() - 1)
  Phasor.exactly_at(F64(entry - half) / F64(2 * half))
}

const cosines: List<F32> = List.filled_by(size, entry => F32(twiddle(entry).re))
const sines: List<F32> = List.filled_by(size, entry => F32(twiddle(entry).im))

// Entry k of the result is the length of the sum of `samples[i]` at `i * k / size` turns.
pub simd fn magnitudes(samples: [F32]) -> List<F32> {
  require samples.size == size

  var re = List.filled_by(size, i => samples[u16(i).reverse_bits() >> (16 - size_bits)])
  var im = List.filled(size, F32(0))
  for stage in 0..size_bits {
    half = 1 << stage
    for start in 0..size by 2 * half {
      middle = start + half
      end = middle + half
      join(
        edit re[start..middle],
        edit im[start..middle],
        edit re[middle..end],
        edit im[middle..end],
      )
    }
  }

  for i in 0..size { re[i] = (re[i] * re[i] + im[i] * im[i]).sqrt() }
  re
}

inline fn join(edit even_re: [F32], edit even_im: [F32], edit odd_re: [F32], edit odd_im: [F32]) {
  require even_im.size == even_re.size, odd_re.size == even_re.size, odd_im.size == even_re.size

  half = even_re.size
  cos = cosines[half..2 * half]
  sin = sines[half..2 * half]
  for i in 0..half {
    re = odd_re[i] * cos[i] - odd_im[i] * sin[i]
    im = odd_re[i] * sin[i] + odd_im[i] * cos[i]
    (odd_re[i], odd_im[i]) = (even_re[i] - re, even_im[i] - im)
    (even_re[i], even_im[i]) = (even_re[i] + re, even_im[i] + im)
  }
}
