// Lemmas, and the terms that only the proofs of ../ticks.stet use.

part of ticks

proof fn fewer_bits_keep_twos(time: Int, all_bits: Int, tick: Int) {
  require fits(time), fits(all_bits), fits(tick), time & all_bits == time
  claim if has_twos_of(all_bits, tick) { has_twos_of(time, tick) } by bits
}

spec fn modulus_after(steps: Int) -> Int {
  match steps {
    0 => 8
    1 => 64
    2 => 4096
    3 => 1 << 24
    4 => 1 << 48
    else => 1 << 64
  }
}

// Newton's step squares the error.
proof fn doubles_right_bits(odd: u64, inverse: u64, step: Int) {
  require 0 <= step < 5, odd * inverse % modulus_after(step) == 1
  claim odd * (inverse *% (2 -% odd *% inverse)) % modulus_after(step + 1) == 1

  spec factor = 2 -% odd *% inverse
  spec error = odd * inverse / modulus_after(step)
  spec first_carry = (factor - 2 + odd * inverse) / (1 << 64)
  spec second_carry = inverse * factor / (1 << 64)
  prove factor == 2 - odd * inverse + first_carry * (1 << 64)
  prove inverse *% factor == inverse * factor - second_carry * (1 << 64)
  prove odd * inverse == 1 + modulus_after(step) * error
  prove odd * (inverse *% factor)
    == 1
      - modulus_after(step) * modulus_after(step) * error * error
      + (odd * inverse * first_carry - odd * second_carry) * (1 << 64)
}

proof fn multiplies_back(time: Int, tick: Int, twos: Int, inverse: u64) {
  require fits(time), fits(tick), tick > 0
  require twos == tick.trailing_zeros() & 63, (tick >> twos) * inverse % (1 << 64) == 1
  claim if has_twos_of(time, tick) { (time >> twos) *% Int.wrap(inverse) *% tick == time }

  spec (odd, shifted, power) = (tick >> twos, time >> twos, 1 << twos)
  prove tick == odd * power
  spec quotient = shifted *% Int.wrap(inverse)
  spec first_carry = odd * inverse / (1 << 64)
  spec second_carry = (quotient - shifted * inverse) / (1 << 64)
  prove quotient == shifted * inverse + second_carry * (1 << 64)
  prove quotient * tick
    == shifted * power + (shifted * first_carry + second_carry * odd) * power * (1 << 64)
}
