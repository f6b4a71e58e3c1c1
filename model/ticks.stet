// Many taggers count in steps such as 4 or 25 ps, and the bits below a step needn't be stored.

part proofs/ticks

import ../rhythm/ruler { fits }

// Returns the largest number that divides all of the times.
pub fn common_tick(times: [Int]) -> Int {
  claim result >= 1 and every time in times { has_twos_of(time, result) }

  var tick = u64(0), all_bits = 0
  for at in 0..times.size.ceil_div(256) {
    invariant every time in times[..min(256 * at, times.size)] { time & all_bits == time }

    part = times.chunk_up_to(at, 256)
    all_bits |= bits_of(part)
    if tick > 0 and are_multiples(part, tick) { continue }
    for time in part {
      tick = tick.gcd(distance(time))
      if tick == 1 { return 1 }
    }
  }

  prove every time in times {
    if 1 <= tick <= Int.max_value() and has_twos_of(all_bits, Int(tick)) {
      has_twos_of(time, Int(tick))
    }
  } by {
    fewer_bits_keep_twos(time, all_bits, Int.wrap(tick))
  }

  // A divisor always has the times' twos. Testing that here means that a slip above costs only
  // bytes.
  if 1 <= tick <= Int.max_value() and has_twos_of(all_bits, Int(tick)) { Int(tick) } else { 1 }
}

// Whether each power of two that divides the tick also divides the time.
pub inline fn has_twos_of(time: Int, tick: Int) -> Bool {
  twos = tick.trailing_zeros() & 63
  (time >> twos) <<% twos == time
}

simd fn bits_of(times: [Int]) -> Int {
  claim every time in times { time & result == time }

  var all_bits = 0
  for time in times { all_bits |= time }
  all_bits
}

inline fn distance(time: Int) -> u64 {
  u64.wrap(if time < 0 { 0 -% time } else { time })
}

// Returns the number that gives 1, modulo 2^64, when it multiplies the odd part of `tick`. That
// divides a multiple exactly, and takes any other number beyond the quotients.
fn inverse_of(tick: u64) -> u64 {
  require tick > 0
  claim (tick >> (tick.trailing_zeros() & 63)) * result % (1 << 64) == 1

  odd = tick >> (tick.trailing_zeros() & 63)
  prove odd * odd % 8 == 1
  var inverse = odd
  for step in 0..5 {
    // Three bits are right at first, and then twice as many at each step.
    invariant odd * inverse % modulus_after(step) == 1

    proof doubles_right_bits(odd, inverse, step)
    inverse = inverse *% (2 -% odd *% inverse)
  }

  inverse
}

simd fn are_multiples(times: [Int], tick: u64) -> Bool {
  require tick > 0

  (inverse, twos) = (inverse_of(tick), tick.trailing_zeros() & 63)
  var most: u64 = 0, all_bits: u64 = 0
  for time in times {
    most = max(most, (distance(time) >> twos) *% inverse)
    all_bits |= u64.wrap(time)
  }

  all_bits.trailing_zeros() >= twos and most <= u64.max_value() / (tick >> twos)
}

pub simd fn divide_exactly(edit times: [Int], tick: Int) {
  require tick > 0
  claim every i, time in old times {
    if has_twos_of(time, tick) { times[i] *% tick == time }
  }

  (inverse, twos) = (inverse_of(u64(tick)), tick.trailing_zeros() & 63)
  for i in 0..times.size {
    proof multiplies_back(times[i], tick, twos, inverse)
    times[i] = (times[i] >> twos) *% Int.wrap(inverse)
  }
}
