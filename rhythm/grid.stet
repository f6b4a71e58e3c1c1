// Splits a time into a pulse and a delay, and joins them again in integers alone.
//
// A delay is whatever is left after the pulse's rounded time, so the two give back the exact time
// with any period at all. And a pulse's time is one product, rounded once, and not a running sum.

// A period is in units of 2^-24 of a tick, and a grid's first pulse is timed to sixteenths of one.
pub const period_bits = 24
pub const fraction_bits = 4

pub const min_period = 4 << period_bits
pub const max_period = 1 << 62

pub type Period = Int where min_period <= it <= max_period

pub fn in_ticks(period: Period) -> F64 { F64(period) / F64(1 << period_bits) }

// Returns the period of this many pulses for each tick, if a grid can have it.
pub fn period_of(frequency: F64) -> Period? {
  Period.of(try (F64(1 << period_bits) / frequency).round().to_int())
}

// Pulses with one period, of which number `pulse` comes at `time` and some sixteenths.
pub data Grid { pulse: Int, time: Int, sixteenths: Int where 0 <= it < 16, period: Period }

pub inline fn Grid.frequency(self) -> F64 { F64(1 << period_bits) / F64(@period) }

// Returns a pulse and a delay. Any pulse would do, so a float can choose it.
pub inline fn Grid.split(self, time: Int, frequency: F64) -> (Int, Int) {
  claim never panics
  claim @join(result.0, result.1) == time

  pulse = @pulse +% (F64(time -% @time) * frequency).floor().to_int_clamped()
  (pulse, time -% @time_of(pulse))
}

pub inline fn Grid.join(self, pulse: Int, delay: Int) -> Int { @time_of(pulse) +% delay }

pub inline fn Grid.time_of(self, pulse: Int) -> Int {
  // However many pulses have passed, this is less than a tick before the unrounded time, if that
  // fits in an Int.
  spec unrounded = @time * 16_777_216 + (pulse -% @pulse) * @period + @sixteenths * 1_048_576

  claim if Int.min_value() * 16_777_216 <= unrounded <= Int.max_value() * 16_777_216 {
    result * 16_777_216 <= unrounded < (result + 1) * 16_777_216
  }

  // The product is taken in parts, since vectors can't multiply in 128 bits.
  mask = (1 << period_bits) - 1
  count = pulse -% @pulse
  (high, low) = (count >> period_bits, count & mask)
  fraction = low * (@period & mask) + (@sixteenths << (period_bits - fraction_bits))
  @time +% high *% @period +% low *% (@period >> period_bits) +% (fraction >> period_bits)
}
