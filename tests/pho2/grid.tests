// Splits a time into a pulse and a delay, in integers alone.
//
// A delay is whatever is left after the pulse's rounded time, so the two give back the exact time
// with any period at all. And a pulse's time is one product, rounded once, and not a running sum.

// A period is in units of 2^-24 of a tick, and a lead in sixteenths of one.
pub const period_bits = 24
pub const lead_bits = 4

pub const min_period = 4 << period_bits
pub const max_period = 1 << 62

pub type Period = Int where min_period <= it <= max_period

// A run of clicks during which the laser keeps one period. Its *anchor* is the time of the click
// before it, and `lead` is how long before the anchor its pulse 0 came.
pub data Span { clicks: Size, period: Period, lead: Int }

pub data Arrival { pulse: Int, delay: Int }

// The pulses of one span. Multiplying by `reciprocal` and shifting by 64 + `shift` divides a count
// of ticks by the period.
pub type Grid {
  anchor: Int,
  period: Period,
  lead: Int,
  reciprocal: Int,
  shift: Int where 0 <= it < 64,
}

pub fn Grid.new(span: Span, anchor: Int) -> Grid {
  shift = (span.period / min_period / 2).bit_width()
  reciprocal = Int((i128(1) << (64 + shift + period_bits)) / span.period)
  Grid { anchor, period: span.period, lead: span.lead, reciprocal, shift }
}

pub inline fn Grid.split(self, time: Int) -> Arrival {
  since_pulse_zero = time -% @anchor +% (@lead >> lead_bits)
  pulse = Int((i128(since_pulse_zero) * @reciprocal) >> 64) >> @shift
  Arrival { pulse, delay: time -% @time_of(pulse) }
}

inline fn Grid.time_of(self, pulse: Int) -> Int {
  since_anchor = i128(pulse) * @period - i128(@lead) * (1 << (period_bits - lead_bits))
  @anchor +% Int.wrap(since_anchor >> period_bits)
}

// Splits each time on its span's grid. Pulses are counted on from the anchor's, whose time is 0 for
// the first span.
pub fn split_all(times: [Int], spans: [Span]) -> List<Arrival> {
  require spans.sum(span => span.clicks) == times.size

  var arrivals = List<Arrival>(), anchor = 0
  arrivals.reserve(times.size)
  for span in spans {
    grid = Grid(span, anchor)
    first_pulse = arrivals.last()?.pulse else 0
    for time in times[arrivals.size..arrivals.size + span.clicks] {
      arrival = grid.split(time)
      arrivals.push(Arrival { ..arrival, pulse: first_pulse +% arrival.pulse })
      anchor = time
    }
  }

  arrivals
}
