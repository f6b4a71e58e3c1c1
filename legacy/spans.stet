// The spans of PHO1 and PHO2, whose grids each start from the click before them.

import cursor { Cursor }
import ../entropy/wire { Malformed }
import ../rhythm/grid { Grid, Period }

// A run of clicks during which the laser keeps one period. Its pulse 0 came `lead` sixteenths of a
// tick before the click before it.
pub data Span { clicks: Size, period: Period, lead: Int }

pub data Arrival { pulse: Int, delay: Int }

pub fn read(edit input: Cursor, click_count: Size) -> List<Span> fails Malformed {
  claim never panics
  claim if succeeds and click_count > 0 { result.size > 0 }

  var spans = List<Span>(), clicks_left = Int(click_count)
  while clicks_left > 0 {
    clicks = wire.read(edit input, 1, clicks_left)
    last_period: Int = spans.last()?.period else 0
    period = Period.of(last_period +% wire.read_signed(edit input)) else fail Malformed {}
    spans.push(Span { clicks, period, lead: wire.read_signed(edit input) })
    clicks_left -= clicks
  }

  spans
}

// Returns the arrivals' times, or none unless the spans cover exactly these arrivals.
pub fn join_all(arrivals: [Arrival], spans: [Span]) -> List<Int>? {
  claim never panics
  claim if result is some(times) { times.size == arrivals.size }

  var times = List<Int>(), last_pulse = 0
  times.reserve(arrivals.size)
  for span in spans {
    sixteenths = -(span.lead & 15) & 15
    time = (times.last() else 0) -% (span.lead >> grid.fraction_bits) -% Int(sixteenths > 0)
    pulses = Grid { pulse: last_pulse, time, sixteenths, period: span.period }
    for arrival in try arrivals.slice(times.size, times.size + span.clicks) {
      times.push(pulses.join(arrival.pulse, arrival.delay))
      last_pulse = arrival.pulse
    }
  }

  if times.size == arrivals.size { times } else { none }
}

// Returns the period of the longest span, in the units of the times that it covers.
pub fn steady_period(spans: [Span]) -> F64 {
  grid.in_ticks(spans.max_by(span => span.clicks)?.period else panic("a block has a span"))
}
