// Codes each click as its lane, the pulses skipped before it, and its delay after the pulse.

import cursor { Cursor }
import ../entropy/sheet { Sheet }
import ../entropy/wire { Malformed }
import ../rhythm/grid { Arrival, Period, Span }
import ./batch { Batch, LaneCount }
import ./context { Context, Part, column_of }
import ./habits { Habit }

// The spans have to cover the batch. They needn't fit it, which only costs bytes.
pub fn encode(batch: Batch, spans: [Span]) -> List<u8> {
  arrivals = grid.split_all(batch.times, spans)
  learned = habits.learn(batch.lane_count, batch.lanes, arrivals)
  var out = List<u8>()
  write_spans(spans, edit out)
  for habit in learned { habit.write(edit out) }
  deal(batch.lanes, arrivals, learned).write(edit out)
  out
}

fn deal(lanes: [u8], arrivals: [Arrival], learned: [Habit]) -> Sheet {
  var columns = sheet.Builder(learned.size * Part.all.size), past = Context(learned)
  for i, arrival in arrivals {
    lane = Int(lanes[i])
    columns.push(past.lane_column(), lane)
    skip = past.pulse_slot(lane)
    columns.push(skip.column, arrival.pulse -% skip.base)
    if past.tied_delay_slot(lane, arrival.pulse) is some(tied) {
      columns.push(tied.column, arrival.delay)
      columns.push(tied.column + 1, arrival.delay -% tied.base)
    } else {
      columns.push(column_of(lane, :delay), arrival.delay)
    }

    past.advance(lane, arrival)
  }

  var dealt = columns.finish()
  for lane in 0..learned.size {
    dealt.keep_smaller(column_of(lane, :repeat_delay), column_of(lane, :repeat_difference))
    dealt.keep_smaller(column_of(lane, :paired_delay), column_of(lane, :paired_difference))
  }

  dealt
}

pub data Decoded { batch: Batch, spans: List<Span>, habits: List<Habit> }

pub fn read(edit input: Cursor, lane_count: LaneCount, click_count: u32) -> Decoded
    fails Malformed {
  spans = read_spans(edit input, click_count)
  learned = List.filled_by(lane_count, _ => Habit.read(edit input, lane_count))
  var columns = sheet.read(edit input, lane_count * Part.all.size, 3 * click_count)
  var lanes = List.filled(click_count, u8(0)), past = Context(learned)
  arrivals = List.filled_by(click_count, i => {
    lane = columns.next(past.lane_column())
    if lane < 0 or lane >= lane_count { fail Malformed {} }
    lanes[i] = u8(lane)
    arrival = draw_arrival(edit columns, past, lane)
    past.advance(lane, arrival)
    arrival
  })

  times = grid.join_all(arrivals, spans) else fail Malformed {}
  Decoded { batch: Batch { lane_count, lanes, times }, spans, habits: learned }
}

inline fn draw_arrival(edit columns: sheet.Reader, past: Context, lane: Int) -> Arrival
    fails Malformed {
  skip = past.pulse_slot(lane)
  pulse = skip.base +% columns.next(skip.column)
  delay = match past.tied_delay_slot(lane, pulse) {
    none => columns.next(column_of(lane, :delay))
    some(tied) if columns.is_blank(tied.column) => tied.base +% columns.next(tied.column + 1)
    some(tied) => columns.next(tied.column)
  }

  Arrival { pulse, delay }
}

pub fn write_spans(spans: [Span], edit out: List<u8>) {
  var period = 0
  for span in spans {
    wire.put(edit out, span.clicks)
    wire.put_signed(edit out, span.period - period)
    wire.put_signed(edit out, span.lead)
    period = span.period
  }
}

pub fn read_spans(edit input: Cursor, click_count: u32) -> List<Span> fails Malformed {
  var spans = List<Span>(), clicks_left = Int(click_count)
  while clicks_left > 0 {
    clicks = wire.read(edit input, 1, clicks_left)
    last_period: Int = spans.last()?.period else 0
    period = Period.of(last_period +% wire.read_signed(edit input)) else fail Malformed {}
    spans.push(Span { clicks, period, lead: wire.read_signed(edit input) })
    clicks_left -= clicks
  }

  spans
}
