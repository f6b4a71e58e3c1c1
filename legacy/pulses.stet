// Reads clicks that are coded as their lanes, the pulses skipped, and their delays.

import cursor { Cursor }
import ../entropy/wire { Malformed }
import ../model/batch { Batch, LaneCount, max_clicks }
import ../model/habits { Habit }
import ./context { Context, Part, column_of }
import ./sheet
import ./spans as span_list { Arrival, Span }

pub data Decoded { batch: Batch, spans: List<Span>, habits: List<Habit> }

pub fn read(edit input: Cursor, lane_count: LaneCount, click_count: u32) -> Decoded
    fails Malformed {
  require click_count <= max_clicks
  claim never panics
  claim if succeeds {
    result.batch.times.size == click_count and result.habits.size == lane_count
  }

  claim if succeeds {
    result.batch.lane_count == lane_count and every lane in result.batch.lanes { lane < lane_count }
  }

  claim if succeeds and click_count > 0 { result.spans.size > 0 }

  spans = span_list.read(edit input, click_count)
  learned = habits.read_all(edit input, lane_count)
  var columns = sheet.read(edit input, lane_count * Part.all.size, 3 * click_count)
  var lanes = List.filled(click_count, u8(0)), past = Context(learned)
  arrivals = List.filled_by(click_count, i => {
    lane = columns.next(past.lane_column())
    if lane < 0 or lane >= lane_count { fail Malformed {} }
    lanes[i] = u8(lane)
    arrival = draw_arrival(edit columns, past, lane)
    past.advance(lane, arrival)
    arrival
  })

  times = span_list.join_all(arrivals, spans) else fail Malformed {}
  Decoded { batch: Batch { lane_count, lanes, times }, spans, habits: learned }
}

inline fn draw_arrival(edit columns: sheet.Reader, past: Context, lane: Int) -> Arrival
    fails Malformed {
  skip = past.pulse_slot(lane)
  pulse = skip.base +% columns.next(skip.column)
  delay = match past.tied_delay_slot(lane, pulse) {
    none => columns.next(column_of(lane, :delay))
    some(tied) if columns.is_blank(tied.column) => tied.base +% columns.next(tied.column + 1)
    some(tied) => columns.next(tied.column)
  }

  Arrival { pulse, delay }
}

// Turns counts of the tagger's steps into times. Also returns the spans, whose periods are the
// step.
pub fn join_steps(counts: Batch, edit input: Cursor) -> (Batch, List<Span>) fails Malformed {
  require counts.times.size <= max_clicks
  proved require every lane in counts.lanes { lane < counts.lane_count }
  claim never panics
  claim if succeeds { result.0.times.size == counts.times.size }
  claim if succeeds and counts.times.size > 0 { result.1.size > 0 }

  click_count = u32(counts.times.size)
  spans = span_list.read(edit input, click_count)
  var remainders = sheet.read(edit input, counts.lane_count, click_count)
  arrivals = List.filled_by(click_count, i => {
    Arrival { pulse: counts.times[i], delay: remainders.next(counts.lanes[i]) }
  })

  times = span_list.join_all(arrivals, spans) else fail Malformed {}
  (Batch { ..counts, times }, spans)
}
