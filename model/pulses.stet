// Codes each click as its lane, the pulses skipped before it, and its delay after the pulse.

import cursor { Cursor }
import ../entropy/sheet
import ../entropy/wire { Malformed }
import ../rhythm/grid { Arrival, Period, Span }
import ./batch { Batch, LaneCount }

// Each lane has these columns.
type Part = next_lane | skip | delay

inline fn column_of(lane: Int, part: Part) -> Int { lane * Part.all.size + Int(part) }

// The spans have to cover the batch. They needn't fit it, which only costs bytes.
pub fn encode(batch: Batch, spans: [Span]) -> List<u8> {
  var columns = sheet.Builder(batch.lane_count * Part.all.size), last_lane = 0, last_pulse = 0
  for i, arrival in grid.split_all(batch.times, spans) {
    lane = Int(batch.lanes[i])
    columns.push(column_of(last_lane, :next_lane), lane)
    columns.push(column_of(lane, :skip), arrival.pulse -% last_pulse)
    columns.push(column_of(lane, :delay), arrival.delay)
    (last_lane, last_pulse) = (lane, arrival.pulse)
  }

  var out = List<u8>()
  write_spans(spans, edit out)
  columns.finish().write(edit out)
  out
}

pub data Decoded { batch: Batch, spans: List<Span> }

pub fn read(edit input: Cursor, lane_count: LaneCount, click_count: u32) -> Decoded
    fails Malformed {
  spans = read_spans(edit input, click_count)
  var columns = sheet.read(edit input, lane_count * Part.all.size, 3 * click_count)
  var lanes = List.filled(click_count, u8(0)), last_lane = 0, pulse = 0
  arrivals = List.filled_by(click_count, i => {
    lane = columns.next(column_of(last_lane, :next_lane))
    if lane < 0 or lane >= lane_count { fail Malformed {} }
    (lanes[i], last_lane) = (u8(lane), lane)
    pulse = pulse +% columns.next(column_of(lane, :skip))
    Arrival { pulse, delay: columns.next(column_of(lane, :delay)) }
  })

  columns.finish()
  times = grid.join_all(arrivals, spans) else fail Malformed {}
  Decoded { batch: Batch { lane_count, lanes, times }, spans }
}

fn write_spans(spans: [Span], edit out: List<u8>) {
  var period = 0
  for span in spans {
    wire.put(edit out, span.clicks)
    wire.put_signed(edit out, span.period - period)
    wire.put_signed(edit out, span.lead)
    period = span.period
  }
}

fn read_spans(edit input: Cursor, click_count: u32) -> List<Span> fails Malformed {
  var spans = List<Span>(), clicks_left = Int(click_count)
  while clicks_left > 0 {
    clicks = wire.read(edit input, 1, clicks_left)
    last_period: Int = spans.last()?.period else 0
    period = Period.of(last_period +% wire.read_signed(edit input)) else fail Malformed {}
    spans.push(Span { clicks, period, lead: wire.read_signed(edit input) })
    clicks_left -= clicks
  }

  spans
}
