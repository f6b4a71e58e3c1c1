// Codes each click as its lane, the pulses skipped before it, and its delay after the pulse.

import ./sheet { Sheet }
import ./wire
import ./grid { Arrival, Span }
import ./batch { Batch }
import ./context { Context, Part, column_of }
import ./habits { Habit }

// The spans have to cover the batch. They needn't fit it, which only costs bytes.
pub fn encode(batch: Batch, spans: [Span]) -> List<u8> {
  arrivals = grid.split_all(batch.times, spans)
  learned = habits.learn(batch.lane_count, batch.lanes, arrivals)
  var out = List<u8>()
  write_spans(spans, edit out)
  for habit in learned { habit.write(edit out) }
  deal(batch.lanes, arrivals, learned).write(edit out)
  out
}

fn deal(lanes: [u8], arrivals: [Arrival], learned: [Habit]) -> Sheet {
  var columns = sheet.Builder(learned.size * Part.all.size), past = Context(learned)
  for i, arrival in arrivals {
    lane = Int(lanes[i])
    columns.push(past.lane_column(), lane)
    skip = past.pulse_slot(lane)
    columns.push(skip.column, arrival.pulse -% skip.base)
    if past.tied_delay_slot(lane, arrival.pulse) is some(tied) {
      columns.push(tied.column, arrival.delay)
      columns.push(tied.column + 1, arrival.delay -% tied.base)
    } else {
      columns.push(column_of(lane, :delay), arrival.delay)
    }

    past.advance(lane, arrival)
  }

  var dealt = columns.finish()
  for lane in 0..learned.size {
    dealt.keep_smaller(column_of(lane, :repeat_delay), column_of(lane, :repeat_difference))
    dealt.keep_smaller(column_of(lane, :paired_delay), column_of(lane, :paired_difference))
  }

  dealt
}

pub fn write_spans(spans: [Span], edit out: List<u8>) {
  var period = 0
  for span in spans {
    wire.put(edit out, span.clicks)
    wire.put_signed(edit out, span.period - period)
    wire.put_signed(edit out, span.lead)
    period = span.period
  }
}
