// Codes each click as its lane and its plain gap from the click before. It suits any batch.

import ./sheet { Sheet }
import ./batch { Batch }

// Each lane has these columns. Gaps after its own clicks are kept apart, since its detector's blind
// interval gives them another shape.
type Part = next_lane | gap_after_other | gap_after_self

inline fn column_of(lane: Int, part: Part) -> Int { lane * Part.all.size + Int(part) }

inline fn gap_column(lane: Int, previous_lane: Int) -> Int {
  column_of(lane, if lane == previous_lane { :gap_after_self } else { :gap_after_other })
}

pub fn split(batch: Batch) -> Sheet {
  var columns = sheet.Builder(batch.lane_count * Part.all.size)
  var previous_lane = 0, previous_time = 0
  for i, time in batch.times {
    lane = Int(batch.lanes[i])
    columns.push(column_of(previous_lane, :next_lane), lane)
    columns.push(gap_column(lane, previous_lane), time -% previous_time)
    (previous_lane, previous_time) = (lane, time)
  }

  columns.finish()
}
