// Codes each click as its lane and its plain gap from the click before. It suits any batch.

import cursor { Cursor }
import ../entropy/sheet { Sheet }
import ../entropy/wire { Malformed }
import ./batch { Batch, LaneCount }

// Each lane has these columns. Gaps after its own clicks are kept apart, since its detector's blind
// interval gives them another shape.
type Part = next_lane | gap_after_other | gap_after_self

inline fn column_of(lane: Int, part: Part) -> Int { lane * Part.all.size + Int(part) }

inline fn gap_column(lane: Int, previous_lane: Int) -> Int {
  column_of(lane, if lane == previous_lane { :gap_after_self } else { :gap_after_other })
}

pub fn split(batch: Batch) -> Sheet {
  var columns = sheet.Builder(batch.lane_count * Part.all.size)
  var previous_lane = 0, previous_time = 0
  for i, time in batch.times {
    lane = Int(batch.lanes[i])
    columns.push(column_of(previous_lane, :next_lane), lane)
    columns.push(gap_column(lane, previous_lane), time -% previous_time)
    (previous_lane, previous_time) = (lane, time)
  }

  columns.finish()
}

// Reads the sheet that `split` made.
pub fn read(edit input: Cursor, lane_count: LaneCount, click_count: u32) -> Batch fails Malformed {
  var columns = sheet.read(edit input, lane_count * Part.all.size, 2 * click_count)
  var lanes = List.filled(click_count, u8(0)), times = List.filled(click_count, 0)
  var previous_lane = 0, time = 0
  for i in 0..times.size {
    lane = columns.next(column_of(previous_lane, :next_lane))
    if lane < 0 or lane >= lane_count { fail Malformed {} }
    time = time +% columns.next(gap_column(lane, previous_lane))
    (lanes[i], times[i]) = (u8(lane), time)
    previous_lane = lane
  }

  Batch { lane_count, lanes, times }
}
