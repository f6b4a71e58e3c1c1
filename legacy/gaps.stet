// Reads clicks that are coded as their lanes and plain gaps.

import cursor { Cursor }
import ../entropy/wire { Malformed }
import ../model/batch { Batch, ClickCount, LaneCount }
import ./sheet

// Each lane has these columns. Gaps after its own clicks are kept apart, since its detector's blind
// interval gives them another shape.
type Part = next_lane | gap_after_other | gap_after_self

inline fn column_of(lane: Int, part: Part) -> Int { lane * Part.all.size + Int(part) }

inline fn gap_column(lane: Int, previous_lane: Int) -> Int {
  column_of(lane, if lane == previous_lane { :gap_after_self } else { :gap_after_other })
}

pub fn read(edit input: Cursor, lane_count: LaneCount, click_count: ClickCount) -> Batch
    fails Malformed {
  claim never panics
  claim if succeeds { result.times.size == click_count }

  var columns = sheet.read(edit input, lane_count * Part.all.size, 2 * click_count)
  var lanes = List.filled(click_count, u8(0)), times = List.filled(click_count, 0)
  var previous_lane = 0, time = 0
  for i in 0..times.size {
    lane = columns.next(column_of(previous_lane, :next_lane))
    if lane < 0 or lane >= lane_count { fail Malformed {} }
    time = time +% columns.next(gap_column(lane, previous_lane))
    (lanes[i], times[i]) = (u8(lane), time)
    previous_lane = lane
  }

  Batch { lane_count, lanes, times }
}
