// A block's clicks in the form that the models work on: small lane numbers in place of
// channels, and times in the tagger's own ticks since the first click. A Legend leads back.

import cursor { Cursor }
import ../entropy/column
import ../entropy/wire { Malformed }

// One firing of a detector. `time` is in picoseconds.
pub data Click { channel: i32, time: Int }

// The most clicks that a block holds.
pub const max_clicks = 1 << 17

pub type ClickCount = Int where 1 <= it <= max_clicks

pub const max_named_lanes = 255

pub type LaneCount = Int where 1 <= it <= max_named_lanes + 1

// Each busy channel has a lane to itself. If any fire too seldom to pay for tables of their own,
// they share one more.
pub data Batch { lane_count: LaneCount, lanes: List<u8>, times: List<Int> }
  where lanes.size == times.size

pub data Legend {
  start: Int,               // The first click's time.
  tick: Int where it >= 1,  // Every click is a multiple of this many picoseconds from the first.
  // The channel of each lane but the shared one.
  channels: List<i32> where it.size <= max_named_lanes,
  rare_channels: List<Int>,  // The channel of each click in the shared lane.
} where not (channels.is_empty() and rare_channels.is_empty())

pub fn Legend.lane_count(self) -> LaneCount { @channels.size + Int(not @rare_channels.is_empty()) }

// The click that a batch's lane and time stand for is this one.
pub spec fn Legend.leads_to(self, batch: Batch, at: Int, click: Click) -> Bool {
  0 <= at < batch.times.size
    and click.time == @start +% batch.times[at] *% @tick
    and channel_of(@channels, @rare_channels, batch.lanes, at) == some(Int(click.channel))
}

// The shared lane's clicks take the rare channels in turn.
pub spec fn channel_of(named: [i32], rare: [Int], lanes: [u8], at: Int) -> Int? {
  require 0 <= at < lanes.size

  if lanes[at] < named.size { return Int(named[lanes[at]]) }
  if lanes[at] > named.size { return none }
  rare.get(lanes[..at].count(lane => lane == named.size))
}

pub fn Legend.write(self, edit out: List<u8>) {
  wire.put_signed(edit out, @start)
  wire.put(edit out, @tick)
  wire.put(edit out, @channels.size)
  for channel in @channels { wire.put_signed(edit out, channel) }
  column.write(@rare_channels, edit out)
}

pub fn Legend.read(edit input: Cursor, click_count: Size) -> Legend fails Malformed {
  claim never panics

  start = wire.read_signed(edit input)
  tick = wire.read(edit input, 1, Int.max_value())
  channels = List.filled_by(wire.read(edit input, 0, max_named_lanes), _ => {
    i32.of(wire.read_signed(edit input)) else fail Malformed {}
  })

  rare_channels = column.read(edit input, click_count)
  if channels.is_empty() and rare_channels.is_empty() { fail Malformed {} }
  Legend { start, tick, channels, rare_channels }
}
