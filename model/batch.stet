// Puts a block's clicks in the form that the models work on: small lane numbers in place of
// channels, and times in the tagger's own ticks since the first click. A Legend leads back.

import cursor { Cursor }
import ../entropy/column
import ../entropy/wire { Malformed }

// One firing of a detector. `time` is in picoseconds.
pub data Click { channel: i32, time: Int }

pub const max_named_lanes = 255

pub type LaneCount = Int where 1 <= it <= max_named_lanes + 1

// Each busy channel has a lane to itself. If any fire too seldom to pay for tables of their own,
// they share one more.
pub data Batch { lane_count: LaneCount, lanes: List<u8>, times: List<Int> }
  where lanes.size == times.size

pub data Legend {
  start: Int,               // The first click's time.
  tick: Int where it >= 1,  // Every click is a multiple of this many picoseconds from the first.
  // The channel of each lane but the shared one.
  channels: List<i32> where it.size <= max_named_lanes,
  rare_channels: List<Int>,  // The channel of each click in the shared lane.
}

pub fn Legend.lane_count(self) -> LaneCount { @channels.size + Int(not @rare_channels.is_empty()) }

pub fn of_clicks(clicks: [Click]) -> (Batch, Legend) {
  require not clicks.is_empty()

  start = clicks[0].time
  var times = clicks.map(click => click.time -% start)
  tick = common_tick(times)
  if tick > 1 {
    for edit time in times { time /= tick }
  }

  (tallies, tally_of_click) = tally_channels(clicks)
  named = busiest(tallies)
  var lane_of_tally = List.filled(tallies.size, u8(named.size))
  for lane, at in named { lane_of_tally[at] = u8(lane) }
  lanes = tally_of_click.map(at => lane_of_tally[at])

  var rare_channels = List<Int>()
  if named.size < tallies.size {
    for i, lane in lanes {
      if lane == named.size { rare_channels.push(clicks[i].channel) }
    }
  }

  legend = Legend { start, tick, channels: named.map(at => tallies[at].channel), rare_channels }
  (Batch { lane_count: legend.lane_count(), lanes, times }, legend)
}

pub fn Legend.write(self, edit out: List<u8>) {
  wire.put_signed(edit out, @start)
  wire.put(edit out, @tick)
  wire.put(edit out, @channels.size)
  for channel in @channels { wire.put_signed(edit out, channel) }
  column.write(@rare_channels, edit out)
}

pub fn Legend.read(edit input: Cursor, click_count: Size) -> Legend fails Malformed {
  start = wire.read_signed(edit input)
  tick = wire.read(edit input, 1, Int.max_value())
  channels = List.filled_by(wire.read(edit input, 0, max_named_lanes), _ => {
    i32.of(wire.read_signed(edit input)) else fail Malformed {}
  })

  rare_channels = column.read(edit input, click_count)
  if channels.is_empty() and rare_channels.is_empty() { fail Malformed {} }
  Legend { start, tick, channels, rare_channels }
}

// Many taggers count in steps such as 4 or 25 ps, and the bits below a step needn't be stored.
fn common_tick(times: [Int]) -> Int {
  var tick = u64(0)
  for time in times {
    distance = u64(i128(time).abs())
    if tick == 0 or distance % tick != 0 { tick = tick.gcd(distance) }
    if tick == 1 { break }
  }

  if 1 <= tick <= Int.max_value() { Int(tick) } else { 1 }
}

type Tally { channel: i32, clicks: Int = 0 }

// Counts each channel's clicks. Also returns, for each click, the position of its channel's tally.
fn tally_channels(clicks: [Click]) -> (List<Tally>, List<u32>) {
  require not clicks.is_empty()

  var tallies: List<Tally> = [Tally { channel: clicks[0].channel }]
  var positions = Map.of_pairs([(clicks[0].channel, u32(0))])

  // A guess at each channel's position, by its low bits, which nearly always saves hashing it.
  var guesses = [u32(0); 1024]
  tally_of_click = clicks.map(click => {
    edit at = guesses[Int(click.channel) & 1023]
    if tallies[at].channel != click.channel {
      at = positions.get_or_insert(click.channel, u32(tallies.size))
      if at == tallies.size { tallies.push(Tally { channel: click.channel }) }
    }

    tallies[at].clicks += 1
    at
  })

  (tallies, tally_of_click)
}

// Returns the positions of the tallies that earn a lane, busiest first. Lanes beyond the first 16
// need more clicks, since each adds a symbol to the other lanes' tables too.
fn busiest(tallies: [Tally]) -> List<Int> {
  var ranked = List.filled_by(tallies.size, i => i).filter(at => tallies[at].clicks >= 16)
  ranked.sort_by(at => -tallies[at].clicks)
  ranked.truncate(ranked.count(at => tallies[at].clicks >= 512).clamp(16, max_named_lanes))
  ranked
}
