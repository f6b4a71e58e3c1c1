// Gathers a block's clicks as they come, and then turns them into a Batch where they lie.

import parallel
import ./batch { Batch, Click, Legend, max_clicks, max_named_lanes }
import ./ticks { common_tick, divide_exactly }

// The first `count` of `times` are since `start`. `codes` are their channels, unless one of those
// hasn't fitted in a byte, and then `channels` has them all. The lists are kept from block to
// block.
pub type Intake {
  pub readonly count: Size = 0,
  start: Int = 0,
  times: List<Int> = [],
  codes: List<u8> = [],
  channels: List<i32> = [],
}
  // No list outgrows a block, however many blocks have been through it.
  claim @count <= @times.size <= max_clicks and @codes.size == @times.size
  claim @channels.is_empty() or @channels.size == @count

pub fn Intake.new() -> Intake { Intake {} }

// One core can't read memory at full speed, so more clicks than this are shared among four.
const min_shared_clicks = 4096

pub fn Intake.add(edit self, clicks: [Click]) {
  require @count + clicks.size <= max_clicks
  claim @count == old @count + clicks.size

  if clicks.is_empty() { return }
  if @count == 0 { @start = clicks[0].time }
  (start, from, to) = (@start, @count, @count + clicks.size)
  @times.grow_to(to, 0)
  @codes.grow_to(to, 0)
  @count = to

  edit times = @times[from..to]
  edit codes = @codes[from..to]
  size = max(clicks.size.ceil_div(4), min_shared_clicks / 4)
  var fits = [true; 4]
  parallel.each_index(clicks.size.ceil_div(size), k => {
    fits[k] = gather(
      clicks.chunk_up_to(k, size),
      start,
      edit times.chunk_up_to(k, size),
      edit codes.chunk_up_to(k, size),
    )
  })

  if fits.has(false) or not @channels.is_empty() {
    for code in @codes[@channels.size..from] { @channels.push(code) }
    for click in clicks { @channels.push(click.channel) }
  }
}

// Returns whether every channel fits in a byte.
fn gather(clicks: [Click], start: Int, edit times: [Int], edit codes: [u8]) -> Bool {
  require times.size == clicks.size, codes.size == clicks.size

  var channel_bits: i32 = 0, at: Size = 0
  while at + 16 <= clicks.size {
    for line in 0..3 { clicks.prefetch(at + 256 + 5 * line) }
    for i in at..at + 16 {
      (times[i], codes[i]) = (clicks[i].time -% start, u8.wrap(clicks[i].channel))
      channel_bits |= clicks[i].channel
    }

    at += 16
  }

  for i in at..clicks.size {
    (times[i], codes[i]) = (clicks[i].time -% start, u8.wrap(clicks[i].channel))
    channel_bits |= clicks[i].channel
  }

  0 <= channel_bits < 256
}

// Lends the clicks so far to `use`, and then forgets them.
pub fn Intake.drain(edit self, use: fn(Batch, Legend)) {
  require @count > 0
  claim @count == 0

  var times = @times.take(), lanes = @codes.take()
  times.truncate(@count)
  lanes.truncate(@count)
  tick = common_tick(times)
  if tick > 1 {
    times.parallel_chunks(part_size, (_, edit part) => divide_exactly(edit part, tick))
  }

  (channels, rare_channels) = if @channels.is_empty() {
    name_codes(edit lanes)
  } else {
    name_channels(@channels.take(), edit lanes)
  }

  legend = Legend { start: @start, tick, channels, rare_channels }
  batched = Batch { lane_count: legend.lane_count(), lanes, times }
  use(batched, legend)
  Batch { lanes: used_lanes, times: used_times, .. } = take batched
  (@count, @times, @codes) = (0, used_times, used_lanes)
}

// A pass over a block is shared among the cores in parts of this many clicks.
const part_size = 1 << 15

type Tally { channel: i32, clicks: Int = 0 }

// Turns channels that fit in a byte into lanes. Returns the named channels, and the channel of each
// click in the shared lane.
fn name_codes(edit codes: [u8]) -> (List<i32>, List<Int>) {
  (low, high) = extremes(codes)
  parts = parallel.map(codes.chunks(part_size).list(), part => count_codes(part, low, high))
  var tallies = List<Tally>()
  for code in Int(low)..=Int(high) {
    clicks = parts.sum(counts => Int(counts[code]))
    if clicks > 0 { tallies.push(Tally { channel: i32(code), clicks }) }
  }

  tallies.sort_by_int(tally => codes.find(u8(tally.channel)) else 0)
  channels = busiest(tallies).map(at => tallies[at].channel)
  var lane_of = [u8(channels.size); 256], rare_channels = List<Int>()
  for lane, channel in channels { lane_of[channel] = u8(lane) }
  if channels.size < tallies.size {
    for code in codes {
      if lane_of[code] == channels.size { rare_channels.push(code) }
    }
  }

  codes.parallel_chunks(part_size, (_, edit part) => translate(edit part, lane_of, low, high))
  (channels, rare_channels)
}

simd fn extremes(codes: [u8]) -> (u8, u8) {
  var low: u8 = 255, high: u8 = 0
  for code in codes { (low, high) = (min(low, code), max(high, code)) }
  (low, high)
}

simd fn count_codes(codes: [u8], low: u8, high: u8) -> [u32; 256] {
  var counts = [u32(0); 256]
  if high - low < 12 {
    for wanted in low..=high { counts[wanted] = u32(codes.count(code => code == wanted)) }
  } else {
    for code in codes { counts[code] += 1 }
  }

  counts
}

simd fn translate(edit codes: [u8], lane_of: [u8; 256], low: u8, high: u8) {
  if high - low < 64 {
    // A table this small fits in vectors.
    var near = [u8(0); 64]
    for code in low..=high { near[code & 63] = lane_of[code] }
    for edit code in codes { code = near[code & 63] }
  } else {
    for edit code in codes { code = lane_of[code] }
  }
}

// Does the same for any channels.
fn name_channels(channels: [i32], edit lanes: [u8]) -> (List<i32>, List<Int>) {
  require lanes.size == channels.size, not channels.is_empty()

  (tallies, tally_of_click) = tally_channels(channels)
  named = busiest(tallies)
  var lane_of_tally = List.filled(tallies.size, u8(named.size)), rare_channels = List<Int>()
  for lane, at in named { lane_of_tally[at] = u8(lane) }
  for i, at in tally_of_click {
    lanes[i] = lane_of_tally[at]
    if lanes[i] == named.size { rare_channels.push(channels[i]) }
  }

  (named.map(at => tallies[at].channel), rare_channels)
}

// Counts each channel's clicks. Also returns, for each click, the position of its channel's tally.
fn tally_channels(channels: [i32]) -> (List<Tally>, List<u32>) {
  require not channels.is_empty()

  var tallies: List<Tally> = [Tally { channel: channels[0] }]
  var positions = Map.of_pairs([(channels[0], u32(0))])

  // A guess at each channel's position, by its low bits, which nearly always saves hashing it.
  var guesses = [u32(0); 1024]
  tally_of_click = channels.map(channel => {
    edit at = guesses[Int(channel) & 1023]
    if tallies[at].channel != channel {
      at = positions.get_or_insert(channel, u32(tallies.size))
      if at == tallies.size { tallies.push(Tally { channel }) }
    }

    tallies[at].clicks += 1
    at
  })

  (tallies, tally_of_click)
}

// Returns the positions of the tallies that earn a lane, busiest first. Lanes beyond the first 16
// need more clicks, since each adds a symbol to the other lanes' tables too.
fn busiest(tallies: [Tally]) -> List<Int> {
  var ranked = List.filled_by(tallies.size, i => i).filter(at => tallies[at].clicks >= 16)
  ranked.sort_by(at => -tallies[at].clicks)
  ranked.truncate(ranked.count(at => tallies[at].clicks >= 512).clamp(16, max_named_lanes))
  ranked
}
