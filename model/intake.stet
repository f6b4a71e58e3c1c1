// Gathers a block's clicks as they come, and then turns them into a Batch where they lie.

import parallel
import ./batch { Batch, Click, Legend, channel_of, max_clicks, max_named_lanes }
import ./summary { Extremes, Summary }
import ./ticks { common_tick, divide_exactly }

// The first `count` of `times` are since `start`. `codes` are their channels, unless one of those
// hasn't fitted in a byte, and then `channels` has them all. The lists are kept from block to
// block.
pub type Intake {
  pub readonly count: Size = 0,
  start: Int = 0,
  times: List<Int> = [],
  codes: List<u8> = [],
  channels: List<i32> = [],
}
  // No list outgrows a block, however many blocks have been through it.
  claim @count <= @times.size <= max_clicks and @codes.size == @times.size
  claim @channels.is_empty() or @channels.size == @count

// One of the clicks that have been added.
pub spec fn Intake.click(self, at: Int) -> Click {
  require 0 <= at < @count

  channel = if @channels.is_empty() { i32(@codes[at]) } else { @channels[at] }
  Click { channel, time: @start +% @times[at] }
}

pub fn Intake.new() -> Intake { Intake {} }

// One core can't read memory at full speed, so more clicks than this are shared among four.
const min_shared_clicks = 4096

pub fn Intake.add(edit self, clicks: [Click]) {
  require @count + clicks.size <= max_clicks
  claim @count == old @count + clicks.size
  claim every at in 0..old @count { @click(at) == (old self).click(at) }
  claim every at, click in clicks { @click(old @count + at) == click }

  if clicks.is_empty() { return }
  if @count == 0 { @start = clicks[0].time }
  (start, from, to) = (@start, @count, @count + clicks.size)
  @times.grow_to(to, 0)
  @codes.grow_to(to, 0)
  @count = to

  fits = gather_all(clicks, start, edit @times[from..to], edit @codes[from..to])
  if not fits or not @channels.is_empty() {
    for code in @codes[@channels.size..from] { @channels.push(code) }
    for click in clicks { @channels.push(click.channel) }
  }
}

// The first `count` clicks have been gathered, though their codes are only right if they all `fit`.
spec fn are_gathered(
  clicks: [Click],
  start: Int,
  times: [Int],
  codes: [u8],
  count: Int,
  fit: Bool,
) -> Bool {
  count <= clicks.size
    and times.size == clicks.size
    and codes.size == clicks.size
    and every i in 0..count {
      times[i] == clicks[i].time -% start and if fit { codes[i] == clicks[i].channel }
    }
}

// Returns whether every channel fits in a byte.
fn gather_all(clicks: [Click], start: Int, edit times: [Int], edit codes: [u8]) -> Bool {
  require times.size == clicks.size, codes.size == clicks.size
  claim are_gathered(clicks, start, times, codes, clicks.size, result)

  size = max(clicks.size.ceil_div(4), min_shared_clicks / 4)
  var fits = [true; 4]
  parallel.each_index(clicks.size.ceil_div(size), k => {
    invariant are_gathered(
      clicks,
      start,
      times,
      codes,
      min(k * size, clicks.size),
      not fits[..k].has(false),
    )

    fits[k] = gather(
      clicks.chunk_up_to(k, size),
      start,
      edit times.chunk_up_to(k, size),
      edit codes.chunk_up_to(k, size),
    )
  })

  not fits.has(false)
}

// Does the same on one core.
fn gather(clicks: [Click], start: Int, edit times: [Int], edit codes: [u8]) -> Bool {
  require times.size == clicks.size, codes.size == clicks.size
  claim are_gathered(clicks, start, times, codes, clicks.size, result)

  var channel_bits: i32 = 0, at: Size = 0
  while at + 16 <= clicks.size {
    for line in 0..3 { clicks.prefetch(at + 256 + 5 * line) }
    for i in at..at + 16 {
      (times[i], codes[i]) = (clicks[i].time -% start, u8.wrap(clicks[i].channel))
      channel_bits |= clicks[i].channel
    }

    at += 16
  }

  for i in at..clicks.size {
    (times[i], codes[i]) = (clicks[i].time -% start, u8.wrap(clicks[i].channel))
    channel_bits |= clicks[i].channel
  }

  0 <= channel_bits < 256
}

pub fn Intake.summary(self) -> Summary {
  require @count > 0

  times = @times[..@count]
  parts = parallel.filled_by(@count.ceil_div(part_size), at => {
    var part = Extremes {}
    part.add(@start, times.chunk_up_to(at, part_size))
    part
  })

  whole = Extremes.of_parts(parts)
  Summary { count: @count, earliest: whole.earliest, latest: whole.latest }
}

// Lends the clicks so far to `use`, and then forgets them.
pub fn Intake.drain(edit self, use: fn(Batch, Legend)) {
  require @count > 0
  claim @count == 0

  (batched, legend) = @take_batch()
  use(batched, legend)
  Batch { lanes, times, .. } = take batched
  (@times, @codes) = (times, lanes)
}

pub fn Intake.take_batch(edit self) -> (Batch, Legend) {
  require @count > 0
  claim @count == 0 and result.0.times.size == old @count
  claim result.0.lane_count == result.1.lane_count()

  // Every click can be had back, in its place.
  claim every at in 0..old @count { result.1.leads_to(result.0, at, (old self).click(at)) }

  var times = @times.take(), lanes = @codes.take()
  times.truncate(@count)
  lanes.truncate(@count)
  @count = 0
  tick = to_ticks(edit times)
  (channels, rare_channels) = if @channels.is_empty() {
    name_codes(edit lanes)
  } else {
    name_channels(@channels.take(), edit lanes)
  }

  legend = Legend { start: @start, tick, channels, rare_channels }
  (Batch { lane_count: legend.lane_count(), lanes, times }, legend)
}

// Divides the times by their common tick, and returns it.
fn to_ticks(edit times: [Int]) -> Int {
  claim result >= 1 and every i, time in old times { times[i] *% result == time }

  tick = common_tick(times)
  if tick == 1 { return 1 }
  times.parallel_chunks(part_size, (start, edit part) => {
    invariant every i, time in old times {
      if i < start { times[i] *% tick == time } else { times[i] == time }
    }

    divide_exactly(edit part, tick)
  })

  tick
}

// A pass over a block is shared among the cores in parts of this many clicks.
const part_size = 1 << 15

type Tally { channel: i32, clicks: Int = 0 }

// Turns channels that fit in a byte into lanes. Returns the named channels, and the channel of each
// click in the shared lane.
fn name_codes(edit codes: [u8]) -> (List<i32>, List<Int>) {
  claim every at, code in old codes { channel_of(result.0, result.1, codes, at) == some(Int(code)) }

  (low, high) = extremes(codes)
  tallies = tally_codes(codes, low, high)
  channels = busiest(tallies).map(at => tallies[at].channel)
  var lane_of = [u8(channels.size); 256], rare_channels = List<Int>()
  for lane, channel in channels {
    invariant every code in 0..256 {
      lane_of[code] == channels.size or channels.get(lane_of[code]) == i32(code)
    }

    lane_of[channel] = u8(lane)
  }

  spec lanes = codes.map(code => lane_of[code])
  if tallies.any(tally => lane_of[tally.channel] == channels.size) {
    for at, code in codes {
      invariant rare_channels.size == lanes[..at].count(lane => lane == channels.size)
      invariant every i in 0..at {
        channel_of(channels, rare_channels, lanes, i) == some(Int(codes[i]))
      }

      if lane_of[code] == channels.size { rare_channels.push(code) }
    }
  }

  prove every at, code in codes {
    channel_of(channels, rare_channels, lanes, at) == some(Int(code))
  }

  codes.parallel_chunks(part_size, (start, edit part) => {
    invariant every i, code in old codes {
      codes[i] == if i < start { lane_of[code] } else { code }
    }

    translate(edit part, lane_of, low, high)
  })

  (channels, rare_channels)
}

// Returns the tallies in the order of their first clicks.
fn tally_codes(codes: [u8], low: u8, high: u8) -> List<Tally> {
  proved require every code in codes { low <= code <= high }
  claim every code in codes { result.any(tally => tally.channel == code) }

  parts = parallel.filled_by(
    codes.size.ceil_div(part_size),
    at => count_codes(codes.chunk_up_to(at, part_size), low, high),
  )
  prove every i, code in codes { parts[i / part_size][code] > 0 }
  var tallies = List<Tally>()
  for code in Int(low)..Int(high) + 1 {
    invariant every each in codes {
      if each < code { tallies.any(tally => tally.channel == each) }
    }

    clicks = parts.sum(counts => Int(counts[code]))
    if clicks > 0 { tallies.push(Tally { channel: i32(code), clicks }) }
  }

  tallies.sort_by_int(tally => codes.find(u8(tally.channel)) else 0)
  tallies
}

simd fn extremes(codes: [u8]) -> (u8, u8) {
  claim every code in codes { result.0 <= code <= result.1 }

  var low: u8 = 255, high: u8 = 0
  for code in codes { (low, high) = (min(low, code), max(high, code)) }
  (low, high)
}

simd fn count_codes(codes: [u8], low: u8, high: u8) -> [u32; 256] {
  claim every code in codes {
    if low <= code <= high { result[code] > 0 }
  }

  var counts = [u32(0); 256]
  if high - low < 12 {
    for wanted in low..=high { counts[wanted] = u32(codes.count(code => code == wanted)) }
  } else {
    for code in codes { counts[code] += 1 }
  }

  counts
}

simd fn translate(edit codes: [u8], lane_of: [u8; 256], low: u8, high: u8) {
  claim every i, code in old codes {
    if low <= code <= high { codes[i] == lane_of[code] }
  }

  if high - low < 64 {
    // A table this small fits in vectors.
    var near = [u8(0); 64]
    for code in low..=high { near[code & 63] = lane_of[code] }
    for edit code in codes { code = near[code & 63] }
  } else {
    for edit code in codes { code = lane_of[code] }
  }
}

// Does the same for any channels.
fn name_channels(channels: [i32], edit lanes: [u8]) -> (List<i32>, List<Int>) {
  require lanes.size == channels.size, not channels.is_empty()
  claim every at, channel in channels {
    channel_of(result.0, result.1, lanes, at) == some(Int(channel))
  }

  (tallies, tally_of_click) = tally_channels(channels)
  named = busiest(tallies)
  var lane_of_tally = List.filled(tallies.size, u8(named.size)), rare_channels = List<Int>()
  for lane, at in named {
    invariant every tally, each in lane_of_tally { each == named.size or named.get(each) == tally }

    lane_of_tally[at] = u8(lane)
  }

  named_channels = named.map(at => tallies[at].channel)
  spec wanted = tally_of_click.map(at => lane_of_tally[at])
  for i, at in tally_of_click {
    invariant rare_channels.size == wanted[..i].count(lane => lane == named_channels.size)
    invariant every k in 0..i {
      channel_of(named_channels, rare_channels, wanted, k) == some(Int(channels[k]))
    }

    lanes[i] = lane_of_tally[at]
    if lanes[i] == named.size { rare_channels.push(channels[i]) }
  }

  (named_channels, rare_channels)
}

// Counts each channel's clicks. Also returns, for each click, the position of its channel's tally.
fn tally_channels(channels: [i32]) -> (List<Tally>, List<u32>) {
  require not channels.is_empty()
  claim result.1.size == channels.size
  claim every i, at in result.1 { at < result.0.size and result.0[at].channel == channels[i] }

  var tallies: List<Tally> = [Tally { channel: channels[0] }]
  var positions = Map.of_pairs([(channels[0], u32(0))])

  // A guess at each channel's position, by its low bits, which nearly always saves hashing it.
  var guesses = [u32(0); 1024]
  var tally_of_click = List.filled(channels.size, u32(0))
  for i, channel in channels {
    invariant every key, at in positions { at < tallies.size and tallies[at].channel == key }

    edit at = guesses[Int(channel) & 1023]
    if tallies[at].channel != channel {
      at = positions.get_or_insert(channel, u32(tallies.size))
      if at == tallies.size { tallies.push(Tally { channel }) }
    }

    tallies[at].clicks += 1
    tally_of_click[i] = at
  }

  (tallies, tally_of_click)
}

// Returns the positions of the tallies that earn a lane, busiest first. Lanes beyond the first 16
// need more clicks, since each adds a symbol to the other lanes' tables too.
fn busiest(tallies: [Tally]) -> List<Int> {
  var ranked = List.filled_by(tallies.size, i => i).filter(at => tallies[at].clicks >= 16)
  ranked.sort_by(at => -tallies[at].clicks)
  ranked.truncate(ranked.count(at => tallies[at].clicks >= 512).clamp(16, max_named_lanes))
  ranked
}
