// Counts pairs of clicks: how often one lane fires so many pulses after another.

import ../entropy/code { run_size }
import ./batch { LaneCount }
import ./habits { lag_count }

// A count that stops at 65,535, which is half of a block.
pub type Tally = u16

// How often each lane's next click was in each other lane at each lag, or in its own at none.
//
// In a *crowd* of three or more clicks, each within a pulse of the last, that misses pairs at the
// lags 0 and 1. If it `counts_crowds`, those have every pair of lanes that fired, once each.
pub data Followers { lane_count: LaneCount, counts_crowds: Bool, counts: List<Tally> }

pub fn Followers.new(lane_count: LaneCount, counts_crowds: Bool = false) -> Followers {
  counts = List.filled(lane_count * lane_count * lag_count, Tally(0))
  Followers { lane_count, counts_crowds, counts }
}

// Counts each of these clicks but the first.
pub simd fn Followers.count(edit self, lanes: [u8], pulses: [Int]) {
  require lanes.size == pulses.size, 1 <= lanes.size <= run_size + 1
  require largest(lanes) < @lane_count

  (lane_count, pairs) = (u32(@lane_count), lanes.size - 1)
  var slots = [u32(0); run_size], is_counted = [u8(0); run_size], is_near = [u8(0); run_size + 2]
  for i in 0..pairs {
    lag = u32(min(u64.wrap(pulses[i + 1] -% pulses[i]), lag_count))
    slots[i] = (u32(lanes[i]) *% lane_count +% lanes[i + 1]) *% lag_count +% lag
    is_counted[i] = u8((lag < lag_count) & ((lanes[i] != lanes[i + 1]) | (lag == 0)))
    is_near[i + 1] = u8(lag <= 1)
  }

  if @counts_crowds and lane_count > 1 {
    var starts = [u8(0); run_size], fired = [u8(0); run_size + 1]
    for i in 0..run_size {
      starts[i] = is_near[i + 1] & is_near[i + 2] & ~is_near[i]
      is_counted[i] &= ~(is_near[i + 1] & (is_near[i] | is_near[i + 2]))
    }

    for first in 0..run_size by 64 {
      var marks = as_bits(starts[first..first + 64])
      while marks != 0 {
        at = first + (marks.trailing_zeros() & 63)
        @count_crowd(lanes[at..], pulses[at..], edit fired)
        marks &= marks - 1
      }
    }
  }

  // Most clicks of a dim light aren't counted, so only the marked ones are visited.
  edit counts = @counts[..]
  for first in 0..run_size by 64 {
    var marks = as_bits(is_counted[first..first + 64])
    while marks != 0 {
      edit count = counts[slots[first + (marks.trailing_zeros() & 63)]]
      count = count.saturating_add(1)
      marks &= marks - 1
    }
  }
}

// Counts the crowd that these clicks start with. `fired` is room to list each pulse's lanes.
inline fn Followers.count_crowd(edit self, lanes: [u8], pulses: [Int], edit fired: [u8]) {
  // The last pulse's lanes start at `before`, and this one's at `now`.
  var before: Size = 0, now: Size = 0, end: Size = 1
  fired[0] = lanes[0]
  for i in 1..lanes.size {
    (lane, lag) = (lanes[i], u64.wrap(pulses[i] -% pulses[i - 1]))
    if lag > 1 { return }
    if lag == 1 { (before, now) = (now, end) }
    if fired[now..end].has(lane) { continue }
    for at in before..end {
      edit count = @counts[(Int(fired[at]) * @lane_count + lane) * lag_count + Int(at < now)]
      count = count.saturating_add(1)
    }

    fired[end] = lane
    end += 1
  }
}

pub simd fn largest(lanes: [u8]) -> u8 {
  var most: u8 = 0
  for lane in lanes { most = max(most, lane) }
  most
}

// Packs 64 bytes that are each 0 or 1. One product gathers eight of them in its top byte.
inline fn as_bits(flags: [u8]) -> u64 {
  require flags.size == 64

  var bits: u64 = 0
  for at in 0..64 by 8 {
    bits |= ((flags.load_le64(at) *% 0x0102_0408_1020_4080) >> 56) << at
  }

  bits
}

pub simd fn Followers.add(edit self, other: Followers) {
  require other.counts.size == @counts.size

  for slot, edit count in @counts { count = count.saturating_add(other.counts[slot]) }
}

pub fn Followers.of(self, lane: Int) -> [Tally] { @counts.chunk(lane, @lane_count * lag_count) }
