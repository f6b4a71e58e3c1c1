// Learns how long each lane's detector is blind after a click, and which lane tends to fire with
// it.

import cursor { Cursor }
import ../entropy/code { run_size }
import ../entropy/wire { Malformed }
import ../rhythm/grid { Period }
import ./batch { LaneCount }

// A lane's next click is nearly always at least `blind` pulses after its last.
pub data Habit { blind: Int where it >= 0, partner: Partner? }

pub spec fn Habit.fits(self, lane_count: Int) -> Bool {
  if @partner is some(other) { other.lane < lane_count }
}

// The next click is often in `lane`, and `lag` pulses later. A long cable can make that more
// than 0.
pub data Partner { lane: u8, lag: Int where 0 <= it < lag_count }

pub const lag_count = 32

const waits_kept = 32

// About how many more bits a click takes if it comes while its lane should be blind.
const surprise_bits = 24.0

// A count that stops at 65,535, which is half of a block.
type Tally = u16

// How often each lane's next click was in each other lane at each lag, or in its own at none.
//
// In a *crowd* of three or more clicks, each within a pulse of the last, that misses pairs at the
// lags 0 and 1. If it `counts_crowds`, those have every pair of lanes that fired, once each.
pub data Followers { lane_count: LaneCount, counts_crowds: Bool, counts: List<Tally> }

pub fn Followers.new(lane_count: LaneCount, counts_crowds: Bool = false) -> Followers {
  counts = List.filled(lane_count * lane_count * lag_count, Tally(0))
  Followers { lane_count, counts_crowds, counts }
}

// Counts each of these clicks but the first.
pub simd fn Followers.count(edit self, lanes: [u8], pulses: [Int]) {
  require lanes.size == pulses.size, 1 <= lanes.size <= run_size + 1
  require largest(lanes) < @lane_count

  (lane_count, pairs) = (u32(@lane_count), lanes.size - 1)
  var slots = [u32(0); run_size], is_counted = [u8(0); run_size], is_near = [u8(0); run_size + 2]
  for i in 0..pairs {
    lag = u32(min(u64.wrap(pulses[i + 1] -% pulses[i]), lag_count))
    slots[i] = (u32(lanes[i]) *% lane_count +% lanes[i + 1]) *% lag_count +% lag
    is_counted[i] = u8((lag < lag_count) & ((lanes[i] != lanes[i + 1]) | (lag == 0)))
    is_near[i + 1] = u8(lag <= 1)
  }

  if @counts_crowds and lane_count > 1 {
    var starts = [u8(0); run_size], fired = [u8(0); run_size + 1]
    for i in 0..run_size {
      starts[i] = is_near[i + 1] & is_near[i + 2] & ~is_near[i]
      is_counted[i] &= ~(is_near[i + 1] & (is_near[i] | is_near[i + 2]))
    }

    for first in 0..run_size by 64 {
      var marks = as_bits(starts[first..first + 64])
      while marks != 0 {
        at = first + (marks.trailing_zeros() & 63)
        @count_crowd(lanes[at..], pulses[at..], edit fired)
        marks &= marks - 1
      }
    }
  }

  // Most clicks of a dim light aren't counted, so only the marked ones are visited.
  edit counts = @counts[..]
  for first in 0..run_size by 64 {
    var marks = as_bits(is_counted[first..first + 64])
    while marks != 0 {
      edit count = counts[slots[first + (marks.trailing_zeros() & 63)]]
      count = count.saturating_add(1)
      marks &= marks - 1
    }
  }
}

// Counts the crowd that these clicks start with. `fired` is room to list each pulse's lanes.
inline fn Followers.count_crowd(edit self, lanes: [u8], pulses: [Int], edit fired: [u8]) {
  // The last pulse's lanes start at `before`, and this one's at `now`.
  var before: Size = 0, now: Size = 0, end: Size = 1
  fired[0] = lanes[0]
  for i in 1..lanes.size {
    (lane, lag) = (lanes[i], u64.wrap(pulses[i] -% pulses[i - 1]))
    if lag > 1 { return }
    if lag == 1 { (before, now) = (now, end) }
    if fired[now..end].has(lane) { continue }
    for at in before..end {
      edit count = @counts[(Int(fired[at]) * @lane_count + lane) * lag_count + Int(at < now)]
      count = count.saturating_add(1)
    }

    fired[end] = lane
    end += 1
  }
}

simd fn largest(lanes: [u8]) -> u8 {
  var most: u8 = 0
  for lane in lanes { most = max(most, lane) }
  most
}

// Packs 64 bytes that are each 0 or 1. One product gathers eight of them in its top byte.
inline fn as_bits(flags: [u8]) -> u64 {
  require flags.size == 64

  var bits: u64 = 0
  for at in 0..64 by 8 {
    bits |= ((flags.load_le64(at) *% 0x0102_0408_1020_4080) >> 56) << at
  }

  bits
}

pub simd fn Followers.add(edit self, other: Followers) {
  require other.counts.size == @counts.size

  for slot, edit count in @counts { count = count.saturating_add(other.counts[slot]) }
}

pub fn Followers.of(self, lane: Int) -> [Tally] { @counts.chunk(lane, @lane_count * lag_count) }

// Returns the habits to code each lane by, given their blind intervals. Tying a click to the one
// that often follows it can pay even if that's by chance, so these partners aren't for reporting.
pub fn Followers.habits(self, blinds: [Int]) -> List<Habit> {
  List.filled_by(@lane_count, lane => {
    Habit { blind: blinds[lane], partner: usual_follower(lane, @of(lane)) }
  })
}

// Returns how many clicks complete a pair, or are their lane's second in one pulse.
pub fn Followers.tied_clicks(self, learned: [Habit]) -> Int {
  var tied = 0
  for lane, habit in learned {
    counts = @of(lane)
    tied += counts[lane * lag_count]
    if habit.partner is some(other) { tied += counts[Int(other.lane) * lag_count + other.lag] }
  }

  tied
}

// Watches the waits between each lane's clicks, in runs that needn't follow on from each other.
// Counting the waits that repeat takes longer, and a sample of them is enough.
pub type Watcher { pub readonly clicks: Int = 0, counts_repeats: Bool, lanes: List<Watch> }

// What has been seen of one lane. Until it has a click, its last is too long ago to count.
type Watch {
  last_pulse: Int = 0,
  waits: Int = 0,
  last_wait: Int = 0,
  repeats: Int = 0,  // How many waits were the same as the one before, and not 0.
  wait_widths: Int = 0,  // The sum of the bit widths of the waits between its clicks.
  shortest: [Int; waits_kept] = [Int.max_value(); waits_kept],  // The shortest waits, in order.
}

pub fn Watcher.new(lane_count: LaneCount, counts_repeats: Bool = true) -> Watcher {
  Watcher { counts_repeats, lanes: List.filled(lane_count, Watch {}) }
}

pub simd fn Watcher.watch(edit self, lanes: [u8], pulses: [Int], follows_on: Bool) {
  require lanes.size == pulses.size, not lanes.is_empty(), largest(lanes) < @lanes.size

  edit watches = @lanes[..]
  if not follows_on {
    // A wait that seems to be negative isn't counted.
    for edit each in watches { each.last_pulse = pulses[0] +% (1 << 62) }
  }

  if @counts_repeats {
    for i, pulse in pulses { watches[lanes[i]].note_click(pulse, true) }
  } else {
    for i, pulse in pulses { watches[lanes[i]].note_click(pulse, false) }
  }

  @clicks += lanes.size
}

inline fn Watch.note_click(edit self, pulse: Int, counts_repeats: Bool) {
  wait = pulse -% replace(edit @last_pulse, pulse)
  if wait < 0 { return }

  @waits = @waits +% 1
  if counts_repeats {
    @repeats = @repeats +% Int((wait == replace(edit @last_wait, wait)) & (wait > 0))
  }

  @wait_widths = @wait_widths +% wait.bit_width()
  if wait < @shortest[waits_kept - 1] {
    // Each place takes the middle one of the wait, itself and the place before.
    before = @shortest
    @shortest[0] = min(before[0], wait)
    for at in 1..waits_kept { @shortest[at] = max(before[at - 1], min(before[at], wait)) }
  }
}

pub fn Watcher.blinds(self) -> List<Int> { @lanes.map(each => each.blind()) }

// Returns the odds, for each lane, that one of its waits is the same as the one before.
pub fn Watcher.regularities(self) -> List<F64> {
  require @counts_repeats

  @lanes.map(each => F64(each.repeats) / F64(1 + each.waits - each.repeats))
}

// Whether each lane has had so many waits that its shortest possible one has surely been among
// them.
pub fn Watcher.has_seen_enough(self) -> Bool {
  @lanes.all(each => F64(each.waits) >= max(256.0, 12.0 * each.usual_wait()))
}

// Estimates the bits a click that leaving blind pulses out of skips would save. It only helps where
// another lane fires in between, since skips after a lane's own clicks have their own shape.
pub fn Watcher.blind_bits(self, learned: [Habit]) -> F64 {
  rates = List.filled_by(@lanes.size, lane => 1.0 / @lanes[lane].usual_wait())
  total_rate = rates.sum()
  var bits = 0.0
  for lane, habit in learned {
    blind = F64(habit.blind)
    share = F64(@lanes[lane].waits) / F64(@clicks)
    others = total_rate - rates[lane]

    // Only a lane's soonest click after the blind interval gains, and only if no other comes first.
    covered = min(blind, 1.0 / max(others, 1e-30))
    bits += share * min(covered * rates[lane], 1.0) * covered * others
  }

  bits
}

// A geometric mean isn't thrown by a pause in the recording.
fn Watch.usual_wait(self) -> F64 {
  if @waits == 0 { F64.infinity() } else { (F64(@wait_widths) / F64(@waits)).exp2() }
}

// Returns the shortest wait, after passing over any glitches that are cheaper to code as surprises.
fn Watch.blind(self) -> Int {
  if @waits < waits_kept { return 0 }

  bits_per_pulse = F64(@waits) / @usual_wait()
  var best = 0, most = F64(@shortest[0]) * bits_per_pulse
  for glitches in 1..waits_kept {
    saving = F64(@shortest[glitches]) * bits_per_pulse - surprise_bits * F64(glitches)
    if saving > most { (best, most) = (glitches, saving) }
  }

  @shortest[best]
}

const min_excess = 16

// Returns the lane and lag that stand out most from that lane's other lags, if any clearly does.
simd fn usual_follower(own_lane: Int, followers: [Tally]) -> Partner? {
  var partner: Partner? = none, best_excess = F64(min_excess), at = 0
  while followers[at..].find_where(count => count > min_excess) is some(skipped) {
    (lane, lag) = ((at + skipped) / lag_count, (at + skipped) % lag_count)
    at += skipped + 1
    counts = followers.chunk(lane, lag_count)
    by_chance = F64(max(counts.get(lag - 1) else 0, counts.get(lag + 1) else 0))
    excess = F64(counts[lag]) - by_chance
    if lane != own_lane and excess > best_excess and excess > 6.0 * by_chance.sqrt() {
      (partner, best_excess) = (Partner { lane: u8(lane), lag }, excess)
    }
  }

  partner
}

// Turns a habit that was learned in a tagger's steps into one in pulses of this many steps.
pub fn Habit.in_pulses_of(self, period: Period) -> Habit {
  Habit { ..self, blind: Int((i128(@blind) << grid.period_bits) / period) }
}

pub fn Habit.write(self, edit out: List<u8>) {
  wire.put(edit out, @blind)
  wire.put(
    edit out,
    @partner.map(partner => 1 + Int(partner.lane) * lag_count + partner.lag) else 0,
  )
}

// Reads a habit for each lane.
pub fn read_all(edit input: Cursor, lane_count: LaneCount) -> List<Habit> fails Malformed {
  claim never panics
  claim if succeeds {
    result.size == lane_count and result.all(habit => habit.fits(lane_count))
  }

  var learned = List<Habit>()
  for _ in 0..lane_count { learned.push(Habit.read(edit input, lane_count)) }
  learned
}

fn Habit.read(edit input: Cursor, lane_count: LaneCount) -> Habit fails Malformed {
  blind = wire.read(edit input, 0, Int.max_value())
  slot = wire.read(edit input, 0, lane_count * lag_count) - 1
  if slot < 0 { return Habit { blind, partner: none } }
  Habit { blind, partner: Partner { lane: u8(slot / lag_count), lag: slot % lag_count } }
}
