// Learns how long each lane's detector is blind after a click, and which lane tends to fire with
// it.

import cursor { Cursor }
import ../entropy/code { run_size }
import ../entropy/wire { Malformed }
import ../rhythm/grid { Period }
import ./batch { LaneCount }

// A lane's next click is nearly always at least `blind` pulses after its last.
pub data Habit { blind: Int where it >= 0, partner: Partner? }

// The next click is often in `lane`, and `lag` pulses later. A long cable can make that more
// than 0.
pub data Partner { lane: u8, lag: Int where 0 <= it < lag_count }

const lag_count = 32

const waits_kept = 32

// About how many more bits a click takes if it comes while its lane should be blind.
const surprise_bits = 24.0

// A count that stops at 65,535, which is half of a block.
type Tally = u16

// Watches runs of clicks, which needn't follow on from each other.
pub type Watcher {
  pub readonly clicks: Int = 0,
  lanes: List<Watch>,
  // How often each lane's next click was in each lane, at each lag. The last slots are for the
  // rest.
  followers: List<Tally>,
  last_lane: u8 = 0,
  last_pulse: Int? = none,
}

// What has been seen of one lane. Until it has a click, its last is too long ago to count.
type Watch {
  last_pulse: Int = 0,
  waits: Int = 0,
  wait_widths: Int = 0,  // The sum of the bit widths of the waits between its clicks.
  shortest: [Int; waits_kept] = [Int.max_value(); waits_kept],  // The shortest waits, in order.
}

const spare_slots = 64

pub fn Watcher.new(lane_count: LaneCount) -> Watcher {
  followers = List.filled(lane_count * lane_count * lag_count + spare_slots, Tally(0))
  Watcher { lanes: List.filled(lane_count, Watch {}), followers }
}

// Says that the next run doesn't follow on from the last.
pub fn Watcher.forget_last_clicks(edit self) { @last_pulse = none }

pub simd fn Watcher.watch(edit self, lanes: [u8], pulses: [Int]) {
  require lanes.size == pulses.size, 1 <= lanes.size <= run_size

  lane_count = u32(@lanes.size)
  if @last_pulse is some(last) {
    edit count = @followers[slot_of(lane_count, @last_lane, lanes[0], pulses[0] -% last)]
    count = count.saturating_add(1)
  } else {
    // A wait that seems to be negative isn't counted.
    for edit each in @lanes { each.last_pulse = pulses[0] +% (1 << 62) }
  }

  var slots = [u32(0); run_size]
  for i in 1..lanes.size {
    slots[i] = slot_of(lane_count, lanes[i - 1], lanes[i], pulses[i] -% pulses[i - 1])
  }

  edit followers = @followers[..]
  for slot in slots[1..lanes.size] { followers[slot] = followers[slot].saturating_add(1) }
  edit watches = @lanes[..]
  for i, pulse in pulses { watches[lanes[i]].note_click(pulse) }

  @clicks += lanes.size
  (@last_lane, @last_pulse) = (lanes[lanes.size - 1], pulses[pulses.size - 1])
}

// Long lags are spread over the spare slots, so that one count needn't wait for the last.
inline fn slot_of(lane_count: u32, first: u8, second: u8, lag: Int) -> u32 {
  if u64.wrap(lag) < lag_count {
    (u32(first) *% lane_count +% second) *% lag_count +% u32.wrap(lag)
  } else {
    lane_count *% lane_count *% lag_count +% u32.wrap(lag) % spare_slots
  }
}

inline fn Watch.note_click(edit self, pulse: Int) {
  wait = pulse -% replace(edit @last_pulse, pulse)
  if wait < 0 { return }

  @waits = @waits +% 1
  @wait_widths = @wait_widths +% wait.bit_width()
  if wait < @shortest[waits_kept - 1] {
    // Each place takes the middle one of the wait, itself and the place before.
    before = @shortest
    @shortest[0] = min(before[0], wait)
    for at in 1..waits_kept { @shortest[at] = max(before[at - 1], min(before[at], wait)) }
  }
}

pub fn Watcher.habits(self) -> List<Habit> {
  List.filled_by(@lanes.size, lane => {
    Habit { blind: @lanes[lane].blind(), partner: partner_of(lane, @followers_of(lane)) }
  })
}

fn Watcher.followers_of(self, lane: Int) -> [Tally] {
  @followers.chunk(lane, @lanes.size * lag_count)
}

// Whether each lane has had so many waits that its shortest possible one has surely been among
// them.
pub fn Watcher.has_seen_enough(self) -> Bool {
  @lanes.all(each => F64(each.waits) >= max(256.0, 4.0 * each.usual_wait()))
}

// Returns the share of clicks that complete a pair, or are their lane's second in one pulse.
pub fn Watcher.tied_share(self, learned: [Habit]) -> F64 {
  var tied = 0
  for lane, habit in learned {
    counts = @followers_of(lane)
    tied += counts[lane * lag_count]
    if habit.partner is some(other) { tied += counts[Int(other.lane) * lag_count + other.lag] }
  }

  F64(tied) / F64(@clicks)
}

// Estimates the bits a click that leaving blind pulses out of skips would save. It only helps where
// another lane fires in between, since skips after a lane's own clicks have their own shape.
pub fn Watcher.blind_bits(self, learned: [Habit]) -> F64 {
  rates = List.filled_by(@lanes.size, lane => 1.0 / @lanes[lane].usual_wait())
  total_rate = rates.sum()
  var bits = 0.0
  for lane, habit in learned {
    blind = F64(habit.blind)
    share = F64(@lanes[lane].waits) / F64(@clicks)
    others = total_rate - rates[lane]

    // Only a lane's soonest click after the blind interval gains, and only if no other comes first.
    covered = min(blind, 1.0 / max(others, 1e-30))
    bits += share * min(covered * rates[lane], 1.0) * covered * others
  }

  bits
}

// A geometric mean isn't thrown by a pause in the recording.
fn Watch.usual_wait(self) -> F64 {
  if @waits == 0 { F64.infinity() } else { (F64(@wait_widths) / F64(@waits)).exp2() }
}

// Returns the shortest wait, after passing over any glitches that are cheaper to code as surprises.
fn Watch.blind(self) -> Int {
  if @waits < waits_kept { return 0 }

  bits_per_pulse = F64(@waits) / @usual_wait()
  var best = 0, most = F64(@shortest[0]) * bits_per_pulse
  for glitches in 1..waits_kept {
    saving = F64(@shortest[glitches]) * bits_per_pulse - surprise_bits * F64(glitches)
    if saving > most { (best, most) = (glitches, saving) }
  }

  @shortest[best]
}

const min_excess = 16

// Returns the lane and lag that stand out most from that lane's other lags, if any clearly does.
simd fn partner_of(own_lane: Int, followers: [Tally]) -> Partner? {
  var partner: Partner? = none, best_excess = F64(min_excess), at = 0
  while followers[at..].find_where(count => count > min_excess) is some(skipped) {
    (lane, lag) = ((at + skipped) / lag_count, (at + skipped) % lag_count)
    at += skipped + 1
    counts = followers.chunk(lane, lag_count)
    by_chance = F64(max(counts.get(lag - 1) else 0, counts.get(lag + 1) else 0))
    excess = F64(counts[lag]) - by_chance
    if lane != own_lane and excess > best_excess and excess > 6.0 * by_chance.sqrt() {
      (partner, best_excess) = (Partner { lane: u8(lane), lag }, excess)
    }
  }

  partner
}

// Turns a habit that was learned in a tagger's steps into one in pulses of this many steps.
pub fn Habit.in_pulses_of(self, period: Period) -> Habit {
  Habit { ..self, blind: Int((i128(@blind) << grid.period_bits) / period) }
}

pub fn Habit.write(self, edit out: List<u8>) {
  wire.put(edit out, @blind)
  wire.put(
    edit out,
    @partner.map(partner => 1 + Int(partner.lane) * lag_count + partner.lag) else 0,
  )
}

pub fn Habit.read(edit input: Cursor, lane_count: LaneCount) -> Habit fails Malformed {
  blind = wire.read(edit input, 0, Int.max_value())
  slot = wire.read(edit input, 0, lane_count * lag_count) - 1
  if slot < 0 { return Habit { blind, partner: none } }
  Habit { blind, partner: Partner { lane: u8(slot / lag_count), lag: slot % lag_count } }
}
