// Learns how long each lane's detector is blind after a click, and which lane tends to fire with
// it.

import ./wire
import ./grid { Arrival }
import ./batch { LaneCount }

// A lane's next click is nearly always at least `blind` pulses after its last.
pub data Habit { blind: Int where it >= 0, partner: Partner? }

// The next click is often in `lane`, and `lag` pulses later. A long cable can make that more
// than 0.
pub data Partner { lane: u8, lag: Int where 0 <= it < lag_count }

const lag_count = 32

pub fn learn(lane_count: LaneCount, lanes: [u8], arrivals: [Arrival]) -> List<Habit> {
  require lanes.size == arrivals.size
  require every lane in lanes { lane < lane_count }

  var watches =
    List.filled(lane_count, Watch { followers: List.filled(lane_count * lag_count, u32(0)) })
  for i, arrival in arrivals {
    watches[lanes[i]].note_click(arrival.pulse)
    if i > 0 {
      lag = u64.wrap(arrival.pulse -% arrivals[i - 1].pulse)
      slot = Int(lanes[i]) * lag_count + Int(lag % lag_count)
      watches[lanes[i - 1]].followers[slot] += u32(Int(lag < lag_count))
    }
  }

  List.filled_by(lane_count, lane => {
    Habit { blind: watches[lane].blind(), partner: watches[lane].partner(lane) }
  })
}

const waits_kept = 32

// About how many more bits a click takes if it comes while its lane should be blind.
const surprise_bits = 24.0

// What has been seen of one lane.
type Watch {
  followers: List<u32>,  // How often the next click was in each lane, at each lag.
  clicks: Int = 0,
  last_pulse: Int = 0,
  wait_widths: Int = 0,  // The sum of the bit widths of the waits between its clicks.
  shortest: [Int; waits_kept] = [Int.max_value(); waits_kept],  // The shortest waits, in order.
}

inline fn Watch.note_click(edit self, pulse: Int) {
  wait = pulse -% replace(edit @last_pulse, pulse)
  @clicks += 1
  if wait < 0 or @clicks == 1 { return }

  @wait_widths += wait.bit_width()
  if wait < @shortest[waits_kept - 1] {
    var at = waits_kept - 1
    while at > 0 and @shortest[at - 1] > wait {
      @shortest[at] = @shortest[at - 1]
      at -= 1
    }

    @shortest[at] = wait
  }
}

// Returns the shortest wait, after passing over any glitches that are cheaper to code as surprises.
fn Watch.blind(self) -> Int {
  if @shortest.has(Int.max_value()) { return 0 }

  // A geometric mean isn't thrown by a pause in the recording.
  usual_wait = (F64(@wait_widths) / F64(@clicks)).exp2()
  savings = List.filled_by(waits_kept, glitches => {
    F64(@clicks) * F64(@shortest[glitches]) / usual_wait - surprise_bits * F64(glitches)
  })

  @shortest[savings.find_max_by(saving => saving) else 0]
}

// Returns the lane and lag that stand out most from that lane's other lags, if any clearly does.
fn Watch.partner(self, own_lane: Int) -> Partner? {
  var partner: Partner? = none, best_excess = 16.0
  for lane in 0..@followers.size / lag_count {
    if lane == own_lane { continue }
    counts = @followers[lane * lag_count..(lane + 1) * lag_count]
    for lag, count in counts {
      if F64(count) <= best_excess { continue }

      by_chance = F64(max(counts.get(lag - 1) else 0, counts.get(lag + 1) else 0))
      excess = F64(count) - by_chance
      if excess > best_excess and excess > 6.0 * by_chance.sqrt() {
        (partner, best_excess) = (Partner { lane: u8(lane), lag }, excess)
      }
    }
  }

  partner
}

pub fn Habit.write(self, edit out: List<u8>) {
  wire.put(edit out, @blind)
  wire.put(
    edit out,
    @partner.map(partner => 1 + Int(partner.lane) * lag_count + partner.lag) else 0,
  )
}
