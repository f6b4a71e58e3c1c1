// Chooses the column for each part of a click, from the clicks before it.

import ../model/habits { Habit }
import ./spans { Arrival }

// Each lane has these columns. A delay that's tied to an earlier click's has two, for the delay and
// for its difference from the earlier one, and the encoder keeps whichever is smaller.
pub type Part =
  | next_lane
  | next_lane_if_partner_due
  | skip
  | skip_after_blind
  | skip_as_partner
  | delay
  | repeat_delay
  | repeat_difference
  | paired_delay
  | paired_difference

pub inline fn column_of(lane: Int, part: Part) -> Int { lane * Part.all.size + Int(part) }

// A column, and the number that its values are counted from.
pub data Slot { column: Int, base: Int }

// A Habit, laid out to be tested without branches, and the lane's last click.
type LaneState {
  blind: Int,
  partner: Int,
  lag: Int,
  pulse: Int = 0,
  delay: Int = 0,
  ready: Int = 0,
}

const nobody = -1

pub type Context {
  lanes: List<LaneState>,
  last_lane: Int = 0,
  last: Arrival = Arrival { pulse: 0, delay: 0 },
  // The last click's partner, unless it's blind or that click ended a pair.
  due_lane: Int = nobody,
  due_pulse: Int = 0,
}
  claim 0 <= @last_lane < @lanes.size <= 256
  claim every lane in @lanes { nobody <= lane.partner < @lanes.size }

pub spec fn Context.lane_count(self) -> Int { @lanes.size }

pub fn Context.new(habits: [Habit]) -> Context {
  proved require 1 <= habits.size <= 256
  proved require every habit in habits { habit.fits(habits.size) }
  claim result.lane_count() == habits.size

  lanes = habits.map(habit => {
    partner = habit.partner.map(each => Int(each.lane)) else nobody
    LaneState { blind: habit.blind, partner, lag: habit.partner?.lag else 0 }
  })

  Context { lanes }
}

pub inline fn Context.lane_column(self) -> Int {
  column_of(@last_lane, if @due_lane == nobody { :next_lane } else { :next_lane_if_partner_due })
}

// The pulses that a lane is blind to aren't counted, so they cost nothing.
pub inline fn Context.pulse_slot(self, lane: Int) -> Slot {
  ready = @lanes[lane].ready
  is_partner = lane == @due_lane
  was_blind = (ready > @last.pulse) & (not is_partner)

  // Neither can be predicted, so the choice among the three columns is made without a branch.
  column = column_of(lane, :skip) + Int(was_blind) + 2 * Int(is_partner)
  Slot { column, base: @last.pulse +% (ready -% @last.pulse) * Int(was_blind) }
}

// If this click completes a pair, or is its lane's second in one pulse, returns the column for its
// delay and the earlier click's delay. The difference has the next column.
pub inline fn Context.tied_delay_slot(self, lane: Int, pulse: Int) -> Slot? {
  if @completes_pair(lane, pulse) {
    Slot { column: column_of(lane, :paired_delay), base: @last.delay }
  } else if pulse == @lanes[lane].pulse {
    Slot { column: column_of(lane, :repeat_delay), base: @lanes[lane].delay }
  } else {
    none
  }
}

pub inline fn Context.advance(edit self, lane: Int, arrival: Arrival) {
  claim @lane_count() == (old self).lane_count()

  was_paired = @completes_pair(lane, arrival.pulse)
  edit state = @lanes[lane]
  (state.pulse, state.delay) = (arrival.pulse, arrival.delay)
  state.ready = arrival.pulse +% state.blind
  partner = state.partner

  @due_pulse = arrival.pulse +% state.lag
  is_due = partner != nobody and not was_paired and @lanes[partner].ready <= @due_pulse
  @due_lane = if is_due { partner } else { nobody }
  (@last_lane, @last) = (lane, arrival)
}

inline fn Context.completes_pair(self, lane: Int, pulse: Int) -> Bool {
  (lane == @due_lane) & (pulse == @due_pulse)
}
