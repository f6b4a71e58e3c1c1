// What a block stores about each lane: how long its detector is blind after a click, and which lane
// fires with it. waits.stet learns the first, and partners.stet the second.

import cursor { Cursor }
import ../entropy/wire { Malformed }
import ../rhythm/grid { Period }
import ./batch { LaneCount }

// A lane's next click is nearly always at least `blind` pulses after its last.
pub data Habit { blind: Int where it >= 0, partner: Partner? }

pub spec fn Habit.fits(self, lane_count: Int) -> Bool {
  if @partner is some(other) { other.lane < lane_count }
}

// The partner that's reported fires in `lane`, `lag` pulses later. Only legacy/ also decodes by it.
// Today's blocks are coded by ties.stet's choice, which isn't stored.
pub data Partner { lane: u8, lag: Lag }

pub const lag_count = 32

// The pulses between the clicks of a pair. A long cable can make that more than 0.
pub type Lag = Int where 0 <= it < lag_count

// Turns a habit that was learned in a tagger's steps into one in pulses of this many steps.
pub fn Habit.in_pulses_of(self, period: Period) -> Habit {
  Habit { ..self, blind: Int((i128(@blind) << grid.period_bits) / period) }
}

pub fn Habit.write(self, edit out: List<u8>) {
  wire.put(edit out, @blind)
  wire.put(
    edit out,
    @partner.map(partner => 1 + Int(partner.lane) * lag_count + partner.lag) else 0,
  )
}

// Reads a habit for each lane.
pub fn read_all(edit input: Cursor, lane_count: LaneCount) -> List<Habit> fails Malformed {
  claim never panics
  claim if succeeds {
    result.size == lane_count and result.all(habit => habit.fits(lane_count))
  }

  var learned = List<Habit>()
  for _ in 0..lane_count { learned.push(Habit.read(edit input, lane_count)) }
  learned
}

fn Habit.read(edit input: Cursor, lane_count: LaneCount) -> Habit fails Malformed {
  blind = wire.read(edit input, 0, Int.max_value())
  slot = wire.read(edit input, 0, lane_count * lag_count) - 1
  if slot < 0 { return Habit { blind, partner: none } }
  Habit { blind, partner: Partner { lane: u8(slot / lag_count), lag: slot % lag_count } }
}
