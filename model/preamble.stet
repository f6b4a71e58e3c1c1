// Reads all that a block's body has before its strips. FORMAT.md describes the bytes.

import cursor { Cursor }
import ../entropy/code { Code }
import ../entropy/wire { Malformed }
import ../rhythm/grid { Period }
import ./batch { ClickCount, Legend }
import ./habits { Habit }
import ./layout { Coding, Layout }

// A `noted_period` is the laser's, in steps, if those stand in for its pulses.
pub type Preamble {
  pub readonly legend: Legend,
  pub readonly coding: Coding,
  pub readonly noted_period: Period?,
  pub readonly habits: List<Habit>,
  pub readonly layout: Layout,
  pub readonly codes: List<Code>,
}
  claim @layout.timing.pulses is none or @habits.size == @legend.lane_count()
  claim @codes.size == @layout.columns().size

// Fails unless the block has this many clicks.
pub fn Preamble.read(edit input: Cursor, click_count: ClickCount) -> Preamble fails Malformed {
  claim never panics
  claim if succeeds { result.layout.covers(click_count) }

  _ = wire.read(edit input, click_count, click_count)
  legend = Legend.read(edit input, click_count)
  lane_count = legend.lane_count()
  coding = Coding.all[wire.read(edit input, 0, Coding.all.size - 1)]
  noted_period: Period? = if coding == :by_steps {
    wire.read(edit input, grid.min_period, grid.max_period)
  } else {
    none
  }

  learned = if coding == :plain_gaps {
    List<Habit>()
  } else {
    habits.read_all(edit input, lane_count)
  }

  given = Layout.read(edit input, lane_count, click_count, coding)
  codes = given.columns().map(column => Code.read(edit input, given.key_count(column)))
  Preamble { legend, coding, noted_period, habits: learned, layout: given, codes }
}
