// Reads a block of PHO1 or PHO2, which earlier versions wrote. FORMAT-PHO2.md describes the bytes.

import cursor { Cursor }
import ../entropy/wire { Malformed }
import ../model/batch { Batch, Click, LaneCount, max_clicks, max_named_lanes }
import ../model/block { Block, Rhythm }
import ../model/habits { Habit }
import ../rhythm/grid
import ./column
import ./gaps
import ./pulses
import ./spans { steady_period }

type Coding = plain_gaps | by_pulses | by_pulses_in_steps | by_steps

pub fn decode(body: [u8]) -> Block fails Malformed {
  claim never panics
  claim if succeeds { result.clicks.size == block.click_count(body) }

  var input = cursor.new(body)
  click_count = u32(wire.read(edit input, 1, max_clicks))
  legend = Legend.read(edit input, click_count)
  decoded = match Coding.all[wire.read(edit input, 0, Coding.all.size - 1)] {
    :plain_gaps => {
      batched = gaps.read(edit input, legend.lane_count(), click_count)
      Block { clicks: legend.clicks(batched), rhythm: none }
    }
    :by_pulses => {
      found = pulses.read(edit input, legend.lane_count(), click_count)
      rhythm = rhythm_of(steady_period(found.spans), found.habits, legend)
      Block { clicks: legend.clicks(found.batch), rhythm }
    }
    :by_pulses_in_steps => {
      found = pulses.read(edit input, legend.lane_count(), click_count)
      (batched, step_spans) = pulses.join_steps(found.batch, edit input)
      period = steady_period(found.spans) * steady_period(step_spans)
      Block { clicks: legend.clicks(batched), rhythm: rhythm_of(period, found.habits, legend) }
    }
    :by_steps => {
      steps_per_pulse = wire.read(edit input, grid.min_period, grid.max_period)
      found = pulses.read(edit input, legend.lane_count(), click_count)
      in_pulses = found.habits.map(habit => habit.in_pulses_of(steps_per_pulse))
      period = grid.in_ticks(steps_per_pulse) * steady_period(found.spans)
      Block { clicks: legend.clicks(found.batch), rhythm: rhythm_of(period, in_pulses, legend) }
    }
  }

  if not input.is_at_end() { fail Malformed {} }
  decoded
}

// `period` is in ticks.
fn rhythm_of(period: F64, learned: [Habit], legend: Legend) -> Rhythm {
  block.rhythm_of(period * F64(legend.tick), learned, legend.channels)
}

data Legend {
  start: Int,  // The first click's time.
  tick: Int where it >= 1,  // Every click is a multiple of this many picoseconds from the first.
  channels: List<i32> where it.size <= max_named_lanes,  // The channel of each lane but the last.
  rare_channels: List<Int>,  // The channel of each click in the last lane.
}

fn Legend.lane_count(self) -> LaneCount { @channels.size + 1 }

fn Legend.clicks(self, batch: Batch) -> List<Click> fails Malformed {
  var rare_taken = 0
  clicks = List.filled_by(batch.times.size, i => {
    time = @start +% batch.times[i] *% @tick
    if @channels.get(batch.lanes[i]) is some(channel) { return Click { channel, time } }
    rare = @rare_channels.get(rare_taken) else fail Malformed {}
    rare_taken += 1
    Click { channel: i32.of(rare) else fail Malformed {}, time }
  })

  if rare_taken < @rare_channels.size { fail Malformed {} }
  clicks
}

fn Legend.read(edit input: Cursor, click_count: Size) -> Legend fails Malformed {
  start = wire.read_signed(edit input)
  tick = wire.read(edit input, 1, Int.max_value())
  channels = List.filled_by(wire.read(edit input, 0, max_named_lanes), _ => {
    i32.of(wire.read_signed(edit input)) else fail Malformed {}
  })

  Legend { start, tick, channels, rare_channels: column.read(edit input, click_count) }
}
