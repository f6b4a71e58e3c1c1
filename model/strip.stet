// Codes a strip of clicks as one stack of bits. Each run of clicks has its columns in turn.

import ../entropy/bits { Reader, Writer }
import ../entropy/code { States, run_size }
import ../entropy/decoder { Count, Decoder, Rows }
import ../entropy/encoder { Encoder, Scratch }
import ../entropy/wire { Malformed }
import ./batch { Batch, Click, Legend, max_clicks }
import ./habits { Followers }
import ./layout { Column, Keys, Layout, strip_size }
import ./run { Pairing, Run }

// `coders` are for the layout's columns. `expected_bytes` only saves growing the result. If there
// are pulses, this counts the followers on its way, since a sample would miss a faint partner.
pub fn encode(
  batch: Batch,
  given: Layout,
  pairings: [Pairing],
  coders: [Encoder],
  start: Size,
  expected_bytes: Size,
) -> (List<u8>, Followers?) {
  columns = given.columns()
  var out = Writer {}
  var states = coders.map(coder => coder.start())
  var clicks = Run()
  var scratch = Scratch()
  var followers = given.timing.pulses.map(_ => Followers(given.lane_count))
  out.out.reserve_exact(expected_bytes)
  for at in reverse 0..min(strip_size, batch.times.size - start).ceil_div(run_size) {
    clicks.describe(batch, given, pairings, start + at * run_size)
    if edit followers is some(counted) { clicks.count_followers(edit counted) }
    for i, column in reverse columns {
      coders[i].push_run(
        clicks.values(column),
        clicks.keys(column),
        edit states[i],
        edit out,
        edit scratch,
      )
    }
  }

  for i, coder in reverse coders { coder.finish(states[i], edit out) }
  (out.finish(), followers)
}

// A strip's bytes, the pulse of its first click, and the channels of its clicks in the shared lane.
pub data Strip { bytes: [u8], first_pulse: Int, rare_channels: [Int] }

// The kinds start with this many before the run.
const margin = 32

// The numbers of one run, and what's remembered of the runs before it.
type Decoding {
  count: Count = 0,
  kinds: [u16; margin + run_size] = [0; margin + run_size],
  rows: Rows = [0; run_size + 4],
  groups: [Int; run_size] = [0; run_size],
  times: [Int; run_size] = [0; run_size],  // These are skips at first, and then pulses.
  delays: [Int; run_size] = [0; run_size],
  remainders: [Int; run_size] = [0; run_size],
  pulse: Int,
  delay: Int = 0,
  ready: [Int; 256],
}

spec fn Decoding.has_lanes_below(self, keys: Keys, lane_count: Int) -> Bool {
  every i in margin..margin + @count { keys.lane(@kinds[i]) < lane_count }
}

// Fills `clicks`, which are the block's from `start` on.
pub fn Strip.decode(
  self,
  given: Layout,
  coders: [Decoder],
  legend: Legend,
  start: Size,
  edit clicks: [Click],
) fails Malformed {
  proved require coders.size == given.columns().size and given.covers(start + clicks.size)
  proved require start + clicks.size <= max_clicks
  claim never panics

  (columns, keys) = (given.columns(), given.keys())
  var input = Reader(@bytes)
  var states = coders.map(coder => coder.start(edit input)), rare = @rare_channels
  var state = Decoding { pulse: @first_pulse, ready: [@first_pulse; 256] }, channels = [i32(0); 256]
  channels[..legend.channels.size].copy_from(legend.channels)
  for from in 0..clicks.size by run_size {
    count = min(run_size, clicks.size - from)
    state.kinds[margin - 1] = state.kinds[margin + run_size - 1]
    state.count = count
    for ahead in from..from + count by 5 { clicks.prefetch(ahead) }
    for i, column in columns {
      invariant state.count == count and states.size == coders.size
      invariant if columns[..i].has(:kinds) or keys.kind_bits == 0 {
        state.has_lanes_below(keys, given.lane_count)
      }

      coder = coders[i]
      if column == :kinds {
        state.pop_kinds(given, keys, coder, edit states[i], edit input)
      } else {
        state.find_rows(keys, column, coder.row_size())
        edit values = if column == :skips {
          state.times
        } else if column == :delays {
          state.delays
        } else {
          state.remainders
        }

        coder.pop_run(edit state.rows, edit values, count, edit states[i], edit input)
      }
    }

    state.find_times(given, keys, start + from)
    edit written = clicks[from..from + count]
    state.write_clicks(keys, channels, legend.start, legend.tick, edit written)
    if legend.channels.size < given.lane_count {
      rare = state.name_rare(keys, legend.channels.size, rare, edit written)
    }
  }

  for each in states { decoder.expect_finished(each) }
  if input.left != 0 or not rare.is_empty() { fail Malformed {} }
}

simd fn Decoding.pop_kinds(
  edit self,
  given: Layout,
  keys: Keys,
  coder: Decoder,
  edit states: States,
  edit input: Reader,
) fails Malformed {
  claim never panics
  claim @count == old @count
  claim if succeeds { @has_lanes_below(keys, given.lane_count) }

  size = keys.group_size()
  group_count = @count.ceil_div(size)
  if given.chains_kinds {
    shift = keys.kind_bits * (size - 1)
    coder.pop_chain(
      Int(@kinds[margin - 1]) << shift,
      shift,
      edit @rows,
      edit @groups,
      group_count,
      edit states,
      edit input,
    )
  } else {
    @rows[..group_count].fill(0)
    coder.pop_run(edit @rows, edit @groups, group_count, edit states, edit input)
  }

  var all_bits = 0, last_lane: u16 = 0
  for group in @groups[..group_count] { all_bits |= group }
  if all_bits >> (keys.kind_bits * size) != 0 { fail Malformed {} }
  match size {
    4 => @ungroup<4>(keys.kind_bits, group_count)
    2 => @ungroup<2>(keys.kind_bits, group_count)
    else => @ungroup<1>(keys.kind_bits, group_count)
  }

  for kind in @kinds[margin..margin + @count] { last_lane = max(last_lane, keys.lane(kind)) }
  if last_lane >= given.lane_count { fail Malformed {} }
}

inline fn Decoding.ungroup<size>(edit self, kind_bits: Int, group_count: Size) {
  require 0 <= kind_bits <= 9

  mask = u16((1 << kind_bits) - 1)
  for i in 0..min(group_count, run_size / size) {
    var group = u16.wrap(@groups[i])
    for k in 0..size {
      @kinds[margin + size * i + k] = group & mask
      group >>= kind_bits
    }
  }
}

simd fn Decoding.find_rows(edit self, keys: Keys, column: Column, row_size: u32) {
  claim never panics
  claim every i in 0..@count { @rows[i] < 1 << 31 }

  match column {
    :skips => @find_rows_by(row_size, (kind, previous) => keys.of_skip(kind, previous))
    :delays => @find_rows_by(row_size, (kind, previous) => keys.of_delay(kind, previous))
    :kinds | :remainders => @find_rows_by(row_size, (kind, _) => keys.lane(kind))
  }
}

inline fn Decoding.find_rows_by(edit self, row_size: u32, key_of: fn(u16, u16) -> u16) {
  shift = row_size.trailing_zeros() & 15
  for at in 0..@count by 32 {
    var keys = [u16(0); 32]
    for k in 0..32 {
      keys[k] = key_of(@kinds[margin + at + k], @kinds[margin + at + k - 1])
    }

    for k in 0..32 { @rows[at + k] = u32(keys[k]) << shift }
  }
}

// The run's first click is the block's `first`.
fn Decoding.find_times(edit self, given: Layout, keys: Keys, first: Size) {
  proved require given.covers(first + @count) and given.keys() == keys
  proved require @has_lanes_below(keys, given.lane_count)
  claim never panics

  @add_up_skips(keys, given.blinds)
  laser = given.timing.pulses else return
  if given.pairs_differ or given.repeats_differ {
    @add_up_differences(keys, given.pairs_differ, given.repeats_differ)
  }

  count = @count
  if given.timing.steps is some(tagger) and given.timing.are_steps_from_pulse {
    tagger.join(first, edit @delays[..count], @remainders[..count])
  }

  laser.join(first, edit @times[..count], @delays[..count])
  if given.timing.steps is some(tagger) and not given.timing.are_steps_from_pulse {
    tagger.join(first, edit @times[..count], @remainders[..count])
  }
}

fn Decoding.add_up_skips(edit self, keys: Keys, blinds: [Int]) {
  var pulse = @pulse
  if blinds.is_empty() {
    for edit time in @times[..@count] {
      pulse = pulse +% time
      time = pulse
    }
  } else {
    for i in 0..@count {
      lane = keys.lane(@kinds[margin + i])
      pulse = max(pulse, @ready[lane]) +% @times[i]
      (@times[i], @ready[lane]) = (pulse, pulse +% blinds[lane])
    }
  }

  @pulse = pulse
}

fn Decoding.add_up_differences(edit self, keys: Keys, pairs: Bool, repeats: Bool) {
  var delay = @delay
  for i in 0..@count {
    differs = keys.differs(@kinds[margin + i], @kinds[margin + i - 1], pairs, repeats)
    delay = @delays[i] +% (delay & -Int(differs))
    @delays[i] = delay
  }

  @delay = delay
}

simd fn Decoding.write_clicks(
  edit self,
  keys: Keys,
  channels: [i32; 256],
  start: Int,
  tick: Int,
  edit clicks: [Click],
) {
  require clicks.size <= run_size

  if tick != 1 {
    for edit time in @times[..clicks.size] { time = time *% tick }
  }

  for i in 0..clicks.size {
    lane = u8.wrap(keys.lane(@kinds[margin + i]))
    clicks[i] = Click { channel: channels[lane], time: start +% @times[i] }
  }
}

// Gives the shared lane's clicks their channels, and returns those that are left.
fn Decoding.name_rare(
  self,
  keys: Keys,
  shared_lane: Int,
  channels: [Int],
  edit clicks: [Click],
) -> [Int] fails Malformed {
  from channels
  require clicks.size <= run_size
  claim never panics

  var taken = 0
  for i, edit click in clicks {
    if keys.lane(@kinds[margin + i]) != shared_lane { continue }
    click.channel = i32.of(channels.get(taken) else fail Malformed {}) else fail Malformed {}
    taken += 1
  }

  channels[taken..]
}
