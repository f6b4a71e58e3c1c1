// Codes a strip of clicks as one stack of bits. Each run of clicks has its columns in turn.

part proofs/strip

import ../entropy/bits { Reader, Writer }
import ../entropy/code { States, TableBits, run_size }
import ../entropy/decoder { Count, Decoder, Rows }
import ../entropy/encoder { Encoder, Scratch }
import ../entropy/meaning { Progress, after_run }
import ../entropy/wire { Malformed }
import ./batch { Batch, Click, Legend, channel_of, max_clicks }
import ./followers { Followers }
import ./layout { Column, Keys, Layout, strip_size }
import ./run { Run }
import ./source { Coded, Source, kind_has_lane, time_of }
import ./summary { Extremes }
import ./ties { Pairing }

// `coders` are for the layout's columns. `expected_bytes` only saves growing the result. If it
// `counts_pairs`, and there are pulses, it does so on its way. A sample would miss a faint partner.
pub fn encode(
  batch: Batch,
  given: Layout,
  pairings: [Pairing],
  coders: [Encoder],
  start: Size,
  expected_bytes: Size,
  counts_pairs: Bool,
) -> (List<u8>, Followers?) {
  spec wanted = coded(batch, given, pairings, coders, start)

  claim if wanted.is_valid() { wanted.is_on(bits.stack_in(result.0), []) }

  columns = given.columns()
  var out = Writer {}
  var states = coders.map(coder => coder.start())
  var clicks = Run()
  var scratch = Scratch()
  var followers: Followers? = none
  if counts_pairs and given.timing.pulses is not none {
    followers = Followers(given.lane_count, counts_crowds: true)
  }

  out.out.reserve_exact(expected_bytes)
  for at in reverse 0..min(strip_size, batch.times.size - start).ceil_div(run_size) {
    invariant if wanted.is_valid() {
      wanted.has_runs(out.stack(), pushed_states(coders, states), start + at * run_size, 0)
    }

    clicks.describe(batch, given, pairings, start + at * run_size)
    if edit followers is some(counted) { clicks.count_followers(edit counted) }
    for i, column in reverse columns {
      invariant are_states(coders, states) and out.stack() > 0
      invariant if wanted.is_valid() {
        wanted.has_runs(out.stack(), pushed_states(coders, states), start + at * run_size, i)
      }

      spec earlier = states
      prove if wanted.is_valid() {
        clicks.has_numbers(wanted.source, column, start + at * run_size)
      }

      coders[i].push_run(
        clicks.values(column),
        clicks.keys(column),
        edit states[i],
        edit out,
        edit scratch,
      )

      prove pushed_states(coders, states).with_item_at(i, coders[i].progress(earlier[i], 0))
        == pushed_states(coders, earlier)
    }
  }

  spec last = pushed_states(coders, states)
  for i, coder in reverse coders {
    invariant out.stack() > 0 and if wanted.is_valid() { wanted.is_on(out.stack(), last[..i]) }

    coder.finish(states[i], edit out)
  }

  (out.finish(), followers)
}

pub spec fn coded(
  batch: Batch,
  given: Layout,
  pairings: [Pairing],
  coders: [Encoder],
  start: Int,
) -> Coded {
  Coded {
    source: Source { batch, layout: given, pairings },
    columns: given.columns(),
    codes: coders.map(coder => coder.code),
    start,
  }
}

// A strip's bytes, the pulse of its first click, and the channels of its clicks in the shared lane.
pub data Strip { bytes: [u8], first_pulse: Int, rare_channels: [Int] }

// The kinds start with this many before the run.
const margin = 32

// The numbers of one run, and what's remembered of the runs before it.
type Decoding {
  count: Count = 0,
  kinds: [u16; margin + run_size] = [0; margin + run_size],
  rows: Rows = [0; run_size + 4],
  groups: [Int; run_size] = [0; run_size],
  times: [Int; run_size] = [0; run_size],  // These are skips at first, and then pulses.
  delays: [Int; run_size] = [0; run_size],
  remainders: [Int; run_size] = [0; run_size],
  pulse: Int,
  delay: Int = 0,
  ready: [Int; 256],
}

// A strip as it was coded, and the clicks that it stands for.
pub spec data Origin { coded: Coded, clicks: [Click] }

// For a caller that doesn't know where its bytes came from.
fn unknown_origin() -> ProofOnly<Origin> {
  proof_only(
    Origin { coded: Coded { source: nothing(), columns: [], codes: [], start: 0 }, clicks: [] }
  )
}

// The strip is as `encode` made it, and all that it's to be decoded with is as it was then.
pub spec fn Strip.is_from(
  self,
  origin: Origin,
  given: Layout,
  coders: [Decoder],
  legend: Legend,
  start: Int,
) -> Bool {
  (wanted, source) = (origin.coded, origin.coded.source)
  wanted.is_valid()
    and wanted.start == start
    and identical(source.layout, given)
    and wanted.columns == given.columns()
    and wanted.codes.size == coders.size
    and (every i, coder in coders { identical(coder.code, wanted.codes[i]) })
    and wanted.is_on(bits.stack_in(@bytes), [])
    and @first_pulse == source.parts(start).pulse
    and origin.has_clicks(legend, @rare_channels)
}

pub spec fn Origin.has_clicks(self, legend: Legend, rare_channels: [Int]) -> Bool {
  require @coded.is_valid()

  (lanes, times) =
    (@coded.source.batch.lanes[@coded.start..@coded.end()], @coded.source.batch.times)
  @clicks.size == lanes.size
    and rare_channels.size == lanes.count(lane => lane == legend.channels.size)
    and every i, click in @clicks {
      click.time == legend.start +% times[@coded.start + i] *% legend.tick
        and channel_of(legend.channels, rare_channels, lanes, i) == some(Int(click.channel))
    }
}

// Fills `clicks`, which are the block's from `start` on, and returns their extremes.
pub fn Strip.decode(
  self,
  given: Layout,
  coders: [Decoder],
  legend: Legend,
  start: Size,
  edit clicks: [Click],
  origin: ProofOnly<Origin> = unknown_origin(),
) -> Extremes fails Malformed {
  proved require coders.size == given.columns().size and given.covers(start + clicks.size)
  proved require start + clicks.size <= max_clicks
  claim never panics

  spec is_there =
    @is_from(origin, given, coders, legend, start) and clicks.size == origin.clicks.size

  claim if is_there { succeeds and clicks == origin.clicks }
  claim if succeeds {
    every click in clicks { result.spans(click.time) }
  }

  spec (wanted, source) = (origin.coded, origin.coded.source)
  (columns, keys) = (given.columns(), given.keys())
  var input = Reader(@bytes), rare = @rare_channels
  var states = start_columns(coders, edit input, proof_only(wanted))
  var state = Decoding { pulse: @first_pulse, ready: [@first_pulse; 256] }, channels = [i32(0); 256]
  channels[..legend.channels.size].copy_from(legend.channels)
  var from: Size = 0, extremes = Extremes {}
  while from < clicks.size {
    invariant states.size == coders.size
      and from <= clicks.size
      and (from % run_size == 0 or from == clicks.size)
    invariant if is_there {
      wanted.has_runs(input.stack(), popped_states(states), start + from, 0)
    }

    invariant if is_there and from < clicks.size {
      state.remembers(source, start + from)
        and state.kinds[margin + run_size - 1] == source.kind_before(start + from)
    }

    invariant if keys.kind_bits == 0 {
      every kind in state.kinds { kind == 0 }
    }

    invariant if is_there {
      clicks[..from] == origin.clicks[..from]
        and rare == origin.rare_from(legend, @rare_channels, from)
    }

    invariant every i in 0..from { extremes.spans(clicks[i].time) }

    count = min(run_size, clicks.size - from)
    state.kinds[margin - 1] = state.kinds[margin + run_size - 1]
    state.count = count
    for ahead in from..from + count by 5 { clicks.prefetch(ahead) }
    state.pop_columns(
      given,
      keys,
      columns,
      coders,
      edit states,
      edit input,
      start + from,
      proof_only(wanted),
    )
    state.find_times(given, keys, start + from, proof_only(source))
    proof if is_there { kinds_have_lanes(state, source, start + from) }

    spec (lanes, earlier, all_rare) = (state.lanes(keys), clicks, rare)
    proof if is_there {
      has_run_of_clicks(origin, legend, @rare_channels, from, lanes)
    }

    edit written = clicks[from..from + count]
    state.write_clicks(keys, channels, legend.start, legend.tick, edit written)
    extremes.add(legend.start, state.times[..count])
    if legend.channels.size < given.lane_count {
      rare = state.name_rare(keys, legend.channels.size, rare, edit written)
    }

    prove if is_there {
      every i in 0..count { clicks[from + i] == origin.clicks[from + i] }
    }

    prove clicks[..from] == earlier[..from]
    from += count
  }

  prove if is_there {
    every i in 0..states.size {
      popped_states(states)[i] == Progress { a: 0, b: 0, c: 0, d: 0, stack: 0 }
    }
  }

  proof bits.reads_on(input.bytes, input.left, 0)
  for each in states { decoder.expect_finished(each) }
  if input.left != 0 or not rare.is_empty() { fail Malformed {} }
  extremes
}

fn start_columns(coders: [Decoder], edit input: Reader, wanted: ProofOnly<Coded>) -> List<States>
    fails Malformed {
  spec is_there = are_for(coders, wanted) and wanted.is_on((old input).stack(), [])

  claim never panics
  claim if succeeds { result.size == coders.size }
  claim if is_there {
    succeeds and wanted.has_runs(input.stack(), popped_states(result), wanted.start, 0)
  }

  var states = List<States>()
  for i, coder in coders {
    invariant states.size == i
      and if is_there { wanted.is_on(input.stack(), popped_states(states)) }

    spec earlier = states
    states.push(coder.start(edit input))
    prove popped_states(states)
      == popped_states(earlier) + [Progress { ..decoder.progress(states[i], input), stack: 0 }]
  }

  states
}

// Pops the numbers of the run whose first click is the block's `first`.
inline fn Decoding.pop_columns(
  edit self,
  given: Layout,
  keys: Keys,
  columns: [Column],
  coders: [Decoder],
  edit states: [States],
  edit input: Reader,
  first: Size,
  wanted: ProofOnly<Coded>,
) fails Malformed {
  proved require columns == given.columns()
    and keys == given.keys()
    and coders.size == columns.size
    and states.size == columns.size
  proved require if keys.kind_bits == 0 {
    every kind in @kinds { kind == 0 }
  }

  spec source = wanted.source
  spec is_there = are_for(coders, wanted)
    and wanted.columns == columns
    and identical(source.layout, given)
    and first < wanted.end()
    and (old self).fits_in(source, first)
    and (old @kinds)[margin - 1] == source.kind_before(first)
    and wanted.has_runs((old input).stack(), popped_states(old states), first, 0)

  claim never panics
  claim if keys.kind_bits == 0 {
    every kind in @kinds { kind == 0 }
  }

  claim if succeeds { @has_lanes_below(keys, given.lane_count) }
  claim if is_there {
    succeeds
      and wanted.has_runs(input.stack(), popped_states(states), first + @count, 0)
      and every column in Column.all { @has_column(source, column, first) }
  }

  prove every i in 0..@count {
    if is_there and keys.kind_bits == 0 { source.kind(first + i) == 0 }
  } by {
    if is_there { kind_has_lane(source, first + i) }
  }

  for i, column in columns {
    invariant if i > 0 or keys.kind_bits == 0 { @has_lanes_below(keys, given.lane_count) }
    invariant @kinds[margin - 1] == (old @kinds)[margin - 1]
    invariant if is_there {
      wanted.has_runs(input.stack(), popped_states(states), first, i)
    }

    invariant if is_there and (i > 0 or keys.kind_bits == 0) { @has_column(source, :kinds, first) }
    invariant if is_there {
      every done in columns[..i] { @has_column(source, done, first) }
    }

    spec earlier = states
    prove Progress { ..popped_states(states)[i], stack: input.stack() }
      == decoder.progress(states[i], input)
    if column == :kinds {
      @pop_kinds(
        given,
        keys,
        coders[i],
        edit states[i],
        edit input,
        proof_only(Place { source, first }),
      )
    } else {
      @pop_numbers(
        keys,
        column,
        coders[i],
        edit states[i],
        edit input,
        proof_only(Place { source, first }),
      )
    }

    prove popped_states(states) == popped_states(earlier)
      .with_item_at(i, Progress { ..decoder.progress(states[i], input), stack: 0 })
  }
}

inline fn Decoding.pop_numbers(
  edit self,
  keys: Keys,
  column: Column,
  coder: Decoder,
  edit states: States,
  edit input: Reader,
  place: ProofOnly<Place>,
) fails Malformed {
  proved require column != :kinds

  spec source = place.source
  spec run = source.numbers(column, place.first)
  spec end = after_run(coder.code, run, decoder.progress(old states, old input))
  spec is_there = keys == source.layout.keys()
    and (old self).fits_in(source, place.first)
    and (old self).has_column(source, :kinds, place.first)
    and end is not none

  claim never panics
  claim if column != :skips { @times == old @times }
  claim if column != :delays { @delays == old @delays }
  claim if column != :remainders { @remainders == old @remainders }
  claim if is_there {
    succeeds
      and @has_column(source, column, place.first)
      and some(decoder.progress(states, input)) == end
  }

  @find_rows(keys, column, coder.code.table_bits)

  prove if is_there {
    run.has_size(@count) and every i, key in run.keys { @rows[i] == key << coder.code.table_bits }
  }

  edit values = if column == :skips {
    @times
  } else if column == :delays {
    @delays
  } else {
    @remainders
  }

  coder.pop_run(edit @rows, edit values, @count, edit states, edit input, proof_only(run))
}

simd fn Decoding.pop_kinds(
  edit self,
  given: Layout,
  keys: Keys,
  coder: Decoder,
  edit states: States,
  edit input: Reader,
  place: ProofOnly<Place>,
) fails Malformed {
  spec source = place.source
  spec first = place.first
  spec run = source.numbers(:kinds, first)
  spec end = after_run(coder.code, run, decoder.progress(old states, old input))
  spec is_there = identical(source.layout, given)
    and keys == given.keys()
    and keys.kind_bits > 0
    and (old self).fits_in(source, first)
    and (old @kinds)[margin - 1] == source.kind_before(first)
    and end is not none

  claim never panics
  claim @kinds[margin - 1] == (old @kinds)[margin - 1]
  claim if succeeds { @has_lanes_below(keys, given.lane_count) }
  claim if is_there {
    succeeds and @has_column(source, :kinds, first) and some(decoder.progress(states, input)) == end
  }

  size = keys.group_size()
  group_count = @count.ceil_div(size)
  if given.chains_kinds {
    shift = keys.kind_bits * (size - 1)
    proof if is_there { groups_are_chained(source, first) }
    coder.pop_chain(
      Int(@kinds[margin - 1]) << shift,
      shift,
      edit @rows,
      edit @groups,
      group_count,
      edit states,
      edit input,
      proof_only(run),
    )
  } else {
    @rows[..group_count].fill(0)
    coder.pop_run(edit @rows, edit @groups, group_count, edit states, edit input, proof_only(run))
  }

  proof if is_there { groups_have_kinds(source, first) }
  prove if is_there {
    every i in 0..group_count { @groups[i] == run.values[i] }
  }

  var all_bits = 0, last_lane: u16 = 0
  for group in @groups[..group_count] {
    invariant if is_there { 0 <= all_bits < 1 << (keys.kind_bits * size) }

    proof if is_there { stays_narrow(all_bits, group, keys.kind_bits * size) }
    all_bits |= group
  }

  if all_bits >> (keys.kind_bits * size) != 0 { fail Malformed {} }
  match size {
    4 => @ungroup<4>(keys.kind_bits, group_count)
    2 => @ungroup<2>(keys.kind_bits, group_count)
    else => @ungroup<1>(keys.kind_bits, group_count)
  }

  prove if is_there { @has_column(source, :kinds, first) }
  proof if is_there { kinds_have_lanes(self, source, first) }
  for at, kind in @kinds[margin..margin + @count] {
    invariant (last_lane < given.lane_count)
      == every i in margin..margin + at { keys.lane(@kinds[i]) < given.lane_count }

    last_lane = max(last_lane, keys.lane(kind))
  }

  if last_lane >= given.lane_count { fail Malformed {} }
}

inline fn Decoding.ungroup<size>(edit self, kind_bits: Int, group_count: Size) {
  require 0 <= kind_bits <= 9
  claim never panics
  claim @kinds[margin - 1] == (old @kinds)[margin - 1]
  claim @has_ungrouped(size, kind_bits, min(group_count * size, run_size))

  mask = u16((1 << kind_bits) - 1)
  for i in 0..min(group_count, run_size / size) {
    var group = u16.wrap(@groups[i])
    for k in 0..size {
      @kinds[margin + size * i + k] = group & mask
      group >>= kind_bits
    }
  }
}

simd fn Decoding.find_rows(edit self, keys: Keys, column: Column, table_bits: TableBits) {
  claim never panics
  claim every i in 0..@count {
    @rows[i] == key_for(keys, column, @kinds[margin + i], @kinds[margin + i - 1]) << table_bits
  }

  match column {
    :skips => @find_rows_by(table_bits, (kind, previous) => keys.of_skip(kind, previous))
    :delays => @find_rows_by(table_bits, (kind, previous) => keys.of_delay(kind, previous))
    :kinds | :remainders => @find_rows_by(table_bits, (kind, _) => keys.lane(kind))
  }
}

inline fn Decoding.find_rows_by(edit self, table_bits: TableBits, key_of: fn(u16, u16) -> u16) {
  for at in 0..@count by 32 {
    var keys = [u16(0); 32]
    for k in 0..32 {
      keys[k] = key_of(@kinds[margin + at + k], @kinds[margin + at + k - 1])
    }

    for k in 0..32 { @rows[at + k] = u32(keys[k]) << table_bits }
  }
}

// The run's first click is the block's `first`.
fn Decoding.find_times(
  edit self,
  given: Layout,
  keys: Keys,
  first: Size,
  wanted: ProofOnly<Source>,
) {
  proved require given.covers(first + @count) and given.keys() == keys
  proved require @has_lanes_below(keys, given.lane_count)
  claim never panics

  spec is_there = identical(wanted.layout, given)
    and (old self).is_before(wanted, first)
    and (every column in Column.all { (old self).has_column(wanted, column, first) })

  // The run's numbers lead back to its times, and to what the next run starts from.
  claim if is_there {
    every i in 0..@count { @times[i] == wanted.batch.times[first + i] }
  }

  claim if is_there and (first + @count) % strip_size != 0 { @remembers(wanted, first + @count) }

  @add_up_skips(keys, given.blinds, proof_only(Place { source: wanted, first }))
  laser = given.timing.pulses else return
  if given.pairs_differ or given.repeats_differ {
    @add_up_differences(
      keys,
      given.pairs_differ,
      given.repeats_differ,
      proof_only(Place { source: wanted, first }),
    )
  }

  prove if is_there {
    every i in 0..@count { @delays[i] == wanted.parts(first + i).delay }
  }

  count = @count
  if given.timing.steps is some(tagger) and given.timing.are_steps_from_pulse {
    tagger.join(first, edit @delays[..count], @remainders[..count])
  }

  laser.join(first, edit @times[..count], @delays[..count])
  if given.timing.steps is some(tagger) and not given.timing.are_steps_from_pulse {
    tagger.join(first, edit @times[..count], @remainders[..count])
  }
}

fn Decoding.add_up_skips(edit self, keys: Keys, blinds: [Int], place: ProofOnly<Place>) {
  spec wanted = place.source
  spec first = place.first
  spec is_there = keys == wanted.layout.keys()
    and blinds == wanted.layout.blinds
    and (old self).fits_in(wanted, first)
    and (old self).has_column(wanted, :kinds, first)
    and (old self).has_column(wanted, :skips, first)
    and are_pulses_before(old @pulse, old @ready, wanted, first)

  claim if is_there {
    every i in 0..@count { @times[i] == wanted.parts(first + i).pulse }
  }

  claim if is_there and (first + @count) % strip_size != 0 {
    are_pulses_before(@pulse, @ready, wanted, first + @count)
  }

  var pulse = @pulse
  if blinds.is_empty() {
    for i in 0..@count {
      invariant if is_there { @has_added_skips(old @times, pulse, wanted, first, i) }

      pulse = pulse +% @times[i]
      @times[i] = pulse
    }
  } else {
    for i in 0..@count {
      invariant if is_there { @has_added_skips(old @times, pulse, wanted, first, i) }

      lane = keys.lane(@kinds[margin + i])
      proof if is_there { kind_has_lane(wanted, first + i) }
      pulse = max(pulse, @ready[lane]) +% @times[i]
      (@times[i], @ready[lane]) = (pulse, pulse +% blinds[lane])
    }
  }

  @pulse = pulse
}

fn Decoding.add_up_differences(
  edit self,
  keys: Keys,
  pairs: Bool,
  repeats: Bool,
  place: ProofOnly<Place>,
) {
  spec wanted = place.source
  spec first = place.first
  spec is_there = keys == wanted.layout.keys()
    and (pairs, repeats) == (wanted.layout.pairs_differ, wanted.layout.repeats_differ)
    and (old self).fits_in(wanted, first)
    and old @delay == wanted.parts_before(first).delay
    and wanted.layout.has(:delays)
    and (old self).has_column(wanted, :kinds, first)
    and (old self).has_column(wanted, :delays, first)

  claim if is_there {
    every i in 0..@count { @delays[i] == wanted.parts(first + i).delay }
  }

  claim if is_there { @delay == wanted.parts(first + @count - 1).delay }

  var delay = @delay
  for i in 0..@count {
    invariant every later in i..@count { @delays[later] == (old @delays)[later] }
    invariant if is_there {
      every done in 0..i { @delays[done] == wanted.parts(first + done).delay }
    }

    invariant if is_there {
      delay == if i == 0 { old @delay } else { wanted.parts(first + i - 1).delay }
    }

    prove if is_there {
      @kinds[margin + i - 1] == wanted.kind_before(first + i)
        and delay == wanted.parts_before(first + i).delay
    }

    differs = keys.differs(@kinds[margin + i], @kinds[margin + i - 1], pairs, repeats)
    delay = @delays[i] +% (delay & -Int(differs))
    @delays[i] = delay
  }

  @delay = delay
}

// Leaves `times` in picoseconds since `start`.
simd fn Decoding.write_clicks(
  edit self,
  keys: Keys,
  channels: [i32; 256],
  start: Int,
  tick: Int,
  edit clicks: [Click],
) {
  require clicks.size <= run_size
  claim never panics
  claim every i, click in clicks {
    click == Click {
      channel: channels[u8.wrap(keys.lane(@kinds[margin + i]))],
      time: start +% (old @times)[i] *% tick,
    }
  }

  claim every i, click in clicks { click.time == start +% @times[i] }

  if tick != 1 {
    for edit time in @times[..clicks.size] { time = time *% tick }
  }

  for i in 0..clicks.size {
    lane = u8.wrap(keys.lane(@kinds[margin + i]))
    clicks[i] = Click { channel: channels[lane], time: start +% @times[i] }
  }
}

// Gives the shared lane's clicks their channels, and returns those that are left.
fn Decoding.name_rare(
  self,
  keys: Keys,
  shared_lane: Int,
  channels: [Int],
  edit clicks: [Click],
) -> [Int] fails Malformed {
  from channels
  require clicks.size <= run_size
  claim never panics

  spec lanes = @lanes(keys)
  spec is_there = clicks.size == @count and keys.lane_mask < 256

  claim if is_there and are_enough(channels, lanes, shared_lane) {
    succeeds
      and result == channels[lanes.count(lane => lane == shared_lane)..]
      and every i, click in clicks {
        is_named(click, (old clicks)[i], lanes, shared_lane, channels, i)
      }
  }

  var taken = 0
  for i, edit click in clicks {
    invariant 0 <= taken <= channels.size
      and if is_there { taken == lanes[..i].count(lane => lane == shared_lane) }

    if keys.lane(@kinds[margin + i]) != shared_lane { continue }
    click.channel = i32.of(channels.get(taken) else fail Malformed {}) else fail Malformed {}
    taken += 1
  }

  channels[taken..]
}
