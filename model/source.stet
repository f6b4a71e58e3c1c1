// Says which numbers stand for each of a block's clicks, one click at a time. The code that makes
// those numbers and the code that turns them back into clicks are both proved against this.

import ../entropy/code { Code, run_size }
import ../entropy/meaning { Numbers, Progress, after_run }
import ../entropy/stack
import ../rhythm/ruler { fits }
import ./batch { Batch }
import ./layout { Column, Layout, Timing, strip_size }
import ./ties { Pairing }

pub data Parts { pulse: Int, delay: Int = 0, remainder: Int = 0 }

// The time that FORMAT.md gives to a click with these parts.
pub spec fn time_of(timing: Timing, click: Int, parts: Parts) -> Int {
  laser = timing.pulses else return parts.pulse
  tagger = timing.steps else return laser.time_of(click, parts.pulse, parts.delay)
  if timing.are_steps_from_pulse {
    laser.time_of(click, parts.pulse, tagger.time_of(click, parts.delay, parts.remainder))
  } else {
    tagger.time_of(click, laser.time_of(click, parts.pulse, parts.delay), parts.remainder)
  }
}

pub spec fn parts_of(batch: Batch, timing: Timing, click: Int) -> Parts {
  opaque

  claim if 0 <= click < batch.times.size { time_of(timing, click, result) == batch.times[click] }

  time = batch.times.get(click) else 0
  laser = timing.pulses else return Parts { pulse: time }
  (pulse, delay) = laser.parts_of(click, time)
  tagger = timing.steps else return Parts { pulse, delay }
  if timing.are_steps_from_pulse {
    (steps, remainder) = tagger.parts_of(click, delay)
    Parts { pulse, delay: steps, remainder }
  } else {
    (steps, remainder) = tagger.parts_of(click, time)
    Parts {
      pulse: laser.parts_of(click, steps).0,
      delay: laser.parts_of(click, steps).1,
      remainder,
    }
  }
}

// A block's clicks, and how they're to be coded.
pub data Source { batch: Batch, layout: Layout, pairings: List<Pairing> }

// The layout is for these clicks. Its rulers and blind intervals may be as wrong as you like.
pub spec fn Source.is_valid(self) -> Bool {
  (@layout.blinds.size == 0 or @layout.blinds.size == @layout.lane_count)
    and (@layout.timing.pulses is not none or @layout.timing.steps is none)
    and every lane in @batch.lanes { lane < @layout.lane_count }
}

pub spec fn Source.size(self) -> Int { @batch.times.size }
pub spec fn Source.lane(self, click: Int) -> u8 { @batch.lanes.get(click) else 0 }
pub spec fn Source.parts(self, click: Int) -> Parts { parts_of(@batch, @layout.timing, click) }

// A strip starts as if after a click of kind 0, at its own first pulse and with no delay.
pub spec fn Source.parts_before(self, click: Int) -> Parts {
  if click % strip_size == 0 { Parts { pulse: @parts(click).pulse } } else { @parts(click - 1) }
}

pub spec fn Source.lane_before(self, click: Int) -> u8 {
  if click % strip_size == 0 { 0 } else { @lane(click - 1) }
}

pub spec fn Source.kind_before(self, click: Int) -> u16 {
  if click % strip_size == 0 { 0 } else { @kind(click - 1) }
}

pub spec fn is_paired(pairings: [Pairing], lane_before: u8, lane: u8, gap: Int) -> Bool {
  pairings.any(it => it.lane == lane_before and it.follower == lane and it.lag == gap)
}

pub spec fn is_tied(pairings: [Pairing], lane_before: u8, lane: u8, gap: Int) -> Bool {
  (lane == lane_before and gap == 0) or is_paired(pairings, lane_before, lane, gap)
}

pub spec fn Source.kind(self, click: Int) -> u16 {
  opaque

  if click >= @size() { return 0 }
  gap = @parts(click).pulse -% @parts_before(click).pulse
  has_tie = @layout.has_ties and is_tied(@pairings, @lane_before(click), @lane(click), gap)
  u16(@lane(click)) | if has_tie { @layout.keys().lane_mask +% 1 } else { 0 }
}

// The pulse at which a lane stops being blind, by the clicks before this one.
pub spec fn Source.ready(self, click: Int, lane: Int) -> Int {
  decreases max(click, 0)
  claim fits(result)

  if click <= 0 or click % strip_size == 0 { return @parts(click).pulse }
  if @lane(click - 1) != lane { return @ready(click - 1, lane) }
  @parts(click - 1).pulse +% (@layout.blinds.get(lane) else 0)
}

pub spec fn Source.skip(self, click: Int) -> Int {
  opaque

  claim fits(result)

  last = @parts_before(click).pulse
  from = if @layout.blinds.size == 0 { last } else { max(last, @ready(click, @lane(click))) }
  @parts(click).pulse -% from
}

pub spec fn Source.coded_delay(self, click: Int) -> Int {
  opaque

  claim fits(result)

  (pairs, repeats) = (@layout.pairs_differ, @layout.repeats_differ)
  differs = @layout.keys().differs(@kind(click), @kind_before(click), pairs, repeats)
  @parts(click).delay -% if differs { @parts_before(click).delay } else { 0 }
}

// The kinds of a few clicks as one number, with the first in its lowest bits.
pub spec fn group_of(a: u16, b: u16, c: u16, d: u16, bits: Int) -> u16 {
  if bits == 1 { return (((((d <<% 1) | c) <<% 1) | b) <<% 1) | a }
  if 2 <= bits <= 3 { (b <<% bits) | a } else { a }
}

pub spec fn Source.group(self, click: Int) -> u16 {
  bits = @layout.keys().kind_bits
  group_of(@kind(click), @kind(click + 1), @kind(click + 2), @kind(click + 3), bits)
}

// How many numbers a column has in the run that begins at `start`.
pub spec fn Source.count(self, column: Column, start: Int) -> Int {
  clicks = (@size() - start).clamp(0, run_size)
  if column == :kinds { clicks.ceil_div(@layout.keys().group_size()) } else { clicks }
}

pub spec fn Source.value(self, column: Column, start: Int, at: Int) -> Int {
  match column {
    :kinds => @group(start + @layout.keys().group_size() * at)
    :skips => @skip(start + at)
    :delays => @coded_delay(start + at)
    :remainders => @parts(start + at).remainder
  }
}

pub spec fn Source.key(self, column: Column, start: Int, at: Int) -> u16 {
  keys = @layout.keys()
  match column {
    :kinds => if @layout.chains_kinds { @kind_before(start + keys.group_size() * at) } else { 0 }
    :skips => keys.of_skip(@kind(start + at), @kind_before(start + at))
    :delays => keys.of_delay(@kind(start + at), @kind_before(start + at))
    :remainders => keys.lane(@kind(start + at))
  }
}

pub spec fn Source.values(self, column: Column, start: Int) -> [Int] {
  opaque

  claim result.size == @count(column, start)
  claim every at, value in result { value == @value(column, start, at) }

  range_list(0, @count(column, start)).map(at => @value(column, start, at))
}

pub spec fn Source.keys(self, column: Column, start: Int) -> [u16] {
  opaque

  claim result.size == @count(column, start)
  claim every at, key in result { key == @key(column, start, at) }

  range_list(0, @count(column, start)).map(at => @key(column, start, at))
}

pub spec fn Source.numbers(self, column: Column, start: Int) -> Numbers {
  Numbers { keys: @keys(column, start), values: @values(column, start) }
}

// The strip of a source's clicks from `start` on, and the code of each of its `columns`.
pub spec data Coded { source: Source, columns: [Column], codes: [Code], start: Int }

pub spec fn Coded.end(self) -> Int { min(@start + strip_size, @source.size()) }

pub spec fn Coded.is_valid(self) -> Bool {
  @source.is_valid()
    and 0 <= @start < @source.size()
    and @start % strip_size == 0
    and @codes.size == @columns.size
}

// The stack starts each column but the `started` ones, and then has the strip's runs.
pub spec fn Coded.is_on(self, left: Int, started: [Progress]) -> Bool {
  decreases max(@codes.size - started.size, 0)

  given = @codes.get(started.size) else return @has_runs(left, started, @start, 0)
  next = meaning.started(given, left) else return false
  @is_on(next.stack, started + [Progress { ..next, stack: 0 }])
}

// The stack has the strip's numbers, from one column of the run at `start` on, and nothing else.
pub spec fn Coded.has_runs(self, left: Int, states: [Progress], start: Int, at: Int) -> Bool {
  decreases (max(@end() - start, 0), max(@columns.size - at, 0))

  if start >= @end() {
    return left == stack.empty
      and states.all(each => each == Progress { a: 0, b: 0, c: 0, d: 0, stack: 0 })
  }

  column = @columns.get(at) else return @has_runs(left, states, start + run_size, 0)
  if at >= min(states.size, @codes.size) { return false }
  next = after_run(@codes[at], @source.numbers(column, start), Progress {
    ..states[at],
    stack: left,
  }) else return false

  @has_runs(next.stack, states.with_item_at(at, Progress { ..next, stack: 0 }), start, at + 1)
}

// A kind has its lane in its low bits, and no more than `kind_bits` in all.
pub proof fn kind_has_lane(given: Source, click: Int) {
  require given.is_valid(), click >= 0
  claim given.layout.keys().lane(given.kind(click)) == given.lane(click)
  claim given.kind(click) < 1 << given.layout.keys().kind_bits

  spec keys = given.layout.keys()
  prove given.lane(click) < 1 << keys.lane_bits
}
