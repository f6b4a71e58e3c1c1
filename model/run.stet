// Turns a run of clicks into the numbers that stand for them. A run doesn't need the numbers of the
// runs before it, so a sample's runs can be from anywhere, and a strip's can go from last to first.

part proofs/run

import ../entropy/code { run_size }
import ./batch { Batch }
import ./followers { Followers }
import ./layout { Column, Keys, Layout, Timing, strip_size }
import ./source { Source, group_of, is_paired, is_tied, parts_of }
import ./ties { Pairing }

// The lists that a click's numbers are made from start with this many clicks before the run.
const margin = 8
const padded_size = margin + run_size

type Count = Int where 0 <= it <= run_size

pub type Run {
  count: Count = 0,
  starts_strip: Bool = false,
  group_count: Count = 0,
  lanes: [u8; padded_size] = [0; padded_size],
  halfway: [Int; padded_size] = [0; padded_size],  // What's split again, after the first ruler.
  remainders: [Int; padded_size] = [0; padded_size],
  pulses: [Int; padded_size] = [0; padded_size],
  delays: [Int; padded_size] = [0; padded_size],
  skips: [Int; padded_size] = [0; padded_size],
  lags: [u8; padded_size] = [0; padded_size],
  ties: [u8; padded_size] = [0; padded_size],
  kinds: [u16; padded_size] = [0; padded_size],
  coded_delays: [Int; run_size] = [0; run_size],
  groups: [Int; run_size] = [0; run_size],
  keys: [[u16; run_size]; 4] = [[0; run_size]; 4],
  has_differences: Bool = false,
}

pub fn Run.new() -> Run { Run {} }

pub fn Run.lanes(self) -> [u8] { @lanes[margin..margin + @count] }
pub fn Run.pulses(self) -> [Int] { @pulses[margin..margin + @count] }

pub fn Run.values(self, column: Column) -> [Int] {
  match column {
    :kinds => @groups[..@group_count]
    :skips => @skips[margin..margin + @count]
    :delays => if @has_differences {
      @coded_delays[..@count]
    } else {
      @delays[margin..margin + @count]
    }
    :remainders => @remainders[margin..margin + @count]
  }
}

pub fn Run.keys(self, column: Column) -> [u16] {
  @keys[Int(column)][..if column == :kinds { @group_count } else { @count }]
}

// Finds the lanes and pulses of the run that begins at `start`. A strip starts as if after a click
// in lane 0, at its own first pulse and with no delay.
pub fn Run.split(edit self, batch: Batch, timing: Timing, start: Size) {
  claim @count == min(run_size, batch.times.size - start)
  claim @starts_strip == (start % strip_size == 0)
  claim @has_parts(batch, timing, start)

  @count = min(run_size, batch.times.size - start)
  @starts_strip = start % strip_size == 0
  from = if @starts_strip { margin } else { 0 }
  (first, to) = (start + from - margin, margin + @count)
  times = batch.times[first..start + @count]
  @lanes[from..to].copy_from(batch.lanes[first..start + @count])
  match (timing.pulses, timing.steps) {
    (some(laser), some(tagger)) if timing.are_steps_from_pulse => {
      laser.split(first, times, edit @pulses[from..to], edit @halfway[from..to])
      tagger.split(first, @halfway[from..to], edit @delays[from..to], edit @remainders[from..to])
    }
    (some(laser), some(tagger)) => {
      tagger.split(first, times, edit @halfway[from..to], edit @remainders[from..to])
      laser.split(first, @halfway[from..to], edit @pulses[from..to], edit @delays[from..to])
    }
    (some(laser), none) => laser.split(first, times, edit @pulses[from..to], edit @delays[from..to])
    (none, _) => @pulses[from..to].copy_from(times)
  }

  prove every at in from..to { @has_click(at, batch, timing, start + at - margin) }
  first_pulse = @pulses[margin]
  for i in 0..from { (@lanes[i], @pulses[i], @delays[i]) = (0, first_pulse, 0) }
}

pub fn Run.count_followers(self, edit followers: Followers) {
  (from, to) = (if @starts_strip { margin } else { margin - 1 }, margin + @count)
  followers.count(@lanes[from..to], @pulses[from..to])
}

// Finds all the numbers and keys of the run that begins at `start`.
pub fn Run.describe(edit self, batch: Batch, given: Layout, pairings: [Pairing], start: Size) {
  spec wanted = Source { batch, layout: given, pairings }

  claim if wanted.is_valid() and start % run_size == 0 and start < wanted.size() {
    every column in Column.all {
      if given.has(column) { @has_numbers(wanted, column, start) }
    }
  }

  spec is_valid = wanted.is_valid() and start % run_size == 0 and start < wanted.size()
  @split(batch, given.timing, start)
  keys = given.keys()
  @find_kinds(keys, given.has_ties, pairings)
  if @starts_strip { @kinds[margin - 1] = 0 }
  prove if is_valid {
    every at in margin..margin + @count { @kinds[at] == wanted.kind(start + at - margin) }
  }

  prove if is_valid { @kinds[margin - 1] == wanted.kind_before(start) }
  prove if is_valid and given.blinds.size == 0 {
    every at in margin..margin + @count { @skips[at] == wanted.skip(start + at - margin) }
  }

  @find_keys(keys, given.chains_kinds)
  prove if is_valid {
    every at in margin..margin + @count.round_up(4) {
      if keys.kind_bits > 0 or at < margin + @count {
        @kinds[at] == wanted.kind(start + at - margin)
      }
    }
  }

  prove if is_valid {
    every at in margin..margin + @count {
      @kinds[at - 1] == wanted.kind_before(start + at - margin)
    }
  }

  if not given.blinds.is_empty() { @leave_out_blinds(batch, given, start, proof_only(wanted)) }
  @has_differences = given.pairs_differ or given.repeats_differ
  if @has_differences {
    @find_differences(keys, given.pairs_differ, given.repeats_differ)
  }

  prove if is_valid and given.has(:delays) { @has_numbers(wanted, :delays, start) }
}

pub spec fn Run.has_numbers(self, wanted: Source, column: Column, start: Int) -> Bool {
  @values(column) == wanted.values(column, start) and @keys(column) == wanted.keys(column, start)
}

simd fn Run.find_kinds(edit self, keys: Keys, has_ties: Bool, pairings: [Pairing]) {
  claim every at in margin - 1..margin + @count { @skips[at] == @gap(at) }
  claim every at in margin - 1..margin + @count {
    @kinds[at]
      == u16(@lanes[at])
        | if has_ties and is_tied(pairings, @lanes[at - 1], @lanes[at], @gap(at)) {
          keys.lane_mask +% 1
        } else {
          0
        }
  }

  end = margin + @count
  @skips[margin - 1] = @pulses[margin - 1] -% @pulses[margin - 2]
  for at in margin..end by 8 {
    invariant every i in margin - 1..min(at, end) { @skips[i] == @gap(i) }

    var skips = [0; 8]
    for k in 0..8 { skips[k] = @pulses[at + k] -% @pulses[at + k - 1] }
    for k in 0..8 { @skips[at + k] = skips[k] }
  }

  if not has_ties {
    for i in 0..end { @kinds[i] = @lanes[i] }
    return
  }

  for i in margin - 1..end { @lags[i] = u8(min(u64.wrap(@skips[i]), 255)) }
  for i in margin - 1..end {
    @ties[i] = u8((@lanes[i] == @lanes[i - 1]) & (@lags[i] == 0))
  }

  for done, pairing in pairings {
    invariant every at in margin - 1..end {
      (@ties[at] != 0) == is_tied(pairings[..done], @lanes[at - 1], @lanes[at], @gap(at))
    }

    (first, second, lag) = (pairing.lane, pairing.follower, u8(pairing.lag))
    for i in margin - 1..end {
      @ties[i] |= u8((@lanes[i - 1] == first) & (@lanes[i] == second) & (@lags[i] == lag))
    }
  }

  tie = keys.lane_mask + 1
  for i in margin - 1..end {
    @kinds[i] = u16(@lanes[i]) | if @ties[i] != 0 { tie } else { 0 }
  }
}

simd fn Run.find_keys(edit self, keys: Keys, chains_kinds: Bool) {
  claim every at in 0..margin + @count { @kinds[at] == (old @kinds)[at] }
  claim @has_keys(keys, @count, @count, @count)
  claim if keys.kind_bits > 0 {
    @has_groups(keys.group_size(), keys.kind_bits, chains_kinds, @group_count)
      and @group_count == @count.ceil_div(keys.group_size())
      and every at in margin + @count..margin + @count.round_up(4) { @kinds[at] == 0 }
  }

  for at in 0..@count by 32 {
    var own = [u16(0); 32], before = [u16(0); 32]
    for k in 0..32 {
      (own[k], before[k]) = (@kinds[margin + at + k], @kinds[margin + at + k - 1])
    }

    for k in 0..32 {
      invariant @has_keys(keys, at + k, at, at)

      @keys[Int(Column.skips)][at + k] = keys.of_skip(own[k], before[k])
    }

    for k in 0..32 {
      invariant @has_keys(keys, at + 32, at + k, at)

      @keys[Int(Column.delays)][at + k] = keys.of_delay(own[k], before[k])
    }

    for k in 0..32 {
      invariant @has_keys(keys, at + 32, at + 32, at + k)

      @keys[Int(Column.remainders)][at + k] = keys.lane(own[k])
    }
  }

  if keys.kind_bits == 0 { return }
  @kinds[margin + @count..margin + @count.round_up(4)].fill(0)
  match keys.group_size() {
    4 => @group<4>(keys.kind_bits, chains_kinds)
    2 => @group<2>(keys.kind_bits, chains_kinds)
    else => @group<1>(keys.kind_bits, chains_kinds)
  }
}

inline fn Run.group<size>(edit self, kind_bits: Int, chains_kinds: Bool) {
  require 0 <= kind_bits <= 9
  proved require kind_bits > 0 and size == layout.group_size_for(kind_bits)
  claim @group_count == @count.ceil_div(size)
    and @has_groups(size, kind_bits, chains_kinds, @group_count)
  claim every column in 1..4 { @keys[column] == (old @keys)[column] }

  @group_count = @count.ceil_div(size)
  key_mask: u16 = if chains_kinds { 0xffff } else { 0 }
  for i in 0..min(@group_count, run_size / size) {
    invariant @has_groups(size, kind_bits, chains_kinds, i)

    var group: u16 = 0
    for k in reverse 0..size {
      group = (group <<% kind_bits) | @kinds[margin + size * i + k]
    }

    @groups[i] = group
    @keys[Int(Column.kinds)][i] = @kinds[margin + size * i - 1] & key_mask
  }
}

simd fn Run.find_differences(edit self, keys: Keys, pairs: Bool, repeats: Bool) {
  claim every i in 0..@count {
    @coded_delays[i]
      == @delays[margin + i]
        -% if keys.differs(@kinds[margin + i], @kinds[margin + i - 1], pairs, repeats) {
          @delays[margin + i - 1]
        } else {
          0
        }
  }

  for i in 0..@count {
    differs = keys.differs(@kinds[margin + i], @kinds[margin + i - 1], pairs, repeats)
    @coded_delays[i] = @delays[margin + i] -% if differs { @delays[margin + i - 1] } else { 0 }
  }
}

// The pulses that a lane is blind to aren't counted, so they cost nothing.
fn Run.leave_out_blinds(
  edit self,
  batch: Batch,
  given: Layout,
  start: Size,
  wanted: ProofOnly<Source>,
) {
  proved require identical(wanted.batch, batch)
    and identical(wanted.layout, given)
    and given.blinds.size > 0
  proved require @starts_strip == (start % strip_size == 0)
    and @has_parts(batch, given.timing, start)
  proved require start % strip_size + @count <= strip_size or start % run_size != 0
  claim if wanted.is_valid() and start % run_size == 0 {
    every at in margin..margin + @count { @skips[at] == wanted.skip(start + at - margin) }
  }

  spec is_valid = wanted.is_valid() and start % run_size == 0
  strip_start = start.round_down(strip_size)
  var ready = [pulse_of(batch, given.timing, strip_start); 256]
  for lane, blind in given.blinds {
    invariant if is_valid {
      every each in 0..256 {
        ready[each]
          == if each < lane { wanted.ready(start, each) } else { wanted.parts(strip_start).pulse }
      }
    }

    proof ready_after_last_click(wanted, start, u8.wrap(lane))
    if batch.lanes[strip_start..start].find_last(u8(lane)) is some(at) {
      ready[lane] = pulse_of(batch, given.timing, strip_start + at) +% blind
    }
  }

  for i in margin..margin + @count {
    invariant if is_valid and i < margin + @count {
      every lane in 0..given.blinds.size { ready[lane] == wanted.ready(start + i - margin, lane) }
    }

    invariant if is_valid {
      every at in margin..i { @skips[at] == wanted.skip(start + at - margin) }
    }

    lane = @lanes[i]
    @skips[i] = @pulses[i] -% max(@pulses[i - 1], ready[lane])
    ready[lane] = @pulses[i] +% given.blinds[lane]
  }
}

pub fn pulse_of(batch: Batch, timing: Timing, click: Size) -> Int {
  claim result == parts_of(batch, timing, click).pulse

  laser = timing.pulses else return batch.times[click]
  if timing.are_steps_from_pulse { return laser.pulse_of(click, batch.times[click]) }
  count = timing.steps?.pulse_of(click, batch.times[click]) else batch.times[click]
  laser.pulse_of(click, count)
}
