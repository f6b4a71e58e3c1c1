// Lemmas, and the terms that only the proofs of ../strip.stet use.

part of strip

spec fn are_states(coders: [Encoder], states: [States]) -> Bool {
  states.size == coders.size and every i, coder in coders { coder.can_be_in(states[i]) }
}

spec fn pushed_states(coders: [Encoder], states: [States]) -> [Progress] {
  opaque

  claim result.size == min(coders.size, states.size)
  claim every i, each in result { each == coders[i].progress(states[i], 0) }

  range_list(0, min(coders.size, states.size)).map(i => coders[i].progress(states[i], 0))
}

// The run of a source's clicks that begins with `first`.
spec data Place { source: Source, first: Int }

spec fn Decoding.fits_in(self, wanted: Source, first: Int) -> Bool {
  wanted.is_valid()
    and 0 <= first < wanted.size()
    and first % run_size == 0
    and @count == min(run_size, wanted.size() - first)
}

// What's remembered of earlier runs is right for the run that begins with `first`.
spec fn Decoding.remembers(self, wanted: Source, first: Int) -> Bool {
  given = wanted.layout
  are_pulses_before(@pulse, @ready, wanted, first)
    and if given.has(:delays) and (given.pairs_differ or given.repeats_differ) {
      @delay == wanted.parts_before(first).delay
    }
}

spec fn Decoding.is_before(self, wanted: Source, first: Int) -> Bool {
  @fits_in(wanted, first) and @remembers(wanted, first)
}

spec fn are_pulses_before(pulse: Int, ready: [Int; 256], wanted: Source, click: Int) -> Bool {
  pulse == wanted.parts_before(click).pulse
    and every lane in 0..min(wanted.layout.blinds.size, 256) {
      ready[lane] == wanted.ready(click, lane)
    }
}

// One of the run's columns has been popped, if it had to be.
spec fn Decoding.has_column(self, wanted: Source, column: Column, first: Int) -> Bool {
  match column {
    :kinds => @kinds[margin - 1] == wanted.kind_before(first)
      and every at in margin..margin + @count { @kinds[at] == wanted.kind(first + at - margin) }
    :skips => every i in 0..@count { @times[i] == wanted.skip(first + i) }
    :delays => not wanted.layout.has(column)
      or every i in 0..@count { @delays[i] == wanted.coded_delay(first + i) }
    :remainders => not wanted.layout.has(column)
      or every i in 0..@count { @remainders[i] == wanted.parts(first + i).remainder }
  }
}

spec fn Decoding.has_added_skips(
  self,
  skips: [Int; run_size],
  pulse: Int,
  wanted: Source,
  first: Int,
  count: Int,
) -> Bool {
  0 <= count <= @count
    and (every i in 0..count { @times[i] == wanted.parts(first + i).pulse })
    and (every i in count..@count { @times[i] == skips[i] })
    and if count == 0 or (first + count) % strip_size != 0 {
      are_pulses_before(pulse, @ready, wanted, first + count)
    }
}

spec fn nothing() -> Source {
  Source {
    batch: Batch { lane_count: 1, lanes: [], times: [] },
    layout: Layout { lane_count: 1, timing: layout.Timing {} },
    pairings: [],
  }
}

spec fn are_for(coders: [Decoder], wanted: Coded) -> Bool {
  wanted.codes.size == coders.size
    and every i, coder in coders { identical(coder.code, wanted.codes[i]) }
}

spec fn popped_states(states: [States]) -> [Progress] {
  opaque

  claim result.size == states.size
  claim every i, each in result {
    each
      == Progress { a: states[i][0], b: states[i][1], c: states[i][2], d: states[i][3], stack: 0 }
  }

  states.map(each => Progress { a: each[0], b: each[1], c: each[2], d: each[3], stack: 0 })
}

spec fn Decoding.has_lanes_below(self, keys: Keys, lane_count: Int) -> Bool {
  every i in margin..margin + @count { keys.lane(@kinds[i]) < lane_count }
}

spec fn key_for(keys: Keys, column: Column, kind: u16, previous: u16) -> u16 {
  match column {
    :skips => keys.of_skip(kind, previous)
    :delays => keys.of_delay(kind, previous)
    :kinds | :remainders => keys.lane(kind)
  }
}

// Kinds.

// One of the kinds in a group.
spec fn kind_in(group: Int, bits: Int, at: Int) -> Int {
  require 0 <= bits <= 9

  mask = u16.wrap((1 << bits) - 1)
  second = u16.wrap(group) >> bits
  match at {
    0 => u16.wrap(group) & mask
    1 => second & mask
    2 => (second >> bits) & mask
    else => ((second >> bits) >> bits) & mask
  }
}

spec fn Decoding.has_ungrouped(self, size: Int, bits: Int, count: Int) -> Bool {
  size > 0 and 0 <= bits <= 9 and count <= run_size and every at in margin..margin + count {
    @kinds[at] == kind_in(@groups[(at - margin) / size], bits, (at - margin) % size)
  }
}

proof fn group_has_kinds(a: u16, b: u16, c: u16, d: u16, bits: Int) {
  spec size = layout.group_size_for(bits)
  spec group = source.group_of(a, b, c, d, bits)

  require 1 <= bits <= 9, a < 1 << bits, b < 1 << bits, c < 1 << bits, d < 1 << bits

  claim group < 1 << (bits * size) and kind_in(group, bits, 0) == a
  claim if size > 1 { kind_in(group, bits, 1) == b }
  claim if size > 2 {
    kind_in(group, bits, 2) == c and kind_in(group, bits, 3) == d
  }

  claim group >> (bits * (size - 1)) == if size == 4 { d } else if size == 2 { b } else { a }
}

proof fn source_group_has_kinds(given: Source, click: Int) {
  spec bits = given.layout.keys().kind_bits
  spec size = given.layout.keys().group_size()

  require given.is_valid(), click >= 0, bits > 0

  claim given.group(click) < 1 << (bits * size)
  claim every at in 0..size {
    kind_in(given.group(click), bits, at) == given.kind(click + at)
  }

  claim given.group(click) >> (bits * (size - 1)) == given.kind(click + size - 1)

  kind_has_lane(given, click)
  group_has_kinds(
    given.kind(click),
    given.kind(click + 1),
    given.kind(click + 2),
    given.kind(click + 3),
    bits,
  )
}

proof fn groups_have_kinds(given: Source, first: Int) {
  spec bits = given.layout.keys().kind_bits
  spec size = given.layout.keys().group_size()
  spec groups = given.values(:kinds, first)

  require given.is_valid(), first >= 0, bits > 0

  claim every i, group in groups { 0 <= group < 1 << (bits * size) } by {
    source_group_has_kinds(given, first + size * i)
  }

  claim every at in 0..size * groups.size {
    kind_in(groups[at / size], bits, at % size) == given.kind(first + at)
  } by {
    source_group_has_kinds(given, first + size * (at / size))
  }
}

proof fn stays_narrow(a: Int, b: Int, width: Int) {
  require 0 <= width <= 9, 0 <= a < 1 << width, 0 <= b < 1 << width
  claim 0 <= (a | b) < 1 << width
}

// A group's key is the last kind of the group before.
proof fn groups_are_chained(given: Source, first: Int) {
  spec size = given.layout.keys().group_size()
  spec shift = given.layout.keys().kind_bits * (size - 1)
  spec run = given.numbers(:kinds, first)

  require given.is_valid(),
    first >= 0,
    first % run_size == 0,
    given.layout.keys().kind_bits > 0,
    given.layout.chains_kinds

  claim every i, key in run.keys {
    key == run.before(i, given.kind_before(first) << shift) >> shift
  } by {
    if i > 0 { source_group_has_kinds(given, first + size * (i - 1)) }
  }
}

proof fn kinds_have_lanes(state: Decoding, given: Source, first: Int) {
  require state.fits_in(given, first), state.has_column(given, :kinds, first)
  claim every at in margin..margin + state.count {
    given.layout.keys().lane(state.kinds[at]) == given.batch.lanes[first + at - margin]
  } by {
    kind_has_lane(given, first + at - margin)
  }
}

// Channels.

spec fn Decoding.lanes(self, keys: Keys) -> [u8] {
  opaque

  claim result.size == @count
    and every i, lane in result { lane == u8.wrap(keys.lane(@kinds[margin + i])) }

  range_list(0, @count).map(i => u8.wrap(keys.lane(@kinds.get(margin + i) else 0)))
}

// Each click in the shared lane has a channel to take.
spec fn are_enough(channels: [Int], lanes: [u8], shared_lane: Int) -> Bool {
  every i, lane in lanes {
    if lane == shared_lane {
      channels.get(lanes[..i].count(it => it == shared_lane)) is some(channel)
        and channel == i32.wrap(channel)
    }
  }
}

spec fn is_named(
  click: Click,
  before: Click,
  lanes: [u8],
  shared_lane: Int,
  channels: [Int],
  at: Int,
) -> Bool {
  0 <= at < lanes.size
    and if lanes[at] == shared_lane {
      click.time == before.time
        and channels.get(lanes[..at].count(it => it == shared_lane)) == some(Int(click.channel))
    } else {
      click == before
    }
}

spec fn Origin.lanes(self) -> [u8] {
  if @coded.is_valid() { @coded.source.batch.lanes[@coded.start..@coded.end()] } else { [] }
}

// The rare channels of a strip's clicks from `from` on.
spec fn Origin.rare_from(self, legend: Legend, rare_channels: [Int], from: Int) -> [Int] {
  taken = @lanes()[..from.clamp(0, @lanes().size)].count(lane => lane == legend.channels.size)
  rare_channels[min(taken, rare_channels.size)..]
}

proof fn has_run_of_clicks(
  origin: Origin,
  legend: Legend,
  rare_channels: [Int],
  from: Int,
  lanes: [u8],
) {
  spec shared = legend.channels.size
  spec rare = origin.rare_from(legend, rare_channels, from)

  require origin.coded.is_valid(), origin.has_clicks(legend, rare_channels)
  require 0 <= from,
    from + lanes.size <= origin.clicks.size,
    lanes == origin.lanes()[from..from + lanes.size]

  claim every i in 0..lanes.size {
    channel_of(legend.channels, rare, lanes, i) == some(Int(origin.clicks[from + i].channel))
  }

  claim are_enough(rare, lanes, shared) and lanes.count(lane => lane == shared) <= rare.size
  claim origin.rare_from(legend, rare_channels, from + lanes.size)
    == rare[lanes.count(lane => lane == shared)..]

  spec all = origin.lanes()
  prove every i in 0..lanes.size + 1 {
    all[..from + i].count(lane => lane == shared)
      == all[..from].count(lane => lane == shared) + lanes[..i].count(lane => lane == shared)
  }

  prove all[..from + lanes.size].count(lane => lane == shared) <= all.count(lane => lane == shared)
  prove every i in 0..lanes.size {
    channel_of(legend.channels, rare, lanes, i)
      == channel_of(legend.channels, rare_channels, all, from + i)
  }
}
