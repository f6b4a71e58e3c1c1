// Says which numbers stand for a block's clicks, and which key each is coded under. The encoder and
// the decoder both ask this, so they agree.
//
// A click has up to four numbers, each in its own column:
// - Its *kind*: its lane, and whether it's *tied* to the click before, as a pair or a repeat.
// - Its *skip*: the pulses since the click before, or with no pulses the plain gap.
// - Its *delay* after the pulse.
// - Its *remainder* after the tagger's step, if its delay is in counts of those steps.

import cursor { Cursor }
import ../entropy/code { KeyCount }
import ../entropy/wire { Malformed }
import ../rhythm/ruler { Ruler }
import ./batch { LaneCount, max_clicks }

// A block is cut into strips of this many clicks, which are coded side by side.
pub const strip_size = 1 << 15

// How times are split. With no `pulses` they're plain gaps. With `steps`, the pulses are in counts
// of those, or else if they're counted from each pulse, just the delays are.
pub data Timing { pulses: Ruler? = none, steps: Ruler? = none, are_steps_from_pulse: Bool = false }

// A block's bytes name its kind of timing by its place in this list.
pub type Coding =
  | plain_gaps
  | by_pulses
  | by_pulses_in_steps    // The pulses are found in counts of the tagger's steps.
  | by_steps              // The steps stand in for pulses, and the laser's period is just noted.
  | by_pulses_then_steps  // The delays are in counts of the tagger's steps.

pub data Layout {
  lane_count: LaneCount,
  timing: Timing,
  // If there are any, a skip leaves out this many pulses after each lane's last click.
  blinds: List<Int> = [],
  has_ties: Bool = false,
  // Whether a kind's key is the kind before it, and a skip's key includes its lane.
  chains_kinds: Bool = true,
  skips_by_lane: Bool = true,
  // Whether a tied click's delay is counted from that of the click before.
  pairs_differ: Bool = false,
  repeats_differ: Bool = false,
}

// The layout has all that's needed for a block of this many clicks.
pub spec fn Layout.covers(self, click_count: Int) -> Bool {
  (@blinds.size == 0 or @blinds.size == @lane_count) and @timing.covers(click_count)
}

pub spec fn Timing.covers(self, click_count: Int) -> Bool {
  (if @pulses is some(laser) { laser.covers(click_count) })
    and (if @steps is some(tagger) { tagger.covers(click_count) })
}

pub type Column = kinds | skips | delays | remainders

// Returns the columns that this block has, in the order that they're decoded.
pub fn Layout.columns(self) -> List<Column> {
  claim never panics
  claim every column in Column.all { result.has(column) == @has(column) }
  claim every at, column in result { (column == :kinds) == (at == 0 and @has(:kinds)) }
  claim every later in 0..result.size {
    every earlier in 0..later { result[earlier] != result[later] }
  }

  Column.all.filter(column => @has(column))
}

pub fn Layout.has(self, column: Column) -> Bool {
  match column {
    :kinds => @keys().kind_bits > 0
    :skips => true
    :delays => @timing.pulses is not none
    :remainders => @timing.steps is not none
  }
}

pub fn Layout.key_count(self, column: Column) -> KeyCount {
  match column {
    :kinds => if @chains_kinds { 1 << @keys().kind_bits } else { 1 }
    :skips => @relation_count() * if @skips_by_lane { @lane_count } else { 1 }
    :delays => @lane_count * if @has_ties { 3 } else { 1 }
    :remainders => @lane_count
  }
}

// A click is in the same lane as the one before or another, and may be tied to it.
pub fn Layout.relation_count(self) -> Int {
  if @has_ties { 4 } else { 2 }
}

// The few numbers that a layout's keys depend on. A kind is its lane, with a tie as the next bit.
pub data Keys {
  lane_bits: Int where 0 <= it <= 8,
  kind_bits: Int where 0 <= it <= 9,
  lane_mask: u16,
  lane_count: u16,
  skip_stride: u16,
}

pub fn Layout.keys(self) -> Keys {
  lane_bits = (@lane_count - 1).bit_width()
  Keys {
    lane_bits,
    kind_bits: lane_bits + Int(@has_ties),
    lane_mask: u16((1 << lane_bits) - 1),
    lane_count: u16(@lane_count),
    skip_stride: u16(if @skips_by_lane { @relation_count() } else { 0 }),
  }
}

// Narrow kinds are coded several to a number, with the first in its lowest bits.
pub fn Keys.group_size(self) -> Int { group_size_for(@kind_bits) }

pub fn group_size_for(kind_bits: Int) -> Int {
  if kind_bits <= 1 { 4 } else if kind_bits <= 3 { 2 } else { 1 }
}

pub inline fn Keys.lane(self, kind: u16) -> u16 { kind & @lane_mask }

pub inline fn Keys.is_tied(self, kind: u16) -> Bool { kind > @lane_mask }

pub inline fn Keys.is_same_lane(self, kind: u16, previous: u16) -> Bool {
  @lane(kind) == @lane(previous)
}

// These can't wrap, since there are at most 1,024 keys.
pub inline fn Keys.of_skip(self, kind: u16, previous: u16) -> u16 {
  relation = u16(@is_same_lane(kind, previous)) + 2 * u16(@is_tied(kind))
  relation +% @lane(kind) *% @skip_stride
}

pub inline fn Keys.of_delay(self, kind: u16, previous: u16) -> u16 {
  if_tied = if @is_same_lane(kind, previous) { 2 *% @lane_count } else { @lane_count }
  @lane(kind) +% if @is_tied(kind) { if_tied } else { 0 }
}

// Whether a click's delay is counted from that of the click before.
pub inline fn Keys.differs(self, kind: u16, previous: u16, pairs: Bool, repeats: Bool) -> Bool {
  is_same = @is_same_lane(kind, previous)
  @is_tied(kind) & ((is_same & repeats) | ((not is_same) & pairs))
}

pub fn Layout.write(self, edit out: List<u8>) {
  for given in [@timing.pulses, @timing.steps] {
    if given is some(spans) { spans.write(edit out) }
  }

  flags = [
    not @blinds.is_empty(),
    @has_ties,
    @chains_kinds,
    @skips_by_lane,
    @pairs_differ,
    @repeats_differ,
  ]
  var packed = 0
  for bit, flag in flags { packed |= Int(flag) << bit }
  wire.put(edit out, packed)
  for blind in @blinds { wire.put(edit out, blind) }
}

pub fn Layout.read(
  edit input: Cursor,
  lane_count: LaneCount,
  click_count: Size,
  coding: Coding,
) -> Layout fails Malformed {
  require 1 <= click_count <= max_clicks
  claim never panics
  claim if succeeds {
    result.lane_count == lane_count and result.covers(click_count)
  }

  claim if succeeds {
    (result.timing.pulses is not none) == (coding != :plain_gaps)
  }

  has_steps = coding is (:by_pulses_in_steps | :by_pulses_then_steps)
  pulses = if coding != :plain_gaps { Ruler.read(edit input, click_count) } else { none }
  steps = if has_steps { Ruler.read(edit input, click_count) } else { none }
  flags = wire.read(edit input, 0, 63)
  Layout {
    lane_count,
    timing: Timing { pulses, steps, are_steps_from_pulse: coding == :by_pulses_then_steps },
    blinds: List.filled_by(
      lane_count * (flags & 1),
      _ => wire.read(edit input, 0, Int.max_value()),
    ),
    has_ties: flags & 2 != 0,
    chains_kinds: flags & 4 != 0,
    skips_by_lane: flags & 8 != 0,
    pairs_differ: flags & 16 != 0,
    repeats_differ: flags & 32 != 0,
  }
}
