// Codes one block of clicks. A block holds all that it takes to decode it.

import cursor { Cursor }
import parallel
import ../entropy/decoder { Decoder }
import ../entropy/encoder { Encoder }
import ../entropy/wire { Malformed }
import ../rhythm/grid
import ./batch { Batch, Click, Legend, max_clicks }
import ./choice { Choice }
import ./followers { Followers }
import ./habits { Habit }
import ./intake { Intake }
import ./layout { Coding, Layout, strip_size }
import ./partners { Census }
import ./plan
import ./preamble { Preamble }
import ./run
import ./strip { Strip }
import ./summary { Extremes, Summary }
import ./waits

fn coding_of(chosen: Choice) -> Coding {
  timing = chosen.plan.layout.timing
  if timing.pulses is none { return :plain_gaps }
  if timing.are_steps_from_pulse { return :by_pulses_then_steps }
  if timing.steps is not none { return :by_pulses_in_steps }
  if chosen.noted_period is none { :by_pulses } else { :by_steps }
}

// Adds the body of a block to `out`, and empties the intake.
pub fn encode(edit clicks: Intake, edit out: List<u8>) {
  require clicks.count >= 1
  claim clicks.count == 0

  clicks.drain((batched, legend) => {
    write(batched, legend, choice.smallest(batched, legend), edit out)
  })
}

fn write(batched: Batch, legend: Legend, take chosen: Choice, edit out: List<u8>) {
  click_count = batched.times.size
  wire.put(edit out, click_count)
  legend.write(edit out)
  wire.put(edit out, Int(coding_of(chosen)))
  if chosen.noted_period is some(period) { wire.put(edit out, period) }

  plan.Plan { layout: given, pairings, shapes, blinds: told, regularities, bits } = take chosen.plan
  coders = parallel.map(shapes, each => Encoder(each))
  strip_count = click_count.ceil_div(strip_size)
  expected_bytes = (1.1 * bits / F64(8 * strip_count)).to_int_clamped(0, 1 << 20) + 2048

  // A pass over every click, for blind intervals or pairs, takes longer than a strip, so goes
  // first.
  counts_pairs = chosen.counting is :in_strips
  ((blinds, counted_apart), coded) = parallel.both_complete(
    () => parallel.both_complete(
      () => told else waits.all_blinds(batched, given.timing),
      () => chosen.counting.census(batched),
    ),
    () => parallel.filled_by(strip_count, at => {
      strip.encode(batched, given, pairings, coders, at * strip_size, expected_bytes, counts_pairs)
    }),
  )

  var strips = List<List<u8>>(), counts = List<Followers>()
  for (bytes, counted) in take coded {
    strips.push(bytes)
    if take counted is some(followers) { counts.push(followers) }
  }

  if (counted_apart else Census.of_strips(counts, regularities)) is some(census) {
    for lane, partner in census.partners(legend.channels.size) {
      Habit { blind: blinds[lane], partner }.write(edit out)
    }
  }

  given.write(edit out)
  for coder in coders { coder.code.write(edit out) }
  out.reserve(strips.sum(bytes => bytes.size + 32))
  var last_pulse = 0
  for at, bytes in strips {
    first_pulse = run.pulse_of(batched, given.timing, at * strip_size)
    wire.put_signed(edit out, first_pulse -% replace(edit last_pulse, first_pulse))
    if not legend.rare_channels.is_empty() {
      lanes = batched.lanes.chunk_up_to(at, strip_size)
      wire.put(edit out, lanes.count(lane => lane == legend.channels.size))
    }

    cursor.put_length_prefixed(edit out, bytes)
  }
}

// `rhythm` is none if the block was coded as plain gaps.
pub data Block { clicks: List<Click>, rhythm: Rhythm? }

// What the packer learned from a block. `period` is in picoseconds, for its longest steady run.
pub data Rhythm { period: F64, channels: List<ChannelHabit> }

// A channel's next click is nearly always `blind_pulses` or more after its last. Its `partner` is
// the channel that fires just after it clearly more often than by chance. RHYTHM.md has the rule.
pub data ChannelHabit { channel: i32, blind_pulses: Int, partner: i32? }

// `learned` has a habit for each of the named lanes' `channels`.
pub fn rhythm_of(period: F64, learned: [Habit], channels: [i32]) -> Rhythm {
  require channels.size <= learned.size
  claim never panics

  told = List.filled_by(channels.size, lane => {
    habit = learned[lane]
    partner = if habit.partner is some(other) { channels.get(other.lane) } else { none }
    ChannelHabit { channel: channels[lane], blind_pulses: habit.blind, partner }
  })

  Rhythm { period, channels: told }
}

// Every format's body starts with this.
pub fn click_count(body: [u8]) -> Size fails Malformed {
  claim if succeeds { 1 <= result <= max_clicks }

  var input = cursor.new(body)
  wire.read(edit input, 1, max_clicks)
}

// Fills `clicks`, which has to be the block's size, and returns its rhythm. Fails unless any
// summary that was `told` is true of them.
pub fn decode(body: [u8], edit clicks: [Click], told: Summary? = none) -> Rhythm? fails Malformed {
  require 1 <= clicks.size <= max_clicks
  claim never panics
  claim if succeeds and told is some(header) { header.is_of(clicks) }

  var input = cursor.new(body)
  head = Preamble.read(edit input, clicks.size)
  strips = read_strips(edit input, clicks.size.ceil_div(strip_size), head.legend.rare_channels)
  if not input.is_at_end() { fail Malformed {} }

  coders = parallel.map(head.codes, each => Decoder(each))
  found = decode_strips(strips, head.layout, coders, head.legend, edit clicks)
  if told is some(header) and not header.matches(clicks.size, found) { fail Malformed {} }
  reported_rhythm(head)
}

// Returns none for plain gaps.
fn reported_rhythm(head: Preamble) -> Rhythm? {
  proved require head.layout.covers(1)
  claim never panics

  (timing, tick, channels) = (head.layout.timing, F64(head.legend.tick), head.legend.channels[..])
  var period = grid.in_ticks(try timing.pulses?.steady_period())
  if head.coding == :by_pulses_in_steps and timing.steps is some(steps) {
    period *= grid.in_ticks(steps.steady_period())
  }

  steps_per_pulse = head.noted_period else return rhythm_of(period * tick, head.habits, channels)
  in_pulses = head.habits.map(habit => habit.in_pulses_of(steps_per_pulse))
  rhythm_of(grid.in_ticks(steps_per_pulse) * period * tick, in_pulses, channels)
}

fn decode_strips(
  strips: [Strip],
  given: Layout,
  coders: [Decoder],
  legend: Legend,
  edit clicks: [Click],
) -> Extremes fails Malformed {
  require clicks.size <= max_clicks, strips.size == clicks.size.ceil_div(strip_size)
  proved require coders.size == given.columns().size and given.covers(clicks.size)
  claim never panics
  claim if succeeds {
    every click in clicks { result.spans(click.time) }
  }

  // A damaged strip leaves none, since the prover can't follow a parallel pass that fails.
  var parts = List<Extremes?>.filled(strips.size, none)
  parallel.each_index(strips.size, at => {
    invariant every i in 0..min(at * strip_size, clicks.size) {
      if parts[i / strip_size] is some(part) { part.spans(clicks[i].time) }
    }

    edit chunk = clicks.chunk_up_to(at, strip_size)
    parts[at] = some(
      strips[at].decode(given, coders, legend, at * strip_size, edit chunk)
    ) catch _ {
      none
    }
  })

  Extremes.of_parts(parts.map(part => part else fail Malformed {}))
}

fn read_strips(edit input: Cursor, count: Size, rare_channels: [Int]) -> List<Strip>
    fails Malformed {
  claim never panics
  claim if succeeds { result.size == count }

  var strips = List<Strip>(), first_pulse = 0, rare_left = rare_channels
  for _ in 0..count {
    first_pulse = first_pulse +% wire.read_signed(edit input)
    rare = if rare_channels.is_empty() { 0 } else { wire.read(edit input, 0, rare_left.size) }
    bytes = input.length_prefixed() catch _ { fail Malformed {} }
    strips.push(Strip { bytes, first_pulse, rare_channels: rare_left[..rare] })
    rare_left = rare_left[rare..]
  }

  if not rare_left.is_empty() { fail Malformed {} }
  strips
}
