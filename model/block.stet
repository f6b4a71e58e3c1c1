// Codes one block of clicks, by pulses if that's smaller, and otherwise as plain gaps. A block
// holds all that it takes to decode it.

import cursor
import ../entropy/wire { Malformed }
import ../rhythm/drift
import ../rhythm/grid
import ../rhythm/search
import ./batch { Batch, Click, Legend }
import ./gaps
import ./pulses

pub const max_clicks = 1 << 17

type Coding = plain_gaps | by_pulses

pub fn encode(clicks: [Click]) -> List<u8> {
  require 1 <= clicks.size <= max_clicks

  (batched, legend) = batch.of_clicks(clicks)
  (coding, coded) = smallest_coding(batched, F64(legend.tick))
  var out = List<u8>()
  wire.put(edit out, clicks.size)
  legend.write(edit out)
  wire.put(edit out, Int(coding))
  out.extend(coded)
  out
}

fn smallest_coding(batched: Batch, tick: F64) -> (Coding, List<u8>) {
  found = search.frequencies(batched, tick)
  var tries = (found.lasers + found.steps).filter_map(frequency => {
    (Coding.by_pulses, pulses.encode(batched, try drift.track(batched, frequency)))
  })

  // The gaps' estimate leaves out some headers, so they aren't written if it's already beaten.
  plain = gaps.split(batched)
  if tries.all(each => F64(8 * each.1.size) >= plain.bits()) {
    var coded = List<u8>()
    plain.write(edit coded)
    tries.insert(0, (:plain_gaps, coded))
  }

  tries.sort_by(each => each.1.size)
  tries.remove(0)
}

// `rhythm` is none if the block was coded as plain gaps.
pub data Block { clicks: List<Click>, rhythm: Rhythm? }

// What the packer learned from a block. `period` is in picoseconds, for its longest steady run.
pub data Rhythm { period: F64, channels: List<ChannelHabit> }

// A channel's next click is nearly always `blind_pulses` or more after its last. Its `partner` is
// the channel that tends to fire just after it.
pub data ChannelHabit { channel: i32, blind_pulses: Int, partner: i32? }

pub fn decode(body: [u8]) -> Block fails Malformed {
  var input = cursor.new(body)
  click_count = u32(wire.read(edit input, 1, max_clicks))
  legend = Legend.read(edit input, click_count)
  decoded = match Coding.all[wire.read(edit input, 0, Coding.all.size - 1)] {
    :plain_gaps => {
      batched = gaps.read(edit input, legend.lane_count(), click_count)
      Block { clicks: legend.clicks(batched), rhythm: none }
    }
    :by_pulses => {
      found = pulses.read(edit input, legend.lane_count(), click_count)
      Block { clicks: legend.clicks(found.batch), rhythm: rhythm_of(found, legend) }
    }
  }

  if not input.is_at_end() { fail Malformed {} }
  decoded
}

fn rhythm_of(found: pulses.Decoded, legend: Legend) -> Rhythm? {
  longest = try found.spans.max_by(span => span.clicks)
  channels = List.filled_by(legend.channels.size, lane => {
    habit = found.habits[lane]
    partner = if habit.partner is some(other) { legend.channels.get(other.lane) } else { none }
    ChannelHabit { channel: legend.channels[lane], blind_pulses: habit.blind, partner }
  })

  Rhythm { period: F64(longest.period) / F64(1 << grid.period_bits) * F64(legend.tick), channels }
}
