// Codes one block of clicks. A block holds all that it takes to decode it.

import cursor
import ../entropy/wire { Malformed }
import ./batch { Click, Legend }
import ./gaps

pub const max_clicks = 1 << 17

pub fn encode(clicks: [Click]) -> List<u8> {
  require 1 <= clicks.size <= max_clicks

  (arrivals, legend) = batch.of_clicks(clicks)
  var out = List<u8>()
  wire.put(edit out, clicks.size)
  legend.write(edit out)
  gaps.split(arrivals).write(edit out)
  out
}

pub data Block { clicks: List<Click> }

pub fn decode(body: [u8]) -> Block fails Malformed {
  var input = cursor.new(body)
  click_count = u32(wire.read(edit input, 1, max_clicks))
  legend = Legend.read(edit input, click_count)
  arrivals = gaps.read(edit input, legend.lane_count(), click_count)
  if not input.is_at_end() { fail Malformed {} }
  Block { clicks: legend.clicks(arrivals) }
}
