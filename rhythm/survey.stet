// Whole chunks from all over a block, which show each lane's delays well enough to choose how to
// measure them, where to put the pulse, and whether the light repeats.

import ../model/batch { Batch }
import ./glimpses { Glimpses, chunk_size }
import ./lines { Line, line_of }
import ./ruler { Ruler }

// It has one chunk in every `stride`.
pub data Survey { clicks: Glimpses, stride: Size }

// A beat of less `strength` needs more clicks.
pub fn Survey.of(batch: Batch, steps: Ruler?, strength: F64, is_slow: Bool) -> Survey {
  var wanted = (F64(48 * batch.lane_count) / strength).to_int_clamped(2048, 8192)

  // A beat's strength may be mostly a glow's, and each lane has to show its pulse within that.
  if is_slow { wanted = max(wanted, 512 * batch.lane_count) }
  stride = max(batch.times.size / wanted, 1)
  Survey { clicks: Glimpses.of(batch, steps, chunk_size, stride), stride }
}

// Returns the pulse and the delay of each click.
pub fn Survey.split(self, given: Ruler) -> (List<Int>, List<Int>) {
  var pulses = List.filled(@clicks.times.size, 0), delays = List.filled(@clicks.times.size, 0)
  for at in 0..@clicks.count() {
    edit its_pulses = pulses.chunk_up_to(at, chunk_size)
    edit its_delays = delays.chunk_up_to(at, chunk_size)
    given.split(at * @stride * chunk_size, @clicks.times_of(at), edit its_pulses, edit its_delays)
  }

  (pulses, delays)
}

// Visits the lane and the phase of each click.
pub inline fn Survey.each(self, fitted: [Line], visit: fn(u8, Int)) {
  for at in 0..@clicks.count() {
    (line, lanes) = (line_of(fitted, at * @stride), @clicks.lanes_of(at))
    for i, time in @clicks.times_of(at) { visit(lanes[i], line.phase_at(time)) }
  }
}

// Clicks don't show when the laser really fires. The pulse is put where they're rarest, so that
// those from one flash fall after the same pulse.
pub simd fn Survey.quietest_phase(self, fitted: [Line]) -> F64 {
  var counts = [0; 32]
  @each(fitted, (_, phase) => { counts[Int(u64.wrap(phase) >> 59)] += 1 })

  var quietest = 0, least = F64.infinity()
  for slot in 0..32 {
    var crowding = 0.0
    for step in -15..=15 {
      crowding += F64(counts[(slot + step) & 31]) * nearness[step + 15]
    }

    if crowding < least { (quietest, least) = (slot, crowding) }
  }

  (F64(quietest) + 0.5) / 32.0
}

const nearness: List<F64> = List.filled_by(31, at => 1.0 / F64(1 + (at - 15) * (at - 15)))
