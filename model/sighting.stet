// Finds a block's beats, and follows them. That may take the clicks in another order, or with other
// lanes, than the block is coded with. Only this module has to know about the other lanes.

import ../rhythm/drift { Track }
import ../rhythm/grid
import ../rhythm/repeats
import ../rhythm/ruler { Ruler }
import ../rhythm/search { Beat, Beats }
import ./batch { Batch, Legend }
import ./pixels
import ./queues { Merged }

// `batch` has the block's clicks, in order of time if they came from queues. `tick` is its unit, in
// picoseconds. If the laser only showed in single pixels, `by_pixel` has those clicks in their
// lanes.
pub type Sighting {
  pub readonly batch: read Batch,
  pub readonly tick: F64,
  pub readonly beats: Beats,
  by_pixel: Batch? = none,
}

// A laser that's weaker than this may have been smeared by the shared lane.
const smeared_strength = 0.25

// Searches a block's clicks, or their `merged` copy if they came from queues.
pub fn Sighting.of(as_they_came: Batch, legend: Legend, merged: Merged?) -> Sighting {
  (batch, tick) = (merged?.batch.value else as_they_came, F64(legend.tick))
  by_lane = Sighting { batch, tick, beats: search.beats(batch, tick) }
  if by_lane.beats.laser_strength() >= smeared_strength { return by_lane }

  // The legend lists the shared lane's pixels as they came, so they're spread before they're
  // sorted.
  spread = pixels.spread(as_they_came, legend) else return by_lane
  by_pixel = merged?.sort(spread) else spread
  beats = pixels.beats(by_pixel, tick, by_lane.beats) else return by_lane
  Sighting { batch, tick, beats, by_pixel }
}

pub fn Sighting.has_beats(self) -> Bool {
  not (@beats.lasers.is_empty() and @beats.steps.is_empty())
}

// The clicks that the beats were found in.
fn Sighting.seen(self) -> read Batch { @by_pixel else @batch }

// Returns a tick, or else one of these steps, in picoseconds.
fn Sighting.unit(self, steps: Ruler?) -> F64 {
  if steps is some(given) { @tick * grid.in_ticks(given.steady_period()) } else { @tick }
}

// Follows a beat, or the light's whole period if the beat is a fraction of that. With `steps`, the
// beat and the track are in counts of those.
pub fn Sighting.track(self, beat: Beat, steps: Ruler? = none) -> Track? {
  unit = @unit(steps)
  found = try drift.track(@seen(), beat, steps, unit)
  repeats.whole(found, unit) else found
}

// Returns the beats that are slower than these steps, in counts of them.
pub fn Sighting.beats_in(self, steps: Ruler) -> List<Beat> {
  if not @beats.lasers.is_empty() {
    step = grid.in_ticks(steps.steady_period())
    return @beats.lasers.map(beat => Beat { ..beat, frequency: beat.frequency * step })
  }

  // A fast or a faint laser may only show once the steps are out of the way.
  seen = @seen()
  var counts = copy seen, remainders = List.filled(seen.times.size, 0)
  steps.split(0, seen.times, edit counts.times, edit remainders)
  found = search.beats(counts, @unit(steps))
  if found.lasers.is_empty() { found.steps } else { found.lasers }
}
