// The search and the tracker take each lane to have one delay. The shared lane can be most of a
// camera, whose cables together smear the pulse over the whole period. So they're shown a copy in
// which its pixels have the spare lanes, which costs no tables.

import ../rhythm/search { Beat, Beats }
import ./batch { Batch, Legend, max_named_lanes }

// The pixels that are left over share this lane.
const last_lane = u8(max_named_lanes)

// Returns that copy, or none if the shared lane is too dim to outweigh the others.
pub fn spread(batch: Batch, legend: Legend) -> Batch? {
  (named, rare) = (legend.channels.size, legend.rare_channels[..])
  if rare.size < batch.lanes.count(lane => lane == 0) { return none }

  var lanes = batch.lanes, owners = List<Int?>.filled(max_named_lanes + 1, none), done: Size = 0
  for edit lane in lanes {
    if lane < named { continue }

    // Multiples of the golden ratio fall evenly, however the pixels are numbered.
    hash = u64.wrap(rare[done]) *% 0x9e37_79b9_7f4a_7c15
    spare = lane + u8(hash.mul_high(u64(max_named_lanes - named)))
    if owners[spare] is none { owners[spare] = rare[done] }
    lane = if owners[spare] == rare[done] { spare } else { last_lane }
    done += 1
  }

  Batch { lane_count: max_named_lanes + 1, lanes, times: batch.times }
}

// Searches just the pixels that have lanes to themselves, in a batch from `spread`. Returns none
// unless their laser is much stronger than any that the shared lane `showed`.
pub fn beats(seen: Batch, tick: F64, showed: Beats) -> Beats? {
  kept = List.filled_by(seen.lanes.size, at => at).filter(at => seen.lanes[at] != last_lane)
  (lanes, times) = (kept.map(at => seen.lanes[at]), kept.map(at => seen.times[at]))
  found = search.beats(Batch { lane_count: seen.lane_count, lanes, times }, tick)
  if found.laser_strength() <= 2.0 * showed.laser_strength() { return none }

  // The tracker sees the other clicks too. All pixels have the same steps, which show best
  // together.
  share = F64(kept.size) / F64(seen.lanes.size)
  Beats {
    lasers: found.lasers.map(beat => Beat { ..beat, strength: share * beat.strength }),
    steps: if showed.steps.is_empty() { found.steps } else { showed.steps },
  }
}
