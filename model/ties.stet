// Chooses which clicks to code as pairs. That only has to save bits, and it can even if two lanes
// fire together by chance. So a pairing is never reported, and its rule is looser than the one for
// partners in partners.stet: it looks at one order of two lanes, makes no allowance for a regular
// pace, and may choose the shared lane.

import ./followers { Followers, Tally }
import ./habits { Lag, lag_count }

// A click in `lane` is tied to the next one if that's in the lane `follower`, `lag` pulses later.
pub data Pairing { lane: u8, follower: u8, lag: Lag }

// Returns a pairing for each lane that has a usual follower.
pub fn choose(counted: Followers) -> List<Pairing> {
  List
    .filled_by(counted.lane_count, lane => pairing_for(lane, counted.of(lane)))
    .filter_map(pairing => pairing)
}

// A pairing has to tie more than this many clicks, beyond those that the next lags would.
const min_extra_ties = 16

// Finds the lane and lag that stand out most from that lane's other lags, if any clearly does.
simd fn pairing_for(own_lane: Int, tallies: [Tally]) -> Pairing? {
  var best: Pairing? = none, most = F64(min_extra_ties), at = 0
  while tallies[at..].find_where(tally => tally > min_extra_ties) is some(skipped) {
    (lane, lag) = ((at + skipped) / lag_count, (at + skipped) % lag_count)
    at += skipped + 1
    counts = tallies.chunk(lane, lag_count)
    at_next_lags = F64(max(counts.get(lag - 1) else 0, counts.get(lag + 1) else 0))
    extra = F64(counts[lag]) - at_next_lags
    if lane != own_lane and extra > most and extra > 6.0 * at_next_lags.sqrt() {
      (best, most) = (Pairing { lane: u8(own_lane), follower: u8(lane), lag }, extra)
    }
  }

  best
}

// Returns how many clicks complete a pair, or are their lane's second in one pulse.
pub fn count(counted: Followers, chosen: [Pairing]) -> Int {
  var tied = 0
  for lane in 0..counted.lane_count { tied += counted.of(lane)[lane * lag_count] }
  for each in chosen {
    tied += counted.of(each.lane)[Int(each.follower) * lag_count + each.lag]
  }

  tied
}
