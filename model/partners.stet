// Says which lanes fire together clearly more often than their rates would give by chance.
//
// Independent lanes are as likely to fire at one lag as at another, so the lags on each side show
// what chance gives. Unlike a block's mean rates, that isn't thrown by a pause or by blinking.

import ./batch { Batch }
import ./followers { Followers }
import ./habits { Partner, lag_count }
import ./layout { Timing }
import ./waits

// Partners go by all of a block's clicks, in order of time, and by the laser's pulses. A block's
// pairs are counted once, in whichever of these ways gives that.
pub type Counting =
  // The block is coded that way, so its strips count them as they go.
  | in_strips
  // It's coded by the tagger's steps. A laser brings any two lanes within a few steps of each
  // other, so they're counted by this slower timing.
  | by_laser(Timing)
  // Its clicks came from queues, so they're counted in this merged copy, by this timing of it.
  | in_order(Frozen<Batch>, Timing)

// What partners are chosen from. `regularities` may be from a sample of the clicks.
pub data Census { followers: Followers, regularities: List<F64> }

// Counts the block's pairs, or returns none if its strips will.
pub fn Counting.census(self, batch: Batch) -> Census? {
  match self {
    :in_strips => none
    :by_laser(timing) => Census.of(batch, timing)
    :in_order(merged, timing) => Census.of(merged, timing)
  }
}

fn Census.of(batch: Batch, timing: Timing) -> Census {
  var followers = Followers(batch.lane_count, counts_crowds: true)
  starts = waits.all_runs(batch)
  watcher = waits.watch_runs(batch, timing, starts, run => run.count_followers(edit followers))
  Census { followers, regularities: watcher.regularities() }
}

// Adds up what the strips counted. Returns none if they didn't, as with plain gaps.
pub fn Census.of_strips(take counts: List<Followers>, take regularities: List<F64>) -> Census? {
  var followers = try counts.pop()
  for more in counts { followers.add(more) }
  Census { followers, regularities }
}

// Returns each lane's partner, from among the first `named` lanes. The shared lane isn't one
// channel, and its many together could outdo any.
pub fn Census.partners(self, named: Size) -> List<Partner?> {
  require @followers.counts_crowds, named <= @followers.lane_count

  List.filled_by(@followers.lane_count, lane => partner_of(lane, @followers, @regularities, named))
}

// A partner has to beat chance by this many pairs, besides a margin for the noise in that chance.
const min_excess = 16

simd fn partner_of(
  own_lane: Int,
  followers: Followers,
  regularities: [F64],
  named: Size,
) -> Partner? {
  counts = followers.of(own_lane)[..named * lag_count]
  var partner: Partner? = none, best_excess = 0.0, at = 0
  while counts[at..].find_where(count => count > min_excess) is some(skipped) {
    (lane, lag) = ((at + skipped) / lag_count, (at + skipped) % lag_count)
    at += skipped + 1
    if lane == own_lane { continue }

    by_chance =
      max(pairs(followers, own_lane, lane, lag - 1), pairs(followers, own_lane, lane, lag + 1))

    // Two lanes that keep a regular pace stay in step for a while, so their chance pairs come in
    // streaks. A count of them varies as if each were this many.
    streak = 1.0 + 4.0 * min(regularities[own_lane], regularities[lane])
    margin = F64(min_excess) * streak + 6.0 * (by_chance * streak).sqrt()
    if pairs(followers, own_lane, lane, lag) - by_chance <= margin { continue }

    // A partner comes second, as it does in about half of the chance pairs within one pulse.
    share = if lag == 0 { 0.5 } else { 1.0 }
    excess = F64(counts[lane * lag_count + lag]) - share * by_chance
    if excess > max(best_excess, margin / 3.0) {
      (partner, best_excess) = (Partner { lane: u8(lane), lag }, excess)
    }
  }

  partner
}

// How often `other` fired this many pulses after `lane`, or before it if that's negative.
fn pairs(followers: Followers, lane: Int, other: Int, lag: Int) -> F64 {
  after = followers.of(lane).chunk(other, lag_count).get(lag) else 0
  before = followers.of(other).chunk(lane, lag_count).get(-lag) else 0
  F64(after) + F64(before)
}
