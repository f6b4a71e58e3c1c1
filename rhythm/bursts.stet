// Notices light that comes in bursts, and carries a frequency across the dark between them.
//
// The search sharpens a frequency on ever longer lags, and counts on having plenty of each length.
// Bursts give few between their own length and that of the gaps, so it can lose count of the pulses
// there. This keeps several counts open, until longer lags tell them apart.

must only panic explicitly

import math
import ./agreement { fit, min_significance }
import ./lags { Sampler, probes, quantile }
import ./search { Beat }
import ./spectrum { cosine }

// Clicks are about `spacing` apart within a burst, and `far_clicks` of them usually take
// `far_time`.
pub type Bursts { spacing: F64, far_time: Size }

// This many clicks reach across several bursts, unless those are long enough to track one by one.
const far_clicks = 1024

// Light is in bursts if its mean gap is over this many times its `spacing`. Even light has a ratio
// of about two, since that's taken from its closest clicks, so this leaves ample room for chance.
const min_unevenness = 8.0

// Returns none if the clicks come about evenly. Three in a row are timed, since pairs aren't
// bursts.
pub fn Bursts.of(times: [Int]) -> Bursts? {
  var threes = List<Int>()
  for i in 2..times.size by (times.size / probes) | 1 { threes.push(times[i] -% times[i - 2]) }
  spacing = F64(max(quantile(threes, 4), 1)) / 2.0
  lengths = times.chunks(far_clicks).map(part => part[part.size - 1] -% part[0])
  far_time = try Size.of(quantile(lengths, 2))
  is_uneven = F64(far_time) > min_unevenness * spacing * F64(min(far_clicks, times.size))
  if is_uneven { Bursts { spacing, far_time } } else { none }
}

// A burst's size isn't measured, so it's taken to be at most this many clicks. With no limit, a
// long window would seem to be all one burst, and most of the pairs that were tried would miss it.
const max_burst_clicks = 32.0

// About how many clicks a window has if it starts in a burst, which is far more than on average.
pub fn Bursts.clicks_within(self, window: Size) -> F64 {
  min(F64(window) / @spacing, max_burst_clicks)
}

// Lags of every length up to `far_clicks`. The first are mostly within bursts, and the last across
// them.
pub type Across { lags: List<Int> }

// They're drawn in five groups, each between clicks that are one to four times this many apart.
const distances = [1, 4, 16, 64, 256]
const lags_per_group = 4096

// Returns none if the light is even.
pub fn lags_across(sampler: Sampler) -> Across? {
  window = try sampler.bursts?.far_time
  Across {
    lags: distances.flat_map(from => sampler.whole_lags(window, lags_per_group, from, 3 * from)),
  }
}

// Lags within this many windows are about one round of the search's own sharpening away, so they
// have no dark to bridge. That's so if the bursts are just single pulses in quick succession.
const min_windows_apart = 4

// The last of this many parts of the lags is about their farthest group. Lags within a burst would
// agree with any close frequency, so only that part shows whether the pulses were counted rightly.
const parts_for_farthest = 4

// Returns the beat that keeps count across the dark, near a frequency that was seen in lags below
// `window`. Returns none if there's no dark, or if the laser doesn't keep its phase across it.
pub fn Across.bridge(self, guess: F64, window: Size) -> Beat? {
  if @lags.all(lag => lag < min_windows_apart * window) { return none }

  frequency = best_frequency(@lags, guess, window)
  farthest = @lags.last_items(@lags.size / parts_for_farthest)
  if fit(farthest, frequency).significance < min_significance { return none }
  Beat { frequency, strength: score(@lags, frequency) / F64(@lags.size) }
}

const max_rivals = 64

// Returns the frequency that these lags agree with best, from within half a turn of `guess` over
// `window`.
fn best_frequency(lags: [Int], guess: F64, window: Size) -> F64 {
  longest = lags.max() else 0

  // Each rival stands for the frequencies that stay within half a turn of it over `reach`.
  var rivals: List<F64> = [guess], reach = F64(window)
  while reach < 16.0 * F64(longest) {
    in_reach = lags.filter(lag => F64(lag) < reach)
    reach *= 4.0
    var parts = rivals
      .flat_map(rival => List.filled_by(4, k => rival + (F64(k) - 1.5) / reach))
      .map(frequency => (frequency, score(in_reach, frequency)))
    parts.sort_by(part => -part.1)

    // Those that noise could have put behind the best stay open.
    best = parts.first() else panic("the best rival always stays open")
    least = best.1 - 3.0 * F64(in_reach.size).sqrt()
    rivals = parts.first_items(max_rivals).filter(part => part.1 >= least).map(part => part.0)
  }

  rivals.first() else panic("the best rival always stays open")
}

// A lag adds 1 if it's a whole number of periods, and -1 if it's halfway between two.
simd fn score(lags: [Int], frequency: F64) -> F64 {
  rate = spectrum.phase_of(frequency)
  var sums = [F32(0); 16], at: Size = 0
  while at + 16 <= lags.size {
    for k in 0..16 { sums[k] += cosine(i32((lags[at + k] *% rate) >> 32)) }
    at += 16
  }

  for lag in lags[at..] { sums[0] += cosine(i32((lag *% rate) >> 32)) }
  F64(math.sum(sums))
}
