// Finds the period after which the light repeats, if a track follows a fraction of it.
//
// With several peaks in a period, the laser's own frequency can be far too faint for the search,
// which then finds a harmonic. Counted in the harmonic's pulses, two clicks with the same lane and
// delay are mostly from the same peak, and so a whole period apart, or several.

import random
import ./drift { Track }
import ./grid
import ./lines { Line, fraction }
import ./search { max_step }

// Returns a track of the whole period, or none if that's the one given. `unit` is the track's, in
// picoseconds.
pub fn whole(track: Track, unit: F64) -> Track? {
  // Every laser's period is some multiple of the tagger's step, which isn't a peak of its light.
  if unit <= max_step * track.frequency { return none }

  multiple = common_factor(distances(track, unit))
  if multiple == 1 { return none }

  frequency = track.frequency / F64(multiple)
  nominal = try grid.period_of(frequency)
  fitted = slowed_lines(track, multiple)
  Track { ..track, frequency, nominal, pulse_phase: track.survey.quietest_phase(fitted), fitted }
}

// Delays are alike if they're in the same bin.
const max_bins = 128

// Each click is paired with this many before it. Near ones keep their count if a pause loses it.
const pairs_per_click = 8

// The pulses of a bin's last few clicks, which take turns in the places.
type Bin { clicks: Size = 0, pulses: [u32; pairs_per_click] = [0; pairs_per_click] }

// Returns how many pulses apart some of the survey's clicks are, whose lanes and delays are alike.
simd fn distances(track: Track, unit: F64) -> List<u32> {
  (lanes, step) = (track.survey.clicks.lanes[..], max(max_step / unit, 1.0))
  (pulses, delays) = track.survey.split(track.ruler())
  bin_count = (1.0 / (step * track.frequency)).to_int_clamped(1, max_bins)
  var bins = List.filled(track.survey.clicks.lane_count * bin_count, Bin {}), paces = [Pace {}; 256]
  var found = List.filled(pulses.size * pairs_per_click, u32(0))
  var count: Size = 0
  var rng = random.new(1)
  for i, pulse in pulses {
    if paces[lanes[i]].repeats(pulse) { continue }

    // A tagger's steps can round one pulse up and the next down, so what they could do is blurred.
    blurred = F64(delays[i]) + 3.0 * step * (rng.float() - rng.float())
    at = (fraction(blurred * track.frequency) * F64(bin_count)).to_int_clamped(0, bin_count - 1)
    edit bin = bins[Int(lanes[i]) * bin_count + at]
    edit room = found[count..count + pairs_per_click]
    for k, other in bin.pulses { room[k] = u32.wrap(pulse) -% other }
    count += min(bin.clicks, pairs_per_click)
    bin.pulses[bin.clicks % pairs_per_click] = u32.wrap(pulse)
    bin.clicks += 1
  }

  found.truncate(count)
  found
}

// A lane's last pulse, and how long it waited for that.
type Pace { pulse: Int = 0, wait: Int = 0 }

// Notes a click, and returns whether it repeats the last one's pulse or its wait. A sync channel or
// an overloaded detector keeps a pace of its own, which isn't the light's.
inline fn Pace.repeats(edit self, pulse: Int) -> Bool {
  wait = pulse -% replace(edit @pulse, pulse)
  wait == 0 or wait == replace(edit @wait, wait)
}

// A track is slowed by at most this multiple. Narrow peaks are best in step at a high harmonic, and
// the search's `max_harmonic` doesn't bound that. It only says which ones it can tell for
// harmonics.
const max_slowing = 1024

// Two peaks that are a quarter of a period apart fall on odd and even quarters alike, so powers of
// primes are tried too.
const prime_powers: List<u32> =
  List.filled_by(max_slowing - 1, i => i + 2).filter(is_prime_power).map(it => u32(it))

fn is_prime_power(number: Int) -> Bool {
  divisors = List.filled_by(number - 1, i => i + 2).filter(each => number % each == 0)
  divisors.all(each => each % divisors[0] == 0)
}

// Returns the largest number that clearly more of these are multiples of than chance would make.
fn common_factor(take numbers: List<u32>) -> Int {
  var product = 1
  while product < max_slowing {
    factor = prime_powers.first_where(
      each => product * each <= max_slowing and is_common(each, numbers)
    ) else break
    product *= factor
    numbers = numbers.filter(number => number % factor == 0).map(number => number / factor)
  }

  product
}

// Chance is how many are one more or one less than a multiple, whichever is oftener. Unlike a plain
// share of them, that isn't thrown by a detector that fires at about one pace.
simd fn is_common(factor: u32, numbers: [u32]) -> Bool {
  // Multiples of a large factor are so rare by chance that a few numbers will tell.
  tried = numbers.first_items(32_768 / Int(factor) + 512)

  // Times this, a number below 2^22 wraps around to as many shares as its remainder, and a little
  // more. The few that are larger only add noise.
  share = u32.max_value() / factor + 1
  (multiples, above, below) = (
    tried.count(number => number *% share < share),
    tried.count(number => (number -% 1) *% share < share),
    tried.count(number => (number +% 1) *% share < share),
  )

  by_chance = max(above, below)
  F64(multiples - by_chance) > 5.0 * F64(multiples + by_chance).sqrt()
}

const phase_bits = 8

// Returns lines that are `multiple` times as slow. A pause can lose count of the track's pulses, so
// each line starts from the one that makes its clicks most like those before.
fn slowed_lines(track: Track, multiple: Int) -> List<Line> {
  clicks = track.glimpsed
  var seen = List.filled(clicks.lane_count << phase_bits, 0), slowed = List<Line>(), skipped = 0

  // Each of these clicks is tried at every count, so they're limited.
  per_line = ((1 << 20) / multiple / track.fitted.size).clamp(16, 2048)
  for line in track.fitted {
    from = (slowed.last()?.end else 0) * clicks.size
    to = min(min(line.end * clicks.size, clicks.times.size), from + per_line)
    (lanes, times) = (clicks.lanes[from..to], clicks.times[from..to])

    // The last line's count comes first, so that it wins a tie.
    options = List.filled_by(multiple, k => line.slowed(track.frequency, multiple, skipped + k))
    best = options.find_min_by(it => -bins_of(it, lanes, times).sum(bin => seen[bin]))
      else panic("there are at least two")
    for bin in bins_of(options[best], lanes, times) { seen[bin] += 1 }
    slowed.push(options[best])
    skipped += best
  }

  slowed
}

fn bins_of(line: Line, lanes: [u8], times: [Int]) -> List<Int> {
  List.filled_by(times.size, i => {
    (Int(lanes[i]) << phase_bits) + Int(u64.wrap(line.phase_at(times[i])) >> (64 - phase_bits))
  })
}
