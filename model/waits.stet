// Watches the waits between each lane's clicks, to learn how long its detector is blind and how
// regular its pace is.

import ../entropy/code { run_size }
import ./batch { Batch, LaneCount }
import ./followers { largest }
import ./layout { Timing }
import ./run { Run }

const waits_kept = 32

// About how many more bits a click takes if it comes while its lane should be blind.
const surprise_bits = 24.0

// Its runs needn't follow on from each other. Counting the waits that repeat takes longer, and a
// sample of them is enough.
pub type Watcher { pub readonly clicks: Int = 0, counts_repeats: Bool, lanes: List<Watch> }

// What has been seen of one lane. Until it has a click, its last is too long ago to count.
type Watch {
  last_pulse: Int = 0,
  waits: Int = 0,
  last_wait: Int = 0,
  repeats: Int = 0,  // How many waits were the same as the one before, and not 0.
  wait_widths: Int = 0,  // The sum of the bit widths of the waits between its clicks.
  shortest: [Int; waits_kept] = [Int.max_value(); waits_kept],  // The shortest waits, in order.
}

pub fn Watcher.new(lane_count: LaneCount, counts_repeats: Bool = true) -> Watcher {
  Watcher { counts_repeats, lanes: List.filled(lane_count, Watch {}) }
}

// Learns the blind intervals from every click.
pub fn all_blinds(batch: Batch, timing: Timing) -> List<Int> {
  if timing.pulses is none { return [] }
  watch_runs(batch, timing, all_runs(batch), _ => {}, counts_repeats: false).blinds()
}

pub fn all_runs(batch: Batch) -> List<Size> {
  List.filled_by(batch.times.size.ceil_div(run_size), at => at * run_size)
}

// Watches the runs of a batch that begin at `starts`, and shows each to `visit` too.
pub fn watch_runs(
  batch: Batch,
  timing: Timing,
  starts: [Size],
  visit: fn(Run),
  counts_repeats: Bool = true,
) -> Watcher {
  var watcher = Watcher(batch.lane_count, counts_repeats), clicks = Run()
  for at, start in starts {
    clicks.split(batch, timing, start)
    watcher.watch(clicks.lanes(), clicks.pulses(), starts.get(at - 1) == start - run_size)
    visit(clicks)
  }

  watcher
}

pub simd fn Watcher.watch(edit self, lanes: [u8], pulses: [Int], follows_on: Bool) {
  require lanes.size == pulses.size, not lanes.is_empty(), largest(lanes) < @lanes.size

  edit watches = @lanes[..]
  if not follows_on {
    // A wait that seems to be negative isn't counted.
    for edit each in watches { each.last_pulse = pulses[0] +% (1 << 62) }
  }

  if @counts_repeats {
    for i, pulse in pulses { watches[lanes[i]].note_click(pulse, true) }
  } else {
    for i, pulse in pulses { watches[lanes[i]].note_click(pulse, false) }
  }

  @clicks += lanes.size
}

inline fn Watch.note_click(edit self, pulse: Int, counts_repeats: Bool) {
  wait = pulse -% replace(edit @last_pulse, pulse)
  if wait < 0 { return }

  @waits = @waits +% 1
  if counts_repeats {
    @repeats = @repeats +% Int((wait == replace(edit @last_wait, wait)) & (wait > 0))
  }

  @wait_widths = @wait_widths +% wait.bit_width()
  if wait < @shortest[waits_kept - 1] {
    // Each place takes the middle one of the wait, itself and the place before.
    before = @shortest
    @shortest[0] = min(before[0], wait)
    for at in 1..waits_kept { @shortest[at] = max(before[at - 1], min(before[at], wait)) }
  }
}

pub fn Watcher.blinds(self) -> List<Int> { @lanes.map(each => each.blind()) }

// Returns the odds, for each lane, that one of its waits is the same as the one before.
pub fn Watcher.regularities(self) -> List<F64> {
  require @counts_repeats

  @lanes.map(each => F64(each.repeats) / F64(1 + each.waits - each.repeats))
}

// Whether each lane has had so many waits that its shortest possible one has surely been among
// them.
pub fn Watcher.has_seen_enough(self) -> Bool {
  @lanes.all(each => F64(each.waits) >= max(256.0, 12.0 * each.usual_wait()))
}

// Estimates the bits a click that leaving blind pulses out of skips would save. It only helps where
// another lane fires in between, since skips after a lane's own clicks have their own shape.
pub fn Watcher.blind_bits(self, blinds: [Int]) -> F64 {
  rates = List.filled_by(@lanes.size, lane => 1.0 / @lanes[lane].usual_wait())
  total_rate = rates.sum()
  var bits = 0.0
  for lane, blind in blinds {
    share = F64(@lanes[lane].waits) / F64(@clicks)
    others = total_rate - rates[lane]

    // Only a lane's soonest click after the blind interval gains, and only if no other comes first.
    covered = min(F64(blind), 1.0 / max(others, 1e-30))
    bits += share * min(covered * rates[lane], 1.0) * covered * others
  }

  bits
}

// A geometric mean isn't thrown by a pause in the recording.
fn Watch.usual_wait(self) -> F64 {
  if @waits == 0 { F64.infinity() } else { (F64(@wait_widths) / F64(@waits)).exp2() }
}

// Returns the shortest wait, after passing over any glitches that are cheaper to code as surprises.
fn Watch.blind(self) -> Int {
  if @waits < waits_kept { return 0 }

  bits_per_pulse = F64(@waits) / @usual_wait()
  var best = 0, most = F64(@shortest[0]) * bits_per_pulse
  for glitches in 1..waits_kept {
    saving = F64(@shortest[glitches]) * bits_per_pulse - surprise_bits * F64(glitches)
    if saving > most { (best, most) = (glitches, saving) }
  }

  @shortest[best]
}
