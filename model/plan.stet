// Learns how best to code a batch with a given timing, from a sample of its runs, and estimates how
// small that will be.

import parallel
import ../entropy/code { run_size }
import ../entropy/shape { Shapes }
import ./batch { Batch }
import ./followers { Followers }
import ./habits { Habit, Partner }
import ./layout { Column, Layout, Timing }
import ./run { Run }
import ./ties { Pairing }
import ./waits

// `shapes` are for the layout's columns. `blinds` are none if the sample was too small to tell
// them.
pub data Plan {
  layout: Layout,
  pairings: List<Pairing>,
  shapes: List<Shapes>,
  blinds: List<Int>?,
  regularities: List<F64>,
  bits: F64,
}

// Ties have to be this common to pay for their tables, and blind intervals have to save this much.
const min_tied_share = 1.0 / 256.0
const min_blind_bits = 0.01

pub fn learn(batch: Batch, take timing: Timing, sample_size: Size) -> Plan {
  starts = sampled_runs(batch.times.size, sample_size)
  var found = Layout { lane_count: batch.lane_count, timing }, pairings = List<Pairing>()
  var told: List<Int>? = none, regularities = List<F64>(), header = List<u8>()
  if found.timing.pulses is not none {
    var counted = Followers(batch.lane_count)
    watcher =
      waits.watch_runs(batch, found.timing, starts, clicks => clicks.count_followers(edit counted))
    pairings = ties.choose(counted)
    tied = ties.count(counted, pairings)
    found.has_ties = F64(tied) >= min_tied_share * F64(watcher.clicks)

    blinds = watcher.blinds()
    for habit in guessed_habits(blinds, pairings) { habit.write(edit header) }
    blinds_price = min_blind_bits + F64(8 * batch.lane_count) / F64(batch.times.size)
    if watcher.blind_bits(blinds) >= blinds_price { found.blinds = blinds }
    if watcher.clicks == batch.times.size or watcher.has_seen_enough() { told = blinds }
    regularities = watcher.regularities()
  }

  var sample = Sample.of(batch, found, pairings, starts)
  scale = F64(batch.times.size) / F64(sample.values[Int(Column.skips)].size)
  if found.has_ties and choose_differences(edit found, sample, scale) {
    sample = Sample.of(batch, found, pairings, starts)
  }

  shapes = sample.learn(edit found, scale)
  found.write(edit header)
  bits = shapes.sum(each => each.bits) + F64(8 * header.size)
  Plan { layout: found, pairings, shapes, blinds: told, regularities, bits }
}

// The estimate of a block's size includes its habits, whose partners aren't known yet. A lane's
// usual follower is a fair guess at one.
fn guessed_habits(blinds: [Int], pairings: [Pairing]) -> List<Habit> {
  var guesses = blinds.map(blind => Habit { blind, partner: none })
  for each in pairings {
    guesses[each.lane].partner = Partner { lane: each.follower, lag: each.lag }
  }

  guesses
}

// Returns the starts of runs from all over the batch. They're unevenly spaced, in case the light
// changes in step with the count of clicks.
fn sampled_runs(click_count: Size, sample_size: Size) -> List<Size> {
  (runs, wanted) = (click_count.ceil_div(run_size), sample_size.ceil_div(run_size))
  if 2 * runs <= 3 * wanted { return List.filled_by(runs, at => at * run_size) }
  List.filled_by(wanted, at => {
    (from, to) = (at * runs / wanted, (at + 1) * runs / wanted)
    (from + (to - from) * ((at + 1) * 157 % 256) / 256) * run_size
  })
}

// The numbers and keys of each column.
type Sample { values: List<List<Int>>, keys: List<List<u16>> }

fn Sample.of(batch: Batch, given: Layout, pairings: [Pairing], starts: [Size]) -> Sample {
  var values = List.filled(4, List<Int>()), keys = List.filled(4, List<u16>()), clicks = Run()
  columns = given.columns()
  for column in columns {
    values[Int(column)].reserve(starts.size * run_size)
    keys[Int(column)].reserve(starts.size * run_size)
  }

  for start in starts {
    clicks.describe(batch, given, pairings, start)
    for column in columns {
      values[Int(column)].extend(clicks.values(column))
      keys[Int(column)].extend(clicks.keys(column))
    }
  }

  Sample { values, keys }
}

// Learns the shapes of the layout's columns, and has it drop any keys that don't pay for their
// tables.
fn Sample.learn(self, edit given: Layout, scale: F64) -> List<Shapes> {
  columns = given.columns()
  pooled = Layout { ..given, timing: Timing {}, chains_kinds: false, skips_by_lane: false }
  var jobs = columns.map(column => (column, given.key_count(column)))
  for column in columns {
    if column is (:kinds | :skips) and pooled.key_count(column) < given.key_count(column) {
      jobs.push((column, pooled.key_count(column)))
    }
  }

  var shapes = parallel.map(jobs, ((column, key_count)) => {
    (values, keys) = (@values[Int(column)][..], @keys[Int(column)][..])
    if key_count == given.key_count(column) { return shapes_of(values, keys, key_count, scale) }
    shapes_of(values, low_bits_of(keys, u16(key_count - 1)), key_count, scale)
  })

  while shapes.size > columns.size {
    column = jobs[shapes.size - 1].0
    without_keys = shapes.remove(shapes.size - 1)
    edit with_keys = shapes[columns.find(column) else panic("each job is for a column")]
    if without_keys.bits <= with_keys.bits {
      with_keys = without_keys
      if column == :kinds { given.chains_kinds = false } else { given.skips_by_lane = false }
    }
  }

  shapes
}

simd fn low_bits_of(keys: [u16], mask: u16) -> List<u16> { keys.map(key => key & mask) }

fn shapes_of(values: [Int], keys: [u16], key_count: Size, scale: F64) -> Shapes {
  shape.learn(values, keys, key_count, code.max_bins(key_count), scale)
}

// About how many tied clicks it takes to tell whether their delays follow the clicks before them.
const ties_to_compare = 512

// Has the layout count tied delays from the click before, where that's smaller. Returns whether it
// does so at all.
fn choose_differences(edit given: Layout, sample: Sample, scale: F64) -> Bool {
  (delays, keys) = (sample.values[Int(Column.delays)][..], sample.keys[Int(Column.delays)][..])
  lanes = given.lane_count
  differs = List.filled_by(2, relation => {
    tied = positions_of(keys, u16((relation + 1) * lanes), u16(lanes), ties_to_compare + 16 * lanes)
    if tied.is_empty() { return false }
    tied_lanes = tied.map(i => u16(Int(keys[i]) - (relation + 1) * lanes))
    as_differences = shapes_of(tied.map(i => delays[i] -% delays[i - 1]), tied_lanes, lanes, scale)
    as_differences.bits < shapes_of(tied.map(i => delays[i]), tied_lanes, lanes, scale).bits
  })

  (given.pairs_differ, given.repeats_differ) = (differs[0], differs[1])
  differs.has(true)
}

// Returns where the first few of the `count` keys from `first` on are, unless that starts a run.
simd fn positions_of(keys: [u16], first: u16, count: u16, wanted: Size) -> List<Int> {
  var found = List<Int>(), at = 0
  while found.size < wanted
      and keys[at..].find_where(key => key -% first < count) is some(skipped) {
    if (at + skipped) % run_size > 0 { found.push(at + skipped) }
    at += skipped + 1
  }

  found
}
