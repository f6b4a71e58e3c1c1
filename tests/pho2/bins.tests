// Learns the shape of a list of numbers as a histogram with uneven bins.
//
// A number is coded as its bin and then its offset in that bin, in raw bits. So bins should be
// narrow where the shape changes fast, and wide where it's flat. They're chosen by halving the
// numbers' range for as long as the halves save more bits than it takes to describe them.

pub const max_bins = 1023

// About what a bin adds to a column's header.
const bits_per_bin = 20.0

// One pass over the numbers counts them in at most 2^12 equal cells.
const max_cell_levels = 12

pub type Width = Int where 0 <= it <= 64

// Holds `count` numbers, each at least `low` and less than `low + 2^width`.
pub data Bin { low: Int, width: Width, count: Int }

// The bins are in rising order, and none is empty. `bits` estimates the size of the coded numbers.
pub data Shape { bins: List<Bin> = [], bits: F64 = 0.0 }

pub fn learn(values: [Int]) -> Shape {
  if values.is_empty() { return Shape {} }

  var bin_price = bits_per_bin
  loop {
    var learner = Learner { total: values.size, total_log: log2(values.size), bin_price }
    bits = learner.cover(values)
    if learner.bins.size <= max_bins { return Shape { bins: take learner.bins, bits } }
    bin_price *= 2.0
  }
}

// 2^levels cells in a row from `low`, each of which spans 2^width numbers.
type Cells { low: Int, width: Int where 0 <= it < 64, levels: Int }

// Returns cells that reach from `low` to `high`, and are few enough for `count` numbers to fill.
fn Cells.spanning(low: Int, high: Int, count: Size) -> Cells {
  range_width = u64.wrap(high -% low).bit_width()
  levels = min(range_width, (count.bit_width() - 3).clamp(3, max_cell_levels))
  Cells { low, width: range_width - levels, levels }
}

inline fn Cells.index_of(self, value: Int) -> u64 { u64.wrap(value -% @low) >> @width }

fn Cells.start_of(self, cell: Int) -> Int { @low +% (cell <<% @width) }

// `before[i]` is how many numbers lie in the cells before cell i.
type Census { cells: Cells, before: List<Int> }

fn Census.of(values: [Int]) -> Census {
  (low, high) = extremes(values)
  cells = Cells.spanning(low, high, values.size)
  var before = List.filled((1 << cells.levels) + 1, 0)
  for value in values { before[Int(cells.index_of(value)) + 1] += 1 }
  for i in 1..before.size { before[i] += before[i - 1] }
  Census { cells, before }
}

fn Census.count_in(self, cell: Int) -> Int { @before[cell + 1] - @before[cell] }

// Whether a cell stands so far above a neighbor that it probably hides a finer shape.
fn Census.is_spike(self, cell: Int, total: Int) -> Bool {
  count = @count_in(cell)
  if count <= max(total / 64, 16) { return false }
  [cell - 1, cell + 1].any(next => 0 <= next < @before.size - 1 and count > 2 * @count_in(next))
}

type Learner { total: Int, total_log: F64, bin_price: F64, bins: List<Bin> = [] }

// Adds the cheapest bins that hold these numbers, and returns their cost in bits.
fn Learner.cover(edit self, values: [Int]) -> F64 {
  census = Census.of(values)

  // allow(may-not-terminate): every level at least halves a range of 2^64 numbers or fewer.
  @cover_cells(values, census, 0, census.cells.levels)
}

// Does the same for just the 2^level cells that start at `first`.
fn Learner.cover_cells(edit self, values: [Int], census: Census, first: Int, level: Int) -> F64 {
  count = census.before[first + (1 << level)] - census.before[first]
  if count == 0 { return 0.0 }

  cells = census.cells
  width = cells.width + level
  as_one_bin = @bin_price + F64(count) * (F64(width) + @total_log - log2(count))
  bins_before = @bins.size
  in_parts = if level > 0 {
    lower = @cover_cells(values, census, first, level - 1)
    lower + @cover_cells(values, census, first + (1 << (level - 1)), level - 1)
  } else if width > 0 and census.is_spike(first, @total) {
    @cover(values.filter(value => cells.index_of(value) == first))
  } else {
    F64.infinity()
  }

  if in_parts < as_one_bin { return in_parts }
  @bins.truncate(bins_before)
  @bins.push(Bin { low: cells.start_of(first), width, count })
  as_one_bin
}

simd fn extremes(values: [Int]) -> (Int, Int) {
  var low = Int.max_value(), high = Int.min_value()
  for value in values {
    low = min(low, value)
    high = max(high, value)
  }

  (low, high)
}

const small_logs: List<F64> = List.filled_by(1024, n => F64(max(n, 1)).log2())

fn log2(count: Int) -> F64 { small_logs.get(count) else F64(count).log2() }

// Finds a number's bin, in one lookup unless several bins share its cell.
pub type Finder { cells: Cells, lows: List<Int>, choices: List<Choices> }

// The bins of a cell's first and last numbers.
type Choices { first: u16, last: u16 }

pub fn Finder.new(bins: [Bin]) -> Finder {
  require 1 <= bins.size <= max_bins

  lows = bins.map(bin => bin.low)
  cells = Cells.spanning(lows[0], lows[lows.size - 1], bins.sum(bin => bin.count))
  var choices = List<Choices>(), last = 0
  for cell in 0..=Int(cells.index_of(lows[lows.size - 1])) + 1 {
    first = if lows.get(last + 1) == cells.start_of(cell) { last + 1 } else { last }
    while lows.get(last + 1) is some(low) and cells.index_of(low) == cell { last += 1 }
    choices.push(Choices { first: u16(first), last: u16(last) })
  }

  Finder { cells, lows, choices }
}

// Returns the position of the bin that holds `value`, which is one of the numbers that were
// learned.
pub inline fn Finder.find(self, value: Int) -> Int {
  // The last cell stands for all that lies beyond the start of the last bin.
  choices = @choices[Int(min(@cells.index_of(value), u64(@choices.size - 1)))]
  var bin = Int(choices.first), left = Int(choices.last) - bin + 1
  while left > 1 {
    half = left >> 1
    bin += half * Int(@lows[bin + half] <= value)
    left -= half
  }

  bin
}
