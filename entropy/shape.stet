// Learns the shapes of a column's numbers, as histograms with uneven bins.
//
// Each number has a *key*, which is its context, and each key has its own shape. A number is coded
// as its bin and then its offset in that bin, in raw bits. So bins should be narrow where the shape
// changes fast, and wide where it's flat. They're chosen by halving the numbers' range for as long
// as the halves save more bits than it takes to describe them.
//
// The shapes may be learned from a sample, so a number needn't be in any bin. Such a number is
// coded in the *background*, which is one bin across the usual range, or failing that is *escaped*.

pub type Width = Int where 0 <= it <= 64

// Holds `count` numbers, each at least `low` and less than `low + 2^width`.
pub data Bin { low: Int, width: Width, count: Int }

pub fn Bin.holds(self, value: Int) -> Bool { u64.wrap(value -% @low).bit_width() <= @width }

// The bins are in rising order, and none is empty.
pub data Shape { bins: List<Bin> = [], in_background: Int = 0, escaped: Int = 0 }

// `bits` estimates the size of the whole column. If `is_sampled`, the column has numbers that the
// shapes haven't seen. `usual` is a number that nearly all of them are.
pub data Shapes { cells: Cells, of_keys: List<Shape>, is_sampled: Bool, usual: Int?, bits: F64 }

// 2^levels cells in a row from `low`, each of which spans 2^width numbers.
pub data Cells { low: Int, width: Int where 0 <= it < 64, levels: Int where 0 <= it <= max_levels }
  where width + levels <= 64

const max_levels = 12

// About what a bin adds to a column's header, if it starts where the last one ends.
const bits_per_bin = 18.0

// A sample's noise alone can make a bin seem to save a few bits.
const min_bin_price = 7.0

// About what it takes to say that a number is in the background, or is escaped.
const background_bits = 9.0
const escape_bits = 14.0

// `scale` is how many times as long as this sample the whole column is.
pub fn learn(values: [Int], keys: [u16], key_count: Size, max_bins: Size, scale: F64) -> Shapes {
  require values.size == keys.size, values.size > 0, key_count > 0, max_bins > 0

  middle = middle_of(values)
  (low, high) = usual_range(values, middle)
  cells = Cells.spanning(low, high, (values.size / key_count).bit_width()).without_wrapping()
  slots = cells.slots(values, keys)
  before = running_counts(slots, key_count * cells.slot_count())
  var bits = 0.0
  of_keys = List.filled_by(key_count, key => {
    first = key * cells.slot_count()
    census = Census {
      cells,
      values,
      slots,
      first,
      before: before[first..=first + cells.slot_count()],
    }

    (shape, shape_bits) = census.shape(max_bins, scale)
    bits += shape_bits
    shape
  })

  is_usual = count_equal(values, middle) >= values.size - values.size / 256
  Shapes {
    cells,
    of_keys,
    is_sampled: scale > 1.0,
    usual: if is_usual { middle } else { none },
    bits,
  }
}

fn middle_of(values: [Int]) -> Int {
  picked = List.filled_by(15, i => values[i * values.size / 15])
  picked.sorted()[7]
}

// Returns a range that has all but a few of the numbers, so that a wild one doesn't coarsen the
// cells.
fn usual_range(values: [Int], middle: Int) -> (Int, Int) {
  var at_distance = [0; 65], left = 0
  for i in 0..values.size by (values.size / 512) | 1 {
    distance = u64.wrap(max(values[i], middle) -% min(values[i], middle))
    at_distance[distance.bit_width()] += 1
    left += 1
  }

  var width = 64, spare = left / 64
  while width > 0 and at_distance[width] <= spare {
    spare -= at_distance[width]
    width -= 1
  }

  (least, most) = extremes(values)
  reach = i128(2) << width
  (Int(max(middle - reach, least)), Int(min(middle + reach, most)))
}

simd fn extremes(values: [Int]) -> (Int, Int) {
  var low = [Int.max_value(); 8], high = [Int.min_value(); 8], at: Size = 0
  while at + 8 <= values.size {
    for k in 0..8 {
      (low[k], high[k]) = (min(low[k], values[at + k]), max(high[k], values[at + k]))
    }

    at += 8
  }

  var least = Int.max_value(), most = Int.min_value()
  for k in 0..8 { (least, most) = (min(least, low[k]), max(most, high[k])) }
  for value in values[at..] { (least, most) = (min(least, value), max(most, value)) }
  (least, most)
}

pub simd fn count_equal(values: [Int], wanted: Int) -> Int {
  values.count(value => value == wanted)
}

// Returns cells that reach from `low` to `high`.
fn Cells.spanning(low: Int, high: Int, wanted_levels: Int) -> Cells {
  range_width = u64.wrap(high -% low).bit_width()
  levels = min(range_width, wanted_levels.clamp(3, max_levels))
  Cells { low, width: range_width - levels, levels }
}

// Moves the cells down if they'd go past the largest Int, and so take in the smallest ones.
fn Cells.without_wrapping(self) -> Cells {
  last_low = i128(Int.max_value()) + 1 - (i128(1) << (@width + @levels))
  Cells { ..self, low: Int(min(@low, last_low)) }
}

// Each key has a slot for each cell, and then one for the numbers outside them.
pub inline fn Cells.slot_count(self) -> Int { (1 << @levels) + 1 }

pub inline fn Cells.slot_of(self, value: Int, key: u16) -> u32 {
  cell = min(u64.wrap(value -% @low) >> @width, u64(1) << @levels)
  u32(key) * u32(@slot_count()) + u32(cell)
}

simd fn Cells.slots(self, values: [Int], keys: [u16]) -> List<u32> {
  require keys.size == values.size

  List.filled_by(values.size, i => @slot_of(values[i], keys[i]))
}

pub fn Cells.background(self, count: Int) -> Bin {
  Bin { low: @low, width: @width + @levels, count }
}

// Entry i of the result is how many of the slots are below i.
fn running_counts(slots: [u32], slot_count: Size) -> List<u32> {
  var counts = List.filled(slot_count + 1, u32(0)), total: u32 = 0
  for slot in slots { counts[slot] += 1 }
  for edit count in counts { (count, total) = (total, total + count) }
  counts
}

// One key's numbers, which are the `values` whose `slots` are from `first` on.
type Census { cells: Cells, values: [Int], slots: [u32], first: Int, before: [u32] }

inline fn Census.count(self, from: Int, to: Int) -> Int { Int(@before[to]) - @before[from] }

simd fn Census.values_in(self, cell: Int) -> List<Int> {
  var found = List<Int>(), at = 0
  slot = u32(@first + cell)
  while @slots[at..].find_where(each => each == slot) is some(skipped) {
    found.push(@values[at + skipped])
    at += skipped + 1
  }

  found
}

inline fn Census.fills_quarters(self, first: Int, level: Int) -> Bool {
  if level < 2 { return false }
  size = 1 << (level - 2)
  [0, 1, 2, 3].all(quarter => @count(first + quarter * size, first + (quarter + 1) * size) > 0)
}

// Whether a cell stands so far above those on both sides that it probably hides a finer shape.
fn Census.is_spike(self, cell: Int, total: Int) -> Bool {
  count = @count(cell, cell + 1)
  if count <= max(total / 64, 16) { return false }
  [-1, 1].all(side => [cell + side, cell + 2 * side].any(near => {
    not (0 <= near < 1 << @cells.levels) or count > 3 * @count(near, near + 1)
  }))
}

// Also returns an estimate of the bits that this key takes in the whole column.
fn Census.shape(self, max_bins: Size, scale: F64) -> (Shape, F64) {
  cell_count = 1 << @cells.levels
  (total, inside) = (@count(0, cell_count + 1), @count(0, cell_count))
  if total == 0 { return (Shape {}, 8.0) }

  outside = if inside < total { @values_in(cell_count) } else { List<Int>() }
  background = @cells.background(0)
  below = outside.filter(value => value < background.low)
  above = outside.filter(value => value > background.low)
  escaped_width = F64(outside.sum(value => zigzag(value).bit_width())) / F64(max(outside.size, 1))
  var bin_price = max(bits_per_bin / scale, min_bin_price)
  loop {
    var learner = Learner { total, total_log: log2(total), bin_price }
    _ = learner.cover(below, escape_bits + escaped_width)
    first_inside = learner.bins.size
    _ = learner.cover_cells(self, 0, @cells.levels, background_bits + F64(background.width))
    in_background = inside - learner.bins[first_inside..].sum(bin => bin.count)
    _ = learner.cover(above, escape_bits + escaped_width)
    if learner.bins.size <= max_bins {
      escaped = total - in_background - learner.bins.sum(bin => bin.count)
      learned = Shape { bins: take learner.bins, in_background, escaped }
      bits = learned.bits(total, @cells.background(in_background), escaped_width, scale)
      return (learned, bits)
    }

    bin_price *= 2.0
  }
}

fn Shape.bits(self, total: Int, background: Bin, escaped_width: F64, scale: F64) -> F64 {
  total_log = log2(total)
  var header = 8.0, numbers = F64(@escaped) * (total_log - log2(@escaped) + 6.0 + escaped_width)
  for at in 0..@bins.size + Int(@in_background > 0) {
    bin = @bins.get(at) else background
    header += bits_per_bin * relative_price(@bins[..at], bin.low)
    numbers += F64(bin.count) * (F64(bin.width) + total_log - log2(bin.count))
  }

  // A sample fits its own bins better than the rest of the column will.
  header + numbers * scale + 1.44 * (scale - 1.0) * F64(@bins.size)
}

// A bin takes more of the header the further it has to jump from those before it.
inline fn relative_price(before: [Bin], low: Int) -> F64 {
  end = before.last().map(bin => bin.low +% (1 <<% min(bin.width, 63))) else 0
  1.0 + F64((zigzag(low -% end).bit_width() + 6) / 7) * (8.0 / bits_per_bin)
}

type Learner { total: Int, total_log: F64, bin_price: F64, bins: List<Bin> = [] }

// Adds the cheapest bins for these numbers, and returns their cost in bits. A number that's left
// out costs `miss_bits`.
fn Learner.cover(edit self, values: [Int], miss_bits: F64) -> F64 {
  if values.is_empty() { return 0.0 }

  (low, high) = extremes(values)
  cells = Cells.spanning(low, high, values.size.bit_width() - 3)
  slots = List.filled_by(values.size, i => cells.slot_of(values[i], 0))
  before = running_counts(slots, cells.slot_count())

  // allow(may-not-terminate): every level at least halves a range of 2^64 numbers or fewer.
  @cover_cells(Census { cells, values, slots, first: 0, before }, 0, cells.levels, miss_bits)
}

// Does the same for just the 2^level cells that start at `first`.
fn Learner.cover_cells(edit self, census: Census, first: Int, level: Int, miss_bits: F64) -> F64 {
  count = census.count(first, first + (1 << level))
  if count == 0 { return 0.0 }

  width = census.cells.width + level
  low = census.cells.low +% (first <<% census.cells.width)
  price = @bin_price * relative_price(@bins, low)
  as_one_bin = price + F64(count) * (F64(width) + @total_log - log2(count))
  left_out = F64(count) * miss_bits
  bins_before = @bins.size
  var in_parts = F64.infinity()
  if level > 0 {
    // A few numbers that are spread all over can't pay for another bin.
    half = first + (1 << (level - 1))
    if F64(count) > 4.0 * @bin_price or not census.fills_quarters(first, level) {
      in_parts = @cover_cells(census, first, level - 1, miss_bits)
      in_parts += @cover_cells(census, half, level - 1, miss_bits)
    }
  } else if width > 0 and census.is_spike(first, @total) {
    // A bin that's finer than a cell is slow to find, so it has to save a good deal.
    refined = @cover(census.values_in(first), miss_bits)
    if refined + 0.1 * F64(count) < as_one_bin { in_parts = refined }
  }

  if in_parts < min(as_one_bin, left_out) { return in_parts }
  @bins.truncate(bins_before)
  if left_out < as_one_bin { return left_out }
  @bins.push(Bin { low, width, count })
  as_one_bin
}

// Numbers the Ints in the order 0, -1, 1, -2 and so on.
pub fn zigzag(value: Int) -> u64 { u64.wrap((value <<% 1) ^ (value >> 63)) }

const small_logs: List<F64> = List.filled_by(1024, n => F64(max(n, 1)).log2())

inline fn log2(count: Int) -> F64 { small_logs.get(count) else F64(count).log2() }

// Returns the position of the bin that holds `value`. If it was learned in a bin, that's the one.
pub fn Shape.find(self, value: Int) -> Int? {
  at = @bins.partition_point(bin => bin.low <= value) - 1
  if at >= 0 and @bins[at].holds(value) { at } else { none }
}
