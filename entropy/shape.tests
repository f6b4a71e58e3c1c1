import random

fn learned(values: [Int], max_bins: Size = 1000) -> Shapes {
  learn(values, List.filled(values.size, u16(0)), 1, max_bins, 1.0)
}

// A number may also be found in a bin that didn't count it, but never the other way around.
fn expect_bins_hold(values: [Int]) {
  shapes = learned(values)
  shape = shapes.of_keys[0]
  var counts = List.filled(shape.bins.size, 0), in_background = 0, escaped = 0
  for value in values {
    if shape.find(value) is some(at) {
      expect 0 <= i128(value) - shape.bins[at].low < i128(1) << shape.bins[at].width
      counts[at] += 1
    } else if shapes.cells.background(0).holds(value) {
      in_background += 1
    } else {
      escaped += 1
    }
  }

  for at, bin in shape.bins { expect counts[at] >= bin.count }
  expect in_background <= shape.in_background and escaped <= shape.escaped
  expect shape.bins.sum(bin => bin.count) + shape.in_background + shape.escaped == values.size
}

test "every number is found where it was counted" (first: Int, others: List<Int>, repeats: u8) {
  expect_bins_hold(List.filled(Int(repeats) + 1, first) + others)
}

test "clusters of any size and place are found in their bins" (seed: Int) {
  var rng = random.new(seed), values = List<Int>()
  for _ in 0..=rng.below(6) {
    start = Int.wrap(rng.next()) >> rng.below(64)
    shift = rng.below(64)
    for _ in 0..=rng.below(200) { values.push(start +% Int.wrap(rng.next() >> shift)) }
  }

  expect_bins_hold(values)
}

test "a flat shape takes one bin" {
  shape = learned(List.filled_by(4096, i => 70 + i)).of_keys[0]
  expect shape == Shape { bins: [Bin { low: 70, width: 12, count: 4096 }] }
}

test "narrow peaks are resolved, however far apart they are" {
  peaks = [0, 1_000_000_007, 5_000_000_000_000]
  shape = learned(List.filled_by(2400, i => peaks[i % 3] + i % 8)).of_keys[0]
  expect shape.bins == peaks.map(low => Bin { low, width: 3, count: 800 })
}

test "each key has its own shape" {
  keys = List.filled_by(2000, i => u16(i % 2 * 2))
  shapes = learn(List.filled_by(2000, i => i % 2 * 64 + i / 2 % 4), keys, 3, 100, 1.0)
  expect shapes.of_keys.map(shape => shape.bins)
    == [[Bin { low: 0, width: 2, count: 1000 }], [], [Bin { low: 64, width: 2, count: 1000 }]]
}

test "a wild number is escaped, and doesn't coarsen the cells" {
  shapes = learned(List.filled_by(4000, i => i % 16) + [Int.max_value()])
  expect shapes.cells.width == 0 and shapes.of_keys[0].escaped + shapes.of_keys[0].bins.size == 2
}

test "a comb with too many teeth still fits the limit on bins" {
  values = List.filled_by(65_536, i => i % 2048 * 2)
  expect learned(values, 100).of_keys[0].bins.size <= 100
  expect_bins_hold(values)
}

test "one bin can span more than half of all numbers" { expect_bins_hold([0, Int.min_value()]) }
