import random

fn expect_bins_hold(values: [Int]) {
  bins = learn(values).bins
  finder = Finder(bins)
  var counts = List.filled(bins.size, 0)
  for value in values {
    at = finder.find(value)
    expect 0 <= i128(value) - bins[at].low < i128(1) << bins[at].width
    counts[at] += 1
  }

  expect counts == bins.map(bin => bin.count)
}

test "every number is found in a bin that holds it" (first: Int, others: List<Int>, repeats: u8) {
  expect_bins_hold(List.filled(Int(repeats) + 1, first) + others)
}

test "clusters of any size and place are found in their bins" (seed: Int) {
  var rng = random.new(seed), values = List<Int>()
  for _ in 0..=rng.below(6) {
    start = Int.wrap(rng.next()) >> rng.below(64)
    shift = rng.below(64)
    for _ in 0..=rng.below(200) { values.push(start +% Int.wrap(rng.next() >> shift)) }
  }

  expect_bins_hold(values)
}

test "a flat shape takes one bin" {
  expect learn(List.filled_by(4096, i => 70 + i)).bins == [Bin { low: 70, width: 12, count: 4096 }]
}

test "narrow peaks are resolved, however far apart they are" {
  peaks = [0, 1_000_000_007, 5_000_000_000_000]
  shape = learn(List.filled_by(2400, i => peaks[i % 3] + i % 8))
  expect shape.bins == peaks.map(low => Bin { low, width: 3, count: 800 })
}

test "a comb with too many teeth still fits the limit on bins" {
  values = List.filled_by(65_536, i => i % 2048 * 2)
  expect learn(values).bins.size <= max_bins
  expect_bins_hold(values)
}

test "one bin can span more than half of all numbers" { expect_bins_hold([0, Int.min_value()]) }
