test "a period of 12.5 ticks, worked by hand" {
  // The pulses are at 98, 110.5, 123 and so on.
  grid = Grid { pulse: 0, time: 98, sixteenths: 0, period: 25 << 23 }
  expect grid.split(100, 0.08) == (0, 2)
  expect grid.split(112, 0.08) == (1, 2)
  expect grid.split(124, 0.08) == (2, 1)
  expect grid.split(90, 0.08) == (-1, 5)
  expect grid.split(12_500_000_000_000_103, grid.frequency()) == (1_000_000_000_000_000, 5)
}

test "any time comes back, on any grid" (grid: Grid, time: Int, frequency: F64) {
  (pulse, delay) = grid.split(time, each(frequency, grid.frequency()))
  expect grid.join(pulse, delay) == time
}

test "a pulse's time is the exact product, rounded down" (grid: Grid, pulse: Int) {
  exact = i128(pulse -% grid.pulse) * grid.period + (grid.sixteenths << 20)
  expect grid.time_of(pulse) == grid.time +% Int.wrap(exact.floor_div(1 << 24))
}
