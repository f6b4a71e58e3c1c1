test "a period of 12.5 ticks, worked by hand" {
  // The pulses are at 98, 110.5, 123 and so on.
  grid = Grid(Span { clicks: 1, period: 25 << 23, lead: 2 * 16 }, 100)
  expect grid.split(100) == Arrival { pulse: 0, delay: 2 }
  expect grid.split(112) == Arrival { pulse: 1, delay: 2 }
  expect grid.split(124) == Arrival { pulse: 2, delay: 1 }
  expect grid.split(90) == Arrival { pulse: -1, delay: 5 }
  expect grid.split(12_500_000_000_000_103) == Arrival { pulse: 1_000_000_000_000_000, delay: 5 }
}

test "any time comes back, on any grid" (span: Span, anchor: Int, time: Int) {
  grid = Grid(span, anchor)
  expect grid.join(grid.split(time)) == time
}

test "any times come back, across any spans" (runs: List<(Period, Int, List<Int>)>) {
  spans = runs.map(run => Span { clicks: run.2.size, period: run.0, lead: run.1 })
  times = runs.flat_map(run => run.2)
  arrivals = split_all(times, spans)
  expect join_all(arrivals, spans) == times
  expect join_all(arrivals + [Arrival { pulse: 0, delay: 0 }], spans) is none
}
