import ../demo/lab { Tagger }

fn times_in_steps(step: F64, count: Size) -> List<Int> {
  clicks = lab.fluorescence.record(count)
  lab.fluorescence.retime(clicks, Tagger { step, counts_from_pulse: false }).map(it => it.time)
}

test "a step that a grid can hold leaves every click the same remainder" {
  step = each(12.5, 39.0625, 78.125, 156.25)
  times = times_in_steps(step, each(300, 5000))
  found = exact(times, 1.000_000_01 / step) else panic("the step is exact")
  var counts = List.filled(times.size, 0), remainders = List.filled(times.size, 0)
  found.split(0, times, edit counts, edit remainders)
  expect grid.in_ticks(found.steady_period()) == step
  expect remainders.all(it => it == remainders[0])
}

test "any other step is left to the tracker" {
  expect exact(times_in_steps(81.03, 5000), 1.0 / 81.03) is none
  expect exact(times_in_steps(1.0, 5000), 1.0 / 78.125) is none
}

test "no times or frequency make it panic" (first: Int, others: List<Int>, frequency: F64) {
  _ = exact([first] + others, each(frequency, 0.0128))
}
