import random
import ../demo/lab { Tagger }

fn times_in_steps(step: F64, count: Size) -> List<Int> {
  clicks = lab.fluorescence.record(count)
  lab.fluorescence.retime(clicks, Tagger { step, counts_from_pulse: false }).map(it => it.time)
}

test "a step that a grid can hold leaves every click the same remainder" {
  step = each(12.5, 39.0625, 78.125, 156.25)
  times = times_in_steps(step, each(300, 5000))
  found = exact(times, 1.000_000_01 / step) else panic("the step is exact")
  var counts = List.filled(times.size, 0), remainders = List.filled(times.size, 0)
  found.split(0, times, edit counts, edit remainders)
  expect grid.in_ticks(found.steady_period()) == step
  expect remainders.all(it => it == remainders[0])
}

test "such a step is guessed from days of sparse clicks, and still leaves one remainder" {
  parts = each(200, 625, 1250, 2500)
  var rng = random.new(1), count = 0
  times = List.filled_by(5000, _ => {
    count += rng.below(1 << 41) / parts * 1024 + rng.below(1024)
    Int(i128(count) * parts / 16)
  })

  found = guess(times, 180.0) else panic("the step is exact")
  var counts = List.filled(times.size, 0), remainders = List.filled(times.size, 0)
  found.split(0, times, edit counts, edit remainders)
  expect grid.in_ticks(found.steady_period()) == F64(parts) / 16.0
  expect remainders.all(it => it == remainders[0])
}

test "any other step is left to the tracker" {
  expect exact(times_in_steps(81.03, 5000), 1.0 / 81.03) is none
  expect exact(times_in_steps(1.0, 5000), 1.0 / 78.125) is none
  expect guess(times_in_steps(each(1.0, 81.03), 5000), 180.0) is none
}

test "no times or frequency make it panic" (first: Int, others: List<Int>, frequency: F64) {
  _ = exact([first] + others, each(frequency, 0.0128))
  _ = guess([first] + others, 180.0)
}
