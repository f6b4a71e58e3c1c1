test "any times come back, across any spans" (runs: List<(Grid, Int, List<Int>)>, skipped: u8) {
  var times = List<Int>(), given = Ruler { spans: [] }, bytes = List<u8>()
  for (pulses, first, others) in runs {
    times += [first] + others
    given.spans.push(Span { end: times.size, grid: pulses })
  }

  given.write(edit bytes)
  var input = cursor.new(bytes)
  expect Ruler.read(edit input, times.size) == given and input.is_at_end()

  start = Int(skipped) % (times.size + 1)
  var values = List.filled(times.size - start, 0), delays = List.filled(times.size - start, 0)
  given.split(start, times[start..], edit values, edit delays)
  for i, pulse in values { expect given.pulse_of(start + i, times[start + i]) == pulse }
  given.join(start, edit values, delays)
  expect values == times[start..]
}
