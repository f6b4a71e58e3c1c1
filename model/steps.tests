import ../rhythm/grid { Period }

type Lane = u8 where it < 3

test "no step is so wrong that it changes a time" (runs: List<(Period, Int, List<(Lane, Int)>)>) {
  spans = runs
    .filter(run => run.2.size > 0)
    .map(run => Span { clicks: run.2.size, period: run.0, lead: run.1 })
  clicks = runs.flat_map(run => run.2)
  lanes = clicks.map(click => u8(click.0))
  batch = Batch { lane_count: 3, lanes, times: clicks.map(click => click.1) }
  (counts, bytes) = split(batch, spans)
  var input = cursor.new(bytes)
  expect join(counts, edit input) == (batch, spans) and input.is_at_end()
}
