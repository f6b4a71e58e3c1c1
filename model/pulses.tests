type Lane = u8 where it < 3

fn expect_round_trip(batch: Batch, spans: [Span]) {
  bytes = encode(batch, spans)
  var input = cursor.new(bytes)
  decoded = read(edit input, batch.lane_count, u32(batch.times.size))
  expect decoded.batch == batch and decoded.spans == spans and input.is_at_end()
}

test "no period is so wrong that it changes a time" (runs: List<(Period, Int, List<(Lane, Int)>)>) {
  spans = runs.map(run => Span { clicks: run.2.size, period: run.0, lead: run.1 })
  clicks = runs.flat_map(run => run.2)
  lanes = clicks.map(click => u8(click.0))
  batch = Batch { lane_count: 3, lanes, times: clicks.map(click => click.1) }
  expect_round_trip(batch, spans.filter(span => span.clicks > 0))
}
