import random
import ../rhythm/grid { Period }
import ../tests/pho2/batch as old_batch
import ../tests/pho2/grid as old_grid
import ../tests/pho2/pulses as old_pulses
import ../tests/pho2/steps as old_steps

type Lane = u8 where it < 3

fn as_old(batch: Batch) -> old_batch.Batch {
  old_batch.Batch { lane_count: batch.lane_count, lanes: batch.lanes, times: batch.times }
}

fn as_old_spans(spans: [Span]) -> List<old_grid.Span> {
  spans.map(span => old_grid.Span { clicks: span.clicks, period: span.period, lead: span.lead })
}

fn expect_round_trip(batch: Batch, spans: [Span]) {
  bytes = old_pulses.encode(as_old(batch), as_old_spans(spans))
  var input = cursor.new(bytes)
  decoded = read(edit input, batch.lane_count, u32(batch.times.size))
  expect decoded.batch == batch and decoded.spans == spans and input.is_at_end()
}

test "no period is so wrong that it changes a time" (runs: List<(Period, Int, List<(Lane, Int)>)>) {
  spans = runs.map(run => Span { clicks: run.2.size, period: run.0, lead: run.1 })
  clicks = runs.flat_map(run => run.2)
  lanes = clicks.map(click => u8(click.0))
  batch = Batch { lane_count: 3, lanes, times: clicks.map(click => click.1) }
  expect_round_trip(batch, spans.filter(span => span.clicks > 0))
}

// Generated lists are too short to have habits, so this draws long ones, with exceptions to each.
test "pairs, repeats and clicks in a blind interval all come back" (seed: Int) {
  var rng = random.new(seed), lanes = List<u8>(), times = List<Int>(), pulse = 0
  (blind, lag, spread) = (rng.below(5), rng.below(3), 1 << rng.below(10))
  for _ in 0..200 {
    pulse += if rng.chance(0.03) { -rng.below(2) } else { blind + rng.below(9) }
    lanes.push(u8(2 * rng.below(2)))
    time = 1000 * pulse + 1 + rng.below(400)
    times.push(time)
    if rng.chance(0.5) {
      lanes.push(1)
      times.push(time + 1000 * lag + rng.below(spread))
    }
  }

  span = Span { clicks: times.size, period: 1000 << grid.period_bits, lead: 0 }
  expect_round_trip(Batch { lane_count: 3, lanes, times }, [span])
}

test "no step is so wrong that it changes a time" (runs: List<(Period, Int, List<(Lane, Int)>)>) {
  spans = runs
    .filter(run => run.2.size > 0)
    .map(run => Span { clicks: run.2.size, period: run.0, lead: run.1 })
  clicks = runs.flat_map(run => run.2)
  lanes = clicks.map(click => u8(click.0))
  batch = Batch { lane_count: 3, lanes, times: clicks.map(click => click.1) }
  (counts, bytes) = old_steps.split(as_old(batch), as_old_spans(spans))
  var input = cursor.new(bytes)
  expect join_steps(Batch { ..batch, times: counts.times }, edit input) == (batch, spans)
    and input.is_at_end()
}
