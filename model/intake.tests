import cursor
import random
import ../tests/helpers/batches { of_clicks }
import ../tests/pho2/batch as old_batch

fn expect_round_trip(clicks: [Click]) {
  (batch, legend) = of_clicks(clicks)
  var bytes = List<u8>()
  legend.write(edit bytes)
  var input = cursor.new(bytes)
  expect Legend.read(edit input, clicks.size) == legend and input.is_at_end()
  var rare = legend.rare_channels.reversed()
  for i, click in clicks {
    expect batch.lanes[i] < batch.lane_count
    expect click.time == legend.start +% batch.times[i] *% legend.tick
    expect legend.channels.get(batch.lanes[i]) == click.channel
      or (batch.lanes[i] == legend.channels.size and rare.pop() == Int(click.channel))
  }

  expect rare.is_empty()
}

test "a legend leads back to the clicks" (first: Click, repeats: u8, others: List<Click>) {
  expect_round_trip(List.filled(Int(repeats) + 1, first) + others)
}

test "busy channels get lanes, even if their low bits match, and rare ones share the last" {
  clicks = List.filled_by(100, i => {
    Click { channel: if i == 9 { -3 } else if i % 3 == 0 { 5 } else { 1029 }, time: i }
  })

  (batch, legend) = of_clicks(clicks)
  expect legend.channels == [1029, 5] and legend.rare_channels == [-3]
  expect batch.lanes[6..10] == [1, 0, 0, 2]
  expect_round_trip(clicks)
}

test "lanes and ticks are the plain packer's, however the clicks are divided" (seed: Int) {
  var rng = random.new(seed)
  (first, spread) = (rng.between(-3, 200), 1 << rng.below(9))
  tick = 1 + rng.below(1 << rng.between(1, 40))
  var clicks = List.filled_by(rng.between(1, 1500), _ => {
    Click { channel: i32(first + rng.below(spread)), time: tick * rng.between(-99_999, 99_999) }
  })

  if rng.chance(0.5) {
    clicks[rng.below(clicks.size)].time += tick / rng.between(1, 6)
  }

  if rng.chance(0.2) { clicks[rng.below(clicks.size)].channel = 70_000 }
  (batched, legend) = of_clicks(clicks, rng.between(1, 500))
  (plain_batch, plain_legend) = old_batch.of_clicks(clicks)
  expect batched.lanes == plain_batch.lanes and batched.times == plain_batch.times
  expect legend.tick == plain_legend.tick and legend.channels == plain_legend.channels
  expect legend.rare_channels == plain_legend.rare_channels
}
