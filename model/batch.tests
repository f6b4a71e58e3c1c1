fn expect_round_trip(clicks: [Click]) {
  (batch, legend) = of_clicks(clicks)
  var bytes = List<u8>()
  legend.write(edit bytes)
  var input = cursor.new(bytes)
  expect Legend.read(edit input, clicks.size) == legend and input.is_at_end()
  var rare = legend.rare_channels.reversed()
  for i, click in clicks {
    expect batch.lanes[i] < batch.lane_count
    expect click.time == legend.start +% batch.times[i] *% legend.tick
    expect legend.channels.get(batch.lanes[i]) == click.channel
      or (batch.lanes[i] == legend.channels.size and rare.pop() == Int(click.channel))
  }

  expect rare.is_empty()
}

test "a legend leads back to the clicks" (first: Click, repeats: u8, others: List<Click>) {
  expect_round_trip(List.filled(Int(repeats) + 1, first) + others)
}

test common_tick {
  [0, 75, -50, 1000]      => 25
  [0, 75, 76]             => 1
  [0, 0]                  => 1
  [0, Int.min_value()]    => 1
  [0, Int.min_value(), 6] => 2
}

test "busy channels get lanes, even if their low bits match, and rare ones share the last" {
  clicks = List.filled_by(100, i => {
    Click { channel: if i == 9 { -3 } else if i % 3 == 0 { 5 } else { 1029 }, time: i }
  })

  (batch, legend) = of_clicks(clicks)
  expect legend.channels == [1029, 5] and legend.rare_channels == [-3]
  expect batch.lanes[6..10] == [1, 0, 0, 2]
  expect_round_trip(clicks)
}
