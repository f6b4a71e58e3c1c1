test "any clicks are decoded as they were" (first: Click, repeats: u8, others: List<Click>) {
  clicks = others + List.filled(Int(repeats) + 1, first) + others
  expect decode(encode(clicks)).clicks == clicks
}

test "ties, steps back and the ends of time keep their order" {
  times = [5, 5, 5, 4, Int.max_value(), Int.min_value(), 0, Int.max_value()]
  clicks = List.filled_by(80, i => Click { channel: i32(2 - i % 3), time: times[i % 8] })
  expect decode(encode(clicks)).clicks == clicks
}

test "a body with a byte too many, or a click too few or too many, is refused" {
  body = encode(List.filled_by(40, i => Click { channel: 1, time: i * i }))
  expect decode(body + [0]) fails Malformed {}
  expect decode([39] + body[1..]) fails Malformed {}
  expect decode([41] + body[1..]) fails Malformed {}
}
