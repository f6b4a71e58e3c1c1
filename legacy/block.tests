import ../demo/lab { Detector, Setup, Tagger }
import ../tests/pho2/block as old_block { encode }

test "a body with a byte too many, or a click too few or too many, is refused" {
  body = encode(List.filled_by(40, i => Click { channel: 1, time: i * i }))
  expect decode(body + [0]) fails Malformed {}
  expect decode([39] + body[1..]) fails Malformed {}
  expect decode([41] + body[1..]) fails Malformed {}
}

test "a lane that doesn't exist, or a value that's never drawn, is refused" {
  // One click at time 0, on the rare channel 7. A column of one number n is [1, 0, 1, 2n, 1, 1, 1].
  head: List<u8> = [1, 0, 1, 0, 1, 0, 1, 14, 1, 1, 1]
  zero: List<u8> = [1, 0, 1, 0, 1, 1, 1]
  one: List<u8> = [1, 0, 1, 2, 1, 1, 1]
  click = Click { channel: 7, time: 0 }
  expect decode(concat([head, [0], zero, [0], zero])).clicks == [click]
  expect decode(concat([head, [0], one, [0], zero])) fails Malformed {}
  expect decode(concat([head, [0], zero, zero, zero])) fails Malformed {}

  // By pulses, with one span of period 2^26 and a lane with no habits.
  timing: List<u8> = [1, 1, 128, 128, 128, 64, 0, 0, 0]
  rest = concat([[0], zero, [0, 0, 0], zero, [0, 0, 0]])
  expect decode(concat([head, timing, zero, rest])).clicks == [click]
  expect decode(concat([head, timing, one, rest])) fails Malformed {}
}

test "a forged block is decoded or refused, and never panics" {
  setup = each(lab.fluorescence, lab.saturated, lab.lamp)
  step = each(1.0, 78.125)
  clicks = setup.retime(setup.record(2000), Tagger { step, counts_from_pulse: false })
  var body = encode(clicks)
  expect decode(body).clicks == clicks
  for at in 0..body.size {
    body[at] ^= u8(1) << (at % 8)
    expect (decode(body).clicks.size catch _ { clicks.size }) == clicks.size
    body[at] ^= u8(1) << (at % 8)
  }
}
