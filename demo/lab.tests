test "a recording is in order, on the tagger's ticks, and leaves out what a blind detector misses" {
  setup = Setup { tick: 4, detectors: [Detector { channel: 7, photons: 0.5, blind: 60_000 }] }
  clicks = setup.record(500)
  expect clicks.size == 500
  expect clicks.all(click => click.channel == 7 and click.time % 4 == 0)
  for i in 1..clicks.size { expect clicks[i].time - clicks[i - 1].time >= 60_000 }
}

test "a tagger counts its steps from each pulse, or freely" {
  setup = Setup { period: 1000.3, detectors: [] }
  clicks = [100, 1010, 2100].map(time => Click { channel: 1, time })
  from_pulse = setup.retime(clicks, Tagger { step: 64.0, counts_from_pulse: true })
  free = setup.retime(clicks, Tagger { step: 78.125, counts_from_pulse: false })
  expect from_pulse.map(click => click.time) == [64, 1000, 2065]
  expect free.map(click => click.time) == [78, 938, 2031]
}
