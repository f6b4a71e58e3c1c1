test "a recording is in order, on the tagger's ticks, and leaves out what a blind detector misses" {
  setup = Setup { tick: 4, detectors: [Detector { channel: 7, photons: 0.5, blind: 60_000 }] }
  clicks = setup.record(500)
  expect clicks.size == 500
  expect clicks.all(click => click.channel == 7 and click.time % 4 == 0)
  for i in 1..clicks.size { expect clicks[i].time - clicks[i - 1].time >= 60_000 }
}
