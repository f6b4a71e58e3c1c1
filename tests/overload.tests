// Overloads detectors, so that they fire almost as soon as they can and make a rhythm of their own.

import photons { Click }
import ../demo/lab { Detector, Setup }

fn period_of(clicks: [Click]) -> F64? {
  var unpacker = photons.Unpacker.new()
  unpacker.push(photons.pack(clicks))
  block = unpacker.next() else panic("there's a whole block")
  block.rhythm?.period
}

test "an 80 MHz laser is reported by two detectors that fire at nearly every seventh pulse" {
  detector = Detector { channel: 1, photons: 4.0, delay: 200.0, lifetime: 1000.0, blind: 80_000 }
  setup = Setup { detectors: [detector, Detector { ..detector, channel: 2 }] }
  expect period_of(setup.record(4000)) is some(found) and (found - setup.period).abs() < 0.01
}
