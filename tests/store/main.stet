// Stores recordings in today's format, for later versions to open. Run it from the project's top
// when there's a new format, or a new recording here. It never replaces one that's stored.

import io
import photons { Click, Packer, block_size }
import random
import ../../demo/lab { Detector, Setup, Tagger }
import ./summary

const free_running = Tagger { step: 78.125, counts_from_pulse: false }
const from_pulse = Tagger { step: 16.0, counts_from_pulse: true }

fn main() {
  store("empty", [])
  store("lamp", [Setup { ..lab.lamp, tick: 4 }.record(600)])
  store("pulses", [lab.fluorescence.record(1500)])
  store("pulses-in-steps", [retimed(lab.photon_pairs, 2000, free_running)])
  store("pulses-then-steps", [retimed(lab.fluorescence, 3000, from_pulse)])
  store("steps", [retimed(lab.saturated, 2000, free_running)])
  store("pixels", [lab.pixel_array.record(2000)])
  store("blind", [sleepy.record(2000)])
  store("echoes", [echoes()])
  store("wild", [wild(), wild()[..1], wild()[..40]])
  store("long", [long()])
}

// Each of the `parts` is flushed.
fn store(name: Str, parts: [List<Click>]) {
  var packer = Packer.new(), bytes = List<u8>()
  for clicks in parts { bytes += packer.push(clicks) + packer.flush() }
  bytes += packer.finish()
  magic = bytes[..4].utf8_lossy().lower_ascii()
  if io.exists("tests/stored/{magic}-{name}.bin") { return }
  io.save("tests/stored/{magic}-{name}.txt", summary.of(parts.join([]), bytes))
  io.save("tests/stored/{magic}-{name}.bin", bytes)
}

fn retimed(setup: Setup, count: Size, tagger: Tagger) -> List<Click> {
  setup.retime(setup.record(count), tagger)
}

// Two detectors that are each blind for 100 pulses.
const sleepy = Setup {
  detectors: List.filled_by(2, i => Detector { channel: i32(i), photons: 0.1, blind: 1_245_000 }),
}

// Channel 1 is echoed by its partner, and channel 3 by itself.
fn echoes() -> List<Click> {
  detector = Detector { channel: 1, photons: 0.005, lifetime: 900.0, blind: 50_000 }
  Setup { detectors: [detector, Detector { ..detector, channel: 3 }] }.record(800).flat_map(it => {
    [it, Click { channel: if it.channel == 1 { 2 } else { 3 }, time: it.time + 77 }]
  })
}

// Channels and times of every width.
fn wild() -> List<Click> {
  var rng = random.new(1)
  List.filled_by(200, i => {
    Click { channel: i32.wrap(rng.next()) >> (i % 32), time: Int.wrap(rng.next()) >> (i % 64) }
  })
}

// A full block and a short one, with a jump in phase and a few strays. It's so regular that it
// takes little room.
fn long() -> List<Click> {
  var rng = random.new(2), pulse = 0
  List.filled_by(block_size + 700, i => {
    pulse += 1 + if rng.chance(0.05) { rng.below(64) } else { 0 }
    time = pulse * 1_250_037 / 100 + rng.below(2) + if i > 70_000 { 4000 } else { 0 }
    if i % 9973 == 5 { return Click { channel: i32(-i), time: time + i } }
    Click { channel: i32(i % 2), time }
  })
}
