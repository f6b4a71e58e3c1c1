// Draws and forges long blocks. Only those are learned from a sample, and have several strips.

import photons { Click, block_size }
import random { Rng }
import ../demo/lab { Detector, Setup, Tagger }
import ../stream/frame
import ./helpers/draws { any_of }
import ./helpers/frames { recording_of }
import ./plain

const strip_size = 32_768
const run_size = 512

fn any_number(edit rng: Rng) -> Int { Int.wrap(rng.next()) >> rng.below(64) }

// Returns a place before `count`, which is often at the edge of a strip or of a run.
fn any_place(edit rng: Rng, count: Size) -> Int {
  step = any_of(edit rng, [1, run_size, strip_size])
  (rng.below(count + step).round_down(step) + rng.between(-2, 1)).clamp(0, count - 1)
}

fn any_light(edit rng: Rng, count: Size) -> List<Click> {
  photons_each = any_of(edit rng, [0.002, 0.05, 0.3])
  detectors = List.filled_by(any_of(edit rng, [1, 2, 2, 3, 5, 20]), i => {
    Detector {
      channel: i32(i),
      photons: photons_each,
      strays: any_of(edit rng, [0.0, 1e-4, 0.01]),
      delay: 30_000.0 * rng.float(),
      lifetime: any_of(edit rng, [0.0, 2500.0]),
      blind: any_of(edit rng, [0, 50_000, 400_000]),
    }
  })

  pairs = if detectors.size > 1 and rng.chance(0.5) { photons_each } else { 0.0 }
  var setup = Setup { wander: 1e-7, pairs, detectors }
  var tagger = Tagger {
    step: any_of(edit rng, [1.0, 16.0, 78.125]),
    counts_from_pulse: rng.chance(0.5),
  }

  if rng.chance(0.15) {
    (setup, tagger) = (lab.saturated, Tagger { step: 78.125, counts_from_pulse: false })
  }

  // Simulating is slow, so a short run is played again after a whole number of pulses.
  var run = setup.retime(setup.record(6000, rng.below(1000)), tagger)
  if rng.chance(0.3) {
    shift = i32(rng.below(2) * 100)
    run = run.flat_map(it => [it, Click { channel: it.channel + shift, time: it.time + 80 }])
  }

  duration = (run[run.size - 1].time + 1).round_up(1_250_037)
  List.filled_by(count, i => {
    Click { ..run[i % run.size], time: run[i % run.size].time + i / run.size * duration }
  })
}

// A light with oddities, most of which are too brief for a sample to meet.
fn any_long_clicks(edit rng: Rng) -> List<Click> {
  most = any_of(edit rng, [2 * strip_size, 2 * strip_size, block_size])
  count = max(any_place(edit rng, most + 2), strip_size - 2)
  var clicks = any_light(edit rng, count)
  for _ in 0..rng.below(10) {
    from = any_place(edit rng, count)
    to = min(from + any_of(edit rng, [1, 1, 3, 40, 600, strip_size]), count)
    (number, first) = (any_number(edit rng), clicks[from])
    match rng.below(8) {
      0 => clicks[from..to].fill(first)
      1 => clicks[from..to].reverse()
      2 => for edit click in clicks[from..to] { click.channel = i32.wrap(number) }
      3 => for edit click in clicks[from..to] { click.channel = i32(rng.below(300)) }
      4 => for edit click in clicks[from..to] { click.time = any_number(edit rng) }
      5 => for edit click in clicks[from..to] { click.time = click.time +% rng.below(12_500) }
      6 => clicks[from].time = any_of(edit rng, [Int.min_value(), Int.max_value()])
      else => for edit click in clicks[from..] { click.time = click.time +% number }
    }
  }

  (start, tick) = (any_number(edit rng), any_of(edit rng, [1, 1, 1, 4, 25]))
  for edit click in clicks { click.time = start +% click.time *% tick }
  clicks
}

fn first_body(bytes: [u8]) -> [u8] {
  bytes[frame.header_size..frame.header_size + bytes.load_le32(12)]
}

test "a long, unruly recording comes back, from the package and the plain decoder" (seed: Int) {
  set_time_limit(120s)
  var rng = random.new(seed)
  clicks = any_long_clicks(edit rng)
  bytes = photons.pack(clicks)
  expect photons.unpack(bytes) == clicks
  expect plain.unpack(bytes) == clicks
}

test "those recordings have every coding, and each flag both set and clear" {
  set_time_limit(120s)
  var rng = random.new(1)
  headers =
    List.filled_by(40, _ => plain.header_of(first_body(photons.pack(any_long_clicks(edit rng)))))
  for coding in 0..=4 { expect headers.any(header => header.coding == coding) }
  for flag in [1, 2, 4, 8, 16, 32] {
    expect headers.any(header => header.has(flag)) and not headers.all(header => header.has(flag))
  }
}

// Changes a body, most often near its start, where the rulers and tables are.
fn forged(edit rng: Rng, body: [u8]) -> List<u8> {
  var changed = copy body
  at = rng.below(min(1 << rng.between(2, 20), body.size))
  match rng.below(6) {
    0 => changed[at] = any_of(edit rng, [u8(0), 1, 127, 128, 255])
    1 => _ = changed.remove(at)
    2 => changed = concat([body[..at], [255; 8], body[at..]])
    3 => changed[at] = changed[at] +% 1
    else => changed[at] ^= u8(1) << rng.below(8)
  }

  changed
}

// A checksum doesn't stop someone who means harm. Such a block may decode to other clicks, but only
// to those that FORMAT.md gives it.
test "a forged long block is refused, or is read as the plain decoder reads it" (seed: Int) {
  set_time_limit(120s)
  var rng = random.new(seed), is_compared = false
  bytes = photons.pack(any_long_clicks(edit rng))
  for _ in 0..12 {
    recording = recording_of(forged(edit rng, first_body(bytes)))
    clicks = photons.unpack(recording) catch error {
      expect error == photons.Error { problem: :damaged, offset: 0 }
      continue
    }

    // The plain decoder is too slow to read them all.
    if not replace(edit is_compared, true) { expect plain.unpack(recording) == clicks }
  }
}

// The search for a rhythm then meets a great many lags, each of which is minutes long.
test "a click a second from 200 pixels comes back, though one pixel has a stretch to itself" {
  set_time_limit(120s)
  clicks = List.filled_by(block_size, i => {
    channel = if i < 125_000 { i % 200 } else { 0 }
    Click { channel: i32(channel), time: i * 1_000_000_000_000 + i * i % 1009 }
  })

  expect photons.unpack(photons.pack(clicks)) == clicks
}

test "a block comes back at any pace, from a click a picosecond to one in 18 seconds" {
  set_time_limit(120s)
  (period, pixels) = (1 << (2 * each(0..23)), each(20, 200))
  var rng = random.new(period), pulse = 0

  // The pixels fire in turn, and then one of them fires alone.
  clicks = List.filled_by(block_size, i => {
    pulse += rng.below(3)
    channel = if i < 110_000 { i % pixels } else { 0 }
    Click { channel: i32(channel), time: pulse * period + rng.below(period / 8 + 1) }
  })

  expect photons.unpack(photons.pack(clicks)) == clicks
}
