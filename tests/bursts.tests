// Tries light that comes in bursts, as from single molecules that cross the focus.

import photons { Click, block_size }
import random { Rng }
import ../demo/lab { Tagger }
import ./helpers/draws { any_of, draw, pulse_time, timed_by }
import ./helpers/packing { expect_laser, period_of }

test "a steady laser is found if its light comes in bursts, among strays" {
  set_time_limit(120s)
  var x = 1, pulse = 0, stray = 0
  var times = List.filled_by(4 * block_size, i => {
    pulse += 5 + draw(edit x) % 200
    if i % 40 == 0 { pulse += draw(edit x) % 1_600_000 }
    pulse_time(pulse) + min(draw(edit x) % 6000, draw(edit x) % 6000)
  })

  while stray <= times[4 * block_size - 1] {
    stray += draw(edit x) % 2_000_000_000
    times.push(stray)
  }

  times.sort()
  expect times[..3] == [1_404_167_123, 2_573_451_808, 2_574_026_349]
  expect_laser(times[..4 * block_size].map(time => Click { channel: 1, time }), 12_500.37, 24.0)
}

fn exponential(edit rng: Rng, mean: Int) -> Int {
  (-F64(mean) * (1.0 - rng.float()).ln()).to_int_clamped()
}

// A block of bursts that come at random, on up to 16 channels. Without `has_laser`, they're a
// lamp's.
fn any_bursts(edit rng: Rng, has_laser: Bool) -> List<Click> {
  (size, wait) = (any_of(edit rng, [10, 40, 150, 1000]), any_of(edit rng, [30, 100, 600]))
  dark = size * wait * any_of(edit rng, [3, 30, 300, 1000])
  (channels, lifetime) = (any_of(edit rng, [1, 1, 2, 16]), any_of(edit rng, [30, 1500]))
  stray_count = block_size * any_of(edit rng, [0, 5, 20, 30]) / 100
  var pulse = 0
  var times = List.filled_by(block_size - stray_count, _ => {
    pulse += 1 + exponential(edit rng, wait)
    if rng.below(size) == 0 { pulse += exponential(edit rng, min(dark, 40_000 * size)) }
    pulse_time(pulse) + if has_laser { exponential(edit rng, lifetime) } else { rng.below(12_500) }
  })

  for _ in 0..stray_count { times.push(rng.below(pulse_time(pulse))) }
  clicks = times.sorted().map(time => Click { channel: i32(rng.below(channels)), time })
  step = any_of(edit rng, [1.0, 1.0, 16.0, 78.125])
  timed_by(Tagger { step, counts_from_pulse: has_laser and rng.chance(0.5) }, clicks)
}

test "bursts of any size and pace report their laser" (seed: Int) {
  set_time_limit(120s)
  var rng = random.new(seed)
  told = period_of(any_bursts(edit rng, true)) else 0.0
  expect (told - 12_500.37).abs() < 0.01
}

test "a lamp's bursts have no laser" (seed: Int) {
  set_time_limit(120s)
  var rng = random.new(seed)
  told = period_of(any_bursts(edit rng, false)) else 0.0
  expect told < 180.0
}
