// Tries cameras whose pixels are too many and too dim to be learned separately.

import photons { Click, block_size }
import random { Rng }
import ../demo/lab { Tagger }
import ./helpers/draws { any_of, draw, pulse_time, timed_by }
import ./helpers/packing { expect_laser, period_of }

// Each pixel has its own cable. The tagger counts a delay in whole `step`s.
fn camera(pixels: Int, step: Int) -> List<Click> {
  var x = 1, pulse = 0
  clicks = List.filled_by(4 * block_size, _ => {
    pulse += 1 + draw(edit x) % 12
    pixel = draw(edit x) % pixels
    delay = 131 * pixel + draw(edit x) % 1000
    Click { channel: i32(pixel), time: 2 * pulse_time(pulse) + delay.round_down(step) }
  })

  clicks.sorted_by(click => click.time)
}

test "a camera of 300 pixels finds the laser that one of 240 does" {
  set_time_limit(120s)
  (pixels, step, max_bits) = each((240, 1, 22.2), (300, 1, 26.5), (300, 25, 23.5))
  clicks = camera(pixels, step)
  expect (pixels, step) != (300, 1) or clicks[0] == Click { channel: 294, time: 239_404 }
  expect_laser(clicks, 25_000.74, max_bits)
}

// A block from a camera of 200 to 600 pixels, with any numbers and cables. Without `has_laser`,
// it's under a lamp.
fn any_camera(edit rng: Rng, has_laser: Bool) -> List<Click> {
  (pixels, stride) = (rng.between(200, 600), any_of(edit rng, [1, 1, 240, 256, -65_536]))
  (wait, reach) = (any_of(edit rng, [12, 400]), any_of(edit rng, [3000, 12_500, 40_000]))
  cables = List.filled_by(pixels, _ => rng.below(reach))
  width = if has_laser { any_of(edit rng, [100, 600]) } else { 1_250_037 }
  var pulse = 0
  light = List.filled_by(block_size, _ => {
    pulse += 1 + rng.below(wait)
    pixel = rng.below(pixels)
    delay = cables[pixel] + rng.below(if rng.chance(0.02) { 12_500 } else { width })
    Click { channel: i32(pixel * stride), time: pulse_time(pulse) + delay }
  })

  tagger = Tagger {
    step: any_of(edit rng, [1.0, 1.0, 25.0, 78.125]),
    counts_from_pulse: has_laser and rng.chance(0.5),
  }

  timed_by(tagger, light.sorted_by(click => click.time))
}

test "a camera reports its laser whatever its cables, and has none under a lamp" (seed: Int) {
  set_time_limit(120s)
  var rng = random.new(seed)
  has_laser = rng.chance(0.8)
  told = period_of(any_camera(edit rng, has_laser)) else 0.0
  expect if has_laser { (told - 12_500.37).abs() < 0.01 } else { told < 180.0 }
}
