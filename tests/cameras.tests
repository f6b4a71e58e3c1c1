// Tries cameras whose pixels are too many and too dim to be learned separately.

import photons { Click, block_size }
import ./reading { draw, expect_laser, pulse_time }

// Each pixel has its own cable. The tagger counts a delay in whole `step`s.
fn camera(pixels: Int, step: Int) -> List<Click> {
  var x = 1, pulse = 0
  clicks = List.filled_by(4 * block_size, _ => {
    pulse += 1 + draw(edit x) % 12
    pixel = draw(edit x) % pixels
    delay = 131 * pixel + draw(edit x) % 1000
    Click { channel: i32(pixel), time: 2 * pulse_time(pulse) + delay.round_down(step) }
  })

  clicks.sorted_by(click => click.time)
}

test "a camera of 300 pixels finds the laser that one of 240 does" {
  set_time_limit(120s)
  (pixels, step, max_bits) = each((240, 1, 22.2), (300, 1, 26.5), (300, 25, 23.5))
  clicks = camera(pixels, step)
  expect (pixels, step) != (300, 1) or clicks[0] == Click { channel: 294, time: 239_404 }
  expect_laser(clicks, 25_000.74, max_bits)
}
