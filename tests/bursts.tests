// Tries light that comes in bursts, as from single molecules that cross the focus.

import photons { Click, block_size }
import ./reading { draw, expect_laser, pulse_time }

test "a steady laser is found if its light comes in bursts, among strays" {
  set_time_limit(120s)
  var x = 1, pulse = 0, stray = 0
  var times = List.filled_by(4 * block_size, i => {
    pulse += 5 + draw(edit x) % 200
    if i % 40 == 0 { pulse += draw(edit x) % 1_600_000 }
    pulse_time(pulse) + min(draw(edit x) % 6000, draw(edit x) % 6000)
  })

  while stray <= times[4 * block_size - 1] {
    stray += draw(edit x) % 2_000_000_000
    times.push(stray)
  }

  times.sort()
  expect times[..3] == [1_404_167_123, 2_573_451_808, 2_574_026_349]
  expect_laser(times[..4 * block_size].map(time => Click { channel: 1, time }), 12_500.37, 24.0)
}
