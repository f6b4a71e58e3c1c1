// Tries light with several peaks in each period, as from interleaved excitation.

import photons { Click, block_size }
import ./reading { draw, expect_laser, pulse_time }

test "light with two peaks in each period is reported with the whole period" {
  set_time_limit(120s)
  var x = 1, pulse = 0
  later = each(3000, 5000, 5500, 5800, 6000)
  clicks = List.filled_by(4 * block_size, _ => {
    pulse += 5 + draw(edit x) % 200
    Click { channel: 1, time: pulse_time(pulse) + later * (draw(edit x) % 2) + draw(edit x) % 100 }
  })

  expect later != 5500 or clicks[..3].map(click => click.time) == [950_114, 1_480_626, 3_555_696]
  expect_laser(clicks, 12_500.37, if later == 3000 { 15.81 } else { 16.3 })
}

test "a laser that really is twice as fast is reported so" {
  set_time_limit(120s)
  var x = 1, pulse = 0
  clicks = List.filled_by(4 * block_size, _ => {
    pulse += 5 + draw(edit x) % 200
    Click { channel: 1, time: pulse_time(pulse) / 2 + draw(edit x) % 100 }
  })

  expect clicks[0].time == 475_108
  expect_laser(clicks, 6250.185, 14.4)
}
