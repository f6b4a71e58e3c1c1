// Gives each buffer's clicks a channel at a time, as a tagger with a queue for each channel does.

import photons { Click, block_size }
import ./reading { draw, expect_laser, pulse_time }

fn in_buffers(clicks: [Click], size: Size) -> List<Click> {
  clicks.chunks(size).map(buffer => buffer.sorted_by(click => click.channel)).flatten()
}

test "a laser is found if each buffer's clicks come a channel at a time" {
  set_time_limit(120s)
  var x = 1, pulse = 0
  light = List.filled_by(4 * block_size, _ => {
    pulse += 1 + draw(edit x) % 12
    Click { channel: i32(draw(edit x) % 16), time: pulse_time(pulse) + draw(edit x) % 100 }
  })

  (size, max_bits) = each((1, 14.33), (2048, 15.8), (1000, 15.8))
  clicks = in_buffers(light, size)
  expect size != 2048
    or clicks[..2].map(it => (it.channel, it.time)) == [(0, 3_162_680), (0, 4_837_682)]
  expect_laser(clicks, 12_500.37, max_bits)
}
