// Light that's hard to pack, from the steady laser of draws.stet. It's the same on every run, and
// is tried both by tests and by a built program.

import photons { Click, block_size }
import ./draws { draw, pulse_time }

// Gives each buffer's clicks a channel at a time, as a tagger with a queue for each channel does.
pub fn in_buffers(clicks: [Click], size: Size) -> List<Click> {
  clicks.chunks(size).map(buffer => buffer.sorted_by(click => click.channel)).flatten()
}

// A block with two peaks that are half a period apart. The later one has one click in `odds`.
pub fn opposite_peaks(odds: Int) -> List<Click> {
  var x = 1, pulse = 0
  List.filled_by(block_size, _ => {
    pulse += 5 + draw(edit x) % 200
    later = if draw(edit x) % odds == 0 { 6250 } else { 0 }
    Click { channel: 1, time: pulse_time(pulse) + later + draw(edit x) % 100 }
  })
}

// A block on four channels, which each see two like peaks that are 5,500 ps apart.
pub fn peaks_on_four_channels() -> List<Click> {
  var x = 1, pulse = 0
  List.filled_by(block_size, _ => {
    pulse += 5 + draw(edit x) % 200
    channel = i32(draw(edit x) % 4)
    Click { channel, time: pulse_time(pulse) + 5500 * (draw(edit x) % 2) + draw(edit x) % 100 }
  })
}

// Channel 1 follows a fifth of channel 0's clicks, and the pixels share another three tenths.
pub fn herald_with(pixels: Int, count: Size) -> List<Click> {
  var clicks = List<Click>(), x = 1, pulse = 0
  while clicks.size < count {
    pulse += 5 + draw(edit x) % 200
    clicks.push(Click { channel: 0, time: pulse_time(pulse) + draw(edit x) % 100 })
    tenth = draw(edit x) % 10
    if tenth >= 5 { continue }
    channel = if tenth < 2 { 1 } else { 2 + draw(edit x) % pixels }
    clicks.push(Click {
      channel: i32(channel),
      time: pulse_time(pulse) + 1000 + draw(edit x) % 100,
    })
  }

  clicks.truncate(count)
  clicks
}
