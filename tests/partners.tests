// Tells detectors that fire together from those that only do so by chance.

import photons { Click, block_size }
import ./reading { blocks_of, draw }

// Returns each block's channels that have partners, with those partners, in order.
fn partners_in(clicks: [Click]) -> List<List<(i32, i32)>> {
  blocks_of(clicks).map(block => {
    rhythm = block.rhythm else panic("the laser wasn't found")
    rhythm.channels.filter_map(it => it.partner.map(other => (it.channel, other))).sorted()
  })
}

// Each channel fires at one pulse in `alone`. Channels 1 and 2 also do at one in `paired`.
fn three_blocks(channels: i32, alone: Int, paired: Int? = none) -> List<Click> {
  var clicks = List<Click>(), x = 1, pulse = 0
  while clicks.size < 3 * block_size {
    is_pair = paired is some(odds) and draw(edit x) % odds == 0
    start = clicks.size
    for channel in 1..=channels {
      if draw(edit x) % alone == 0 or (is_pair and channel <= 2) {
        clicks.push(Click { channel, time: 12_500 * pulse + draw(edit x) % 2000 })
      }
    }

    clicks[start..].sort_by(click => click.time)
    pulse += 1
  }

  clicks.truncate(3 * block_size)
  clicks
}

test "bright, independent detectors have no partners" {
  set_time_limit(120s)
  (channels, alone) = each((i32(4), 20), (i32(2), 10))
  expect partners_in(three_blocks(channels, alone)) == [[], [], []]
}

test "a real pair is reported among independent detectors, and they aren't" {
  set_time_limit(120s)
  (alone, paired) = each((20, 100), (200, 1000))
  for found in partners_in(three_blocks(4, alone, paired)) { expect found == [(1, 2), (2, 1)] }
}
