// Tries lasers from 10 Hz up, whose pulses are a tiny part of their periods.

import photons { Click, block_size }
import ./reading { blocks_of, draw }

// With `has_strays`, every tenth click is one.
fn steady(period: Int, blocks: Size, has_strays: Bool) -> List<Click> {
  var x = 1, pulse = 0
  List.filled_by(blocks * block_size, i => {
    pulse += 1 + draw(edit x) % 5
    delay = if has_strays and i % 10 == 9 {
      draw(edit x) % period
    } else {
      draw(edit x) % 200 + draw(edit x) % 200
    }

    Click { channel: 1, time: pulse * period + delay }
  })
}

fn expect_found(clicks: [Click], period: Int, max_bits: F64) {
  for block in blocks_of(clicks) {
    expect block.rhythm is some(found) and (found.period / F64(period) - 1.0).abs() <= 1e-6
    expect block.bits <= max_bits
  }
}

test "every block reports a laser of 10 Hz, 100 Hz or 1 MHz, and is as small" {
  set_time_limit(120s)
  period = each(100_000_123_457, 10_000_012_347, 1_000_123)
  expect_found(steady(period, 10, false), period, 11.0)
}

test "every block reports a laser of 10 kHz or 1 kHz among strays, and is as small" {
  set_time_limit(120s)
  (period, max_bits) = each((100_000_123, 13.5), (1_000_001_237, 13.9))
  expect_found(steady(period, 20, true), period, max_bits)
}
