// Tries lasers from 10 Hz up, whose pulses are a tiny part of their periods.

import photons { Click, block_size }
import random { Rng }
import ./helpers/draws { any_of, draw }
import ./helpers/packing { pack_and_describe }

// With `has_strays`, every tenth click is one.
fn steady(period: Int, blocks: Size, has_strays: Bool) -> List<Click> {
  var x = 1, pulse = 0
  List.filled_by(blocks * block_size, i => {
    pulse += 1 + draw(edit x) % 5
    delay = if has_strays and i % 10 == 9 {
      draw(edit x) % period
    } else {
      draw(edit x) % 200 + draw(edit x) % 200
    }

    Click { channel: 1, time: pulse * period + delay }
  })
}

fn expect_found(clicks: [Click], period: Int, max_bits: F64) {
  for block in pack_and_describe(clicks) {
    expect block.rhythm is some(found) and (found.period / F64(period) - 1.0).abs() <= 1e-6
    expect block.bits <= max_bits
  }
}

test "every block reports a laser of 10 Hz, 100 Hz or 1 MHz, and is as small" {
  set_time_limit(120s)
  period = each(100_000_123_457, 10_000_012_347, 1_000_123)
  expect_found(steady(period, 10, false), period, 11.0)
}

test "every block reports a laser of 10 kHz or 1 kHz among strays, and is as small" {
  set_time_limit(120s)
  (period, max_bits) = each((100_000_123, 13.5), (1_000_001_237, 13.9))
  expect_found(steady(period, 20, true), period, max_bits)
}

// Plain gaps can learn the steps of so short a pulse, and are smaller unless the pulses use them
// too.
test "every block reports a slow laser behind a free-running tagger" {
  set_time_limit(120s)
  period = each(100_000_123_457, 1_000_001_237, 1_000_123)
  clicks = steady(period, 2, false).map(it => Click { ..it, time: it.time * 8 / 625 * 625 / 8 })
  expect_found(clicks, period, 4.8)
}

// A block of light that any laser could give. The lab's floats are too coarse for weeks of it.
data Light {
  channels: Int,
  wait: F64,  // The mean number of pulses from one click to the next.
  jitter: F64,
  lifetime: F64,
  stray_share: F64,
  // The part of the period that they fall in. Less than all of it is an afterglow.
  stray_reach: F64,
  pause_at: Int,
  step: Int,  // The tagger's, in eighths of a picosecond.
  counts_from_pulse: Bool,
  seed: Int,
}

fn any_light(edit rng: Rng) -> Light {
  Light {
    channels: any_of(edit rng, [1, 1, 2, 4, 16]),
    wait: any_of(edit rng, [2.0, 5.0, 30.0, 500.0]),
    jitter: any_of(edit rng, [3.0, 30.0, 300.0]),
    lifetime: any_of(edit rng, [0.0, 0.0, 1000.0]),
    stray_share: any_of(edit rng, [0.0, 0.0, 0.01, 0.1, 0.3, 0.5]),
    stray_reach: any_of(edit rng, [1.0, 1.0, 0.3, 0.02]),
    pause_at: rng.below(4 * block_size),
    step: any_of(edit rng, [8, 8, 8, 128, 625]),
    counts_from_pulse: rng.chance(0.5),
    seed: rng.below(1 << 30),
  }
}

// `period` is in thousandths of a picosecond.
fn Light.under(self, period: Int) -> List<Click> {
  var rng = random.new(@seed), pulses = 0.0
  var is_stray = List.filled_by(block_size, i => F64(i) < @stray_share * F64(block_size))
  rng.shuffle(edit is_stray)
  clicks = List.filled_by(block_size, i => {
    pulses -= @wait * (1.0 - rng.float()).ln() - if i == @pause_at { 1e6 } else { 0.0 }
    channel = rng.below(@channels)
    lit = 2000.0
      + 700.0 * F64(channel)
      + @jitter * rng.normal()
      - @lifetime * (1.0 - rng.float()).ln()
    stray = rng.float() * @stray_reach * F64(period / 1000)
    delay = (if is_stray[i] { stray } else { lit }).to_int_clamped()
    flash = i128(pulses.to_int_clamped()) * period / 1000
    origin = if @counts_from_pulse { flash } else { 0 }
    Click {
      channel: i32(channel),
      time: Int(origin + (flash + delay - origin) * 8 / @step * @step / 8),
    }
  })

  clicks.sorted_by(click => click.time)
}

// The slow laser's period has to be reported. Returns how many more bits a click takes under it
// than at 1 MHz, besides those that a stray needs to say where it is in a longer period.
fn extra_bits(light: Light, period: Int) -> F64 {
  bits = [period, 1_000_003_370].map(tried => {
    block = pack_and_describe(light.under(tried))[0]
    if tried == period {
      expect block.rhythm is some(found) and (1000.0 * found.period / F64(tried) - 1.0).abs() < 1e-6
    }

    block.bits - light.stray_share * F64(tried).log2()
  })

  bits[0] - bits[1]
}

test "a steady laser of 10 Hz to 100 kHz is reported, and packs as a fast one does" (seed: Int) {
  set_time_limit(120s)
  var rng = random.new(seed)
  light = any_light(edit rng)
  decades = if rng.chance(0.3) { 0.001 } else { 4.0 }
  extra = extra_bits(light, (1e14 * (0.1).pow(decades * rng.float())).to_int_clamped())

  // Steps that are counted from a slow laser's pulses can't be followed out to its strays. How
  // other steps happen to round, and how a glow overlaps a decay, are each worth up to a bit.
  if light.counts_from_pulse and light.step > 8 and light.stray_share > 0.0 { return }
  expect extra < if light.step == 8 and light.stray_reach == 1.0 { 0.5 } else { 1.5 }
}
