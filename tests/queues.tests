// Gives each buffer's clicks a channel at a time, as a tagger with a queue for each channel does.

import photons { Click, block_size }
import random { Rng }
import ../demo/lab { Detector, Setup, Tagger }
import ./helpers/draws { any_of, draw, pulse_time }
import ./helpers/lights { herald_with, in_buffers, peaks_on_four_channels }
import ./helpers/packing { Packed, expect_laser, pack_and_describe }

test "a laser is found if each buffer's clicks come a channel at a time" {
  set_time_limit(120s)
  var x = 1, pulse = 0
  light = List.filled_by(4 * block_size, _ => {
    pulse += 1 + draw(edit x) % 12
    Click { channel: i32(draw(edit x) % 16), time: pulse_time(pulse) + draw(edit x) % 100 }
  })

  (size, max_bits) = each((1, 14.33), (2048, 15.8), (1000, 15.8))
  clicks = in_buffers(light, size)
  expect size != 2048
    or clicks[..2].map(it => (it.channel, it.time)) == [(0, 3_162_680), (0, 4_837_682)]
  expect_laser(clicks, 12_500.37, max_bits)
}

// The block has to report the laser. Returns each channel's blind pulses and partner.
fn habits_under_laser(block: Packed) -> Map<i32, (Int, i32?)> {
  rhythm = block.rhythm else panic("the laser wasn't found")
  expect (rhythm.period - 12_500.37).abs() <= 0.01
  Map.of(rhythm.channels, it => (it.channel, (it.blind_pulses, it.partner)))
}

test "two peaks in buffers report the whole period, and the habits that they have in order" {
  set_time_limit(120s)
  light = peaks_on_four_channels()
  clicks = in_buffers(light, 2048)
  expect clicks[0] == Click { channel: 0, time: 10_787_899 }

  queued = pack_and_describe(clicks)[0]
  habits = habits_under_laser(queued)
  expect queued.bits <= 17.9
  expect habits.keys().sorted() == [0, 1, 2, 3] and habits.values().all(it => it == (5, none))
  expect habits == habits_under_laser(pack_and_describe(light)[0])
}

test "a herald among dim pixels keeps its partner and its blind interval in buffers" {
  set_time_limit(120s)
  clicks = in_buffers(herald_with(64, block_size), 2048)
  expect clicks[..3].map(click => click.time) == [950_122, 1_475_084, 2_675_110]

  habits = habits_under_laser(pack_and_describe(clicks)[0])
  expect habits[0] == (5, 1) and habits[1] == (5, none)
}

// With `has_pair`, channel 0 follows channel 1, and each buffer then has them the other way round.
fn any_setup(edit rng: Rng, has_pair: Bool) -> Setup {
  (count, lifetime) = (any_of(edit rng, [2, 3, 16, 64]), any_of(edit rng, [0.0, 1000.0]))
  photons = any_of(edit rng, [0.01, 0.15]) / F64(count)
  var detectors = List.filled_by(count, at => {
    Detector { channel: i32(at), photons, strays: photons / 50.0, delay: 150.0 * F64(at), lifetime }
  })

  if has_pair { (detectors[0].delay, detectors[1].lifetime) = (2000.0, 0.0) }
  Setup {
    detectors,
    wander: any_of(edit rng, [0.0, 1e-7]),
    pairs: if has_pair { photons } else { 0.0 },
  }
}

test "buffers of any size change neither the period nor the partners, and cost little" (
  seed: Int,
  has_pair: Bool,
) {
  set_time_limit(120s)
  var rng = random.new(seed)
  setup = any_setup(edit rng, has_pair)
  tagger = Tagger { step: any_of(edit rng, [1.0, 1.0, 78.125]), counts_from_pulse: rng.chance(0.5) }
  var light = setup.retime(setup.record(any_of(edit rng, [40_000, block_size]), seed), tagger)

  // After a pause, the laser has another phase.
  if rng.chance(0.3) {
    for edit click in light[rng.below(light.size)..] { click.time += 625 * 100_000_007 }
  }

  size = (4.0 + 13.0 * rng.float()).exp2().to_int_clamped()
  block = pack_and_describe(in_buffers(light, size))[0]
  rhythm = block.rhythm else panic("the laser wasn't found")
  expect (rhythm.period - setup.period).abs() < 0.01

  partners = rhythm.channels.filter_map(it => it.partner.map(other => (it.channel, other)))
  expect partners == if has_pair { [(1, 0)] } else { [] }

  // Buffers part a pair's clicks, which then can't be coded together. Steps that are counted from a
  // narrow pulse vary by two bits in any order, and take many more spans if it drifts.
  has_counted_steps = tagger.step > 1.0 and tagger.counts_from_pulse
  expect has_pair or has_counted_steps or block.bits < pack_and_describe(light)[0].bits + 2.0
}

test "a dim channel's few pairs are found in buffers, whichever of the two comes first" {
  set_time_limit(120s)
  (herald, dim) = each((i32(0), i32(1)), (i32(1), i32(0)))
  detectors = [
    Detector { channel: herald, photons: 0.01 },
    Detector { channel: dim, delay: 1000.0 },
  ]
  light = Setup { detectors: copy detectors, pairs: 1e-5 }.record(block_size)
  rhythm = pack_and_describe(in_buffers(light, each(64, block_size)))[0].rhythm
  expect rhythm is some(found) and found.channels.map(it => it.partner) == [dim, none]
}

test "wild times don't hide the queues, and a clock that starts again isn't mistaken for them" {
  set_time_limit(120s)
  light = lab.pixel_array.record(block_size)
  var clicks = in_buffers(light, 4096)
  wild = each(Int.min_value(), 1 << 60)
  for at in 1000..block_size by 20_000 { clicks[at].time = wild }
  expect_laser(clicks, lab.pixel_array.period, 22.0)

  restarted = light.map(click => Click { ..click, time: click.time % 4_000_000_000 })
  expect_laser(in_buffers(restarted, 16), lab.pixel_array.period, 23.0)
}
