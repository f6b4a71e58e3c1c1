// Compares the package with the plain packer that it replaced.

import photons { Click }
import ../demo/lab { Tagger }
import ./helpers/reading { first_block }
import ./pho2/packer
import ./pho2/plain
import ./plain as plain_now

fn expect_as_good(clicks: [Click]) {
  (before, now) = (packer.pack(clicks), photons.pack(clicks))
  expect photons.unpack(before) == clicks and photons.unpack(now) == clicks
  expect F64(now.size) <= 1.01 * F64(before.size)

  (told_before, told_now) = (first_block(before).rhythm, first_block(now).rhythm)
  expect (told_before is none) == (told_now is none)
  if told_before is some(first) and told_now is some(second) {
    expect (second.period / first.period - 1.0).abs() < 1e-6
    expect second.channels.map(it => it.channel) == first.channels.map(it => it.channel)
  }
}

test "any clicks that the plain packer packed still open" (clicks: List<Click>) {
  bytes = packer.pack(clicks)
  expect photons.unpack(bytes) == clicks and plain.unpack(bytes) == clicks
}

test "a lab's recording packs as small as the plain packer made it, with the same rhythm" {
  set_time_limit(120s)
  setup = each(lab.fluorescence, lab.photon_pairs, lab.pixel_array, lab.lamp)
  tagger = each(
    Tagger { step: 1.0, counts_from_pulse: false },
    Tagger { step: 78.125, counts_from_pulse: false },
    Tagger { step: 16.0, counts_from_pulse: true },
  )

  expect_as_good(setup.retime(setup.record(20_000), tagger))
}

// Only a long block is learned from a sample, and has several strips.
test "a long block with oddities that its sample may miss is read by the plain decoder" {
  set_time_limit(120s)
  setup = each(lab.fluorescence, lab.photon_pairs)
  tagger = each(
    Tagger { step: 78.125, counts_from_pulse: false },
    Tagger { step: 16.0, counts_from_pulse: true },
  )

  var clicks = setup.retime(setup.record(34_000), tagger)
  for at in [5, 17_001, 32_767, 32_768, 33_999] {
    clicks[at].channel = i32(-at)
    clicks[at - 3].time += at * at * at
  }

  bytes = photons.pack(clicks)
  expect photons.unpack(bytes) == clicks and plain_now.unpack(bytes) == clicks
}
