// Tries whole recordings that have a rhythm, and everything that might upset one.

import photons { Click }
import random { Rng }
import ../stream/frame
import ./helpers/frames { recording_of }
import ./helpers/reading { first_block }
import ./helpers/samples { pho1 }
import ./plain

// Channel 1 has a blind interval, and 2 is its partner. Channel 3 fires twice in a pulse.
fn rhythmic_clicks(edit rng: Rng) -> List<Click> {
  period_thousandths = 2_000_000 + rng.below(1 << rng.between(1, 40))
  (blind, lag, jitter) = (rng.below(20), rng.below(3), 1 << rng.below(8))
  is_tied = rng.chance(0.5)
  var clicks = List<Click>(), pulse = 0
  for _ in 0..200 {
    pulse += blind + 1 + rng.below(30)
    flash = pulse * period_thousandths / 1000
    time = flash + rng.below(jitter)
    echo = if is_tied { time + 9 } else { flash + 300 }
    clicks.push(Click { channel: if rng.chance(0.7) { 1 } else { 3 }, time })
    if clicks[clicks.size - 1].channel == 3 {
      clicks.push(Click { channel: 3, time: echo })
    } else if rng.chance(0.6) {
      clicks.push(Click { channel: 2, time: echo + lag * period_thousandths / 1000 })
    }
  }

  clicks
}

fn unruly_clicks(edit rng: Rng) -> List<Click> {
  var clicks = rhythmic_clicks(edit rng)
  (start, tick) = (Int.wrap(rng.next()), rng.between(1, 3))
  for edit click in clicks { click.time = start +% click.time * tick }
  for _ in 0..rng.below(12) {
    at = rng.between(1, clicks.size - 1)
    any_size = Int.wrap(rng.next()) >> rng.below(64)
    match rng.below(5) {
      0 => clicks[at].time = clicks[at - 1].time
      1 => clicks.swap(at, rng.below(at))
      2 => clicks[at].channel = i32.wrap(any_size)
      3 => clicks[at].time = clicks[at].time +% any_size
      else => for edit click in clicks[at..] { click.time = click.time +% any_size }
    }
  }

  clicks
}

test "an unruly recording comes back, from the package and from the plain decoder" (seed: Int) {
  var rng = random.new(seed)
  clicks = unruly_clicks(edit rng)
  bytes = photons.pack(clicks)
  expect photons.unpack(bytes) == clicks
  expect plain.unpack(bytes) == clicks
}

test "the plain decoder reads any clicks" (clicks: List<Click>) {
  expect plain.unpack(photons.pack(clicks)) == clicks
}

test "most of those recordings are coded by pulses, so that coding is what they try" {
  var rng = random.new(1)
  blocks = List.filled_by(20, _ => first_block(photons.pack(unruly_clicks(edit rng))))
  expect blocks.count(block => block.rhythm is not none) >= 15
}

// A checksum doesn't stop someone who means harm. Such a block may decode to other clicks.
test "a forged block is decoded or refused, and never panics" (seed: Int, has_rhythm: Bool) {
  var rng = random.new(seed), clicks = unruly_clicks(edit rng)
  if not has_rhythm { rng.shuffle(edit clicks) }
  bytes = photons.pack(clicks)
  for _ in 0..20 {
    var body = copy bytes[frame.header_size..frame.header_size + bytes.load_le32(12)]
    at = rng.below(rng.between(1, body.size))
    body[at] ^= u8(1) << rng.below(8)
    block = first_block(recording_of(body)) catch error {
      expect error == photons.Error { problem: :damaged, offset: 0 }
      continue
    }

    expect block.clicks.size == clicks.size
  }
}

test "a recording in the first format still opens" {
  clicks = List.filled_by(400, i => {
    time = (i * 9 + i * i % 7) * 1_250_037 / 100 + 64 * (i * i * i % 11)
    Click { channel: i32(i % 2), time }
  })

  expect pho1.starts_with("PHO1")
  expect photons.unpack(pho1) == clicks + clicks[..5]
  expect first_block(pho1).rhythm?.period == 12_500.370062351227
}
