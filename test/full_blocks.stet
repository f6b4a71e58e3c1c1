// Tries full-size blocks, which take too long for the ordinary tests.

import photons { Click, Packer, block_size }
import random
import ../demo/lab { Detector, Setup }

fn main() {
  check_block_edges()
  check_growing_blocks()
  check_faint_partner()

  // A click has 8.08 bits of entropy in its skip, and 6.95 in its jitter.
  laser = Setup { wander: 1e-7, detectors: [Detector { channel: 1, photons: 0.01, blind: 1000 }] }
  check_size("a drifting laser", laser.record(3 * block_size), 15.03 + 0.1)

  // 1,000 pixels are more than can have tables of their own, and 255 are just as many.
  for count in [255, 1000] {
    pixels = List.filled_by(block_size, i => Click { channel: i32(i % count), time: 12_500 * i })
    check_size("{count} pixels", pixels, F64(count).log2() + 0.1)
  }

  var rng = random.new(1)
  noise = List.filled_by(block_size, _ => {
    Click { channel: i32.wrap(rng.next()), time: Int.wrap(rng.next()) }
  })

  check_size("noise", noise, 96.1)
  summary_bits = 8.0 * 24.0 / F64(block_size)
  check_size("one click, repeated", List.filled(block_size, noise[0]), 0.01 + summary_bits)
}

fn check_block_edges() {
  clicks = lab.photon_pairs.record(3 * block_size + 1)
  for count in [block_size - 1, block_size, block_size + 1, clicks.size] {
    check_size("{count} clicks", clicks[..count], 14.3)
  }

  for piece in [1000, block_size, block_size + 1] { check_pushes(clicks, piece) }
}

// `pack` guesses its result's size from the first few dozen blocks, and here it guesses too low.
fn check_growing_blocks() {
  var rng = random.new(2)
  clicks = List.filled_by(100 * block_size + 7, i => {
    Click { channel: 1, time: if i < 50 * block_size { i } else { rng.below(1 << 20) } }
  })

  check_size("growing blocks", clicks, 11.0)
  check_pushes(clicks, 10_000)
}

// A sample of the block would have only a few of these 60 pairs.
fn check_faint_partner() {
  var rng = random.new(3), clicks = List<Click>(), pulse = 0
  for i in 0..block_size - 60 {
    pulse += 40 + rng.below(50)
    clicks.push(Click { channel: i32(i % 2), time: 12_500 * pulse + rng.below(100) })
    if i % 2000 == 0 and i < 120_000 {
      clicks.push(Click { channel: 1, time: 12_500 * (pulse + 2) + rng.below(100) })
    }
  }

  var unpacker = photons.Unpacker.new()
  unpacker.push(photons.pack(clicks))
  rhythm = unpacker.next()?.rhythm else panic("the laser wasn't found")
  if not rhythm.channels.any(it => it.channel == 0 and it.partner == 1) {
    panic("a faint partner wasn't found")
  }
}

// `pack` works on several blocks at once, and small pushes on one.
fn check_pushes(clicks: [Click], piece: Size) {
  var packer = Packer.new(), bytes = List<u8>()
  for chunk in clicks.chunks(piece) { bytes.append(packer.push(chunk)) }
  bytes.append(packer.finish())
  if bytes != photons.pack(clicks) { panic("pushing {piece} clicks at a time gave other bytes") }
}

fn check_size(name: Str, clicks: [Click], max_bits: F64) {
  bytes = photons.pack(clicks)
  if photons.unpack(bytes) != clicks { panic("{name}: the clicks didn't come back") }
  bits = F64(8 * bytes.size) / F64(clicks.size)
  if bits > max_bits {
    panic("{name}: a click took {bits} bits, and not at most {max_bits}")
  }
}
