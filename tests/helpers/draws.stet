// Draws the numbers that the tests make their light from.

import photons { Click }
import random { Rng }
import ../../demo/lab { Setup, Tagger }

// A generator that's simple enough to repeat in any language, for recordings whose clicks and sizes
// are written out in a test. Each recording starts with an `x` of 1.
pub fn draw(edit x: Int) -> Int {
  x = 48_271 * x % 2_147_483_647
  x
}

// When a steady laser with a period of 12,500.37 ps fires this pulse.
pub fn pulse_time(pulse: Int) -> Int { 1_250_037 * pulse / 100 }

// Returns clicks from that laser as a coarser tagger would have timed them. The lab only needs a
// Setup to know when the pulses come, so this one has no detectors.
pub fn timed_by(tagger: Tagger, clicks: [Click]) -> List<Click> {
  Setup { period: 12_500.37, detectors: [] }.retime(clicks, tagger)
}

pub fn any_of<T: Copy>(edit rng: Rng, choices: [T]) -> T { choices[rng.below(choices.size)] }
