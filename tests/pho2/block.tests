// Codes one block of clicks, by pulses if that's smaller, and otherwise as plain gaps. A block
// holds all that it takes to decode it.

import photons { Click }
import ./wire
import ./drift
import ./grid { Period, Span }
import ./search
import ./batch { Batch, Legend }
import ./gaps
import ./pulses
import ./steps

pub const max_clicks = 1 << 17

type Coding =
  | plain_gaps
  | by_pulses
  | by_pulses_in_steps  // The pulses are found in counts of the tagger's steps.
  | by_steps            // The steps stand in for pulses, and the laser's period is just noted.

pub fn encode(clicks: [Click]) -> List<u8> {
  require 1 <= clicks.size <= max_clicks

  (batched, legend) = batch.of_clicks(clicks)
  (coding, coded) = smallest_coding(batched, F64(legend.tick))
  var out = List<u8>()
  wire.put(edit out, clicks.size)
  legend.write(edit out)
  wire.put(edit out, Int(coding))
  out.extend(coded)
  out
}

fn smallest_coding(batched: Batch, tick: F64) -> (Coding, List<u8>) {
  found = search.frequencies(batched, tick)
  var tries = List<(Coding, List<u8>)>()
  if best_fit(batched, found.lasers) is some(laser) { tries.push((:by_pulses, laser.coded)) }
  if best_fit(batched, found.steps) is some(step) {
    tries.push(coding_in_steps(batched, tick, step, found.lasers))
  }

  // The gaps' estimate leaves out some headers, so they aren't written if it's already beaten.
  plain = gaps.split(batched)
  if tries.all(each => F64(8 * each.1.size) >= plain.bits()) {
    var coded = List<u8>()
    plain.write(edit coded)
    tries.insert(0, (:plain_gaps, coded))
  }

  tries.sort_by(each => each.1.size)
  tries.remove(0)
}

// A batch that's coded by the pulses of one frequency.
type Fit { frequency: F64, spans: List<Span>, coded: List<u8> }

fn best_fit(batched: Batch, frequencies: [F64]) -> Fit? {
  fits = frequencies.filter_map(frequency => {
    spans = try drift.track(batched, frequency)
    Fit { frequency, coded: pulses.encode(batched, spans), spans }
  })

  fits.min_by(fit => fit.coded.size)
}

// Takes a fast rhythm for the tagger's step if there's a slower one, and otherwise for the laser.
fn coding_in_steps(batched: Batch, tick: F64, step: Fit, lasers: [F64]) -> (Coding, List<u8>) {
  (counts, remainders) = steps.split(batched, step.spans)
  var slower = lasers.map(frequency => frequency / step.frequency)
  if slower.is_empty() {
    // A fast or a faint laser may only show once the steps are out of the way.
    found = search.frequencies(counts, tick / step.frequency)
    slower = if found.lasers.is_empty() { found.steps } else { found.lasers }
  }

  laser = best_fit(counts, slower) else return (:by_pulses, step.coded)
  extra_bytes = laser.coded.size + remainders.size - step.coded.size
  if extra_bytes <= 0 { return (:by_pulses_in_steps, laser.coded + remainders) }

  // A rhythm that costs a whole bit a click isn't a laser's. A blind interval can make one.
  if 8 * extra_bytes >= batched.times.size { return (:by_pulses, step.coded) }

  // Steps follow a blind interval more closely than pulses, which can outweigh a faint laser.
  var noted = List<u8>()
  wire.put(edit noted, longest_period(laser.spans))
  (:by_steps, noted + step.coded)
}

fn longest_period(spans: [Span]) -> Period {
  spans.max_by(span => span.clicks)?.period else panic("a block has at least one span")
}
