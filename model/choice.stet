// Chooses how to split a batch's times: by the laser's pulses, the tagger's steps, both or neither.

import parallel
import ../rhythm/drift
import ../rhythm/grid { Period }
import ../rhythm/search
import ./batch { Batch }
import ./layout { Timing }
import ./plan { Plan }

// If there's a `noted_period`, the plan's pulses are the tagger's steps, and the laser's period is
// that many of them.
pub data Choice { plan: Plan, noted_period: Period? }

// Every timing is tried on a small sample, and those within this many bits a click of the best are
// tried again on a large one.
const close_bits = 0.25

fn small_sample(batch: Batch) -> Size { max(2048, 128 * batch.lane_count) }
fn large_sample(batch: Batch) -> Size { max(16_384, 512 * batch.lane_count) }

// A timing that follows one frequency, or none for plain gaps.
type Try { frequency: F64?, is_step: Bool = false, plan: Plan }

// `tick` is the batch's unit, in picoseconds.
pub fn smallest(batch: Batch, tick: F64) -> Choice {
  found = search.beats(batch, tick)
  if found.lasers.is_empty() and found.steps.is_empty() {
    return Choice { plan: plan.learn(batch, Timing {}, large_sample(batch)), noted_period: none }
  }

  frequencies = (found.lasers + found.steps).map(beat => beat.frequency)
  var tries = List<Try>()
  for each in take parallel.filled_by(frequencies.size + 1, at => {
    frequency = frequencies.get(at)
      else return Try { frequency: none, plan: rough_plan(batch, Timing {}) }
    timing = Timing { pulses: try drift.track(batch, frequency) }
    some(Try { frequency, is_step: at >= found.lasers.size, plan: rough_plan(batch, timing) })
  }) {
    if take each is some(tried) { tries.push(tried) }
  }

  // Only the best of the steps goes on, and then the laser is looked for in counts of it.
  var noted_period: Period? = none
  if tries.find_min_by(it => (not it.is_step, it.plan.bits)) is some(at) and tries[at].is_step {
    step = tries.remove(at)
    tries.retain(it => not it.is_step)
    if in_steps(batch, tick, step, found.lasers.map(beat => beat.frequency)) is some(laser) {
      // A rhythm that costs a whole bit a click isn't a laser's. A blind interval can make one. But
      // steps follow a blind interval more closely than pulses, which can outweigh a faint laser.
      if laser.bits < step.plan.bits + F64(batch.times.size) {
        noted_period = laser.layout.timing.pulses?.steady_period()
        tries.push(Try { frequency: step.frequency, plan: laser })
      }
    }

    tries.push(step)
  }

  // Plain gaps win a tie.
  tries.sort_by(it => it.frequency is not none)
  least = tries.map(it => it.plan.bits).min() else panic("plain gaps are always tried")
  tries.retain(it => it.plan.bits <= least + close_bits * F64(batch.times.size))
  if batch.times.size > large_sample(batch) {
    tries.parallel_each((_, edit it) => {
      it.plan = plan.learn(batch, it.plan.layout.timing, large_sample(batch))
    })
  }

  best =
    tries.remove(tries.find_min_by(it => it.plan.bits) else panic("the best is close to itself"))
  Choice { noted_period: if best.is_step { noted_period } else { none }, plan: take best.plan }
}

// A short batch is learned whole at once.
fn rough_plan(batch: Batch, take timing: Timing) -> Plan {
  is_short = batch.times.size <= large_sample(batch)
  plan.learn(batch, timing, if is_short { batch.times.size } else { small_sample(batch) })
}

// Returns the best plan that finds the laser's pulses in counts of these steps, if there's a slower
// rhythm than theirs.
fn in_steps(batch: Batch, tick: F64, step: Try, lasers: [F64]) -> Plan? {
  (steps, step_frequency) = (try step.plan.layout.timing.pulses, try step.frequency)
  var counts = batch, remainders = List.filled(batch.times.size, 0)
  steps.split(0, batch.times, edit counts.times, edit remainders)
  var slower = lasers.map(frequency => frequency / step_frequency)
  if slower.is_empty() {
    // A fast or a faint laser may only show once the steps are out of the way.
    found = search.beats(counts, tick / step_frequency)
    slower =
      (if found.lasers.is_empty() { found.steps } else { found.lasers }).map(beat => beat.frequency)
  }

  var plans = slower.filter_map(frequency => {
    rough_plan(batch, Timing { pulses: try drift.track(counts, frequency), steps })
  })

  plans.remove(try plans.find_min_by(it => it.bits))
}
