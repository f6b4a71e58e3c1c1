// Chooses how to split a batch's times: by the laser's pulses, the tagger's steps, both or neither.

import parallel
import ../rhythm/comb
import ../rhythm/drift
import ../rhythm/grid { Period }
import ../rhythm/search { Beat, Beats }
import ../rhythm/ruler { Ruler }
import ../rhythm/steps as exact_steps
import ./batch { Batch }
import ./layout { Timing }
import ./plan { Plan }

// If there's a `noted_period`, the plan's pulses are the tagger's steps, and the laser's period is
// that many of them.
pub data Choice { plan: Plan, noted_period: Period? }

// Every timing is tried on a small sample, and those within this many bits a click of the best are
// tried again on a large one.
const close_bits = 0.25

fn small_sample(batch: Batch) -> Size { max(2048, 128 * batch.lane_count) }
fn large_sample(batch: Batch) -> Size { max(16_384, 512 * batch.lane_count) }

// A timing that has been tried. If `is_step`, its pulses may be the tagger's steps.
type Try { plan: Plan, is_step: Bool = false }

// `tick` is the batch's unit, in picoseconds.
pub fn smallest(batch: Batch, tick: F64) -> Choice {
  found = search.beats(batch, tick)
  if found.lasers.is_empty() and found.steps.is_empty() {
    return Choice { plan: plan.learn(batch, Timing {}, large_sample(batch)), noted_period: none }
  }

  // Plain gaps come first, so that they win a tie.
  (gaps, (others, noted_period)) =
    parallel.both_complete(() => rough_plan(batch, Timing {}), () => try_beats(batch, tick, found))
  var tries: List<Try> = [Try { plan: gaps }] + others
  least = tries.map(it => it.plan.bits).min() else panic("plain gaps are always tried")
  tries.retain(it => it.plan.bits <= least + close_bits * F64(batch.times.size))
  if batch.times.size > large_sample(batch) {
    tries.parallel_each((_, edit it) => {
      it.plan = plan.learn(batch, it.plan.layout.timing, large_sample(batch))
    })
  }

  best =
    tries.remove(tries.find_min_by(it => it.plan.bits) else panic("the best is close to itself"))
  Choice { noted_period: if best.is_step { noted_period } else { none }, plan: take best.plan }
}

// Also returns the laser's period in steps, if it's worth noting where the steps alone are smaller.
fn try_beats(batch: Batch, tick: F64, found: Beats) -> (List<Try>, Period?) {
  // Exact steps cost nothing to code, so the laser is better found in counts of them than in ticks.
  if found.steps.filter_map(beat => exact_steps.exact(batch.times, beat.frequency)).first()
      is some(steps) {
    (alone, laser) = parallel.both_complete(
      () => rough_plan(batch, Timing { pulses: steps }),
      () => in_steps(batch, tick, steps, found.lasers),
    )

    has_laser = laser is not none
    (tries, noted_period) = with_laser(batch, alone, laser)
    if has_laser { return (tries, noted_period) }
    return (tries + plans_for(batch, found.lasers).map(it => Try { plan: it }), noted_period)
  }

  tries = parallel
    .map(found.lasers, beat => laser_plans(batch, tick, beat))
    .flatten()
    .map(it => Try { plan: it })
  if tries.any(it => has_clean_steps(batch, it.plan)) { return (tries, none) }

  var by_steps = plans_for(batch, found.steps)
  alone = by_steps.remove(by_steps.find_min_by(it => it.bits) else return (tries, none))
  steps = alone.layout.timing.pulses else panic("a beat's plan has pulses")
  laser = in_steps(batch, tick, steps, found.lasers)
  (stepped, noted_period) = with_laser(batch, alone, laser)
  (tries + stepped, noted_period)
}

// Tries the laser's pulses, with any steps that are counted from them.
fn laser_plans(batch: Batch, tick: F64, beat: Beat) -> List<Plan> {
  track = drift.track(batch, beat) else return []
  var plans = List<Plan>()
  if comb.follow(track, tick) is some((pulses, steps)) {
    plans.push(rough_plan(batch, Timing { pulses, steps, are_steps_from_pulse: true }))
    if has_clean_steps(batch, plans[0]) { return plans }
  }

  plans.push(rough_plan(batch, Timing { pulses: track.ruler() }))
  plans
}

// Whether a plan's steps leave so little over that no other timing of these pulses could do better.
fn has_clean_steps(batch: Batch, given: Plan) -> Bool {
  steps = given.layout.timing.steps else return false
  left_over = given.shapes[given.shapes.size - 1].bits / F64(batch.times.size)
  left_over < min(grid.in_ticks(steps.steady_period()).log2() - 1.5, 2.2)
}

// With `steps`, the beats are in counts of those.
fn plans_for(batch: Batch, beats: [Beat], steps: Ruler? = none) -> List<Plan> {
  parallel
    .map(beats, beat => {
      pulses = drift.track(batch, beat, steps)?.ruler() else return List<Plan>()
      [rough_plan(batch, Timing { pulses, steps })]
    })
    .flatten()
}

// Returns the tries by steps alone and by the laser's pulses in them, and the laser's period.
fn with_laser(batch: Batch, take alone: Plan, take laser: Plan?) -> (List<Try>, Period?) {
  // A rhythm that costs a whole bit a click isn't a laser's. A blind interval can make one. But
  // steps follow a blind interval more closely than pulses, which can outweigh a faint laser.
  if take laser is some(found) and found.bits < alone.bits + F64(batch.times.size) {
    period = found.layout.timing.pulses?.steady_period()
    return ([Try { plan: found }, Try { plan: alone, is_step: true }], period)
  }

  ([Try { plan: alone, is_step: true }], none)
}

// A short batch is learned whole at once.
fn rough_plan(batch: Batch, take timing: Timing) -> Plan {
  is_short = batch.times.size <= large_sample(batch)
  plan.learn(batch, timing, if is_short { batch.times.size } else { small_sample(batch) })
}

// Returns the best plan that finds the laser's pulses in counts of these steps, if there's a slower
// rhythm than theirs.
fn in_steps(batch: Batch, tick: F64, steps: Ruler, lasers: [Beat]) -> Plan? {
  step = grid.in_ticks(steps.steady_period())
  var slower = lasers.map(beat => Beat { ..beat, frequency: beat.frequency * step })
  if slower.is_empty() {
    // A fast or a faint laser may only show once the steps are out of the way.
    var counts = batch, remainders = List.filled(batch.times.size, 0)
    steps.split(0, batch.times, edit counts.times, edit remainders)
    found = search.beats(counts, tick * step)
    slower = if found.lasers.is_empty() { found.steps } else { found.lasers }
  }

  var plans = plans_for(batch, slower, steps)
  plans.remove(try plans.find_min_by(it => it.bits))
}
