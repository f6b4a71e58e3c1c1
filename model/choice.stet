// Chooses how to split a batch's times: by the laser's pulses, the tagger's steps, both or neither.

import parallel
import ../rhythm/comb
import ../rhythm/drift { Track }
import ../rhythm/grid { Period }
import ../rhythm/repeats
import ../rhythm/search { Beat, Beats }
import ../rhythm/ruler { Ruler }
import ../rhythm/steps as exact_steps
import ./batch { Batch, Legend }
import ./layout { Timing }
import ./partners { Counting }
import ./pixels
import ./plan { Plan }
import ./queues

// If there's a `noted_period`, the plan's pulses are the tagger's steps, and the laser's period is
// that many of them. `counting` says how the block's partners are to be found.
pub data Choice { plan: Plan, noted_period: Period? = none, counting: Counting = :in_strips }

// Every timing is tried on a small sample, and those within this many bits a click of the best are
// tried again on a large one.
const close_bits = 0.25

fn small_sample(batch: Batch) -> Size { max(2048, 128 * batch.lane_count) }
fn large_sample(batch: Batch) -> Size { max(16_384, 512 * batch.lane_count) }

// A laser that's weaker than this may have been smeared by the shared lane.
const smeared_strength = 0.25

pub fn smallest(batch: Batch, legend: Legend) -> Choice {
  (tick, named) = (F64(legend.tick), legend.channels.size)
  merged = queues.merge(batch, named)
  in_order = merged?.batch.value else batch
  var found = search.beats(in_order, tick), by_pixel: Batch? = none
  if found.laser_strength() < smeared_strength and pixels.spread(batch, legend) is some(spread) {
    seen = merged?.sort(spread) else spread
    if pixels.beats(seen, tick, found) is some(sharper) { (found, by_pixel) = (sharper, seen) }
  }

  if found.lasers.is_empty() and found.steps.is_empty() {
    return Choice { plan: plan.learn(batch, Timing {}, large_sample(batch)) }
  }

  // Plain gaps come first, so that they win a tie.
  (gaps, others) = parallel.both_complete(
    () => Choice { plan: rough_plan(batch, Timing {}) },
    () => try_beats(Trial { batch: in_order, seen: by_pixel else in_order, tick }, found),
  )

  queued = merged else return best_of(batch, [gaps] + others, large_sample(batch))
  as_they_came = others.flat_map(it => {
    timing = it.plan.layout.timing
    by_laser = if it.counting is :by_laser(slower) { slower } else { timing }
    queued.timings_for(timing).map(each => {
      Choice {
        plan: rough_plan(batch, each),
        noted_period: it.noted_period,
        counting: :in_order(queued.batch, by_laser),
      }
    })
  })

  // A sample could miss all of a channel's clicks, since they come together.
  best_of(batch, [gaps] + as_they_came, batch.times.size)
}

fn best_of(batch: Batch, take tries: List<Choice>, sample_size: Size) -> Choice {
  least = tries.map(it => it.plan.bits).min() else panic("plain gaps are always tried")
  tries.retain(it => it.plan.bits <= least + close_bits * F64(batch.times.size))
  if batch.times.size > large_sample(batch) {
    tries.parallel_each((_, edit it) => {
      it.plan = plan.learn(batch, it.plan.layout.timing, sample_size)
    })
  }

  tries.remove(tries.find_min_by(it => it.plan.bits) else panic("the best is close to itself"))
}

// Plans are for the `batch`, and beats are found and followed in `seen`. That has the same times,
// but may tell more of their channels apart. `tick` is their unit, in picoseconds.
type Trial { batch: read Batch, seen: read Batch, tick: F64 }

// Follows a beat, or the light's whole period if the beat is a fraction of that.
fn Trial.track(self, beat: Beat, unit: F64, steps: Ruler? = none) -> Track? {
  found = try drift.track(@seen, beat, steps, unit)
  repeats.whole(found, unit) else found
}

fn try_beats(trial: Trial, found: Beats) -> List<Choice> {
  Trial { batch, tick, .. } = trial

  // Exact steps cost nothing to code, so the laser is better found in counts of them than in ticks.
  if exact_steps_of(batch, tick, found) is some(steps) {
    (alone, laser) = parallel.both_complete(
      () => rough_plan(batch, Timing { pulses: steps }),
      () => in_steps(trial, steps, found.lasers),
    )

    has_laser = laser is not none
    tries = with_laser(batch, alone, laser)
    if has_laser { return tries }
    return tries + plans_for(trial, tick, found.lasers).map(it => Choice { plan: it })
  }

  tries = parallel
    .map(found.lasers, beat => laser_plans(trial, beat))
    .flatten()
    .map(it => Choice { plan: it })
  if tries.any(it => has_clean_steps(batch, it.plan)) { return tries }

  var by_steps = plans_for(trial, tick, found.steps)
  alone = by_steps.remove(by_steps.find_min_by(it => it.bits) else return tries)
  steps = alone.layout.timing.pulses else panic("a beat's plan has pulses")
  laser = in_steps(trial, steps, found.lasers)
  tries + with_laser(batch, alone, laser)
}

// Under a laser whose period is over this many picoseconds, there may be too few short lags to show
// the steps.
const sparse_period = 50_000.0

fn exact_steps_of(batch: Batch, tick: F64, found: Beats) -> Ruler? {
  for beat in found.steps {
    if exact_steps.exact(batch.times, beat.frequency) is some(steps) { return steps }
  }

  if found.lasers.all(beat => tick <= sparse_period * beat.frequency) { return none }
  exact_steps.guess(batch.times, search.max_step / tick)
}

// Tries the laser's pulses, with any steps that are counted from them.
fn laser_plans(trial: Trial, beat: Beat) -> List<Plan> {
  Trial { batch, tick, .. } = trial
  track = trial.track(beat, tick) else return []
  var plans = List<Plan>()
  if comb.follow(track, tick) is some((pulses, steps)) {
    plans.push(rough_plan(batch, Timing { pulses, steps, are_steps_from_pulse: true }))
    if has_clean_steps(batch, plans[0]) { return plans }
  }

  plans.push(rough_plan(batch, Timing { pulses: track.ruler() }))
  plans
}

// Whether a plan's steps leave so little over that no other timing of these pulses could do better.
fn has_clean_steps(batch: Batch, given: Plan) -> Bool {
  steps = given.layout.timing.steps else return false
  left_over = given.shapes[given.shapes.size - 1].bits / F64(batch.times.size)
  left_over < min(grid.in_ticks(steps.steady_period()).log2() - 1.5, 2.2)
}

// With `steps`, the beats are in counts of those. `unit` is a tick or a step, in picoseconds.
fn plans_for(trial: Trial, unit: F64, beats: [Beat], steps: Ruler? = none) -> List<Plan> {
  parallel
    .map(beats, beat => {
      pulses = trial.track(beat, unit, steps)?.ruler() else return List<Plan>()
      [rough_plan(trial.batch, Timing { pulses, steps })]
    })
    .flatten()
}

// Returns the tries by the laser's pulses in steps, and by those steps alone.
fn with_laser(batch: Batch, take alone: Plan, take laser: Plan?) -> List<Choice> {
  found = take laser else return [Choice { plan: alone }]
  timing = found.layout.timing

  // A rhythm that costs a whole bit a click isn't a laser's. A blind interval can make one. But
  // steps follow a blind interval more closely than pulses, which can outweigh a faint laser.
  if found.bits >= alone.bits + F64(batch.times.size) {
    return [Choice { plan: alone, counting: :by_laser(timing) }]
  }

  noted_period = timing.pulses?.steady_period()
  [Choice { plan: found }, Choice { plan: alone, noted_period, counting: :by_laser(timing) }]
}

// A short batch is learned whole at once.
fn rough_plan(batch: Batch, take timing: Timing) -> Plan {
  is_short = batch.times.size <= large_sample(batch)
  plan.learn(batch, timing, if is_short { batch.times.size } else { small_sample(batch) })
}

// Returns the best plan that finds the laser's pulses in counts of these steps, if there's a slower
// rhythm than theirs.
fn in_steps(trial: Trial, steps: Ruler, lasers: [Beat]) -> Plan? {
  Trial { seen, tick, .. } = trial
  step = grid.in_ticks(steps.steady_period())
  var slower = lasers.map(beat => Beat { ..beat, frequency: beat.frequency * step })
  if slower.is_empty() {
    // A fast or a faint laser may only show once the steps are out of the way.
    var counts = copy seen, remainders = List.filled(seen.times.size, 0)
    steps.split(0, seen.times, edit counts.times, edit remainders)
    found = search.beats(counts, tick * step)
    slower = if found.lasers.is_empty() { found.steps } else { found.lasers }
  }

  var plans = plans_for(trial, tick * step, slower, steps)
  plans.remove(try plans.find_min_by(it => it.bits))
}
