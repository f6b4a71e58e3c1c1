// Chooses how to split a batch's times: by the laser's pulses, the tagger's steps, both or neither.

import parallel
import ../rhythm/comb
import ../rhythm/grid { Period }
import ../rhythm/search { Beat }
import ../rhythm/ruler { Ruler }
import ../rhythm/steps as exact_steps
import ./batch { Batch, Legend }
import ./layout { Timing }
import ./partners { Counting }
import ./plan { Plan }
import ./queues { Merged }
import ./sighting { Sighting }

// If there's a `noted_period`, the plan's pulses are the tagger's steps, and the laser's period is
// that many of them. `counting` says how the block's partners are to be found.
pub data Choice { plan: Plan, noted_period: Period? = none, counting: Counting = :in_strips }

// Every timing is tried on a small sample, and those within this many bits a click of the best are
// tried again on a large one.
const close_bits = 0.25

fn small_sample(batch: Batch) -> Size { max(2048, 128 * batch.lane_count) }
fn large_sample(batch: Batch) -> Size { max(16_384, 512 * batch.lane_count) }

pub fn smallest(batch: Batch, legend: Legend) -> Choice {
  merged = queues.merge(batch, legend.channels.size)
  found = Sighting.of(batch, legend, merged)
  if not found.has_beats() {
    return Choice { plan: plan.learn(batch, Timing {}, large_sample(batch)) }
  }

  // Plain gaps come first, so that they win a tie.
  (gaps, by_beats) = parallel.both_complete(
    () => [Choice { plan: rough_plan(batch, Timing {}) }],
    () => try_beats(found),
  )

  queued = merged else return best_of(batch, gaps + by_beats, large_sample(batch))

  // A sample could miss all of a channel's clicks, since they come together.
  best_of(batch, gaps + by_beats.flat_map(it => it.as_queued(batch, queued)), batch.times.size)
}

// Turns a try on the merged clicks into tries on the `batch` of them as they came.
fn Choice.as_queued(self, batch: Batch, merged: Merged) -> List<Choice> {
  timing = @plan.layout.timing
  by_laser = if @counting is :by_laser(slower) { slower } else { timing }
  merged.timings_for(timing).map(each => {
    Choice {
      plan: rough_plan(batch, each),
      noted_period: @noted_period,
      counting: :in_order(merged.batch, by_laser),
    }
  })
}

fn best_of(batch: Batch, take tries: List<Choice>, sample_size: Size) -> Choice {
  least = tries.map(it => it.plan.bits).min() else panic("plain gaps are always tried")
  tries.retain(it => it.plan.bits <= least + close_bits * F64(batch.times.size))
  if batch.times.size > large_sample(batch) {
    tries.parallel_each((_, edit it) => {
      it.plan = plan.learn(batch, it.plan.layout.timing, sample_size)
    })
  }

  tries.remove(tries.find_min_by(it => it.plan.bits) else panic("the best is close to itself"))
}

// Returns the tries for a sighting's batch, each with a rough plan.
fn try_beats(found: Sighting) -> List<Choice> {
  (batch, beats) = (found.batch, found.beats)

  // Exact steps cost nothing to code, so the laser is better found in counts of them than in ticks.
  if exact_steps_of(found) is some(steps) {
    (alone, by_laser) = parallel.both_complete(
      () => rough_plan(batch, Timing { pulses: steps }),
      () => in_steps(found, steps),
    )

    has_laser = by_laser is not none
    tries = with_laser(batch, alone, by_laser)
    if has_laser { return tries }
    return tries + plans_for(found, beats.lasers).map(it => Choice { plan: it })
  }

  tries = parallel
    .map(beats.lasers, beat => laser_plans(found, beat))
    .flatten()
    .map(it => Choice { plan: it })
  if tries.any(it => has_clean_steps(batch, it.plan)) { return tries }

  var by_steps = plans_for(found, beats.steps)
  alone = by_steps.remove(by_steps.find_min_by(it => it.bits) else return tries)
  steps = alone.layout.timing.pulses else panic("a beat's plan has pulses")
  by_laser = in_steps(found, steps)
  tries + with_laser(batch, alone, by_laser)
}

// Under a laser whose period is over this many picoseconds, there may be too few short lags to show
// the steps.
const sparse_period = 50_000.0

fn exact_steps_of(found: Sighting) -> Ruler? {
  (times, tick) = (found.batch.times[..], found.tick)
  for beat in found.beats.steps {
    if exact_steps.exact(times, beat.frequency) is some(steps) { return steps }
  }

  if found.beats.lasers.all(beat => tick <= sparse_period * beat.frequency) { return none }
  exact_steps.guess(times, search.max_step / tick)
}

// Tries the laser's pulses, with any steps that are counted from them.
fn laser_plans(found: Sighting, beat: Beat) -> List<Plan> {
  (batch, tick) = (found.batch, found.tick)
  track = found.track(beat) else return []
  var plans = List<Plan>()
  if comb.follow(track, tick) is some((pulses, steps)) {
    plans.push(rough_plan(batch, Timing { pulses, steps, are_steps_from_pulse: true }))
    if has_clean_steps(batch, plans[0]) { return plans }
  }

  plans.push(rough_plan(batch, Timing { pulses: track.ruler() }))
  plans
}

// Whether a plan's steps leave so little over that no other timing of these pulses could do better.
fn has_clean_steps(batch: Batch, given: Plan) -> Bool {
  steps = given.layout.timing.steps else return false
  left_over = given.shapes[given.shapes.size - 1].bits / F64(batch.times.size)
  left_over < min(grid.in_ticks(steps.steady_period()).log2() - 1.5, 2.2)
}

// With `steps`, the beats are in counts of those.
fn plans_for(found: Sighting, beats: [Beat], steps: Ruler? = none) -> List<Plan> {
  parallel
    .map(beats, beat => {
      pulses = found.track(beat, steps)?.ruler() else return List<Plan>()
      [rough_plan(found.batch, Timing { pulses, steps })]
    })
    .flatten()
}

// Returns the tries by the laser's pulses in steps, and by those steps alone.
fn with_laser(batch: Batch, take alone: Plan, take by_laser: Plan?) -> List<Choice> {
  found = take by_laser else return [Choice { plan: alone }]
  timing = found.layout.timing

  // A rhythm that costs a whole bit a click isn't a laser's. A blind interval can make one. But
  // steps follow a blind interval more closely than pulses, which can outweigh a faint laser.
  if found.bits >= alone.bits + F64(batch.times.size) {
    return [Choice { plan: alone, counting: :by_laser(timing) }]
  }

  noted_period = timing.pulses?.steady_period()
  [Choice { plan: found }, Choice { plan: alone, noted_period, counting: :by_laser(timing) }]
}

// A short batch is learned whole at once.
fn rough_plan(batch: Batch, take timing: Timing) -> Plan {
  is_short = batch.times.size <= large_sample(batch)
  plan.learn(batch, timing, if is_short { batch.times.size } else { small_sample(batch) })
}

// Returns the best plan that finds the laser's pulses in counts of these steps, if there's a slower
// rhythm than theirs.
fn in_steps(found: Sighting, steps: Ruler) -> Plan? {
  var plans = plans_for(found, found.beats_in(steps), steps)
  plans.remove(try plans.find_min_by(it => it.bits))
}
