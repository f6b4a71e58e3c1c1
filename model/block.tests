import photons
import random
import ../rhythm/search
import ../tests/helpers/batches { of_clicks }
import ../demo/lab { Detector, Setup, Tagger }
import ../tests/plain
import ../rhythm/grid { Grid }
import ../rhythm/ruler { Ruler, Span }
import ./layout { Timing }

fn encoded(clicks: [Click]) -> List<u8> {
  var gathered = Intake(), body = List<u8>()
  gathered.add(clicks)
  encode(edit gathered, edit body)
  body
}

fn decoded(body: [u8]) -> Block {
  var clicks = List.filled(click_count(body), Click { channel: 0, time: 0 })
  rhythm = decode(body, edit clicks)
  Block { clicks, rhythm }
}

test "any clicks are decoded as they were" (first: Click, repeats: u8, others: List<Click>) {
  clicks = others + List.filled(Int(repeats) + 1, first) + others
  expect decoded(encoded(clicks)).clicks == clicks
}

test "ties, steps back and the ends of time keep their order" {
  times = [5, 5, 5, 4, Int.max_value(), Int.min_value(), 0, Int.max_value()]
  clicks = List.filled_by(80, i => Click { channel: i32(2 - i % 3), time: times[i % 8] })
  expect decoded(encoded(clicks)).clicks == clicks
}

test "a body with a byte too many, or a click too few or too many, is refused" {
  body = encoded(List.filled_by(40, i => Click { channel: 1, time: i * i }))
  expect decoded(body + [0]) fails Malformed {}
  expect decoded([39] + body[1..]) fails Malformed {}
  expect decoded([41] + body[1..]) fails Malformed {}
}

// Returns the bits that a click takes, and what was learned.
fn packed(clicks: [Click]) -> (F64, Rhythm?) {
  body = encoded(clicks)
  block = decoded(body)
  expect block.clicks == clicks
  (F64(8 * body.size) / F64(clicks.size), block.rhythm)
}

// A click has 8.08 bits of entropy in its skip, and 6.95 in its jitter of 30 ps.
const plain_laser = Setup {
  wander: 1e-7,
  detectors: [Detector { channel: 1, photons: 0.01, blind: 1000 }],
}

const plain_laser_entropy = 15.03

test "a drifting laser is coded by pulses, close to its entropy" {
  (bits, rhythm) = packed(plain_laser.record(10_000))
  expect bits < plain_laser_entropy + 0.2
  expect rhythm is some(found) and (found.period - plain_laser.period).abs() < 0.002
}

test "a tagger that counts in steps of 4 ps saves two bits" {
  (bits, rhythm) = packed(Setup { ..plain_laser, tick: 4 }.record(10_000))
  expect bits < plain_laser_entropy - 2.0 + 0.2
  expect rhythm is some(found) and (found.period - plain_laser.period).abs() < 0.002
}

test "strays, ties and wild times are kept, and don't break the lock" {
  var clicks = plain_laser.record(10_000)
  for at in 100..10_000 by 500 {
    clicks[at].time += 5000
    clicks[at + 10] = clicks[at + 9]
    clicks[at + 11] = Click { channel: -9, time: clicks[at + 9].time }
    clicks.swap(at + 20, at + 25)
  }

  clicks[777].time = Int.max_value()
  clicks[888].time = Int.min_value()
  (bits, rhythm) = packed(clicks)
  expect rhythm is not none
  expect bits < plain_laser_entropy + 0.7
}

test "a lamp is coded as plain gaps" { expect packed(lab.lamp.record(10_000)).1 is none }

test "a rhythm that saves nothing is coded as plain gaps" {
  clicks =
    List.filled_by(5000, i => Click { channel: i32(i % 2), time: i / 2 * 12_500 + i % 2 * 7 })
  expect search.beats(of_clicks(clicks).0, 1.0).lasers != []
  expect packed(clicks).1 is none
}

test "pulses that a detector is blind to cost nothing" {
  // Each detector sleeps for 100 pulses, and then fires at any pulse with a chance of 0.095. That's
  // 4.77 bits a click, and 6.95 for the jitter. Which one is next takes under a bit more.
  detectors = List.filled_by(2, i => Detector { channel: i32(i), photons: 0.1, blind: 1_245_000 })
  (bits, rhythm) = packed(Setup { detectors }.record(6000))
  expect rhythm is some(found) and found.channels.map(each => each.blind_pulses) == [100, 100]
  expect bits < 4.77 + 6.95 + 1.0
}

test "a partner costs only its jitter, even at the end of a long cable" {
  detectors = [
    Detector { channel: 3, blind: 90_000 },
    Detector { channel: 8, delay: each(300.0, 40_000.0), blind: 90_000 },
  ]
  (bits, rhythm) = packed(Setup { pairs: 0.001, detectors: copy detectors }.record(10_000))
  expect rhythm is some(found) and found.channels.any(it => it.channel == 3 and it.partner == 8)

  // A pair has 11.41 bits of entropy in its skip, and two jitters.
  expect bits < (11.41 + 2.0 * 6.95) / 2.0 + 0.2
}

test "a partner that copies the other's delay costs almost nothing" {
  alone = Setup {
    detectors: [Detector { channel: 1, photons: 0.01, lifetime: 900.0, blind: 50_000 }],
  }.record(5000)

  both = alone.flat_map(click => [click, Click { channel: 2, time: click.time + 77 }])
  expect 2.0 * packed(both).0 < packed(alone).0 + 0.2
}

test "each channel has its own delay shape" {
  sharp = Detector { channel: 1, photons: 0.005, jitter: 7.5, blind: 2000 }
  broad = Detector { ..sharp, channel: 2, jitter: 120.0 }
  (bits, _) = packed(Setup { detectors: [sharp, broad] }.record(10_000))

  // One takes two bits less than a jitter of 30 ps, and the other two more. The channel takes one.
  expect bits < plain_laser_entropy + 1.0 + 0.25
}

test "a lane that doesn't exist, or a value that's never drawn, is refused" {
  // One click at time 0 as plain gaps, with lanes for the channels 5, 6 and 7, and no flags. A
  // table that gives the one number n is [1, 1, 2n, 1], and a strip with no bits is [0, 1, 128].
  head: List<u8> = [1, 0, 1, 3, 10, 12, 14, 0, 0, 0]
  skips: List<u8> = [0, 1, 1, 0, 1, 0]
  expect decoded(concat([head, [0, 1, 1, 4, 1], skips, [0, 1, 128]])).clicks
    == [Click { channel: 7, time: 0 }]
  for kind in [3, 16, 63] {
    expect decoded(concat([
      head,
      [0, 1, 1, u8(2 * kind), 1],
      skips,
      [0, 1, 128],
    ])) fails Malformed {}
  }

  expect decoded(concat([head, [0, 1, 1, 4, 1], skips, [0, 1, 64]])) fails Malformed {}
}

const free_running = Tagger { step: 78.125, counts_from_pulse: false }

fn coding_for(clicks: [Click]) -> Coding {
  (batched, legend) = of_clicks(clicks)
  coding_of(choice.smallest(batched, legend))
}

test "a step that isn't whole picoseconds costs a bit at most, and habits are still in pulses" {
  setup = Setup {
    detectors: [Detector { channel: 1, photons: 0.01, lifetime: 2500.0, blind: 500_000 }],
  }

  clicks = setup.retime(setup.record(10_000), free_running)
  (bits, rhythm) = packed(clicks)
  expect coding_for(clicks) == :by_pulses_in_steps
  expect rhythm is some(found) and (found.period - setup.period).abs() < 0.01
  expect rhythm is some(found) and found.channels[0].blind_pulses == 40

  // A click has 8.08 bits of entropy in its skip, and 6.44 in the steps of its delay.
  expect bits < 8.08 + 6.44 + 1.0 + 0.1
}

const bright_flash = Setup {
  detectors: [Detector { channel: 1, photons: 0.3, delay: 1000.0, blind: 2000 }],
}

test "a bright, short pulse isn't left to plain gaps, which can learn the steps" {
  tagger = Tagger { ..free_running, step: each(78.125, 129.6) }
  rhythm = packed(bright_flash.retime(bright_flash.record(10_000), tagger)).1
  expect rhythm is some(found) and (found.period - bright_flash.period).abs() < 0.01
}

test "a bright pulse that fits in one step is found, and so is the step among its harmonics" {
  clicks = bright_flash.retime(bright_flash.record(10_000), Tagger { ..free_running, step: 156.25 })
  found = search.beats(of_clicks(clicks).0, 1.0)
  expect found.steps.any(beat => (1.0 / beat.frequency - 156.25).abs() < 0.001)
    and found.lasers != []
  expect coding_for(clicks) == :by_pulses_in_steps

  // As plain gaps, it takes 5.45 bits a click.
  expect packed(clicks).0 < 5.0
}

test "a laser that saves nothing over the steps alone is still reported, for a few bytes" {
  clicks = lab.saturated.retime(lab.saturated.record(10_000), free_running)
  (batched, legend) = of_clicks(clicks)
  chosen = choice.smallest(batched, legend)
  expect coding_of(chosen) == :by_steps
  var by_steps_alone = List<u8>()
  write(batched, legend, Choice { ..chosen, noted_period: none }, edit by_steps_alone)
  expect encoded(clicks).size == by_steps_alone.size + 5

  rhythm = packed(clicks).1
  expect rhythm is some(found) and (found.period - lab.saturated.period).abs() < 0.05
  expect rhythm is some(found) and found.channels[0].blind_pulses == 4
  expect plain.unpack(photons.pack(clicks)) == clicks
}

test "a blind interval's ripple isn't taken for a laser behind a very fast one" {
  detector = Detector { channel: 1, photons: 0.01, jitter: 8.0, blind: 500_000 }
  setup = Setup { period: 100.3, detectors: [detector, Detector { ..detector, channel: 2 }] }
  clicks = setup.record(10_000)
  expect search.beats(of_clicks(clicks).0, 1.0).lasers != []
  expect packed(clicks).1 is some(found) and (found.period - setup.period).abs() < 0.001
}

test "a forged block in steps is decoded or refused, and never panics" {
  (setup, coding) =
    each((lab.fluorescence, Coding.by_pulses_in_steps), (lab.saturated, Coding.by_steps))
  clicks = setup.retime(setup.record(2000), free_running)
  expect coding_for(clicks) == coding

  var body = encoded(clicks)
  for at in 0..body.size {
    body[at] ^= u8(1) << (at % 8)
    expect (decoded(body).clicks.size catch _ { clicks.size }) == clicks.size
    body[at] ^= u8(1) << (at % 8)
  }
}

test "a very fast laser is found behind a step, and is reported if there's none" {
  setup = Setup { period: 100.3, detectors: [Detector { channel: 1, photons: 0.01, jitter: 8.0 }] }
  clicks =
    setup.retime(setup.record(10_000), Tagger { ..free_running, step: each(1.0, 12.5, 17.9) })
  expect packed(clicks).1 is some(found) and (found.period - setup.period).abs() < 0.001
}

test "with no laser, a step that isn't whole picoseconds is reported" {
  clicks = lab.lamp.retime(lab.lamp.record(10_000), free_running)
  expect packed(clicks).1 is some(found) and (found.period - free_running.step).abs() < 0.001
}

test "a channel that marks every 16th pulse is reported as a slow laser" {
  light = plain_laser.record(2000)
  marks = List.filled_by(light[1999].time / 200_006, i => {
    Click { channel: 0, time: i * 20_000_592 / 100 + i * i % 37 }
  })

  rhythm = packed((light + marks).sorted_by(click => click.time)).1
  expect rhythm is some(found) and (found.period - 200_005.92).abs() < 0.01
}

type Lane = u8 where it < 3

fn expect_round_trip(lanes: [u8], times: [Int], timing: Timing, sample_size: Size) {
  batched = Batch { lane_count: 3, lanes: copy lanes, times: copy times }
  legend = Legend { start: 0, tick: 1, channels: [0, 1, 2], rare_channels: [] }
  var body = List<u8>()
  write(
    batched,
    legend,
    Choice { plan: plan.learn(batched, timing, sample_size), noted_period: none },
    edit body,
  )
  clicks = List.filled_by(times.size, i => Click { channel: lanes[i], time: times[i] })
  expect decoded(body).clicks == clicks and plain.read_block(body) == clicks
}

test "no period or step is so wrong that it changes a time" (
  runs: List<(Grid, Grid, (Lane, Int), List<(Lane, Int)>)>,
  has_steps: Bool,
  from_pulse: Bool,
) {
  var clicks = List<(Lane, Int)>(), pulses = Ruler { spans: [] }, steps = Ruler { spans: [] }
  for (laser, tagger, first, others) in runs {
    clicks += [first] + others
    pulses.spans.push(Span { end: clicks.size, grid: laser })
    steps.spans.push(Span { end: clicks.size, grid: tagger })
  }

  if clicks.is_empty() { return }
  timing = Timing {
    pulses,
    steps: if has_steps { steps } else { none },
    are_steps_from_pulse: has_steps and from_pulse,
  }

  expect_round_trip(clicks.map(it => u8(it.0)), clicks.map(it => it.1), timing, clicks.size)
}

// Generated lists are too short to have habits, so this draws long ones, with exceptions to each.
test "pairs, repeats and clicks in a blind interval all come back" (seed: Int) {
  set_time_limit(120s)
  var rng = random.new(seed), lanes = List<u8>(), times = List<Int>(), pulse = 0
  (blind, lag, spread) = (rng.below(5), rng.below(3), 1 << rng.below(10))
  for _ in 0..rng.between(200, 1200) {
    pulse += if rng.chance(0.03) { -rng.below(2) } else { blind + rng.below(9) }
    lanes.push(u8(2 * rng.below(2)))
    time = 1000 * pulse + 1 + rng.below(400)
    times.push(time)
    if rng.chance(0.5) {
      lanes.push(1)
      times.push(time + 1000 * lag + rng.below(spread))
    }
  }

  laser = Grid { pulse: 0, time: 0, sixteenths: 0, period: 1000 << grid.period_bits }
  timing = Timing { pulses: Ruler { spans: [Span { end: times.size, grid: laser }] } }
  expect_round_trip(lanes, times, timing, rng.between(1, times.size))
}
