import random { Rng }
import ./entropy/code
import ./model/layout { Timing }
import ./rhythm/grid { Grid }
import ./rhythm/ruler { Ruler, Span }

fn any_ruler(edit rng: Rng, count: Size) -> Ruler {
  var spans = List<Span>(), end = 0
  while end < count {
    end = min(end + rng.between(1, 900), count)
    period = grid.min_period + rng.below(1 << rng.between(20, 50))
    spans.push(Span { end, grid: Grid { pulse: rng.below(99), time: 0, sixteenths: 3, period } })
  }

  Ruler { spans }
}

// The proof is about calls that return, so this shows that they do, with layouts that the packer
// would never choose and shapes that were learned from other numbers.
test "clicks come back, whatever was guessed about them" (seed: Int) {
  var rng = random.new(seed), time = 0
  channel_count = rng.between(1, 8)
  clicks = List.filled_by(rng.between(1, 2000), _ => {
    time += rng.below(1 << rng.below(16)) - 2
    Click { channel: i32(rng.below(channel_count)), time }
  })

  rulers = rng.below(3)
  timing = Timing {
    pulses: if rulers > 0 { any_ruler(edit rng, clicks.size) } else { none },
    steps: if rulers > 1 { any_ruler(edit rng, clicks.size) } else { none },
    are_steps_from_pulse: rng.chance(0.5),
  }

  given = Layout {
    lane_count: 1,
    timing,
    blinds: List.filled_by(rng.below(3), _ => rng.below(1 << rng.below(62))),
    has_ties: rng.chance(0.5),
    chains_kinds: rng.chance(0.5),
    skips_by_lane: rng.chance(0.5),
    pairs_differ: rng.chance(0.5),
    repeats_differ: rng.chance(0.5),
  }

  values = List.filled_by(300, _ => rng.below(1 << rng.below(12)))
  keys = values.map(_ => u16(rng.below(4)))
  learned = shape.learn(values, keys, 36, code.max_bins(36), 2.0)
  pairings: List<Pairing> = [Pairing { lane: 0, follower: 1, lag: rng.below(3) }]
  guesses = Guesses {
    layout: given,
    pairings,
    shapes: [learned, learned, learned, learned],
    counts_pairs: rng.chance(0.5),
  }

  expect round_trip(clicks, 0, guesses) == clicks
}
