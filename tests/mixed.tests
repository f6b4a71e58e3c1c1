// Pieces recordings together from the frames of different ones.

import photons { Click, Error }
import random
import ./helpers/frames { frames_of, older_frames_of }
import ./helpers/reading { clicks_in, expect_refused }
import ./helpers/samples { older }

fn thousands(channel: i32, count: Size) -> List<List<Click>> {
  List.filled_by(count, part => {
    List.filled_by(1000, i => Click { channel, time: 12_500 * (1000 * part + i) })
  })
}

test "another recording's blocks are refused after the first of this one's" {
  (first, second) = (thousands(1, 3), thousands(2, 3))
  (a, b) = (frames_of(first), frames_of(second))
  expect photons.unpack(a.join([])) == first.join([])
  expect photons.unpack(b.join([])) == second.join([])

  mixed = a[0] + b[1] + each(b, a)[2..].join([])
  expect_refused(mixed, first[0], Error { problem: :out_of_order, offset: a[0].size })
}

test "another recording's ending is refused" {
  (first, second) = (thousands(1, 3), thousands(2, 2))
  (start, c) = (frames_of(first)[..2].join([]), frames_of(second))
  expect photons.unpack(c.join([])) == second.join([])
  expect_refused(start + c[2], first[..2].join([]), Error {
    problem: :out_of_order,
    offset: start.size,
  })
}

// There are only three different blocks, so recordings often share a start, a middle or an end.
test "pieces of recordings open only as far as they're the start of one of them" (seed: Int) {
  var rng = random.new(seed)
  recordings = List.filled_by(4, _ => {
    frames_of(List.filled_by(rng.below(6), _ => [Click { channel: 1, time: rng.below(3) }]))
  })

  for _ in 0..50 {
    var pieces = List<List<u8>>(), from = 0
    while recordings.any(frames => frames.size > pieces.size and frames[..pieces.size] == pieces) {
      if rng.chance(0.4) { from = rng.below(recordings.size) }
      at = if rng.chance(0.9) { pieces.size } else { rng.below(7) }
      pieces.push(recordings[from].get(at) else continue)
    }

    start = pieces[..pieces.size - 1].join([])
    if recordings.has(pieces) {
      expect photons.unpack(pieces.join([])) succeeds
    } else {
      refusal = Error { problem: :out_of_order, offset: start.size }
      expect_refused(pieces.join([]), clicks_in(start), refusal)
    }
  }
}

test "today's frames and an older format's can't follow each other, even with the same clicks" {
  before = older_frames_of(older[each(0..older.size)])
  now = frames_of(List.filled_by(before.size - 1, at => {
    clicks_in(before[..=at].join([])).split_off(clicks_in(before[..at].join([])).size)
  }))

  (first, second) = each((before, now), (now, before))
  for at in 1..first.size {
    start = first[..at].join([])
    refusal = Error { problem: :out_of_order, offset: start.size }
    expect_refused(start + second[at..].join([]), clicks_in(start), refusal)
  }
}
