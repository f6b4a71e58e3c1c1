// Pieces recordings together from the frames of different ones.

import photons { Click, Error }
import ./reading { expect_refused, frames_of }

fn thousands(channel: i32, count: Size) -> List<List<Click>> {
  List.filled_by(count, part => {
    List.filled_by(1000, i => Click { channel, time: 12_500 * (1000 * part + i) })
  })
}

test "another recording's blocks are refused after the first of this one's" {
  (first, second) = (thousands(1, 3), thousands(2, 3))
  (a, b) = (frames_of(first), frames_of(second))
  expect photons.unpack(a.join([])) == first.join([])
  expect photons.unpack(b.join([])) == second.join([])

  mixed = a[0] + b[1] + each(b, a)[2..].join([])
  expect_refused(mixed, first[0], Error { problem: :out_of_order, offset: a[0].size })
}

test "another recording's ending is refused" {
  (first, second) = (thousands(1, 3), thousands(2, 2))
  (start, c) = (frames_of(first)[..2].join([]), frames_of(second))
  expect photons.unpack(c.join([])) == second.join([])
  expect_refused(start + c[2], first[..2].join([]), Error {
    problem: :out_of_order,
    offset: start.size,
  })
}
