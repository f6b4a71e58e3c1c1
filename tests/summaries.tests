// Tries what a header says about its block's clicks.

import photons { Click, Error }
import ./helpers/frames { chained, contents_of, frames_of }
import ./helpers/reading { expect_refused }

fn parts() -> List<List<Click>> {
  [[5, 7], [30, 10, 40, 20], [50]].map(times => times.map(time => Click { channel: 1, time }))
}

// Returns the recording of `parts`, with right checksums, and this summary for its second block.
fn claiming(count: u32, earliest: Int, latest: Int) -> List<u8> {
  var blocks = contents_of(frames_of(parts()))
  blocks[1].0.store_le32(0, count)
  blocks[1].0.store_le64(4, u64.wrap(earliest))
  blocks[1].0.store_le64(12, u64.wrap(latest))
  chained("PHO5", blocks)
}

test "a summary has its block's count, and its earliest and latest times" {
  expect claiming(4, 10, 40) == frames_of(parts()).join([])
}

test "a block whose summary is untrue is damaged, even with right checksums" {
  (count, earliest, latest) = (each(0, 3, 4, 5, 131_073), each(9, 10, 11, 41), each(39, 40, 41))
  if (count, earliest, latest) == (4, 10, 40) { return }
  refusal = Error { problem: :damaged, offset: frames_of(parts())[0].size }
  expect_refused(claiming(u32(count), earliest, latest), parts()[0], refusal)
}

test "the extremes are found wherever they are in a long block" {
  set_time_limit(120s)
  var clicks = List.filled_by(66_000, i => Click { channel: 1, time: 1000 + i })
  (low, high) = each((0, 65_999), (65_999, 0), (32_767, 32_768), (65_536, 65_535))
  (clicks[low].time, clicks[high].time) = (Int.min_value(), Int.max_value())
  bytes = photons.pack(clicks)
  expect Int.wrap(bytes.load_le64(32)) == Int.min_value()
  expect Int.wrap(bytes.load_le64(40)) == Int.max_value()
  expect photons.unpack(bytes) == clicks
}

test "today's format takes 24 bytes a block more than the last" {
  frames = frames_of(parts()[..each(0..4)])
  before = chained("PHO4", contents_of(frames).map(((_, body)) => (List<u8>(), body)))
  expect frames.join([]).size == before.size + 24 * (frames.size - 1)
  expect photons.unpack(frames.join([])) == photons.unpack(before)
}
