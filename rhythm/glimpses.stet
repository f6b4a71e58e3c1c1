// A few clicks from each of a block's chunks, which is enough to follow a clear rhythm.

import parallel
import ../model/batch { Batch, LaneCount }
import ./ruler { Ruler }

pub const chunk_size = 128

// There are `size` clicks from the middle of every `stride`th chunk. The last glimpse may be short.
pub data Glimpses { lane_count: LaneCount, size: Size, lanes: List<u8>, times: List<Int> }
  where lanes.size == times.size, size >= 1

// With `steps`, the times are in counts of those.
pub fn Glimpses.of(batch: Batch, steps: Ruler?, size: Size, stride: Size) -> Glimpses {
  require 1 <= size <= chunk_size, stride >= 1

  count = batch.times.size.ceil_div(chunk_size * stride)
  last_size = min(size, batch.times.size - (count - 1) * stride * chunk_size)
  total = (count - 1) * size + last_size
  var lanes = List.filled(total, u8(0)), times = List.filled(total, 0)
  per_part = 4096.ceil_div(size)
  parallel.each_index(count.ceil_div(per_part), part => {
    edit part_lanes = lanes.chunk_up_to(part, per_part * size)
    edit part_times = times.chunk_up_to(part, per_part * size)
    copy_glimpses(batch, steps, size, stride, part * per_part, edit part_lanes, edit part_times)
  })

  Glimpses { lane_count: batch.lane_count, size, lanes, times }
}

simd fn copy_glimpses(
  batch: Batch,
  steps: Ruler?,
  size: Size,
  stride: Size,
  first: Size,
  edit lanes: [u8],
  edit times: [Int],
) {
  var remainders = [0; chunk_size]
  for at in 0..times.size.ceil_div(size) {
    edit glimpse = times.chunk_up_to(at, size)
    start = min(
      (first + at) * stride * chunk_size + (chunk_size - size) / 2,
      batch.times.size - glimpse.size,
    )
    for ahead in 0..size by 8 {
      batch.times.prefetch(start + 4 * stride * chunk_size + ahead)
    }

    lanes.chunk_up_to(at, size).copy_from(batch.lanes[start..start + glimpse.size])
    given = batch.times[start..start + glimpse.size]
    if steps is some(tagger) {
      tagger.split(start, given, edit glimpse, edit remainders[..given.size])
    } else {
      glimpse.copy_from(given)
    }
  }
}

pub fn Glimpses.count(self) -> Size { @times.size.ceil_div(@size) }

pub inline fn Glimpses.lanes_of(self, at: Size) -> [u8] { @lanes.chunk_up_to(at, @size) }
pub inline fn Glimpses.times_of(self, at: Size) -> [Int] { @times.chunk_up_to(at, @size) }

// The time of a glimpse's middle click.
pub inline fn Glimpses.time_of(self, at: Size) -> Int {
  times = @times_of(at)
  times[times.size / 2]
}
