// Samples the lags between clicks of one lane, without sorting the clicks into their lanes.

import masks
import ../model/batch { Batch }
import ./bursts { Bursts }
import ./glimpses { chunk_size }

// A detector may be blind for longer than a whole window of lags, so lags are counted from
// `min_lag`, which is about where they start to occur. `chunk_time` is how long the tracker usually
// goes between measurements. `stamps` are 16 bits of each time, from bit `stamp_shift` up.
pub type Sampler {
  lanes: [u8],
  times: [Int],
  lanes_apart: F64,  // About how many clicks there are from one to the next in its lane.
  min_lag: Int,
  pub readonly chunk_time: Int where it >= 0,
  pub readonly bursts: Bursts?,
  stamp_shift: Int where 0 <= it < 64,
  stamps: List<u16>,
}

// A batch's usual gaps are judged from about this many of its clicks.
pub const probes = 128

pub fn Sampler.new(batch: Batch) -> Sampler {
  (lanes, times) = (batch.lanes[..], batch.times[..])
  var gaps = List<Int>(), distances = List<Int>(), lengths = List<Int>()
  for i in 0..times.size by (times.size / probes) | 1 {
    next = i + 1 + (lanes[i + 1..].find(lanes[i]) else continue)
    gaps.push(times[next] -% times[i])
    distances.push(next - i)
  }

  for start in 0..times.size by chunk_size * (times.size / chunk_size / 32 + 1) {
    lengths.push(times[min(start + chunk_size, times.size) - 1] -% times[start])
  }

  chunk_time = max(quantile(lengths, 2), 0)
  stamp_shift = max((chunk_time / min(chunk_size, times.size)).bit_width() - 9, 0)
  var stamps = List.filled(times.size, u16(0))
  stamps.parallel_chunks(
    1 << 15,
    (start, edit part) => stamp(times[start..start + part.size], stamp_shift, edit part),
  )
  Sampler {
    lanes,
    times,
    lanes_apart: F64(max(quantile(distances, 2), 1)),
    min_lag: max(quantile(gaps, 16), 0),
    chunk_time,
    bursts: Bursts.of(times),
    stamp_shift,
    stamps,
  }
}

// Returns the number that one in `parts` are below.
pub fn quantile(take numbers: List<Int>, parts: Int) -> Int {
  numbers.sort()
  numbers.get(numbers.size / parts) else 0
}

simd fn stamp(times: [Int], shift: Int, edit stamps: [u16]) {
  require stamps.size == times.size, 0 <= shift < 64

  var at: Size = 0
  while at + 32 <= times.size {
    var row = [u16(0); 32]
    for k in 0..32 { row[k] = u16.wrap(times[at + k] >> shift) }
    for k in 0..32 { stamps[at + k] = row[k] }
    at += 32
  }

  for i in at..times.size { stamps[i] = u16.wrap(times[i] >> shift) }
}

// Some lags below `window`. If they're `exhaustive`, looking again would find no more.
pub data Lags { window: Size, values: List<Int>, is_exhaustive: Bool }

// More than this many lags for each click would say little that's new.
const max_lags_per_click = 16

// Returns about `wanted` lags, from all over the batch.
pub fn Sampler.lags(self, window: Size, wanted: Size) -> Lags {
  // These are in clicks, which are taken to come about evenly.
  spacing = F64(max(@chunk_time, 1)) / F64(min(chunk_size, @times.size))
  near = F64(@min_lag) / spacing
  var width = F64(window) / spacing
  if @bursts is some(found) { width = max(width, found.clicks_within(window)) }
  first = (near - 3.0 * near.sqrt()).to_int_clamped(1, @times.size)
  last = (1.0 + near + width + 1.3 * (near + width).sqrt()).to_int_clamped(first, @times.size)

  // If a window holds few of a lane's clicks, most random pairs would miss it, or be drawn twice.
  per_click = min(width, F64(@times.size)) / @lanes_apart
  is_sparse = per_click < 4.0
    or (per_click < F64(max_lags_per_click) and per_click * F64(@times.size) < 4.0 * F64(wanted))
  if is_sparse { return @scan(window, wanted, first, last) }

  from = near.to_int_clamped(1, @times.size)
  values = @draw(
    window,
    min(wanted, max_lags_per_click * @times.size / 4),
    from,
    width.to_int_clamped(1, @times.size),
  )
  Lags { window, values, is_exhaustive: false }
}

// Returns up to `wanted` lags that aren't counted from `min_lag`, between clicks that are `from` to
// `from + width` apart.
pub fn Sampler.whole_lags(self, window: Size, wanted: Size, from: Size, width: Size) -> List<Int> {
  @draw(window, min(@times.size / 4, wanted), from, width).map(lag => lag +% @min_lag)
}

// Compares stretches of clicks with those that are `first` to `last` clicks later, 64 at a time.
simd fn Sampler.scan(self, window: Size, wanted: Size, first: Size, last: Size) -> Lags {
  (lanes, times, stamps, min_lag) = (@lanes, @times, @stamps[..], @min_lag)
  low = u16.wrap(min_lag >> @stamp_shift)
  spread = u16(min((window >> @stamp_shift) + 2, 0xffff))
  stretch = 256
  stretches = times.size.ceil_div(stretch)

  // A step that's odd and near the golden section visits a power of two of them evenly.
  slots = 1 << (stretches - 1).bit_width()
  var values = List<Int>(), count: Size = 0, slot = 0
  for _ in 0..slots {
    slot = (slot + ((slots * 158 / 256) | 1)) & (slots - 1)
    if slot >= stretches { continue }
    if count >= wanted {
      values.truncate(count)
      return Lags { window, values, is_exhaustive: false }
    }

    for distance in first..=last {
      end = min((slot + 1) * stretch, times.size - distance)
      values.grow_to(count + stretch, 0)
      for at in slot * stretch..end by 64 {
        var hits = (u64(1) << min(end - at, 63)) - 1
        if at + 64 <= end {
          (early, late) = (stamps[at..at + 64], stamps[at + distance..at + distance + 64])
          (own, other) = (lanes[at..at + 64], lanes[at + distance..at + distance + 64])
          hits = masks.bitmask_x64(k => late[k] -% early[k] -% low <= spread)
            & masks.bitmask_x64(k => own[k] == other[k])
        } else {
          for k in 0..end - at {
            hits &= ~(u64(lanes[at + k] != lanes[at + k + distance]) << k)
          }
        }

        while hits != 0 {
          i = at + masks.first_set_bit(hits)
          hits = masks.clear_first_set_bit(hits)
          lag = times[i + distance] -% times[i] -% min_lag
          values[count] = lag
          count += Int((0 < lag) & (lag < window))
        }
      }
    }
  }

  values.truncate(count)
  Lags { window, values, is_exhaustive: true }
}

// Pairs random clicks with the next in their lanes after a random distance. A fixed stride would
// make its own ripple.
simd fn Sampler.draw(self, window: Size, wanted: Size, from: Size, width: Size) -> List<Int> {
  (lanes, times, min_lag) = (@lanes, @times, @min_lag)
  if times.size <= from { return [] }

  // A click's pairs come four at a time, since it's slow to fetch.
  var values = List.filled(wanted + 4, 0), count: Size = 0, scramble = u64.wrap(window)
  for _ in 0..wanted {
    if count >= wanted { break }
    scramble = scramble *% 6_364_136_223_846_793_005 +% 1_442_695_040_888_963_407
    i = Int(scramble.mul_high(u64(times.size - from)))
    (lane, origin) = (lanes[i], times[i] +% min_lag)
    reach = u64(min(width, times.size - from - i))

    // Each is from its own quarter of the distances, so that they differ.
    for quarter in 0..4 {
      share = (u64(quarter) << 62) | ((scramble <<% (8 + 12 * quarter)) >> 2)
      at = i + from + Int(share.mul_high(reach))
      later = at
        + if at + 64 <= lanes.size {
          near = lanes[at..at + 64]
          min(masks.bitmask_x64(k => near[k] == lane).trailing_zeros(), 63)
        } else {
          lanes[at..].find(lane) else 0
        }

      lag = times[later] -% origin
      values[count] = lag
      count += Int((0 < lag) & (lag < window) & (lanes[later] == lane))
    }
  }

  values.truncate(count)
  values
}
