// A tagger with a queue for each channel gives each buffer's clicks a channel at a time. Finding a
// rhythm and counting partners both take neighbors in a batch to be neighbors in time. So they're
// done on a copy that's in order of time, and the clicks are still coded as they came.

import ../rhythm/ruler { Ruler, Span }
import ./batch { Batch }
import ./layout { Timing }

// `batch` is in order of time. Its click i came at the position `order[i]`.
pub type Merged { pub readonly batch: Frozen<Batch>, order: List<u32> }

// Returns none unless the clicks seem to come from queues. The first `named` lanes are channels.
pub fn merge(batch: Batch, named: Size) -> Merged? {
  if not is_queued(batch, named) { return none }

  var clicks = List.filled_by(batch.times.size, at => (batch.times[at], u32(at)))
  clicks.sort_by_int(click => click.0)
  order = clicks.map(click => click.1)
  (lanes, times) = (order.map(at => batch.lanes[at]), clicks.map(click => click.0))
  Merged { batch: Frozen.of(Batch { lane_count: batch.lane_count, lanes, times }), order }
}

// Queues put clicks out of order, but keep each channel's own in order. A wild time or a clock that
// starts again doesn't, and sorting would mix the runs of such a clock.
fn is_queued(batch: Batch, named: Size) -> Bool {
  displaced = count_displaced(batch.times)
  if displaced == 0 { return false }

  var lanes = [Queue {}; 256]
  for at, time in batch.times { lanes[batch.lanes[at]].add(time) }
  named > 0 and displaced > lanes[..named].sum(queue => queue.late)
}

// Neighbors that have only changed places aren't worth a sort.
const min_displacement = 4

simd fn count_displaced(times: [Int]) -> Int {
  if times.size <= min_displacement { return 0 }
  (early, late) = (times[..times.size - min_displacement], times[min_displacement..])
  var count = 0
  for at in 0..late.size { count = count +% Int(late[at] < early[at]) }
  count
}

// A click is `late` if it's before the last one, or a time that two in a row have `reached`. So
// one wild time doesn't make all the rest late.
type Queue { late: Int = 0, last: Int = Int.min_value(), reached: Int = Int.min_value() }

inline fn Queue.add(edit self, time: Int) {
  @late += Int(time < max(@last, @reached))
  @reached = max(@reached, min(time, replace(edit @last, time)))
}

// Puts the same clicks in order of time, with the lanes that they have in another batch.
pub fn Merged.sort(self, other: Batch) -> Batch {
  lanes = @order.map(at => other.lanes[at])
  Batch { lane_count: other.lane_count, lanes, times: @batch.times }
}

// Returns the ways to use a timing of the merged clicks on the clicks as they came. Small buffers
// can keep its spans. Large ones go back over several of them for each channel.
pub fn Merged.timings_for(self, timing: Timing) -> List<Timing> {
  var ranks = List.filled(@order.size, u32(0))
  for rank, at in @order { ranks[at] = u32(rank) }
  followed = Timing {
    ..timing,
    pulses: timing.pulses.map(given => follow(given, ranks)),
    steps: timing.steps.map(given => follow(given, ranks)),
  }

  if followed == timing { [timing] } else { [timing, followed] }
}

// Gives each click the grid that it has in order of time.
fn follow(given: Ruler, ranks: [u32]) -> Ruler {
  var spans = List<Span>(), end: Size = 0
  while end < ranks.size {
    at = given.spans.partition_point(span => span.end <= ranks[end])
    (from, to) = (given.spans.get(at - 1)?.end else 0, given.spans[at].end)
    end += ranks[end..].find_where(rank => not (from <= rank < to)) else ranks.size - end
    spans.push(Span { end, grid: given.spans[at].grid })
  }

  Ruler { spans }
}
