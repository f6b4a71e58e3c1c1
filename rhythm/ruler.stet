// A ruler covers a block with spans of clicks, in each of which the laser keeps one period.

part proofs/ruler

import cursor { Cursor }
import ../entropy/wire { Malformed }
import ./grid { Grid, Period }

// The grid of the clicks from the last span's end up to `end`.
pub data Span { end: Size, grid: Grid }

// The spans needn't fit the clicks, which only costs bytes.
pub data Ruler { spans: List<Span> }
  where every at in 1..spans.size { spans[at - 1].end < spans[at].end }

pub spec fn Ruler.covers(self, click_count: Int) -> Bool {
  @spans.size > 0 and @spans[@spans.size - 1].end >= click_count
}

// A click's grid is that of the first span that ends after it.
pub spec fn Ruler.grid_of(self, click: Int) -> Grid {
  opaque
  @spans.first_where(span => click < span.end)?.grid else before_first
}

// The pulse that a click is given, and then its delay.
pub spec fn Ruler.parts_of(self, click: Int, time: Int) -> (Int, Int) {
  opaque

  require Int.min_value() <= time <= Int.max_value()
  claim fits(result.0) and fits(result.1)
  claim @time_of(click, result.0, result.1) == time

  @grid_of(click).split(time, @grid_of(click).frequency())
}

pub spec fn Ruler.time_of(self, click: Int, pulse: Int, delay: Int) -> Int {
  opaque

  require fits(pulse), fits(delay)
  claim fits(result)

  @grid_of(click).join(pulse, delay)
}

pub spec fn fits(number: Int) -> Bool { Int.min_value() <= number <= Int.max_value() }

// Splits the times of the clicks from `start` on.
pub simd fn Ruler.split(self, start: Size, times: [Int], edit pulses: [Int], edit delays: [Int]) {
  require pulses.size == times.size, delays.size == times.size
  claim every i, time in times { (pulses[i], delays[i]) == @parts_of(start + i, time) }

  var from: Size = 0, at = @spans.partition_point(span => span.end <= start)
  while from < times.size {
    invariant if from < times.size and at > 0 {
      at <= @spans.size and @spans[at - 1].end <= start + from
    }

    invariant every i in 0..from { (pulses[i], delays[i]) == @parts_of(start + i, times[i]) }

    to = min(@spans[at].end - start, times.size)
    proof span_has_its_grid(self, at)
    split_on(@spans[at].grid, times[from..to], edit pulses[from..to], edit delays[from..to])
    (from, at) = (to, at + 1)
  }
}

inline fn split_on(given: Grid, times: [Int], edit pulses: [Int], edit delays: [Int]) {
  require pulses.size == times.size, delays.size == times.size
  claim every i, time in times {
    (pulses[i], delays[i]) == given.split(time, given.frequency())
  }

  frequency = given.frequency()
  var at: Size = 0
  while at + 8 <= times.size {
    var found = [0; 8], left = [0; 8]
    for k in 0..8 { (found[k], left[k]) = given.split(times[at + k], frequency) }
    for k in 0..8 { pulses[at + k] = found[k] }
    for k in 0..8 { delays[at + k] = left[k] }
    at += 8
  }

  for i in at..times.size { (pulses[i], delays[i]) = given.split(times[i], frequency) }
}

// Returns the pulse that `split` would give one click.
pub fn Ruler.pulse_of(self, click: Size, time: Int) -> Int {
  claim result == @parts_of(click, time).0

  at = @spans.partition_point(span => span.end <= click)
  given = @spans[at].grid
  proof span_has_its_grid(self, at)
  given.split(time, given.frequency()).0
}

// Undoes `split`, turning pulses into times.
pub simd fn Ruler.join(self, start: Size, edit values: [Int], delays: [Int]) {
  require delays.size == values.size
  proved require @covers(start + values.size)
  claim never panics
  claim every i, delay in delays { values[i] == @time_of(start + i, (old values)[i], delay) }

  var from: Size = 0, at = @spans.partition_point(span => span.end <= start)
  while from < values.size {
    invariant if from < values.size { at < @spans.size and start + from < @spans[at].end }
    invariant if from < values.size and at > 0 { @spans[at - 1].end <= start + from }
    invariant every i in 0..from { values[i] == @time_of(start + i, (old values)[i], delays[i]) }

    to = min(@spans[at].end - start, values.size)
    proof span_has_its_grid(self, at)
    join_on(@spans[at].grid, edit values[from..to], delays[from..to])
    (from, at) = (to, at + 1)
  }
}

inline fn join_on(given: Grid, edit values: [Int], delays: [Int]) {
  require delays.size == values.size
  claim every i, delay in delays { values[i] == given.join((old values)[i], delay) }

  var at: Size = 0
  while at + 8 <= values.size {
    invariant at <= values.size and every i in at..values.size { values[i] == (old values)[i] }
    invariant every i in 0..at { values[i] == given.join((old values)[i], delays[i]) }

    var times = [0; 8]
    for k in 0..8 { times[k] = given.join(values[at + k], delays[at + k]) }
    for k in 0..8 { values[at + k] = times[k] }
    at += 8
  }

  for i in at..values.size { values[i] = given.join(values[i], delays[i]) }
}

// Returns the period of the longest span.
pub fn Ruler.steady_period(self) -> Period {
  require not @spans.is_empty()
  claim never panics

  var longest = 0, most = 0, start = 0
  for at, span in @spans {
    if span.end - start > most { (longest, most) = (at, span.end - start) }
    start = span.end
  }

  @spans[longest].grid.period
}

const before_first = Grid { pulse: 0, time: 0, sixteenths: 0, period: grid.min_period }

// Each span is written as it differs from the last one's grid.
pub fn Ruler.write(self, edit out: List<u8>) {
  var last = before_first, start = 0
  for span in @spans {
    wire.put(edit out, (span.end - start - 1) * 16 + span.grid.sixteenths)
    wire.put_signed(edit out, span.grid.period - last.period)
    wire.put_signed(edit out, span.grid.pulse -% last.pulse)
    wire.put_signed(edit out, span.grid.time -% last.time_of(span.grid.pulse))
    (last, start) = (span.grid, span.end)
  }
}

pub fn Ruler.read(edit input: Cursor, click_count: Size) -> Ruler fails Malformed {
  require click_count <= 1 << 32
  claim never panics
  claim if succeeds and click_count > 0 { result.covers(click_count) }

  var spans = List<Span>(), last = before_first, end: Size = 0
  while end < click_count {
    invariant end == (spans.last()?.end else 0)

    head = wire.read(edit input, 0, (click_count - end) * 16 - 1)
    period = Period.of(last.period +% wire.read_signed(edit input)) else fail Malformed {}
    pulse = last.pulse +% wire.read_signed(edit input)
    time = last.time_of(pulse) +% wire.read_signed(edit input)
    last = Grid { pulse, time, sixteenths: head % 16, period }
    end += head / 16 + 1
    spans.push(Span { end, grid: last })
  }

  Ruler { spans }
}
