// Says which clicks are wanted and at what times, and which blocks could have any.

import ../model/batch { Click }
import ../model/summary { Summary }

// `start` is included and `end` isn't. Whatever is left out doesn't limit the clicks. Both are
// corrected times, which are recorded times less their channels' `delays`.
pub data Window {
  start: Int? = none,
  end: Int? = none,
  channels: Set<i32>? = none,
  delays: Map<i32, Int> = Map(),
}

// The rules, for claims. Their arithmetic is exact, so a corrected time may not fit in an Int.
spec fn Window.delay_of(self, channel: i32) -> Int { @delays.get(channel) else 0 }

spec fn Window.corrected_time(self, click: Click) -> Int { click.time - @delay_of(click.channel) }

spec fn Window.wants_channel(self, channel: i32) -> Bool {
  if @channels is some(channels) { channels.has(channel) }
}

spec fn Window.wants(self, click: Click) -> Bool {
  (if @start is some(start) { start <= @corrected_time(click) })
    and (if @end is some(end) { @corrected_time(click) < end })
    and @wants_channel(click.channel)
}

spec fn Window.overflows(self, click: Click) -> Bool {
  @wants(click) and not (Int.min_value() <= @corrected_time(click) <= Int.max_value())
}

// `given` are the wanted ones of the `recorded` clicks, in order and at their corrected times.
internal spec fn Window.gives(self, recorded: [Click], given: [Click]) -> Bool {
  wanted = recorded.filter(click => @wants(click))
  given.size == wanted.size and every at, click in wanted {
    given[at].channel == click.channel and given[at].time == @corrected_time(click)
  }
}

// With this delay, the block's span has one of the window's times.
spec fn Window.reaches(self, block: Summary, delay: Int) -> Bool {
  (if @start is some(start) { start <= block.latest - delay })
    and (if @end is some(end) { block.earliest - delay < end })
    and (if @start is some(start) and @end is some(end) { start < end })
}

// Without `inline`, the lookup costs each click a call.
inline fn Window.has_channel(self, channel: i32) -> Bool {
  @channels.map(wanted => wanted.has(channel)) else true
}

fn Window.has_time(self, time: i128) -> Bool {
  (@start.map(start => time >= start) else true) and (@end.map(end => time < end) else true)
}

// No click is wanted unless its recorded time is within these. They rule out most of a long
// recording's blocks at once, where `meets` would try every delay on each.
internal type Bounds { earliest: i128, latest: i128 }

internal fn Window.bounds(self) -> Bounds {
  claim every click: Click, block: Summary {
    if block.spans(click.time) and @wants(click) { result.touch(block) }
  }

  var least = 0, most = 0
  for _, delay in @delays {
    invariant least <= 0 <= most
    invariant every channel, each in @delays { _rest.has(channel) or least <= each <= most }

    (least, most) = (min(least, delay), max(most, delay))
  }

  Bounds {
    earliest: i128(@start else Int.min_value()) + least,
    latest: i128(@end else Int.max_value()) + most,
  }
}

internal fn Bounds.touch(self, block: Summary) -> Bool {
  @earliest <= block.latest and block.earliest <= @latest
}

// Whether a block with this summary could have a click for the window.
internal fn Window.meets(self, block: Summary) -> Bool {
  // No block that could have a wanted click is passed over.
  claim every click: Click {
    if block.spans(click.time) and @wants(click) { result }
  }

  // No other block is read. Of all channels, some are taken to have no delay.
  claim if result {
    (@channels is none and @reaches(block, 0)) or any channel: i32 {
      @wants_channel(channel) and @reaches(block, @delay_of(channel))
    }
  }

  // Each delay is tried by itself, since blocks may lie between two that are far apart.
  (@overlaps(block, 0) and @has_undelayed_channel())
    or @delays.any((channel, delay) => @overlaps(block, delay) and @has_channel(channel))
}

fn Window.has_undelayed_channel(self) -> Bool {
  @channels.map(wanted => wanted.any(channel => not @delays.has(channel))) else true
}

fn Window.overlaps(self, block: Summary, delay: Int) -> Bool {
  claim result == @reaches(block, delay)

  (earliest, latest) = (i128(block.earliest) - delay, i128(block.latest) - delay)
  first = if @start is some(start) { max(earliest, start) } else { earliest }
  first <= latest and @has_time(first)
}

// Whether every click of a block with this summary is sure to be wanted.
internal fn Window.covers(self, block: Summary) -> Bool {
  @channels is none and @encloses(block, 0) and @delays.all((_, delay) => @encloses(block, delay))
}

fn Window.encloses(self, block: Summary, delay: Int) -> Bool {
  @has_time(i128(block.earliest) - delay) and @has_time(i128(block.latest) - delay)
}

// Moves the window's clicks to the front of a block's, with their corrected times, and returns how
// many there are, or none if one of those times doesn't fit in an Int. `block` has to be the
// summary of those clicks.
internal fn Window.sift(self, block: Summary, edit clicks: [Click]) -> Size? {
  claim never panics
  claim if result is some(count) { count <= clicks.size }
  claim if result is some(count) and block.is_of(old clicks) { @gives(old clicks, clicks[..count]) }

  // It's only refused for a wanted click whose time can't be given.
  claim if result is none {
    any click in old clicks { @overflows(click) }
  }

  // With no delays but 0, it's never refused, and no click is changed.
  claim if block.is_of(old clicks) and every _, delay in @delays { delay == 0 } {
    result is some(count) and clicks[..count] == (old clicks).filter(click => @wants(click))
  }

  if @delays.any((_, delay) => delay != 0) { return @sift_delayed(edit clicks) }
  if @covers(block) { return clicks.size }
  var kept: Size = 0
  for at in 0..clicks.size {
    click = clicks[at]
    clicks[kept] = click
    kept += Int(@has_time(click.time) and @has_channel(click.channel))
  }

  kept
}

// This is kept apart so that a window without delays doesn't pay for looking them up.
fn Window.sift_delayed(self, edit clicks: [Click]) -> Size? {
  claim if result is some(count) { count <= clicks.size and @gives(old clicks, clicks[..count]) }
  claim if result is none {
    any click in old clicks { @overflows(click) }
  }

  var kept: Size = 0
  for at in 0..clicks.size {
    invariant kept <= at and clicks[at..] == (old clicks)[at..]

    // The front has all that the window gives of the clicks so far.
    invariant @gives((old clicks)[..at], clicks[..kept])

    click = clicks[at]
    time = i128(click.time) - (@delays.get(click.channel) else 0)
    if @has_time(time) and @has_channel(click.channel) {
      clicks[kept] = Click { ..click, time: try Int.of(time) }
      kept += 1
    }
  }

  kept
}
