// Says which clicks are wanted, and which blocks could have any.

import ../model/batch { Click }
import ../model/summary { Summary }

// `start` is included and `end` isn't. Whatever is left out doesn't limit the clicks.
pub data Window { start: Int? = none, end: Int? = none, channels: Set<i32>? = none }

// The rule, for claims.
internal spec fn Window.wants(self, click: Click) -> Bool {
  (if @start is some(start) { start <= click.time })
    and (if @end is some(end) { click.time < end })
    and (if @channels is some(channels) { channels.has(click.channel) })
}

fn Window.has(self, click: Click) -> Bool {
  claim result == @wants(click)

  @has_time(click.time) and (@channels.map(wanted => wanted.has(click.channel)) else true)
}

fn Window.has_time(self, time: Int) -> Bool {
  (@start.map(start => time >= start) else true) and (@end.map(end => time < end) else true)
}

// Whether a block with this summary could have a click for the window.
internal fn Window.meets(self, block: Summary) -> Bool {
  // No block that could have a wanted click is passed over.
  claim every click: Click {
    if block.spans(click.time) and @wants(click) { result }
  }

  // No other block is read.
  claim if result {
    (if @start is some(start) { start <= block.latest })
      and (if @end is some(end) { block.earliest < end })
      and (if @start is some(start) and @end is some(end) { start < end })
      and (if @channels is some(channels) { channels.size > 0 })
  }

  if @channels is some(wanted) and wanted.is_empty() { return false }
  first = max(block.earliest, @start else block.earliest)
  first <= block.latest and @has_time(first)
}

// Whether every click of a block with this summary is sure to be wanted.
internal fn Window.covers(self, block: Summary) -> Bool {
  @channels is none and @has_time(block.earliest) and @has_time(block.latest)
}

// Moves the window's clicks to the front of a block's, and returns how many there are. `block` has
// to be the summary of those clicks.
internal fn Window.sift(self, block: Summary, edit clicks: [Click]) -> Size {
  claim never panics
  claim result <= clicks.size
  claim if block.is_of(old clicks) {
    clicks[..result] == (old clicks).filter(click => @wants(click))
  }

  if @covers(block) { return clicks.size }
  var kept: Size = 0
  for at in 0..clicks.size {
    click = clicks[at]
    clicks[kept] = click
    kept += Int(@has(click))
  }

  kept
}
