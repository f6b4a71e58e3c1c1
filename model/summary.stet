// What a header tells a reader about its block's clicks, so that the block can be passed over.

import cpu/simd512
import ./batch { Click, ClickCount, max_clicks }

// Clicks may be out of order, so the earliest and the latest needn't be the first and the last.
pub data Summary { count: ClickCount, earliest: Int, latest: Int } where earliest <= latest

pub spec fn Summary.spans(self, time: Int) -> Bool { @earliest <= time <= @latest }

// It has the number of these clicks, and none of them is outside its span.
pub spec fn Summary.is_of(self, clicks: [Click]) -> Bool {
  @count == clicks.size and every click in clicks { @spans(click.time) }
}

pub fn Summary.of(clicks: [Click]) -> Summary {
  require 1 <= clicks.size <= max_clicks
  claim result.is_of(clicks)

  var earliest = clicks[0].time, latest = clicks[0].time
  for click in clicks {
    (earliest, latest) = (min(earliest, click.time), max(latest, click.time))
  }

  Summary { count: clicks.size, earliest, latest }
}

// The lowest and the highest of the times that it has been given so far.
pub data Extremes { earliest: Int = Int.max_value(), latest: Int = Int.min_value() }

pub spec fn Extremes.spans(self, time: Int) -> Bool { @earliest <= time <= @latest }

// Adds times that are counted from `start`, and wrap. A list of Clicks couldn't be read in vectors.
pub simd fn Extremes.add(edit self, start: Int, times: [Int]) {
  claim @earliest <= old @earliest and @latest >= old @latest
  claim every time in times { @spans(start +% time) }

  simd512.enable()
  var low = @earliest, high = @latest
  for time in times {
    (low, high) = (min(low, start +% time), max(high, start +% time))
  }

  (@earliest, @latest) = (low, high)
}

pub fn Extremes.of_parts(parts: [Extremes]) -> Extremes {
  claim every part in parts {
    result.earliest <= part.earliest and part.latest <= result.latest
  }

  var whole = Extremes {}
  for part in parts {
    whole.earliest = min(whole.earliest, part.earliest)
    whole.latest = max(whole.latest, part.latest)
  }

  whole
}

pub fn Summary.matches(self, count: Int, found: Extremes) -> Bool {
  @count == count and @earliest == found.earliest and @latest == found.latest
}
