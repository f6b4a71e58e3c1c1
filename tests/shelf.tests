// Keeps a recording's bytes as a disk would, and notes what's read of them.

import photons { Block, Click, Error, Recording, Window }
import ./reading { frames_of }

pub data DiskFailure {}

// A read that includes the byte at `bad_spot` fails.
pub data Shelf { bytes: List<u8>, reads: List<(Int, Int)> = [], bad_spot: Int = -1 }

pub fn Shelf.read_range(edit self, offset: Int, count: Int) -> List<u8>? fails DiskFailure {
  @reads.push((offset, offset + count))
  if offset <= @bad_spot < offset + count { fail DiskFailure {} }
  @bytes.slice(offset, offset + count)
}

pub fn Shelf.bytes_read(self) -> Int { @reads.sum(((from, to)) => to - from) }

pub fn Shelf.open(edit self) -> Recording {
  Recording.open(@bytes.size, (offset, count) => @read_range(offset, count))
}

pub fn Shelf.salvage(edit self) -> (Recording, Error?) {
  Recording.salvage(@bytes.size, (offset, count) => @read_range(offset, count))
}

pub fn Shelf.clicks(
  edit self,
  recording: Recording,
  window: Window,
  limit: Int = Int.max_value(),
) -> List<Click> {
  recording.clicks(window, (offset, count) => @read_range(offset, count), limit)
}

// Takes a window a block at a time. The blocks before any failure are left in `given`.
pub fn Shelf.receive(edit self, recording: Recording, window: Window, edit given: List<Block>) {
  var blocks = recording.blocks(window)
  while blocks.next((offset, count) => @read_range(offset, count)) is some(block) {
    given.push(block)
  }
}

// Returns the numbers, from 0, of the frames that have been read from, and forgets those reads.
pub fn Shelf.take_frames_read(edit self, frames: [List<u8>]) -> List<Int> {
  reads = @reads.take()
  List.filled_by(frames.size, number => number).filter(number => {
    reads.any(
      ((from, to)) => from < offset_of(frames, number + 1) and to > offset_of(frames, number)
    )
  })
}

// The owner's rules for a window, which share no code with the package.
pub fn corrected_time(window: Window, click: Click) -> i128 {
  if not window.delays.has(click.channel) { return click.time }
  i128(click.time) - window.delays[click.channel]
}

pub fn is_wanted(window: Window, click: Click) -> Bool {
  time = corrected_time(window, click)
  if window.start is some(start) and time < start { return false }
  if window.end is some(end) and time >= end { return false }
  if window.channels is some(channels) and not channels.has(click.channel) { return false }
  true
}

// Returns what the window gives of these clicks, or none if a time among those doesn't fit in an
// Int.
pub fn given_by(window: Window, clicks: [Click]) -> List<Click>? {
  var given = List<Click>()
  for click in clicks.filter(each => is_wanted(window, each)) {
    given.push(Click { channel: click.channel, time: try Int.of(corrected_time(window, click)) })
  }

  given
}

// What opening tells of a recording.
pub fn facts(recording: Recording) -> (Int, Int?, Int?) {
  (recording.click_count, recording.earliest, recording.latest)
}

pub fn facts_of(clicks: [Click]) -> (Int, Int?, Int?) {
  times = clicks.map(click => click.time)
  (clicks.size, times.min(), times.max())
}

// The clicks of the owner's recording W. In V, every channel is raised by 10.
pub fn w_clicks(raised_by: Int = 0) -> List<Click> {
  List.filled_by(10_000, i => {
    Click { channel: i32(1 + i % 3 + raised_by), time: 12_500 * i + i * i % 1999 }
  })
}

// W's clicks, with three of them moved far out of order.
pub fn moved_clicks() -> List<Click> {
  var clicks = w_clicks()
  clicks[10].time = Int.max_value()
  clicks[8500].time = 31_251_126
  clicks[9000].time = Int.min_value()
  clicks
}

pub fn in_thousands(clicks: [Click]) -> List<List<u8>> {
  frames_of(clicks.chunks(1000).map(part => copy part))
}

pub fn offset_of(frames: [List<u8>], number: Int) -> Int { frames[..number].sum(it => it.size) }
