// Keeps a recording's bytes as a disk would, and notes what's read of them.

import photons { Block, Click, Error, Recording, Window }
import ./frames { offset_of }

pub data DiskFailure {}

// A read that includes the byte at `bad_spot` fails.
pub data Shelf { bytes: List<u8>, reads: List<(Int, Int)> = [], bad_spot: Int = -1 }

pub fn Shelf.read_range(edit self, offset: Int, count: Int) -> List<u8>? fails DiskFailure {
  @reads.push((offset, offset + count))
  if offset <= @bad_spot < offset + count { fail DiskFailure {} }
  @bytes.slice(offset, offset + count)
}

pub fn Shelf.bytes_read(self) -> Int { @reads.sum(((from, to)) => to - from) }

pub fn Shelf.open(edit self) -> Recording {
  Recording.open(@bytes.size, (offset, count) => @read_range(offset, count))
}

pub fn Shelf.salvage(edit self) -> (Recording, Error?) {
  Recording.salvage(@bytes.size, (offset, count) => @read_range(offset, count))
}

pub fn Shelf.clicks(
  edit self,
  recording: Recording,
  window: Window,
  limit: Int = Int.max_value(),
) -> List<Click> {
  recording.clicks(window, (offset, count) => @read_range(offset, count), limit)
}

// Takes a window a block at a time. The blocks before any failure are left in `given`.
pub fn Shelf.receive(edit self, recording: Recording, window: Window, edit given: List<Block>) {
  var blocks = recording.blocks(window)
  while blocks.next((offset, count) => @read_range(offset, count)) is some(block) {
    given.push(block)
  }
}

// Returns the numbers, from 0, of the frames that have been read from, and forgets those reads.
pub fn Shelf.take_frames_read(edit self, frames: [List<u8>]) -> List<Int> {
  reads = @reads.take()
  List.filled_by(frames.size, number => number).filter(number => {
    reads.any(
      ((from, to)) => from < offset_of(frames, number + 1) and to > offset_of(frames, number)
    )
  })
}

// What opening tells of a recording.
pub fn facts(recording: Recording) -> (Int, Int?, Int?) {
  (recording.click_count, recording.earliest, recording.latest)
}

pub fn facts_of(clicks: [Click]) -> (Int, Int?, Int?) {
  times = clicks.map(click => click.time)
  (clicks.size, times.min(), times.max())
}
