// Reads parts of a recording where it lies, by an index of its blocks.

import ../model/block { Block }
import ../model/summary { Summary }
import ./frame { Error, Frame, Header }
import ./place { Place }
import ./window { Window }

// Its times are none if it has no clicks.
pub type Recording {
  entries: List<Entry> = [],
  pub readonly click_count: Int = 0,
  pub readonly earliest: Int? = none,
  pub readonly latest: Int? = none,
}

// A block as it was when the recording was opened. Its summary is its header's, if that has one.
type Entry { place: Place, header: Header, summary: Summary }

// Opens a recording of `size` bytes, by reading its headers. One in an older format is unpacked.
// `read_range(offset, count)` has to return just those bytes, or none if they aren't all there.
pub fn Recording.open<E>(size: Size, read_range: fn(Size, Size) -> List<u8>? fails E) -> Recording
    fails Error | E {
  (recording, fault) = Recording.salvage(size, read_range)
  if fault is some(error) { fail error }
  recording
}

// Opens what's left of a recording, which is the whole blocks before any fault, and also returns
// that fault. It only fails if the reading does.
pub fn Recording.salvage<E>(
  size: Size,
  read_range: fn(Size, Size) -> List<u8>? fails E,
) -> (Recording, Error?) fails Error | E {
  var recording = Recording {}
  fault = recording.add_blocks(size, read_range)
  recording.entries.shrink_to_fit()
  (recording, fault)
}

// A fault in the bytes is returned, and a fault in reading them is a failure.
fn Recording.add_blocks<E>(
  edit self,
  size: Size,
  read_range: fn(Size, Size) -> List<u8>? fails E,
) -> Error? fails Error | E {
  var place = Place {}
  while place.offset < size {
    left = size - place.offset
    start = read_exactly(place, 0, min(left, frame.header_size), read_range)
    header = (place.next_header(start, left) catch fault { return fault }) else break
    summary = if header.summary is some(told) {
      told
    } else {
      body = read_exactly(place, header.size, header.body_size, read_range)
      block = place.block_of(Frame { header, body }) catch fault { return fault }
      Summary.of(block.clicks)
    }

    @add(Entry { place, header, summary })
    place.pass(header)
  }

  place.expect_end() catch fault { return fault }
  none
}

fn Recording.add(edit self, entry: Entry) {
  Summary { count, earliest, latest } = entry.summary
  @entries.push(entry)
  @click_count += count
  @earliest = min(@earliest else earliest, earliest)
  @latest = max(@latest else latest, latest)
}

// A window's blocks, which are read one at a time. `rest` are those that haven't been looked at.
pub type WindowBlocks { window: Window, rest: [Entry] }

pub fn Recording.blocks(self, take window: Window) -> WindowBlocks {
  WindowBlocks { window, rest: @entries }
}

// Returns the next block that has clicks for the window, with just those clicks, or none if there
// are no more. If it fails, the next call tries the same block again.
pub fn WindowBlocks.next<E>(edit self, read_range: fn(Size, Size) -> List<u8>? fails E) -> Block?
    fails Error | E {
  while @rest.first() is some(entry) {
    found: Block? = if @window.meets(entry.summary) {
      entry.block_for(@window, entry.read_body(read_range))
    } else {
      none
    }

    @rest = @rest[1..]
    if found is not none { return found }
  }

  none
}

// Returns none if the block has no click for the window.
fn Entry.block_for(self, window: Window, body: [u8]) -> Block? fails Error {
  var block = @place.block_of(Frame { header: @header, body })
  block.clicks.truncate(window.sift(@summary, edit block.clicks))
  block.clicks.shrink_to_fit()
  if block.clicks.is_empty() { none } else { block }
}

// The header isn't read again, so a body that has changed since opening won't match its checksum.
fn Entry.read_body<E>(self, read_range: fn(Size, Size) -> List<u8>? fails E) -> List<u8>
    fails Error | E {
  read_exactly(@place, @header.size, @header.body_size, read_range)
}

// Returns `count` bytes of the frame at `place`, after its first `skipped`.
fn read_exactly<E>(
  place: Place,
  skipped: Size,
  count: Size,
  read_range: fn(Size, Size) -> List<u8>? fails E,
) -> List<u8> fails Error | E {
  bytes = read_range(place.offset + skipped, count) else fail place.error(:bad_read)
  if bytes.size != count { fail place.error(:bad_read) }
  bytes
}
