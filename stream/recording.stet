// Reads parts of a recording where it lies, by an index of its blocks.
//
// A user's release proves the generic functions' guards afresh, and only by types, `where` clauses
// and functions' short claims. test/generic_guards.sh fails if one needs more.

must only panic explicitly

import parallel
import ../model/batch { Click }
import ../model/block { Block }
import ../model/summary { Summary }
import ./frame { Error, Frame, Header, Problem }
import ./place { Place, no_click }
import ./window { Bounds, Window }

// Its times are none if it has no clicks.
pub type Recording {
  entries: List<Entry> = [],
  pub readonly click_count: Int = 0,
  pub readonly earliest: Int? = none,
  pub readonly latest: Int? = none,
}

// A block as it was when the recording was opened. Its summary is its header's, if that has one.
// Keep it under 100 bytes, since a list of them can take twice their size.
type Entry { offset: Size, header: Header, summary: Summary }
  where offset + header.frame_size() <= 1 << 56
  claim if @header.summary is some(told) { told == @summary }

fn Entry.place(self) -> Place { Place { offset: @offset } }

// Opens a recording of `size` bytes, by reading its headers. One in an older format is unpacked.
// `read_range(offset, count)` has to return just those bytes, or none if they aren't all there.
pub fn Recording.open<E>(size: Size, read_range: fn(Size, Size) -> List<u8>? fails E) -> Recording
    fails Error | E {
  (recording, fault) = Recording.salvage(size, read_range)
  if fault is some(error) { fail error }
  recording
}

// Opens what's left of a recording, which is the whole blocks before any fault, and also returns
// that fault. It only fails if the reading does.
pub fn Recording.salvage<E>(
  size: Size,
  read_range: fn(Size, Size) -> List<u8>? fails E,
) -> (Recording, Error?) fails Error | E {
  var recording = Recording {}
  fault = recording.add_blocks(size, read_range)
  (recording, fault)
}

// A fault in the bytes is returned, and a fault in reading them is a failure.
fn Recording.add_blocks<E>(
  edit self,
  size: Size,
  read_range: fn(Size, Size) -> List<u8>? fails E,
) -> Error? fails Error | E {
  var place = Place {}
  while place.offset < size {
    decreases size - place.offset

    left = size - place.offset
    start = read_exactly(place, 0, min(left, frame.header_size), read_range)
    header = (place.next_header(start, left) catch fault { return fault }) else break
    summary = if header.summary is some(told) {
      told
    } else {
      body = read_exactly(place, header.size, header.body_size, read_range)
      block = place.block_of(Frame { header, body }) catch fault { return fault }
      Summary.of(block.clicks)
    }

    @add(Entry { offset: place.offset, header, summary })
    place.pass(header)
  }

  place.expect_end() catch fault { return fault }
  none
}

fn Recording.add(edit self, entry: Entry) {
  Summary { count, earliest, latest } = entry.summary
  @entries.push(entry)
  @click_count = @click_count.checked_add(count) else panic("2^46 blocks don't fit in memory")
  @earliest = min(@earliest else earliest, earliest)
  @latest = max(@latest else latest, latest)
}

// A window's blocks are read this many at a time, and then unpacked side by side.
const blocks_at_once = 16

// Returns a window's clicks, using all cores. It fails if there are more than `max_clicks` of them.
pub fn Recording.clicks<E>(
  self,
  window: Window,
  read_range: fn(Size, Size) -> List<u8>? fails E,
  max_clicks: Int = Int.max_value(),
) -> List<Click> fails Error | E {
  require max_clicks >= 0
  claim if succeeds { result.size <= max_clicks }
  claim before Entry.read_body(entry, _) { window.meets(entry.summary) }

  bounds = window.bounds()
  needed = @entries.filter(entry => bounds.touch(entry.summary) and window.meets(entry.summary))
  var gathered = Gathered { clicks: List.filled(room_for(window, needed, max_clicks), no_click) }

  for entries in needed.chunks(blocks_at_once) {
    bodies = entries.map(entry => entry.read_body(read_range))
    gathered.add(window, entries, bodies, max_clicks)
  }

  trim(edit gathered.clicks, gathered.count)
  gathered.clicks
}

// A long list of zeros takes no memory until it's written to, and making it at once is much
// faster than growing it. But it can still be too long to make, so only blocks that are wholly
// wanted count, and headers that may be forged are only believed for a click a byte, and 512 MB
// besides.
fn room_for(window: Window, entries: [Entry], max_clicks: Int) -> Int {
  require max_clicks >= 0
  claim result >= 0

  whole = entries.filter(entry => window.covers(entry.summary))
  claimed = whole.sum(entry => i128(entry.summary.count))
  believed = whole.sum(entry => i128(entry.header.frame_size())) + (1 << 25)
  Int(min(min(claimed, believed), max_clicks))
}

// The first `count` clicks are the window's so far. The rest are room to unpack blocks in.
type Gathered { clicks: List<Click>, count: Size = 0 }
  claim @count <= @clicks.size

fn Gathered.add(edit self, window: Window, entries: [Entry], bodies: [List<u8>], max_clicks: Int)
    fails Error {
  require bodies.size == entries.size <= blocks_at_once, @count <= max_clicks
  claim @count <= max_clicks

  var ends: List<Int> = [@count]
  for at, entry in entries { ends.push(ends[at] + entry.summary.count) }
  @clicks.grow_to(ends[entries.size], no_click)

  // Damage waits its turn, since an earlier block may turn out to have too many clicks.
  outcomes = parallel.map_parts(edit @clicks, ends, (at, edit part) => {
    entries[at].sift_into(window, bodies[at], edit part)
  })

  for at, entry in entries {
    invariant @count <= ends[at] and @count <= max_clicks

    count = match outcomes[at] {
      :kept(kept) => kept
      :refused(problem) => fail entry.place().error(problem)
    }

    if count > max_clicks - @count { fail entry.place().error(:too_many_clicks) }
    if ends[at] > @count { @clicks.copy_items(ends[at], @count, count) }
    @count += count
  }
}

type Sifted = kept(Size) | refused(Problem)

// Unpacks the block into `room`, moves the window's clicks to the front, and counts them.
fn Entry.sift_into(self, window: Window, body: [u8], edit room: [Click]) -> Sifted {
  claim never panics
  claim terminates
  claim if result is :kept(count) { count <= room.size }

  _ = @place().decode(Frame { header: @header, body }, edit room) catch _ {
    return :refused(:damaged)
  }

  count = window.sift(@summary, edit room) else return :refused(:time_overflow)
  :kept(count)
}

// A window's blocks, which are read one at a time. `rest` are those that haven't been looked at.
pub type WindowBlocks { bounds: Bounds, window: Window, rest: [Entry] }

pub fn Recording.blocks(self, take window: Window) -> WindowBlocks {
  WindowBlocks { bounds: window.bounds(), window, rest: @entries }
}

pub spec fn WindowBlocks.left(self) -> Int { @rest.size }

// Returns the next block that has clicks for the window, with just those clicks, or none if there
// are no more. If it fails, the next call tries the same block again.
pub fn WindowBlocks.next<E>(edit self, read_range: fn(Size, Size) -> List<u8>? fails E) -> Block?
    fails Error | E {
  claim before Entry.read_body(entry, _) { (old @window).meets(entry.summary) }
  claim if succeeds and result is not none { @left() < (old self).left() }

  while @rest.first() is some(entry) {
    decreases @rest.size

    found: Block? = if @bounds.touch(entry.summary) and @window.meets(entry.summary) {
      entry.block_for(@window, entry.read_body(read_range))
    } else {
      none
    }

    @rest = @rest[1..]
    if found is not none { return found }
  }

  none
}

// Returns none if the block has no click for the window.
fn Entry.block_for(self, window: Window, body: [u8]) -> Block? fails Error {
  // In today's format, those are just what unpacking the block, correcting and filtering would
  // give.
  claim if succeeds and @header.summary is not none {
    recorded = @place().block_of(Frame { header: @header, body }).clicks
    if result is some(block) {
      window.gives(recorded, block.clicks)
    } else {
      window.gives(recorded, [])
    }
  }

  var block = @place().block_of(Frame { header: @header, body })
  count = window.sift(@summary, edit block.clicks) else fail @place().error(:time_overflow)
  trim(edit block.clicks, count)
  if block.clicks.is_empty() { none } else { block }
}

// Keeps the first `count` clicks. A few of them shouldn't hold on to the room of whole blocks, but
// giving it back takes a copy.
fn trim(edit clicks: List<Click>, count: Size) {
  is_mostly_spare = count < clicks.size / 2
  clicks.truncate(count)
  if is_mostly_spare { clicks.shrink_to_fit() }
}

// The header isn't read again, so a body that has changed since opening won't match its checksum.
fn Entry.read_body<E>(self, read_range: fn(Size, Size) -> List<u8>? fails E) -> List<u8>
    fails Error | E {
  read_exactly(@place(), @header.size, @header.body_size, read_range)
}

// Returns `count` bytes of the frame at `place`, after its first `skipped`.
fn read_exactly<E>(
  place: Place,
  skipped: Size,
  count: Size,
  read_range: fn(Size, Size) -> List<u8>? fails E,
) -> List<u8> fails Error | E {
  require place.offset + skipped <= 1 << 56

  bytes = read_range(place.offset + skipped, count) else fail place.error(:bad_read)
  if bytes.size != count { fail place.error(:bad_read) }
  bytes
}
