// A lossless coder for photon timestamps.
//
// `pack` and `unpack` handle a recording that fits in memory, and Packer and Unpacker one of any
// length. README.md says how to start, and FORMAT.md describes the bytes.

pub module

import parallel
import ./model/batch
import ./model/block
import ./model/intake { Intake }
import ./stream/frame { Chain, Frame, Loose }
import ./stream/place { Place, no_click }
import ./stream/recording
import ./stream/window

// One firing of a detector: `Click { channel: i32, time: Int }`, with its time in picoseconds.
pub type Click = batch.Click

// One block of a recording: its `clicks`, and its `rhythm` unless it was coded as plain gaps.
pub type Block = block.Block

// What was learned from a block: the laser's `period` in picoseconds, and its busy `channels`.
// With no laser, the period may be the tagger's step. RHYTHM.md has the rule.
pub type Rhythm = block.Rhythm

// A `channel`, the `blind_pulses` from one of its clicks to the soonest next, and any `partner`.
pub type ChannelHabit = block.ChannelHabit

// Why a recording was refused, as a `problem` and the `offset` in bytes of the block that has it.
pub type Error = frame.Error
pub type Problem = frame.Problem

// A recording that's read where it lies. `Recording.open` and `Recording.salvage` make one, which
// has its `click_count`, and its `earliest` and `latest` times.
pub type Recording = recording.Recording

// The clicks from a `start`, which is included, to an `end`, which isn't, on a Set of `channels`.
// A Map of `delays` gives the picoseconds to subtract from a channel's times, and `start` and `end`
// are in those corrected times. Any of the four may be left out.
pub type Window = window.Window

// What a Recording's `blocks` returns. Call its `next` until that returns none.
pub type WindowBlocks = recording.WindowBlocks

// The most clicks that a block holds.
pub const block_size = batch.max_clicks

// Packs a whole recording. Any clicks will do, in any order.
pub fn pack(clicks: [Click]) -> List<u8> {
  var packer = Packer.new()
  var bytes = packer.push(clicks)
  bytes.append(packer.finish())
  bytes
}

// Unpacks a whole recording, on all cores. A few dozen bytes can stand for a full block, so give
// `max_clicks` if the bytes come from someone you don't trust.
pub fn unpack(bytes: [u8], max_clicks: Int = Int.max_value()) -> List<Click> fails Error {
  require max_clicks >= 0
  claim if succeeds { result.size <= max_clicks }

  // The headers say where each block's clicks go, and then the blocks are decoded side by side.
  // A fault in a header waits, since an earlier block may turn out to be damaged.
  var contents = Contents {}, refusal: Error? = none
  _ = contents.read(bytes, max_clicks) catch error { refusal = error }
  clicks = contents.decode()
  if refusal is some(error) { fail error }
  clicks
}

// A recording's blocks. Each one's clicks go between two of the `ends`.
type Contents { blocks: List<(Place, Frame)> = [], ends: List<Int> = [0], total: Int = 0 }
  claim @ends.size == @blocks.size + 1 and @ends[@blocks.size] == @total >= 0
  claim every at in 0..@blocks.size { 0 <= @ends[at] <= @ends[at + 1] <= @total }

// Adds the blocks of a whole recording, up to any fault.
fn Contents.read(edit self, bytes: [u8], max_clicks: Int) fails Error {
  from bytes
  require @total <= max_clicks
  claim never panics
  claim terminates
  claim @total <= max_clicks

  var place = Place {}
  while place.next_frame(bytes[place.offset..]) is some(found) {
    decreases bytes.size - place.offset

    // The offset can't overflow, since the recording is in memory.
    invariant place.offset <= bytes.size

    count = place.click_count(found)
    if count > max_clicks - @total {
      _ = place.block_of(found)
      fail place.error(:too_many_clicks)
    }

    @total += count
    @blocks.push((place, found))
    @ends.push(@total)
    place.pass(found.header)
  }

  place.expect_end()
}

// The prover can't show that `parallel.parts` never panics, so keep any other work out of here.
fn Contents.decode(self) -> List<Click> fails Error {
  claim if succeeds { result.size == @total }

  var clicks = List.filled(@total, no_click)
  parallel.parts(edit clicks, @ends, (at, edit part) => {
    _ = @blocks[at].0.decode(@blocks[at].1, edit part)
  })

  clicks
}

// Packs a recording as it's made. Write out what each method returns, in order.
pub unique type Packer { waiting: Intake, written: Chain }
  // It holds back less than a block, however many clicks it has been given.
  claim @waiting.count < block_size

pub fn Packer.new() -> Packer { Packer { waiting: Intake(), written: Chain() } }

// Adds clicks, and returns the bytes of the blocks that they complete. Those are packed on all
// cores. The bytes don't depend on how the clicks are divided among calls.
pub fn Packer.push(edit self, clicks: [Click]) -> List<u8> {
  // Each click is either in a full block that's written now, or still waiting.
  spec unwritten = old @waiting.count + clicks.size

  claim @waiting.count == unwritten % block_size
  claim @written.length == old @written.length + unwritten / block_size

  head = min(block_size - @waiting.count, clicks.size)
  @waiting.add(clicks[..head])
  if @waiting.count < block_size { return [] }

  tail = head + (clicks.size - head).round_down(block_size)
  var bytes = @written.add(framed(edit @waiting))
  if head < tail { bytes = @write_blocks(bytes, clicks[head..tail]) }
  @waiting.add(clicks[tail..])
  bytes
}

// Packs the waiting clicks as a short block, so that they can be saved now. Short blocks pack less
// well.
pub fn Packer.flush(edit self) -> List<u8> {
  claim @waiting.count == 0

  if @waiting.count == 0 { return [] }
  @written.add(framed(edit @waiting))
}

// Returns the last of the recording. Without these bytes, it counts as cut off.
pub fn Packer.finish(take self) -> List<u8> {
  var bytes = @flush()
  bytes.append(@written.end())
  bytes
}

// Full blocks are packed this many at a time, so that few are held apart from the result.
const blocks_at_once = 48

// Returns `first`, and then the frames of these full blocks.
fn Packer.write_blocks(edit self, first: [u8], clicks: [Click]) -> List<u8> {
  require clicks.size % block_size == 0
  claim @waiting.count == old @waiting.count
  claim @written.length == old @written.length + clicks.size / block_size

  var bytes = List<u8>(), size = first.size, rest = clicks
  while not rest.is_empty() {
    invariant (@written.length - old @written.length) * block_size + rest.size == clicks.size

    some_clicks = rest.first_items(blocks_at_once * block_size)
    rest = rest[some_clicks.size..]
    loose = parallel.filled_by(some_clicks.size / block_size, at => {
      var gathered = Intake()
      gathered.add(some_clicks.chunk(at, block_size))
      framed(edit gathered)
    })

    spec before = @written.length
    var frames = List<List<u8>>()
    for each in take loose {
      invariant @written.length == before + frames.size

      frames.push(@written.add(each))
    }

    var ends: List<Int> = [size]
    for each in frames { ends.push(ends[ends.size - 1] + each.size) }
    added = ends[frames.size] - replace(edit size, ends[frames.size])

    // A long list of zeros takes no memory until it's written to, so the guess can be generous.
    if bytes.is_empty() {
      guess = (added / frames.size + 1) * (clicks.size / block_size)
      bytes = List.filled(first.size + guess + guess / 8, u8(0))
      bytes[..first.size].copy_from(first)
    }

    bytes.grow_to(size, 0)
    parallel.parts(edit bytes, ends, (at, edit part) => part.copy_from(frames[at]))
  }

  bytes.truncate(size)
  bytes
}

fn framed(edit clicks: Intake) -> Loose {
  claim clicks.count == 0

  Loose.new(clicks.summary(), (edit out) => block.encode(edit clicks, edit out))
}

// Unpacks a recording as its bytes arrive. After each `push`, call `next` until it returns none.
pub type Unpacker { buffer: List<u8>, used: Size, place: Place } where used <= buffer.size

pub fn Unpacker.new() -> Unpacker { Unpacker { buffer: [], used: 0, place: Place {} } }

// Adds the next bytes of the recording, which may be divided anywhere.
pub fn Unpacker.push(edit self, bytes: [u8]) {
  claim never panics

  // No unread byte is lost, and the bytes that have been read never outnumber those that haven't.
  claim @buffer[@used..] == (old @buffer)[old @used..] + bytes
  claim @used <= @buffer.size - @used

  if @used > @buffer.size / 2 {
    used = replace(edit @used, 0)
    @buffer.remove_range(0, used)
  }

  @buffer.extend(bytes)
}

// Returns the next block, or none if it needs more bytes or the recording has ended. Once it has
// failed, it keeps failing.
pub fn Unpacker.next(edit self) -> Block? fails Error {
  // The offset that `pass` keeps overflows after 2^56 bytes.
  claim never panics except [Place.pass]
  claim terminates

  // Whatever it has been pushed, it never waits for more than a header and the largest body.
  claim if succeeds and result is none { @buffer.size - @used < frame.header_size + 16_777_216 }

  found = try @place.next_frame(@buffer[@used..])
  next = @place.block_of(found)
  @place.pass(found.header)
  @used += found.header.frame_size()
  next
}

// Fails unless `next` has reached the end of the recording, and no bytes came after that.
pub fn Unpacker.finish(take self) fails Error {
  claim never panics except [Place.pass]

  @place.expect_end()
  _ = @next()
}
