// Reads windows from the owner's recordings.

import photons { Block, Click, Error, Recording, Window }
import ./reading { blocks_in, chained, contents_of }
import ./shelf { DiskFailure, Shelf, in_thousands, moved_clicks, offset_of, w_clicks }

const usual = Window { start: 31_250_000, end: 43_750_000 }

// An open recording, whose bytes a test may then change.
type Opened { frames: List<List<u8>>, shelf: Shelf, recording: Recording }

fn opened(take frames: List<List<u8>>) -> Opened {
  var shelf = Shelf { bytes: frames.join([]) }
  recording = shelf.open()
  shelf.reads.clear()
  Opened { frames, shelf, recording }
}

// Taken in either way, the window has to give these clicks, and read just the blocks with these
// numbers, from 0.
fn Opened.expect_window(edit self, window: Window, clicks: [Click], numbers: [Int]) {
  expect @shelf.clicks(@recording, window) == clicks
  expect @shelf.take_frames_read(@frames) == numbers

  var given = List<Block>()
  @shelf.receive(@recording, window, edit given)
  expect given.flat_map(block => block.clicks) == clicks
  expect given.all(block => not block.clicks.is_empty())
  expect @shelf.take_frames_read(@frames) == numbers
}

// The window has to be refused in this way, after giving these clicks a block at a time.
fn Opened.expect_refused(
  edit self,
  window: Window,
  clicks: [Click],
  problem: photons.Problem,
  number: Int,
) {
  var given = List<Block>(), errors = List<Error>()
  _ = @shelf.clicks(@recording, window) catch Error(error) { errors.push(error) }
  _ = @shelf.receive(@recording, window, edit given) catch Error(error) { errors.push(error) }
  refusal = Error { problem, offset: offset_of(@frames, number) }
  expect errors == [refusal, refusal]
  expect given.flat_map(block => block.clicks) == clicks
  @shelf.reads.clear()
}

test "a window gives its clicks, and reads only the blocks that it meets" {
  clicks = w_clicks()
  var w = opened(in_thousands(clicks))
  w.expect_window(usual, clicks[2500..3500], [2, 3])
  w.expect_window(Window { start: 24_987_500, end: 25_000_001 }, [clicks[1999]], [1])
  w.expect_window(Window { start: 24_987_500, end: 25_000_002 }, clicks[1999..2001], [1, 2])
  w.expect_window(Window { start: 24_987_501, end: 25_000_001 }, [], [])
  w.expect_window(Window {}, clicks, [0, 1, 2, 3, 4, 5, 6, 7, 8, 9])
}

test "a window whose start isn't before its end is empty, even inside a block" {
  var w = opened(in_thousands(w_clicks()))
  w.expect_window(Window { start: 50_000_000, end: 40_000_000 }, [], [])
  w.expect_window(Window { start: 24_987_500, end: each(24_987_500, 24_000_000) }, [], [])
  w.expect_window(Window { end: Int.min_value() }, [], [])
}

test "a window may choose its channels" {
  clicks = w_clicks()
  var w = opened(in_thousands(clicks))
  seconds = List.filled_by(334, i => clicks[2500 + 3 * i])
  w.expect_window(Window { ..usual, channels: Set.of([i32(2)]) }, seconds, [2, 3])
  w.expect_window(Window { ..usual, channels: Set.of([i32(7)]) }, [], [2, 3])
  w.expect_window(Window { ..usual, channels: Set<i32>() }, [], [])
}

test "each block of a window has the rhythm that unpacking gives it" {
  var w = opened(in_thousands(w_clicks())), given = List<Block>()
  w.shelf.receive(w.recording, usual, edit given)
  expect given.map(block => block.clicks.size) == [500, 500]
  expect given.map(block => block.rhythm) == blocks_in(w.shelf.bytes)[2..4].map(it => it.rhythm)
  expect given.all(block => block.rhythm is not none)
}

test "an empty recording's windows are empty" {
  var empty = opened(in_thousands([]))
  empty.expect_window(each(usual, Window {}), [], [])
}

test "a window has the ties and strays of any block, out to the ends of time" {
  clicks = moved_clicks()
  var w = opened(in_thousands(clicks))
  expect clicks[8500].time == clicks[2500].time
  w.expect_window(usual, clicks[2500..3500] + [clicks[8500]], [0, 2, 3, 8, 9])
  w.expect_window(Window { start: Int.max_value() }, [clicks[10]], [0])
  w.expect_window(Window { end: 0 }, [clicks[9000]], [9])
}

test "damage in a body fails only the windows that need that block" {
  clicks = w_clicks()
  var frames = in_thousands(clicks)
  frames[3][(52 + frames[3].size) / 2] ^= 4
  var w = opened(frames)
  w.expect_window(Window { start: 50_000_000 }, clicks[4000..], [4, 5, 6, 7, 8, 9])
  w.expect_refused(usual, clicks[2500..3000], :damaged, 3)
  w.expect_window(Window { start: 0, end: 12_500_000 }, clicks[..1000], [0])
}

test "what's left of a cut recording serves windows" {
  frames = in_thousands(w_clicks())
  var shelf = Shelf { bytes: frames[..7].join([]) + frames[7][..frames[7].size / 2] }
  (recording, _) = shelf.salvage()
  shelf.reads.clear()
  var left = Opened { frames, shelf, recording }
  left.expect_window(Window { start: 75_000_000 }, w_clicks()[6000..7000], [6])
}

test "bytes that are replaced after opening give none of their clicks" {
  var w = opened(in_thousands(w_clicks()))
  w.shelf.bytes = in_thousands(w_clicks(10)).join([])
  w.expect_refused(usual, [], :damaged, 2)
}

test "a window fails if its bytes have gone since opening" {
  var w = opened(in_thousands(w_clicks()))
  w.shelf.bytes.truncate(offset_of(w.frames, 4) - 1)
  w.expect_refused(usual, w_clicks()[2500..3000], :bad_read, 3)
}

test "a window fails if a read does, and never goes on without that block" {
  var w = opened(in_thousands(w_clicks()))
  w.shelf.bad_spot = offset_of(w.frames, 4) - 1
  expect w.shelf.clicks(w.recording, usual) fails DiskFailure {}

  var blocks = w.recording.blocks(usual)
  expect blocks.next((at, count) => w.shelf.read_range(at, count))?.clicks == w_clicks()[2500..3000]
  for _ in 0..2 {
    expect blocks.next((at, count) => w.shelf.read_range(at, count)) fails DiskFailure {}
  }

  w.shelf.bad_spot = -1
  expect blocks.next((at, count) => w.shelf.read_range(at, count))?.clicks == w_clicks()[3000..3500]
  expect blocks.next((at, count) => w.shelf.read_range(at, count)) is none
}

// Returns why the window is refused all at once, if it is.
fn Opened.refusal(edit self, window: Window, limit: Int) -> Error? {
  _ = @shelf.clicks(@recording, window, limit) catch Error(error) { return error }
  none
}

test "a limit is on the clicks that are returned, and not on those that are unpacked" {
  var w = opened(in_thousands(w_clicks()))
  seconds = Window { ..usual, channels: Set.of([i32(2)]) }
  expect w.shelf.clicks(w.recording, usual, 1000) == w_clicks()[2500..3500]
  expect w.shelf.clicks(w.recording, seconds, 334).size == 334
  expect w.shelf.clicks(w.recording, Window { ..usual, channels: Set.of([i32(7)]) }, 0) == []

  for (window, limit, number) in [
    (usual, 999, 3),
    (usual, 499, 2),
    (seconds, 333, 3),
    (Window {}, 0, 0),
  ] {
    offset = offset_of(w.frames, number)
    expect w.refusal(window, limit) == Error { problem: :too_many_clicks, offset }
  }
}

test "of damage and too many clicks, a window reports the one that unpacking does" {
  var frames = in_thousands(w_clicks()), errors = List<Error>()
  frames[3][60] ^= 1
  var w = opened(frames)
  limit = each(2999, 3000, 3999, 4000)
  _ = photons.unpack(w.shelf.bytes, limit) catch error { errors.push(error) }
  expect w.refusal(Window {}, limit) == errors[0]
}

test "a window fails at a block whose summary is untrue, even if the clicks that it wants are there" {
  frames = in_thousands(w_clicks())
  var blocks = contents_of(frames)
  at = each(0, 4, 12)
  blocks[3].0.store_le32(at, u32(Int(blocks[3].0.load_le32(at)) + each(-1, 1)))
  var w = opened([chained("PHO5", blocks)])
  w.frames = frames
  w.expect_refused(usual, w_clicks()[2500..3000], :damaged, 3)
}

// If they were believed, these 5 MB would call for 200 GB.
test "headers that claim far more clicks than there are don't exhaust memory" {
  set_time_limit(120s)
  var block = copy contents_of(in_thousands(w_clicks()[..1]))[0]
  block.0.store_le32(0, u32(photons.block_size))
  var w = opened([chained("PHO5", List.filled(100_000, (block.0, copy block.1[..1])))])
  expect w.recording.click_count == 100_000 * photons.block_size
  w.expect_refused(Window {}, [], :damaged, 0)
}
