// Reads chosen windows from the sample in helpers/samples.tests, which is in ten blocks.

import photons { Block, Click, Error, Recording, Window }
import ./helpers/frames { chained, contents_of, offset_of }
import ./helpers/reading { blocks_in }
import ./helpers/samples { in_thousands, moved_clicks, sample_clicks }
import ./helpers/shelf { DiskFailure, Shelf }

const usual = Window { start: 31_250_000, end: 43_750_000 }

// An open recording, whose bytes a test may then change.
type Opened { frames: List<List<u8>>, shelf: Shelf, recording: Recording }

fn opened(take frames: List<List<u8>>) -> Opened {
  var shelf = Shelf { bytes: frames.join([]) }
  recording = shelf.open()
  shelf.reads.clear()
  Opened { frames, shelf, recording }
}

// Taken in either way, the window has to give these clicks, and read just the blocks with these
// numbers, from 0.
fn Opened.expect_window(edit self, window: Window, clicks: [Click], numbers: [Int]) {
  expect @shelf.clicks(@recording, window) == clicks
  expect @shelf.take_frames_read(@frames) == numbers

  var given = List<Block>()
  @shelf.receive(@recording, window, edit given)
  expect given.flat_map(block => block.clicks) == clicks
  expect given.all(block => not block.clicks.is_empty())
  expect @shelf.take_frames_read(@frames) == numbers
}

// The window has to be refused in this way, after giving these clicks a block at a time.
fn Opened.expect_refused(
  edit self,
  window: Window,
  clicks: [Click],
  problem: photons.Problem,
  number: Int,
) {
  var given = List<Block>(), errors = List<Error>()
  _ = @shelf.clicks(@recording, window) catch Error(error) { errors.push(error) }
  _ = @shelf.receive(@recording, window, edit given) catch Error(error) { errors.push(error) }
  refusal = Error { problem, offset: offset_of(@frames, number) }
  expect errors == [refusal, refusal]
  expect given.flat_map(block => block.clicks) == clicks
  @shelf.reads.clear()
}

test "a window gives its clicks, and reads only the blocks that it meets" {
  clicks = sample_clicks()
  var sample = opened(in_thousands(clicks))
  sample.expect_window(usual, clicks[2500..3500], [2, 3])
  sample.expect_window(Window { start: 24_987_500, end: 25_000_001 }, [clicks[1999]], [1])
  sample.expect_window(Window { start: 24_987_500, end: 25_000_002 }, clicks[1999..2001], [1, 2])
  sample.expect_window(Window { start: 24_987_501, end: 25_000_001 }, [], [])
  sample.expect_window(Window {}, clicks, [0, 1, 2, 3, 4, 5, 6, 7, 8, 9])
}

test "a window whose start isn't before its end is empty, even inside a block" {
  var sample = opened(in_thousands(sample_clicks()))
  sample.expect_window(Window { start: 50_000_000, end: 40_000_000 }, [], [])
  sample.expect_window(Window { start: 24_987_500, end: each(24_987_500, 24_000_000) }, [], [])
  sample.expect_window(Window { end: Int.min_value() }, [], [])
}

test "a window may choose its channels" {
  clicks = sample_clicks()
  var sample = opened(in_thousands(clicks))
  seconds = List.filled_by(334, i => clicks[2500 + 3 * i])
  sample.expect_window(Window { ..usual, channels: Set.of([i32(2)]) }, seconds, [2, 3])
  sample.expect_window(Window { ..usual, channels: Set.of([i32(7)]) }, [], [2, 3])
  sample.expect_window(Window { ..usual, channels: Set<i32>() }, [], [])
}

test "each block of a window has the rhythm that unpacking gives it" {
  var sample = opened(in_thousands(sample_clicks())), given = List<Block>()
  sample.shelf.receive(sample.recording, usual, edit given)
  expect given.map(block => block.clicks.size) == [500, 500]
  expect given.map(block => block.rhythm)
    == blocks_in(sample.shelf.bytes)[2..4].map(it => it.rhythm)
  expect given.all(block => block.rhythm is not none)
}

test "an empty recording's windows are empty" {
  var empty = opened(in_thousands([]))
  empty.expect_window(each(usual, Window {}), [], [])
}

test "a window has the ties and strays of any block, out to the ends of time" {
  clicks = moved_clicks()
  var sample = opened(in_thousands(clicks))
  expect clicks[8500].time == clicks[2500].time
  sample.expect_window(usual, clicks[2500..3500] + [clicks[8500]], [0, 2, 3, 8, 9])
  sample.expect_window(Window { start: Int.max_value() }, [clicks[10]], [0])
  sample.expect_window(Window { end: 0 }, [clicks[9000]], [9])
}

test "damage in a body fails only the windows that need that block" {
  clicks = sample_clicks()
  var frames = in_thousands(clicks)
  frames[3][(52 + frames[3].size) / 2] ^= 4
  var sample = opened(frames)
  sample.expect_window(Window { start: 50_000_000 }, clicks[4000..], [4, 5, 6, 7, 8, 9])
  sample.expect_refused(usual, clicks[2500..3000], :damaged, 3)
  sample.expect_window(Window { start: 0, end: 12_500_000 }, clicks[..1000], [0])
}

fn cut_in_eighth_block() -> Opened {
  frames = in_thousands(sample_clicks())
  var shelf = Shelf { bytes: frames[..7].join([]) + frames[7][..frames[7].size / 2] }
  (recording, _) = shelf.salvage()
  shelf.reads.clear()
  Opened { frames, shelf, recording }
}

test "what's left of a cut recording serves windows" {
  var left = cut_in_eighth_block()
  left.expect_window(Window { start: 75_000_000 }, sample_clicks()[6000..7000], [6])
}

test "a block whose body a crash left as zeros is counted, and fails the windows that need it" {
  (clicks, frames) = (sample_clicks(), in_thousands(sample_clicks()))
  var shelf = Shelf { bytes: frames.join([]) }
  shelf.bytes[10_924..].fill(0)  // The eighth block's body starts here.
  expect shelf.open() fails Error { problem: :not_a_recording, offset: 12_429 }

  (recording, fault) = shelf.salvage()
  expect fault == Error { problem: :not_a_recording, offset: 12_429 }
  expect recording.click_count == 8000

  var given = List<Block>()
  expect shelf.clicks(recording, Window {}) fails Error { problem: :damaged, offset: 10_872 }
  expect shelf.receive(recording, Window {}, edit given) fails Error {
    problem: :damaged,
    offset: 10_872,
  }

  expect given.size == 7 and given.flat_map(block => block.clicks) == clicks[..7000]

  shelf.reads.clear()
  var left = Opened { frames, shelf, recording }
  left.expect_window(Window { end: 87_500_000 }, clicks[..7000], numbers(0, 6))
}

test "bytes that are replaced after opening give none of their clicks" {
  var sample = opened(in_thousands(sample_clicks()))
  sample.shelf.bytes = in_thousands(sample_clicks(10)).join([])
  sample.expect_refused(usual, [], :damaged, 2)
}

test "a window fails if its bytes have gone since opening" {
  var sample = opened(in_thousands(sample_clicks()))
  sample.shelf.bytes.truncate(offset_of(sample.frames, 4) - 1)
  sample.expect_refused(usual, sample_clicks()[2500..3000], :bad_read, 3)
}

test "a window fails if a read does, and never goes on without that block" {
  var sample = opened(in_thousands(sample_clicks()))
  sample.shelf.bad_spot = offset_of(sample.frames, 4) - 1
  expect sample.shelf.clicks(sample.recording, usual) fails DiskFailure {}

  var blocks = sample.recording.blocks(usual)
  expect blocks.next((at, count) => sample.shelf.read_range(at, count))?.clicks
    == sample_clicks()[2500..3000]
  for _ in 0..2 {
    expect blocks.next((at, count) => sample.shelf.read_range(at, count)) fails DiskFailure {}
  }

  sample.shelf.bad_spot = -1
  expect blocks.next((at, count) => sample.shelf.read_range(at, count))?.clicks
    == sample_clicks()[3000..3500]
  expect blocks.next((at, count) => sample.shelf.read_range(at, count)) is none
}

test "a window fails if a read gives too many bytes, and goes on once it's read rightly" {
  sample = opened(in_thousands(sample_clicks()))
  bytes = sample.shelf.bytes
  expect sample.recording.clicks(
    usual,
    (at, count) => bytes.slice(at, at + count + 1),
  ) fails Error { problem: :bad_read, offset: 3103 }

  var blocks = sample.recording.blocks(usual)
  expect blocks.next((at, count) => bytes.slice(at, at + count + 1)) fails Error {
    problem: :bad_read,
    offset: 3103,
  }

  expect blocks.next((at, count) => bytes.slice(at, at + count))?.clicks
    == sample_clicks()[2500..3000]
}

// Returns why the window is refused all at once, if it is.
fn Opened.refusal(edit self, window: Window, limit: Int) -> Error? {
  _ = @shelf.clicks(@recording, window, limit) catch Error(error) { return error }
  none
}

test "a limit is on the clicks that are returned, and not on those that are unpacked" {
  var sample = opened(in_thousands(sample_clicks()))
  seconds = Window { ..usual, channels: Set.of([i32(2)]) }
  expect sample.shelf.clicks(sample.recording, usual, 1000) == sample_clicks()[2500..3500]
  expect sample.shelf.clicks(sample.recording, seconds, 334).size == 334
  expect sample.shelf.clicks(sample.recording, Window { ..usual, channels: Set.of([i32(7)]) }, 0)
    == []

  for (window, limit, number) in [
    (usual, 999, 3),
    (usual, 499, 2),
    (seconds, 333, 3),
    (Window {}, 0, 0),
  ] {
    offset = offset_of(sample.frames, number)
    expect sample.refusal(window, limit) == Error { problem: :too_many_clicks, offset }
  }
}

test "of damage and too many clicks, a window reports the one that unpacking does" {
  var frames = in_thousands(sample_clicks()), errors = List<Error>()
  frames[3][60] ^= 1
  var sample = opened(frames)
  limit = each(2999, 3000, 3999, 4000)
  _ = photons.unpack(sample.shelf.bytes, limit) catch error { errors.push(error) }
  expect sample.refusal(Window {}, limit) == errors[0]
}

test "a window fails at a block whose summary is untrue, even if the clicks that it wants are there" {
  frames = in_thousands(sample_clicks())
  var blocks = contents_of(frames)
  at = each(0, 4, 12)
  blocks[3].0.store_le32(at, u32(Int(blocks[3].0.load_le32(at)) + each(-1, 1)))
  var sample = opened([chained("PHO5", blocks)])
  sample.frames = frames
  sample.expect_refused(usual, sample_clicks()[2500..3000], :damaged, 3)
}

// If they were believed, these 5 MB would call for 200 GB.
test "headers that claim far more clicks than there are don't exhaust memory" {
  set_time_limit(120s)
  var block = copy contents_of(in_thousands(sample_clicks()[..1]))[0]
  block.0.store_le32(0, u32(photons.block_size))
  var sample = opened([chained("PHO5", List.filled(100_000, (block.0, copy block.1[..1])))])
  expect sample.recording.click_count == 100_000 * photons.block_size
  sample.expect_refused(Window {}, [], :damaged, 0)
}

const cables: Map<i32, Int> = Map.of_pairs([(2, 50_000), (3, -40_000)])
const delayed = Window { ..usual, delays: cables }

// The sample's clicks with these numbers, corrected by the usual delays.
fn corrected(numbers: [Int]) -> List<Click> {
  clicks = sample_clicks()
  numbers.map(i => Click { ..clicks[i], time: clicks[i].time - [0, 50_000, -40_000][i % 3] })
}

fn numbers(from: Int, to: Int, without: [Int] = []) -> List<Int> {
  List.filled_by(to - from + 1, i => from + i).filter(i => not without.has(i))
}

fn delayed_clicks() -> List<Click> {
  corrected([2498] + numbers(2500, 3499, [2500, 2503, 3497]) + [3502])
}

test "a window with delays goes by corrected times, and keeps the recorded order" {
  var sample = opened(in_thousands(sample_clicks()))
  clicks = delayed_clicks()
  sample.expect_window(delayed, clicks, [2, 3])
  expect clicks.size == 999 and clicks[998].time == 43_725_139
  expect clicks[..3].map(click => click.time) == [31_266_125, 31_302_630, 31_276_135]
}

test "delays leave the rhythms alone, and a limit counts the clicks that they give" {
  var sample = opened(in_thousands(sample_clicks())), given = List<Block>()
  sample.shelf.receive(sample.recording, delayed, edit given)
  expect given.map(block => block.clicks.size) == [499, 500]
  expect given.map(block => block.rhythm)
    == blocks_in(sample.shelf.bytes)[2..4].map(it => it.rhythm)
  expect sample.shelf.clicks(sample.recording, delayed, 999) == delayed_clicks()
  expect sample.refusal(delayed, 998)
    == Error { problem: :too_many_clicks, offset: offset_of(sample.frames, 3) }
}

test "a delay doesn't choose its channel" {
  clicks = sample_clicks()
  var sample = opened(in_thousands(clicks)), window = delayed
  if each(false, true) { window.delays[7] = 900 }
  seconds = corrected(List.filled_by(333, i => 2506 + 3 * i))
  expect seconds[0].time == 31_276_177
  sample.expect_window(Window { ..window, channels: Set.of([i32(2)]) }, seconds, [2, 3])

  firsts = List.filled_by(333, i => clicks[2502 + 3 * i])
  sample.expect_window(Window { ..each(window, usual), channels: Set.of([i32(1)]) }, firsts, [2, 3])
}

test "a corrected time may be at the start but not at the end, and may tie" {
  var sample = opened(in_thousands(sample_clicks())), delays = Map<i32, Int>()
  delays[2] = 1126
  alone = Click { channel: 2, time: 31_250_000 }
  sample.expect_window(Window { start: 31_250_000, end: 31_250_001, delays }, [alone], [2])
  sample.expect_window(Window { start: 31_249_999, end: 31_250_000, delays }, [], [2])

  delays[2] = 13_501
  tied = [Click { channel: 1, time: 31_237_625 }, Click { channel: 2, time: 31_237_625 }]
  sample.expect_window(Window { start: 31_237_625, end: 31_237_626, delays }, tied, [2])
}

test "delays correct blocks that are wholly wanted, and belong to that one window" {
  var sample = opened(in_thousands(sample_clicks()))
  clicks = corrected(numbers(0, 9999))
  expect clicks[..5].map(click => click.time) == [0, -37_499, 65_004, 37_509, 16]
  sample.expect_window(Window { delays: cables }, clicks, numbers(0, 9))
  expect sample.recording.earliest == 0 and sample.recording.latest == 124_987_516

  zeros = Window { ..usual, delays: Map.of_pairs([(1, 0), (2, 0), (3, 0)]) }
  sample.expect_window(each(usual, zeros), sample_clicks()[2500..3500], [2, 3])
}

test "what's left of a cut recording serves windows with delays" {
  var left = cut_in_eighth_block()
  clicks = corrected(numbers(6398, 6999, [6399, 6400, 6403]))
  expect clicks.size == 599 and clicks[0].time == 80_015_881 and clicks[598].time == 87_488_006
  left.expect_window(Window { start: 80_000_000, delays: cables }, clicks, [6])
}

test "a delay can bring in a click from a block that the window wouldn't meet without it" {
  var sample = opened(in_thousands(sample_clicks()))
  window = Window { start: 25_000_000, end: 25_020_000, delays: cables }
  sample.expect_window(window, corrected([1997, 2001, 2005]), [1, 2])
}

test "a window reads no block between its delays, or for a channel that it doesn't take" {
  var sample = opened(in_thousands(sample_clicks()))
  far = Window { start: 31_250_000, end: 31_280_000, delays: Map.of_pairs([(2, 75_000_000)]) }
  (first, second) =
    (sample_clicks()[2502], Click { channel: 2, time: sample_clicks()[8500].time - 75_000_000 })
  sample.expect_window(far, [sample_clicks()[2501], first, second], [2, 8])
  sample.expect_window(Window { ..far, channels: Set.of([i32(1)]) }, [first], [2])
  sample.expect_window(Window { ..far, channels: Set.of([i32(2)]) }, [second], [8])
  sample.expect_window(Window { ..far, channels: Set<i32>() }, [], [])
}

// Click 10 is at the last time, on channel 2, and click 9,000 at the first, on channel 1.
test "a corrected time that doesn't fit in an Int fails just the windows that want it" {
  var sample = opened(in_thousands(moved_clicks()))
  outward = Window { delays: Map.of_pairs([(1, 1), (2, -1)]) }
  sample.expect_refused(Window { ..outward, start: Int.max_value() }, [], :time_overflow, 0)
  before = Click { channel: 1, time: -1 }
  sample.expect_refused(Window { ..outward, end: 0 }, [before], :time_overflow, 9)

  sample.expect_window(Window { ..outward, start: Int.min_value(), end: 0 }, [before], [0, 9])
  sample.expect_window(Window { ..outward, start: 1 << 62, end: Int.max_value() }, [], [0])
  sample.expect_window(Window { ..outward, end: 0, channels: Set.of([i32(3)]) }, [], [9])
}

test "a corrected time that doesn't fit has a problem of its own, which says so" {
  var sample = opened(in_thousands(sample_clicks()))
  window = Window { delays: Map.of_pairs([(2, Int.min_value())]) }
  sample.expect_refused(window, [], :time_overflow, 0)
  expect "{Error { problem: :time_overflow, offset: 0 }}"
    == "a corrected time doesn't fit in an Int, at byte 0"

  others = sample_clicks().filter(click => click.channel != 2)
  expect others.size == 6667
  sample.expect_window(Window { ..window, channels: Set.of([i32(1), 3]) }, others, numbers(0, 9))
}

// Click 2,500 is the first that doesn't fit.
const far_ahead = -9_223_372_036_823_524_682

test "in one block, damage is reported first, then a time that doesn't fit, then too many clicks" {
  var sample = opened(in_thousands(sample_clicks()))
  window = Window { delays: Map.of_pairs([(2, far_ahead)]) }
  given = sample_clicks()[..2000].map(click => {
    if click.channel == 2 { Click { ..click, time: click.time - far_ahead } } else { click }
  })

  (second, third) = (offset_of(sample.frames, 1), offset_of(sample.frames, 2))
  sample.expect_refused(window, given, :time_overflow, 2)
  expect sample.refusal(window, 2100) == Error { problem: :time_overflow, offset: third }
  expect sample.refusal(window, 1500) == Error { problem: :too_many_clicks, offset: second }

  sample.shelf.bytes[third + 60] ^= 1
  sample.expect_refused(window, given, :damaged, 2)
  expect sample.refusal(window, 2100) == Error { problem: :damaged, offset: third }
}

test "the largest delays are exact" {
  var sample = opened(in_thousands(moved_clicks()))
  delays: Map<i32, Int> = Map.of_pairs([(1, Int.min_value()), (2, Int.max_value())])
  at_zero = [Click { channel: 2, time: 0 }, Click { channel: 1, time: 0 }]
  sample.expect_window(Window { start: 0, end: 1, delays }, at_zero, [0, 9])
}
