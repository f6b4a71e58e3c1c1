// Compares drawn windows with unpacking everything and filtering it.

import photons { Block, Click, Error, Recording, Window }
import random { Rng }
import ./helpers/frames { chained, contents_of, frames_of, offset_of, older_frames_of }
import ./helpers/reading { blocks_in }
import ./helpers/shelf { Shelf, facts, facts_of }
import ./helpers/window_rules { corrected_time, given_by }

// There are few times and channels, so that ties and edges are common.
fn any_time(edit rng: Rng, near: Int) -> Int {
  match rng.below(30) {
    0 => Int.min_value() + rng.below(2)
    1 => Int.max_value() - rng.below(2)
    2 => rng.between(-5, 100)
    else => near + rng.between(-3, 3)
  }
}

fn any_channel(edit rng: Rng) -> i32 { [i32.min_value(), -1, 0, 1, 300][rng.below(5)] }

// There are often more blocks than a window reads at once.
fn any_parts(edit rng: Rng) -> List<List<Click>> {
  List.filled_by(rng.below(50), part => {
    List.filled_by(rng.between(1, 6), _ => {
      Click { channel: any_channel(edit rng), time: any_time(edit rng, 2 * part) }
    })
  })
}

fn any_window(edit rng: Rng) -> Window {
  var window = Window {}
  (from, length) = (rng.below(60), rng.below(1 << rng.below(8)))
  if rng.chance(0.7) { window.start = any_time(edit rng, from) }
  if rng.chance(0.7) { window.end = any_time(edit rng, from + length) }
  if rng.chance(0.4) {
    window.channels = Set.of(List.filled_by(rng.below(5), _ => any_channel(edit rng)))
  }

  window
}

// Some of the delays are 0, some reach across many blocks, and some to the ends of time.
fn any_delayed_window(edit rng: Rng) -> Window {
  var window = any_window(edit rng)
  for _ in 0..rng.between(1, 6) {
    near = [0, 0, -30, 30][rng.below(4)]
    window.delays[any_channel(edit rng)] = any_time(edit rng, near)
  }

  window
}

// Whether some time is in both the window and the span that these clicks would have, if they were
// all on one of its channels. Channel 7 stands for those that are never drawn.
fn meets(window: Window, clicks: [Click]) -> Bool {
  channels = window.channels.map(chosen => chosen.keys()) else window.delays.keys() + [7]
  channels.any(channel => {
    times = clicks.map(click => corrected_time(window, Click { ..click, channel }))
    [times.min(), window.start.map(start => i128(start))].any(candidate => {
      time = candidate else return false
      times.any(each => each <= time)
        and times.any(each => each >= time)
        and not (window.start is some(start) and time < start)
        and not (window.end is some(end) and time >= end)
    })
  })
}

fn frames_in_format(parts: [List<Click>], is_older: Bool) -> List<List<u8>> {
  frames = frames_of(parts)
  if not is_older { return frames }
  older_frames_of(chained("PHO4", contents_of(frames).map(((_, body)) => (List<u8>(), body))))
}

// Opens a drawn recording, and takes windows from it in both ways. Each has to give what the tests'
// own rules do, and read just the blocks that it meets.
fn expect_drawn_windows(seed: Int, is_older: Bool, has_delays: Bool) {
  var rng = random.new(seed)
  parts = any_parts(edit rng)
  frames = frames_in_format(parts, is_older)
  var shelf = Shelf { bytes: frames.join([]) }
  (recording, unpacked) = (shelf.open(), blocks_in(shelf.bytes))
  expect unpacked.map(block => block.clicks) == parts
  expect facts(recording) == facts_of(parts.join([]))
  expect is_older or shelf.bytes_read() <= 100 * parts.size + 100

  for _ in 0..8 {
    window = if has_delays { any_delayed_window(edit rng) } else { any_window(edit rng) }
    Outcome { blocks, met, refusal } = outcome_of(window, unpacked, frames)
    var given = List<Block>(), errors = List<Error>()
    shelf.reads.clear()
    _ = shelf.receive(recording, window, edit given) catch Error(error) { errors.push(error) }
    expect given == blocks and errors.first() == refusal
    expect shelf.take_frames_read(frames) == met

    if refusal is some(wanted) {
      _ = shelf.clicks(recording, window) catch Error(error) { errors.push(error) }
      expect has_delays and errors == [wanted, wanted]
      continue
    }

    clicks = blocks.flat_map(block => block.clicks)
    expect shelf.clicks(recording, window, clicks.size) == clicks
    expect shelf.take_frames_read(frames) == met
    if clicks.is_empty() { continue }
    for limit in [rng.below(clicks.size), clicks.size - 1] {
      expect shelf.clicks(recording, window, limit) fails Error { problem: :too_many_clicks, .. }
    }
  }
}

// The `blocks` that a window should give, and the numbers of those that it has `met`, up to any
// `refusal`.
type Outcome { blocks: List<Block> = [], met: List<Int> = [], refusal: Error? = none }

fn outcome_of(window: Window, unpacked: [Block], frames: [List<u8>]) -> Outcome {
  var outcome = Outcome {}
  for at, block in unpacked {
    if meets(window, block.clicks) { outcome.met.push(at) }
    clicks = given_by(window, block.clicks) else {
      outcome.refusal = Error { problem: :time_overflow, offset: offset_of(frames, at) }
      break
    }

    if not clicks.is_empty() { outcome.blocks.push(Block { ..block, clicks }) }
  }

  outcome
}

test "a window is what filtering gives, and reads just the blocks that it meets" (
  seed: Int,
  is_older: Bool,
) {
  set_time_limit(120s)
  expect_drawn_windows(seed, is_older, has_delays: false)
}

test "a window with delays is what correcting and filtering give, up to a time that doesn't fit" (
  seed: Int,
  is_older: Bool,
) {
  set_time_limit(120s)
  expect_drawn_windows(seed, is_older, has_delays: true)
}

test "delays of 0 change neither a window's clicks nor what it reads" (seed: Int) {
  set_time_limit(120s)
  var rng = random.new(seed)
  var shelf = Shelf { bytes: frames_of(any_parts(edit rng)).join([]) }
  recording = shelf.open()
  for _ in 0..4 {
    plain = any_window(edit rng)
    delays = Map.of(any_delayed_window(edit rng).delays.keys(), channel => (channel, 0))
    shelf.reads.clear()
    (clicks, reads) = (shelf.clicks(recording, plain), shelf.reads.take())
    expect shelf.clicks(recording, Window { ..plain, delays }) == clicks and shelf.reads == reads
  }
}

fn spoil(edit rng: Rng, edit bytes: List<u8>) {
  at = rng.below(bytes.size)
  match rng.below(5) {
    0 => bytes.truncate(at)
    1 => _ = bytes.remove(at)
    2 => bytes.insert(at, u8.wrap(rng.next()))
    3 => bytes = bytes[..at] + frames_of(any_parts(edit rng)).join([]).last_items(bytes.size - at)
    else => bytes[at] ^= u8(1) << rng.below(8)
  }
}

// Each window has to give just its part of these clicks, or fail having given a start of that.
fn expect_exact_or_refused(edit rng: Rng, edit shelf: Shelf, recording: Recording, all: [Click]) {
  for round in 0..9 {
    window = if round < 6 { any_window(edit rng) } else { any_delayed_window(edit rng) }
    fitting = all.find_where(click => given_by(window, [click]) is none) else all.size
    clicks = given_by(window, all[..fitting]) else panic("these times fit")
    var given = List<Block>(), refusals = 0
    _ = shelf.receive(recording, window, edit given) catch Error(_) { refusals += 1 }
    received = given.flat_map(block => block.clicks)
    expect received == if refusals == 0 { clicks[..] } else { clicks.first_items(received.size) }

    whole = shelf.clicks(recording, window) catch Error(_) {
      expect refusals == 1
      continue
    }

    expect whole == clicks and refusals == 0 and fitting == all.size
  }
}

test "if the bytes change after opening, a window is as it was or fails" (seed: Int) {
  set_time_limit(120s)
  var rng = random.new(seed)
  parts = any_parts(edit rng)
  var shelf = Shelf { bytes: frames_of(parts).join([]) }
  recording = shelf.open()
  spoil(edit rng, edit shelf.bytes)
  expect_exact_or_refused(edit rng, edit shelf, recording, parts.join([]))
}

test "what's left of spoiled bytes is a start of the recording, whose windows are exact or fail" (
  seed: Int,
) {
  set_time_limit(120s)
  var rng = random.new(seed)
  parts = any_parts(edit rng)
  var shelf = Shelf { bytes: frames_of(parts).join([]) }
  spoil(edit rng, edit shelf.bytes)
  (left, fault) = shelf.salvage()
  clicks = parts.join([])[..left.click_count]
  expect facts(left) == facts_of(clicks)
  expect fault is not none or clicks == parts.join([])
  expect_exact_or_refused(edit rng, edit shelf, left, clicks)
}

test "a forged block is read by a window just as unpacking reads it" (seed: Int) {
  set_time_limit(120s)
  var rng = random.new(seed)
  blocks =
    contents_of(frames_of([[Click { channel: 1, time: 5 }]] + any_parts(edit rng).first_items(3)))
  for _ in 0..20 {
    var forged = copy blocks
    edit block = forged[rng.below(blocks.size)]
    edit part = if rng.chance(0.3) { block.0 } else { block.1 }
    part[rng.below(part.size)] ^= u8(1) << rng.below(8)

    var shelf = Shelf { bytes: chained("PHO5", forged) }, errors = List<Error>()
    unpacked = photons.unpack(shelf.bytes) catch error {
      errors.push(error)
      []
    }

    windowed = {
      recording = shelf.open()
      shelf.clicks(recording, Window {})
    } catch Error(error) {
      errors.push(error)
      []
    }

    expect windowed == unpacked
    expect errors.is_empty() or (errors.size == 2 and errors[0] == errors[1])
  }
}
