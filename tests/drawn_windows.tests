// Compares drawn windows with unpacking everything and filtering it.

import photons { Block, Click, Error, Recording, Window }
import random { Rng }
import ./reading { blocks_in, chained, contents_of, frames_of, older_frames_of }
import ./shelf { Shelf, facts, facts_of, is_wanted }

// There are few times and channels, so that ties and edges are common.
fn any_time(edit rng: Rng, near: Int) -> Int {
  match rng.below(30) {
    0 => Int.min_value() + rng.below(2)
    1 => Int.max_value() - rng.below(2)
    2 => rng.between(-5, 100)
    else => near + rng.between(-3, 3)
  }
}

fn any_channel(edit rng: Rng) -> i32 { [i32.min_value(), -1, 0, 1, 300][rng.below(5)] }

// There are often more blocks than a window reads at once.
fn any_parts(edit rng: Rng) -> List<List<Click>> {
  List.filled_by(rng.below(50), part => {
    List.filled_by(rng.between(1, 6), _ => {
      Click { channel: any_channel(edit rng), time: any_time(edit rng, 2 * part) }
    })
  })
}

fn any_window(edit rng: Rng) -> Window {
  var window = Window {}
  (from, length) = (rng.below(60), rng.below(1 << rng.below(8)))
  if rng.chance(0.7) { window.start = any_time(edit rng, from) }
  if rng.chance(0.7) { window.end = any_time(edit rng, from + length) }
  if rng.chance(0.4) {
    window.channels = Set.of(List.filled_by(rng.below(5), _ => any_channel(edit rng)))
  }

  window
}

// Whether some time is in both the window and the span of these clicks.
fn meets(window: Window, clicks: [Click]) -> Bool {
  if window.channels == Set<i32>() { return false }
  times = clicks.map(click => click.time)
  [times.min(), window.start].any(candidate => {
    time = candidate else return false
    times.any(each => each <= time)
      and times.any(each => each >= time)
      and is_wanted(Window { ..window, channels: none }, Click { channel: 0, time })
  })
}

test "a window is what filtering gives, and reads just the blocks that it meets" (
  seed: Int,
  is_older: Bool,
) {
  set_time_limit(120s)
  var rng = random.new(seed)
  parts = any_parts(edit rng)
  var frames = frames_of(parts)
  if is_older {
    bodies = contents_of(frames).map(((_, body)) => (List<u8>(), body))
    frames = older_frames_of(chained("PHO4", bodies))
  }

  var shelf = Shelf { bytes: frames.join([]) }
  recording = shelf.open()
  expect facts(recording) == facts_of(parts.join([]))
  expect is_older or shelf.bytes_read() <= 100 * parts.size + 100
  shelf.reads.clear()

  unpacked = blocks_in(shelf.bytes)
  for _ in 0..8 {
    window = any_window(edit rng)
    clicks = parts.join([]).filter(click => is_wanted(window, click))
    met = List.filled_by(parts.size, at => at).filter(at => meets(window, parts[at]))
    expect shelf.clicks(recording, window, clicks.size) == clicks
    expect shelf.take_frames_read(frames) == met

    var given = List<Block>()
    shelf.receive(recording, window, edit given)
    expect shelf.take_frames_read(frames) == met
    expect given
      == unpacked
        .map(block => Block { ..block, clicks: block.clicks.filter(it => is_wanted(window, it)) })
        .filter(block => not block.clicks.is_empty())

    if not clicks.is_empty() {
      limit = rng.below(clicks.size)
      expect shelf.clicks(recording, window, limit) fails Error { problem: :too_many_clicks, .. }
      shelf.reads.clear()
    }
  }
}

fn spoil(edit rng: Rng, edit bytes: List<u8>) {
  at = rng.below(bytes.size)
  match rng.below(5) {
    0 => bytes.truncate(at)
    1 => _ = bytes.remove(at)
    2 => bytes.insert(at, u8.wrap(rng.next()))
    3 => bytes = bytes[..at] + frames_of(any_parts(edit rng)).join([]).last_items(bytes.size - at)
    else => bytes[at] ^= u8(1) << rng.below(8)
  }
}

// Each window has to give just its part of these clicks, or fail having given a start of that.
fn expect_exact_or_refused(edit rng: Rng, edit shelf: Shelf, recording: Recording, all: [Click]) {
  for _ in 0..6 {
    window = any_window(edit rng)
    clicks = all.filter(click => is_wanted(window, click))
    var given = List<Block>(), refusals = 0
    _ = shelf.receive(recording, window, edit given) catch Error(_) { refusals += 1 }
    received = given.flat_map(block => block.clicks)
    expect received == if refusals == 0 { clicks[..] } else { clicks.first_items(received.size) }

    whole = shelf.clicks(recording, window) catch Error(_) {
      expect refusals == 1
      continue
    }

    expect whole == clicks and refusals == 0
  }
}

test "if the bytes change after opening, a window is as it was or fails" (seed: Int) {
  set_time_limit(120s)
  var rng = random.new(seed)
  parts = any_parts(edit rng)
  var shelf = Shelf { bytes: frames_of(parts).join([]) }
  recording = shelf.open()
  spoil(edit rng, edit shelf.bytes)
  expect_exact_or_refused(edit rng, edit shelf, recording, parts.join([]))
}

test "what's left of spoiled bytes is a start of the recording, whose windows are exact or fail" (
  seed: Int,
) {
  set_time_limit(120s)
  var rng = random.new(seed)
  parts = any_parts(edit rng)
  var shelf = Shelf { bytes: frames_of(parts).join([]) }
  spoil(edit rng, edit shelf.bytes)
  (left, fault) = shelf.salvage()
  clicks = parts.join([])[..left.click_count]
  expect facts(left) == facts_of(clicks)
  expect fault is not none or clicks == parts.join([])
  expect_exact_or_refused(edit rng, edit shelf, left, clicks)
}

test "a forged block is read by a window just as unpacking reads it" (seed: Int) {
  set_time_limit(120s)
  var rng = random.new(seed)
  blocks =
    contents_of(frames_of([[Click { channel: 1, time: 5 }]] + any_parts(edit rng).first_items(3)))
  for _ in 0..20 {
    var forged = copy blocks
    edit block = forged[rng.below(blocks.size)]
    edit part = if rng.chance(0.3) { block.0 } else { block.1 }
    part[rng.below(part.size)] ^= u8(1) << rng.below(8)

    var shelf = Shelf { bytes: chained("PHO5", forged) }, errors = List<Error>()
    unpacked = photons.unpack(shelf.bytes) catch error {
      errors.push(error)
      []
    }

    windowed = {
      recording = shelf.open()
      shelf.clicks(recording, Window {})
    } catch Error(error) {
      errors.push(error)
      []
    }

    expect windowed == unpacked
    expect errors.is_empty() or (errors.size == 2 and errors[0] == errors[1])
  }
}
