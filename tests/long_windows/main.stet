// Reads windows from long recordings, which take too long for the ordinary tests.

import photons { Click, Error, Packer, Recording, Window, block_size }
import ../helpers/memory { peak_memory }

const click_count = 20_000_000

fn click(i: Int) -> Click {
  Click { channel: i32(1 + i % 3), time: 12_500 * i + i * i % 1999 }
}

fn main() {
  check_small_index()

  var packer = Packer.new(), bytes = List<u8>(), starts: List<Int> = [0]
  for from in 0..click_count by block_size {
    bytes.append(
      packer.push(List.filled_by(min(block_size, click_count - from), i => click(from + i)))
    )
    starts.push(bytes.size)
  }

  bytes.append(packer.finish())
  var bytes_read = 0
  recording = Recording.open(bytes.size, (offset, count) => {
    bytes_read += count
    bytes.slice(offset, offset + count)
  })

  if starts.size != 153 + 1 or recording.click_count != click_count { panic("clicks are missing") }
  if bytes_read > 15_400 { panic("opening read {bytes_read} bytes") }
  check_one_block(recording, bytes, starts[122], starts[123])
  check_steady_memory(recording, bytes)
  check_many_blocks(recording, bytes)
  check_delays(recording, bytes)
}

// This goes first, while the process's peak is still low. An hour's recording has about this many
// blocks, and a list that doubles has only just done so.
fn check_small_index() {
  block_count = (1 << 17) + 1
  var packer = Packer.new(), bytes = List<u8>()
  bytes.reserve(100 * block_count)
  for i in 0..block_count { bytes.append(packer.push([click(i)]) + packer.flush()) }
  bytes.append(packer.finish())

  before = peak_memory()
  recording = Recording.open(bytes.size, (offset, count) => bytes.slice(offset, offset + count))
  each_block = (peak_memory() - before) / block_count
  if each_block > 200 { panic("opening took {each_block} bytes a block") }
  if recording.click_count != block_count { panic("blocks are missing") }
}

// The window has to be read from the block that's between `from` and `to`.
fn check_one_block(recording: Recording, bytes: [u8], from: Int, to: Int) {
  window = Window { start: 200_000_000_000, end: 201_000_000_000 }
  for limit in [Int.max_value(), 80_000, 79_999] {
    clicks = recording.clicks(window, max_clicks: limit, read_range: (offset, count) => {
      if offset < from or offset + count > to { panic("another block was read") }
      bytes.slice(offset, offset + count)
    }) catch error {
      if limit == 79_999 and error == Error { problem: :too_many_clicks, offset: from } { continue }
      fail error
    }

    if clicks.size > limit or clicks != List.filled_by(80_000, i => click(16_000_000 + i)) {
      panic("a limit of {limit} gave the wrong clicks")
    }
  }
}

// All of the clicks would take 320 MB.
fn check_steady_memory(recording: Recording, bytes: [u8]) {
  before = peak_memory()
  var blocks = recording.blocks(Window {}), given = 0
  while blocks.next((offset, count) => bytes.slice(offset, offset + count)) is some(block) {
    for each in block.clicks {
      if each != click(given) { panic("click {given} is wrong") }
      given += 1
    }
  }

  if given != click_count { panic("a block at a time gave {given} clicks") }
  if peak_memory() > before + (32 << 20) { panic("memory grew with the window") }
}

// The first and the last of these blocks are only partly wanted.
fn check_many_blocks(recording: Recording, bytes: [u8]) {
  long = Window { start: click(3000).time, end: click(19_999_800).time }
  for (window, step) in [(long, 1), (Window { ..long, channels: Set.of([i32(1)]) }, 3)] {
    clicks = recording.clicks(window, (offset, count) => bytes.slice(offset, offset + count))
    if clicks.size != 19_996_800 / step { panic("a long window gave {clicks.size} clicks") }
    for i, each in clicks {
      if each != click(3000 + step * i) { panic("click {i} of a long window is wrong") }
    }
  }
}

// Channel 2's delay reaches across several blocks, and most of the others' channels never fired.
fn check_delays(recording: Recording, bytes: [u8]) {
  fired = [0, 0, 5_000_000_000, -40_000]
  delays = Map.of_pairs(List.filled_by(100_000, i => (i32(i), fired.get(i) else i)))
  (start, end) = (click(3000).time, click(19_000_000).time)
  window = Window { start, end, delays }
  clicks = recording.clicks(window, (offset, count) => bytes.slice(offset, offset + count))

  var given = 0
  for i in 0..click_count {
    corrected = Click { ..click(i), time: click(i).time - fired[click(i).channel] }
    if not (start <= corrected.time < end) { continue }
    if clicks.get(given) != corrected { panic("click {i} is missing, or isn't corrected") }
    given += 1
  }

  if given != clicks.size { panic("a window with delays gave {clicks.size} clicks") }

  var blocks = recording.blocks(window), rest = clicks[..]
  while blocks.next((offset, count) => bytes.slice(offset, offset + count)) is some(block) {
    if rest.first_items(block.clicks.size) != block.clicks { panic("a block isn't corrected") }
    rest = rest[block.clicks.size..]
  }

  if not rest.is_empty() { panic("a block at a time left out {rest.size} clicks") }
}
