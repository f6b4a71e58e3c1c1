// Tries the limit on the size that a header may claim for its body.

import crc
import photons { Click, Error, Unpacker }
import random
import ./helpers/reading { clicks_in, expect_refused }
import ./helpers/samples { frames_by_format }
import ./pho2/packer

// Returns a frame's header, up to any summary, which is right in every way but claims this size.
fn claiming(frame: [u8], size: u32) -> List<u8> {
  var header = copy frame[..min(frame.size - frame.load_le32(12), 28) - 4]
  header.store_le32(12, size)
  header.put_le32(crc.crc32c(0, header))
  header
}

test "a header that claims more than 16,777,216 bytes is refused at once" {
  frames = frames_by_format()[each(0..5)]
  expect_refused(
    frames[0] + claiming(frames[1], each(16_777_217, 4_000_000_000)),
    clicks_in(frames[0]),
    Error { problem: :damaged, offset: frames[0].size },
  )
}

test "a header that claims just 16,777,216 bytes is waited for" {
  frames = frames_by_format()[each(0..5)]
  var header = claiming(frames[1], 16_777_216)
  if header.starts_with("PHO5") {
    header.extend(frames[1][28..48])
    header.put_le32(crc.crc32c(0, header))
  }

  bytes = frames[0] + header
  var unpacker = Unpacker.new()
  unpacker.push(bytes)
  expect unpacker.next() is not none
  expect unpacker.next() is none
  expect unpacker.finish() fails Error { problem: :truncated, .. }
  expect photons.unpack(bytes) fails Error { problem: :truncated, .. }
}

test "an oversized header is damaged even if it's also the first, or out of order" {
  frames = frames_by_format()[each(0..5)]
  header = claiming(frames[each(0, 2)], u32.max_value())
  expect_refused(header, [], Error { problem: :damaged, offset: 0 })
}

test "a full block of wholly random clicks is far below the limit, today and in PHO2" {
  set_time_limit(120s)
  var rng = random.new(1)
  noise = List.filled_by(photons.block_size, _ => {
    Click { channel: i32.wrap(rng.next()), time: Int.wrap(rng.next()) }
  })

  for bytes in [photons.pack(noise), packer.pack(noise)] {
    expect bytes.size < 1_600_000 and photons.unpack(bytes) == noise
  }
}
