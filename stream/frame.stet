// Wraps each block in a frame, so that damage and missing blocks are noticed. A frame with no body
// ends a recording.

import crc

const magic: [u8] = "PHO3".bytes

// The first format only had fewer codings than the second, so their blocks are read in the same
// way.
const legacy_magics = ["PHO1", "PHO2"]

pub const header_size = 24

pub table Problem | description: Str {
  not_a_recording | "this isn't packed photon data"
  damaged         | "a block is damaged"
  out_of_order    | "a block is missing or out of order"
  truncated       | "the recording is cut off"
  trailing_bytes  | "there's more data after the recording's end"
  too_many_clicks | "the recording has more than max_clicks clicks"
}

// `offset` is where the frame with the problem starts, in bytes from the start of the recording.
pub data Error { problem: Problem, offset: Int }

Error is Shown {
  fn text(self) -> Text { "{@problem.description}, at byte {@offset}" }
}

pub fn write(edit out: List<u8>, number: u64, body: [u8]) {
  write_with(edit out, number, (edit bytes) => bytes.extend(body))
}

// The same, for a body that's added to `out` in place.
pub fn write_with(edit out: List<u8>, number: u64, add_body: fn(edit List<u8>)) {
  start = out.size
  out.grow_by(header_size, 0)
  add_body(edit out)
  body = out[start + header_size..]
  (size, checksum) = (u32(body.size), crc.crc32c(0, body))
  edit header = out[start..start + header_size]
  header[..4].copy_from(magic)
  header.store_le64(4, number)
  header.store_le32(12, size)
  header.store_le32(16, checksum)

  // The header has its own checksum, or a damaged size would leave a reader waiting for gigabytes.
  header.store_le32(20, crc.crc32c(0, header[..20]))
}

// A frame whose header has been checked. Its body hasn't, until `is_intact` says so.
pub data Frame { body: [u8], checksum: u32, is_legacy: Bool }

// Returns the frame that `bytes` starts with, or none if it isn't all there yet.
pub fn read(bytes: [u8], number: u64) -> Frame? fails Problem {
  start = bytes.first_items(magic.size)
  is_legacy = legacy_magics.any(each => each.bytes.starts_with(start))
  if not magic.starts_with(start) and not is_legacy { fail :not_a_recording }
  if bytes.size < header_size { return none }
  if bytes.load_le32(20) != crc.crc32c(0, bytes[..20]) { fail :damaged }
  if bytes.load_le64(4) != number { fail :out_of_order }

  body = try bytes.slice(header_size, header_size + bytes.load_le32(12))
  Frame { body, checksum: bytes.load_le32(16), is_legacy }
}

pub fn Frame.is_intact(self) -> Bool { @checksum == crc.crc32c(0, @body) }

pub fn Frame.size(self) -> Size { header_size + @body.size }
