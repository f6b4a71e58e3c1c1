// Wraps each block in a frame, so that damage is noticed, and so is a block that doesn't follow the
// ones that it was packed after. A frame with no body ends a recording.

import crc
import xxh
import ../model/batch { ClickCount }
import ../model/summary { Summary }

// The first format only had fewer codings than the second, so their blocks are read in the same
// way. The fourth and the fifth only changed the frames.
pub table Format | magic: Str | has_legacy_blocks: Bool | is_chained: Bool | has_summaries: Bool {
  pho1           | "PHO1"     | true                    | false            | false
  pho2           | "PHO2"     | true                    | false            | false
  pho3           | "PHO3"     | false                   | false            | false
  pho4           | "PHO4"     | false                   | true             | false
  pho5           | "PHO5"     | false                   | true             | true
}

// Every header starts with a lead. Today a block's header goes on with a summary, and no header is
// larger than that.
pub const header_size = 52
const lead_size = 28
const older_lead_size = 24

// No version has written a body this large, which is 128 bytes for each click of a full block. A
// click has at most five numbers, and each takes under 24 bytes even with a bin to itself.
type BodySize = u32 where it <= 1 << 24

fn Format.lead_size(self) -> Size {
  if @is_chained { lead_size } else { older_lead_size }
}

pub table Problem | description: Str {
  not_a_recording | "this isn't packed photon data"
  damaged         | "a block is damaged"
  out_of_order    | "a block is missing or out of order"
  truncated       | "the recording is cut off"
  trailing_bytes  | "there's more data after the recording's end"
  too_many_clicks | "the recording has more than max_clicks clicks"
  bad_read        | "a read didn't give the bytes that were asked for"
  time_overflow   | "a corrected time doesn't fit in an Int"
}

// `offset` is where the frame with the problem starts, in bytes from the start of the recording.
pub data Error { problem: Problem, offset: Int }

Error is Shown {
  fn text(self) -> Text { "{@problem.description}, at byte {@offset}" }
}

// Says which frames came before one. It's 0 for the first. After that it's a hash of the last
// header, which has a link of its own and its body's checksum. The older formats only count frames.
pub type Link = u64

// A CRC wouldn't do, since changes to two blocks could cancel each other in it.
fn link_after(header: [u8]) -> Link { xxh.xxh64(header) }

// A frame that has no link yet, so that several can be made side by side.
pub type Loose { bytes: List<u8> } where bytes.size == lead_size or bytes.size > header_size

// A block's frame. `add_body` adds the body to the end of a list.
pub fn Loose.new(summary: Summary, add_body: fn(edit List<u8>)) -> Loose {
  var bytes = List.filled(lead_size, u8(0))
  bytes.put_le32(u32(summary.count))
  bytes.put_le64(u64.wrap(summary.earliest))
  bytes.put_le64(u64.wrap(summary.latest))
  bytes.grow_to(header_size, 0)
  add_body(edit bytes)
  Loose.with_lead(bytes, header_size)
}

// Fills in what the lead says of the body, which is all from `body_at` on.
fn Loose.with_lead(take bytes: List<u8>, body_at: Size) -> Loose {
  body = bytes[body_at..]
  (size, checksum) = (BodySize(u32(body.size)), crc.crc64(0, body))
  bytes[..4].copy_from(Format.pho5.magic.bytes)
  bytes.store_le32(12, size)
  bytes.store_le64(16, checksum)
  Loose { bytes }
}

// The frames of a recording that have been written so far. Their `length` is for the Packer's
// claims.
pub type Chain { link: Link, pub readonly length: u64 }

pub fn Chain.new() -> Chain { Chain { link: 0, length: 0 } }

// Returns the bytes of the recording's next frame.
pub fn Chain.add(edit self, take next: Loose) -> List<u8> {
  claim @length == old @length + 1

  Loose { bytes: loose } = take next
  var bytes = loose
  bytes.store_le64(4, @link)

  // The lead has its own checksum, or a damaged size would leave a reader waiting for megabytes.
  seal(edit bytes[..lead_size])
  if bytes.size > lead_size { seal(edit bytes[..header_size]) }
  @link = link_after(bytes.first_items(header_size))
  @length += 1
  bytes
}

// Returns the frame that ends the recording.
pub fn Chain.end(edit self) -> List<u8> {
  @add(Loose.with_lead(List.filled(lead_size, u8(0)), lead_size))
}

// Makes the last four bytes a checksum of the others.
fn seal(edit bytes: [u8]) {
  require bytes.size >= 4

  bytes.store_le32(bytes.size - 4, crc.crc32c(0, bytes[..bytes.size - 4]))
}

fn is_sealed(bytes: [u8]) -> Bool {
  require bytes.size >= 4

  bytes.load_le32(bytes.size - 4) == crc.crc32c(0, bytes[..bytes.size - 4])
}

// A header whose own checksums are right. An ending and the older formats have no `summary`.
pub data Header {
  format: Format,
  size: u8 where older_lead_size <= it <= header_size,
  body_size: BodySize,
  checksum: u64,
  next_link: Link,
  summary: Summary?,
} where summary is none or not format.has_legacy_blocks

pub fn Header.frame_size(self) -> Size { Int(@size) + @body_size }

// Returns the header that `bytes` starts with, or none if it isn't all there yet.
pub fn read_header(bytes: [u8], link: Link) -> Header? fails Problem {
  start = bytes.first_items(4)
  format =
    Format.all.first_where(each => each.magic.bytes.starts_with(start)) else fail :not_a_recording
  lead = try bytes.slice(0, format.lead_size())
  if not is_sealed(lead) { fail :damaged }
  body_size = BodySize.of(lead.load_le32(12)) else fail :damaged
  if lead.load_le64(4) != link { fail :out_of_order }

  has_summary = format.has_summaries and body_size > 0
  header = if has_summary { try bytes.slice(0, header_size) } else { lead }
  summary: Summary? = if has_summary { read_summary(header) } else { none }
  (checksum, next_link) = if format.is_chained {
    (lead.load_le64(16), link_after(header))
  } else {
    (u64(lead.load_le32(16)), link +% 1)
  }

  Header { format, size: u8(header.size), body_size, checksum, next_link, summary }
}

fn read_summary(header: [u8]) -> Summary fails Problem {
  require header.size == header_size

  if not is_sealed(header) { fail :damaged }
  count = ClickCount.of(header.load_le32(28)) else fail :damaged
  (earliest, latest) = (Int.wrap(header.load_le64(32)), Int.wrap(header.load_le64(40)))
  if earliest > latest { fail :damaged }
  Summary { count, earliest, latest }
}

// The body hasn't been checked against the header, until `is_intact` says so.
pub data Frame { header: Header, body: [u8] }

pub fn Frame.is_intact(self) -> Bool {
  is_long = @header.format.is_chained
  @header.checksum == if is_long { crc.crc64(0, @body) } else { u64(crc.crc32c(0, @body)) }
}
