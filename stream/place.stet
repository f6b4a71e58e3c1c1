// Walks through a recording's frames and decodes their blocks, for every way of reading one.

import crc
import ../legacy/block as legacy
import ../model/batch { Click, max_clicks }
import ../model/block { Block, Rhythm }
import ./frame { Error, Frame, Header, Link, Problem }

pub const no_click = Click { channel: 0, time: 0 }

// How far a recording has been read. It stays at the start of the frame that ends the recording.
pub data Place { offset: Size = 0, link: Link = 0, is_at_end: Bool = false }

// Returns the next block's frame from `rest`, which is the recording from this place on.
pub fn Place.next_frame(edit self, rest: [u8]) -> Frame? fails Error {
  from rest
  claim @offset == old @offset and @link == old @link
  claim if succeeds and result is some(found) { found.header.frame_size() <= rest.size }
  claim if succeeds and result is none { rest.size < frame.header_size + 16_777_216 }

  header = try @next_header(rest, rest.size)
  Frame { header, body: rest[header.size..header.frame_size()] }
}

// Returns the next block's header, if its body is all within the `left` bytes from this place on.
// `start` has to have the first of those, up to the largest header.
pub fn Place.next_header(edit self, start: [u8], left: Size) -> Header? fails Error {
  claim @offset == old @offset and @link == old @link
  claim if succeeds and result is some(header) { header.frame_size() <= left }

  header = try (frame.read_header(start, @link) catch problem { fail @error(problem) })
  if header.frame_size() > left { return none }
  if header.body_size > 0 { return header }

  ending = Frame { header, body: [] }
  if not ending.is_intact() { fail @error(:damaged) }
  if left > header.frame_size() { fail @error(:trailing_bytes) }
  @is_at_end = true
  none
}

pub fn Place.pass(edit self, header: Header) {
  @offset += header.frame_size()
  @link = header.next_link
}

pub fn Place.click_count(self, found: Frame) -> Size fails Error {
  block.click_count(found.body) catch _ { fail @error(:damaged) }
}

pub fn Place.block_of(self, found: Frame) -> Block fails Error {
  claim if succeeds { 1 <= result.clicks.size <= max_clicks }

  var clicks = List.filled(@click_count(found), no_click)
  rhythm = @decode(found, edit clicks)
  Block { clicks, rhythm }
}

// Fills `clicks`, and returns the block's rhythm. Fails unless the block has just that many, and
// any summary of them is true.
pub fn Place.decode(self, found: Frame, edit clicks: [Click]) -> Rhythm? fails Error {
  claim never panics
  claim terminates

  spec format = found.header.format
  spec checksum = found.header.checksum

  claim if succeeds and format.is_chained { checksum == crc.crc64(0, found.body) }
  claim if succeeds and not format.is_chained { checksum == crc.crc32c(0, found.body) }
  claim if succeeds and found.header.summary is some(told) { told.is_of(clicks) }

  if not found.is_intact() or @click_count(found) != clicks.size { fail @error(:damaged) }
  if not found.header.format.has_legacy_blocks {
    told = found.header.summary
    return block.decode(found.body, edit clicks, told) catch _ { fail @error(:damaged) }
  }

  decoded = legacy.decode(found.body) catch _ { fail @error(:damaged) }
  clicks.copy_from(decoded.clicks)
  decoded.rhythm
}

pub fn Place.expect_end(self) fails Error {
  if not @is_at_end { fail @error(:truncated) }
}

pub fn Place.error(self, problem: Problem) -> Error { Error { problem, offset: @offset } }
