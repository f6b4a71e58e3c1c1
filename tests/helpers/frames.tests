// Takes recordings apart into their frames, and forges recordings with good checksums.

import crc
import photons { Click, Packer }
import xxh

// Returns the frames of a recording that's flushed after each of these parts. The last is its end.
pub fn frames_of(parts: [List<Click>]) -> List<List<u8>> {
  var packer = Packer.new(), frames = List<List<u8>>()
  for clicks in parts { frames.push(packer.push(clicks) + packer.flush()) }
  frames.push(packer.finish())
  frames
}

// Divides a recording in one of the older formats, whose headers have 24 bytes, or 28 in PHO4.
pub fn older_frames_of(bytes: [u8]) -> List<List<u8>> {
  var frames = List<List<u8>>(), rest = bytes
  while not rest.is_empty() {
    size = Int(rest.load_le32(12)) + if rest.starts_with("PHO4") { 28 } else { 24 }
    frames.push(copy rest[..size])
    rest = rest[size..]
  }

  frames
}

pub fn offset_of(frames: [List<u8>], number: Int) -> Int { frames[..number].sum(it => it.size) }

// Returns the summary and the body of each block, from a recording's frames in today's format.
pub fn contents_of(frames: [List<u8>]) -> List<(List<u8>, List<u8>)> {
  frames[..frames.size - 1].map(bytes => (copy bytes[28..48], copy bytes[52..]))
}

// Returns a recording of one block, with good checksums whatever its body is. It's in PHO4, which
// has today's bodies, so that no summary stops a forged one from being accepted.
pub fn recording_of(body: [u8]) -> List<u8> { chained("PHO4", [([], copy body)]) }

// Returns a recording with good links and checksums, whatever its blocks' summaries and bodies are.
pub fn chained(magic: Str, blocks: [(List<u8>, List<u8>)]) -> List<u8> {
  var bytes = List<u8>(), link: u64 = 0
  for (summary, body) in blocks + [(List<u8>(), List<u8>())] {
    var header = copy magic.bytes
    header.put_le64(link)
    header.put_le32(u32(body.size))
    header.put_le64(crc.crc64(0, body))
    header.put_le32(crc.crc32c(0, header))
    if not summary.is_empty() {
      header.extend(summary)
      header.put_le32(crc.crc32c(0, header))
    }

    link = xxh.xxh64(header)
    bytes += header + body
  }

  bytes
}
