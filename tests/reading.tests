// Takes recordings apart, puts them together, and reads them in both ways that a user can.

import crc
import photons { Block, Click, Error, Packer, Rhythm, Unpacker }
import random { Rng }
import xxh
import ../stream/frame

// Returns the frames of a recording that's flushed after each of these parts. The last is its end.
pub fn frames_of(parts: [List<Click>]) -> List<List<u8>> {
  var packer = Packer.new(), frames = List<List<u8>>()
  for clicks in parts { frames.push(packer.push(clicks) + packer.flush()) }
  frames.push(packer.finish())
  frames
}

// Returns a recording of one block, with good checksums whatever its body is. It's in PHO4, which
// has today's bodies, so that no summary stops a forged one from being accepted.
pub fn recording_of(body: [u8]) -> List<u8> { chained("PHO4", [([], copy body)]) }

// Returns a recording with good links and checksums, whatever its blocks' summaries and bodies are.
pub fn chained(magic: Str, blocks: [(List<u8>, List<u8>)]) -> List<u8> {
  var bytes = List<u8>(), link: u64 = 0
  for (summary, body) in blocks + [(List<u8>(), List<u8>())] {
    var header = copy magic.bytes
    header.put_le64(link)
    header.put_le32(u32(body.size))
    header.put_le64(crc.crc64(0, body))
    header.put_le32(crc.crc32c(0, header))
    if not summary.is_empty() {
      header.extend(summary)
      header.put_le32(crc.crc32c(0, header))
    }

    link = xxh.xxh64(header)
    bytes += header + body
  }

  bytes
}

// Returns the summary and the body of each block, from a recording's frames in today's format.
pub fn contents_of(frames: [List<u8>]) -> List<(List<u8>, List<u8>)> {
  frames[..frames.size - 1].map(bytes => (copy bytes[28..48], copy bytes[52..]))
}

// Both `unpack` and an Unpacker have to fail in this way. The Unpacker has to give these clicks
// first, and mustn't need `finish` to notice.
pub fn expect_refused(bytes: [u8], given: [Click], refusal: Error) {
  var unpacker = Unpacker.new(), received = List<Click>(), errors = List<Error>()
  _ = photons.unpack(bytes) catch error { errors.push(error) }
  unpacker.push(bytes)
  _ = receive(edit unpacker, edit received) catch error { errors.push(error) }
  expect errors == [refusal, refusal]
  expect received == given
}

fn receive(edit unpacker: Unpacker, edit received: List<Click>) {
  while unpacker.next() is some(block) { received += block.clicks }
}

// Divides a recording in one of the older formats, whose headers have 24 bytes, or 28 in PHO4.
pub fn older_frames_of(bytes: [u8]) -> List<List<u8>> {
  var frames = List<List<u8>>(), rest = bytes
  while not rest.is_empty() {
    size = Int(rest.load_le32(12)) + if rest.starts_with("PHO4") { 28 } else { 24 }
    frames.push(copy rest[..size])
    rest = rest[size..]
  }

  frames
}

// One recording in each older format. Each has several blocks.
pub const older: List<List<u8>> = [copy pho1, copy pho2, copy pho3, copy pho4]

const pho1: [u8] = embed "pho1.bin"
const pho2: [u8] = embed "stored/pho2-wild.bin"
const pho3: [u8] = embed "stored/pho3-wild.bin"
const pho4: [u8] = embed "stored/pho4-wild.bin"

// Returns the clicks of the whole blocks that these bytes start with.
pub fn clicks_in(bytes: [u8]) -> List<Click> {
  var unpacker = Unpacker.new(), received = List<Click>()
  unpacker.push(bytes)
  receive(edit unpacker, edit received)
  received
}

// Returns the whole blocks that these bytes start with.
pub fn blocks_in(bytes: [u8]) -> List<Block> {
  var unpacker = Unpacker.new(), blocks = List<Block>()
  unpacker.push(bytes)
  while unpacker.next() is some(block) { blocks.push(block) }
  blocks
}

// How a block was packed. `bits` are for each click, and include its frame's header.
pub data Packed { rhythm: Rhythm?, bits: F64 }

// Packs the clicks, checks that they come back, and describes each block.
pub fn blocks_of(clicks: [Click]) -> List<Packed> {
  bytes = photons.pack(clicks)
  var unpacker = Unpacker.new(), received = List<Click>(), blocks = List<Packed>(), offset = 0
  unpacker.push(bytes)
  while unpacker.next() is some(block) {
    size = frame.header_size + Int(bytes.load_le32(offset + 12))
    blocks.push(Packed { rhythm: block.rhythm, bits: F64(8 * size) / F64(block.clicks.size) })
    received += block.clicks
    offset += size
  }

  unpacker.finish()
  is_exact = received == clicks
  expect is_exact
  blocks
}

// The generator that the owner's cases are drawn with. Each starts with 1.
pub fn draw(edit x: Int) -> Int {
  x = 48_271 * x % 2_147_483_647
  x
}

// When the owner's laser fires this pulse. Its period is 12,500.37 ps.
pub fn pulse_time(pulse: Int) -> Int { 1_250_037 * pulse / 100 }

// Every block has to report this period, to within 0.01 ps, and together they have to be this
// small.
pub fn expect_laser(clicks: [Click], period: F64, max_bits: F64) {
  blocks = blocks_of(clicks)
  wrong = blocks
    .map(block => block.rhythm?.period)
    .filter(told => not (told is some(found) and (found - period).abs() <= 0.01))
  expect wrong == []
  expect blocks.sum(block => block.bits) / F64(blocks.size) <= max_bits
}

pub fn any_of<T: Copy>(edit rng: Rng, choices: [T]) -> T { choices[rng.below(choices.size)] }
