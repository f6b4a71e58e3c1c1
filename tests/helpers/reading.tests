// Reads a recording's bytes in the ways that a user can.

import photons { Block, Click, Error, Unpacker }

// Both `unpack` and an Unpacker have to fail in this way. The Unpacker has to give these clicks
// first, and mustn't need `finish` to notice.
pub fn expect_refused(bytes: [u8], given: [Click], refusal: Error) {
  var unpacker = Unpacker.new(), received = List<Click>(), errors = List<Error>()
  _ = photons.unpack(bytes) catch error { errors.push(error) }
  unpacker.push(bytes)
  _ = receive(edit unpacker, edit received) catch error { errors.push(error) }
  expect errors == [refusal, refusal]
  expect received == given
}

fn receive(edit unpacker: Unpacker, edit received: List<Click>) {
  while unpacker.next() is some(block) { received += block.clicks }
}

// Returns the clicks of the whole blocks that these bytes start with.
pub fn clicks_in(bytes: [u8]) -> List<Click> {
  var unpacker = Unpacker.new(), received = List<Click>()
  unpacker.push(bytes)
  receive(edit unpacker, edit received)
  received
}

// Unpacks just the block that these bytes start with.
pub fn first_block(bytes: [u8]) -> Block {
  var unpacker = Unpacker.new()
  unpacker.push(bytes)
  unpacker.next() else panic("there's a whole block")
}

// Returns the whole blocks that these bytes start with.
pub fn blocks_in(bytes: [u8]) -> List<Block> {
  var unpacker = Unpacker.new(), blocks = List<Block>()
  unpacker.push(bytes)
  while unpacker.next() is some(block) { blocks.push(block) }
  blocks
}
