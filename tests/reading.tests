// Reads a recording in both ways that a user can.

import photons { Click, Error, Packer, Unpacker }

// Returns the frames of a recording that's flushed after each of these parts. The last is its end.
pub fn frames_of(parts: [List<Click>]) -> List<List<u8>> {
  var packer = Packer.new(), frames = List<List<u8>>()
  for clicks in parts { frames.push(packer.push(clicks) + packer.flush()) }
  frames.push(packer.finish())
  frames
}

// Both `unpack` and an Unpacker have to fail in this way. The Unpacker has to give these clicks
// first, and mustn't need `finish` to notice.
pub fn expect_refused(bytes: [u8], given: [Click], refusal: Error) {
  var unpacker = Unpacker.new(), received = List<Click>(), errors = List<Error>()
  _ = photons.unpack(bytes) catch error { errors.push(error) }
  unpacker.push(bytes)
  _ = receive(edit unpacker, edit received) catch error { errors.push(error) }
  expect errors == [refusal, refusal]
  expect received == given
}

fn receive(edit unpacker: Unpacker, edit received: List<Click>) {
  while unpacker.next() is some(block) { received += block.clicks }
}
