// Reads and writes the numbers in a block's headers, as varints.

import leb128

pub fn put(edit out: List<u8>, number: Int) {
  require number >= 0

  leb128.put(edit out, u64(number))
}

pub fn put_signed(edit out: List<u8>, number: Int) { leb128.put_zigzag(edit out, number) }
