// Reads and writes the numbers in a block's headers, as varints.

import cursor { Cursor }
import leb128

// The bytes aren't something that the packer writes.
pub data Malformed {}

pub fn put(edit out: List<u8>, number: Int) {
  require number >= 0

  leb128.put(edit out, u64(number))
}

pub fn put_signed(edit out: List<u8>, number: Int) { leb128.put_zigzag(edit out, number) }

// Reads what `put` wrote, and fails unless it's from `low` to `high`.
pub fn read(edit input: Cursor, low: Int, high: Int) -> Int fails Malformed {
  claim if succeeds { low <= result <= high }

  number = input.varint() catch _ { fail Malformed {} }
  if number < low or number > high { fail Malformed {} }
  Int(number)
}

pub fn read_signed(edit input: Cursor) -> Int fails Malformed {
  input.zigzag_varint() catch _ { fail Malformed {} }
}
