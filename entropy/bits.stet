// A stack of bits. The encoder pushes fields, highest bit first, and the decoder pops them.

import ./wire { Malformed }

// This many bits can be pushed or popped in one word.
pub const word_bits = 56

// `out` has `size` whole bytes, and then room. The low `count` bits of `word` come after them.
pub data Writer { out: List<u8> = [], size: Size = 0, word: u64 = 0, count: Pending = 0 }

pub type Pending = Int where 0 <= it < 8

pub fn Writer.make_room(edit self, bits: Size) { @out.grow_to(@size + bits / 8 + 16, 0) }

// Pushes the low `width` bits of `value`.
pub fn Writer.push(edit self, value: u64, width: Int) {
  require 0 <= width <= 64

  @make_room(width)
  if width > 32 { @push_narrow(value >> 32, width - 32) }
  @push_narrow(value, min(width, 32))
}

fn Writer.push_narrow(edit self, value: u64, width: Int) {
  require 0 <= width <= word_bits

  @word = (@word <<% width) | lowest(value, width)
  @count = flush(edit @out, edit @size, @word, @count + width)
}

// Stores the low `count` bits of `word`, and moves past their whole bytes. Returns how many are
// left.
pub inline fn flush(edit out: [u8], edit size: Size, word: u64, count: Int) -> Pending {
  require 0 <= count < 64

  out.store_be64(size, word <<% (-count & 63))
  size += count >> 3
  count & 7
}

// A one marks the top of the stack.
pub fn Writer.finish(take self) -> List<u8> {
  @push(1, 1)
  @out.truncate(@size + Int(@count > 0))
  take @out
}

pub inline fn lowest(word: u64, count: Int) -> u64 {
  require 0 <= count < 64

  word & ((u64(1) << count) - 1)
}

// The first `left` bits of `bytes` haven't been popped.
pub data Reader { bytes: [u8], left: Int } where 0 <= left < 8 * bytes.size

pub fn Reader.new(bytes: [u8]) -> Reader fails Malformed {
  last = bytes.last() else fail Malformed {}
  if last == 0 { fail Malformed {} }
  Reader { bytes, left: 8 * bytes.size - 1 - last.trailing_zeros() }
}

pub fn Reader.pop(edit self, width: Int) -> u64 fails Malformed {
  require 0 <= width <= 64
  claim never panics
  claim if succeeds { result < 1 << width }

  low = @pop_narrow(min(width, 32))
  if width > 32 { low | (@pop_narrow(width - 32) << 32) } else { low }
}

fn Reader.pop_narrow(edit self, width: Int) -> u64 fails Malformed {
  require 0 <= width <= word_bits

  if width > @left { fail Malformed {} }
  var word: u64 = 0
  if @left > word_bits {
    word = top_word(@bytes, @left - word_bits - 1)
  } else {
    for byte in @bytes[..@left.ceil_div(8)] { word = (word <<% 8) | byte }
    word >>= -@left & 7
  }

  @left -= width
  lowest(word, width)
}

// Returns a word whose low bits are the next to be popped, if `spare` + `word_bits` + 1 are left.
pub inline fn top_word(bytes: [u8], spare: Int) -> u64 {
  bytes.load_be64(spare >> 3) >> (~spare & 7)
}
