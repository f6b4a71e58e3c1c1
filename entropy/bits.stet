// A stack of bits. The encoder pushes fields, highest bit first, and the decoder pops them.

part proofs/bits

import ./stack { below, of_bytes, pushed, shows, top }
import ./wire { Malformed }

// This many bits can be pushed or popped in one word.
pub const word_bits = 56

// `out` has `size` whole bytes, and then room. The low `count` bits of `word` come after them.
pub data Writer { out: List<u8> = [], size: Size = 0, word: u64 = 0, count: Pending = 0 }

pub type Pending = Int where 0 <= it < 8

pub spec fn Writer.stack(self) -> Int { written(@out, @size, @word, @count) }

pub spec fn written(out: [u8], size: Int, word: Int, count: Int) -> Int {
  if 0 <= size <= out.size { pushed(of_bytes(out[..size]), word, count) } else { 0 }
}

pub fn Writer.make_room(edit self, bits: Size) {
  claim if (old self).stack() > 0 { @stack() == (old self).stack() }

  @out.grow_to(@size + bits / 8 + 16, 0)
}

// Pushes the low `width` bits of `value`.
pub fn Writer.push(edit self, value: u64, width: Int) {
  require 0 <= width <= 64
  claim if (old self).stack() > 0 { @stack() == pushed((old self).stack(), value, width) }
  claim is_flushed(@out, @size, @word, @count)

  proof stack.pushes_join(@stack(), value, max(width - 32, 0), 32)
  @make_room(width)
  if width > 32 { @push_narrow(value >> 32, width - 32) }
  @push_narrow(value, min(width, 32))
}

fn Writer.push_narrow(edit self, value: u64, width: Int) {
  require 0 <= width <= word_bits
  claim if (old self).stack() > 0 { @stack() == pushed((old self).stack(), value, width) }
  claim is_flushed(@out, @size, @word, @count)

  proof stack.word_has_fields(value, width)
  proof joins_word(@out, @size, @word, @count, lowest(value, width), width)
  @word = (@word <<% width) | lowest(value, width)
  @count = flush(edit @out, edit @size, @word, @count + width)
}

// Stores the low `count` bits of `word`, and moves past their whole bytes. Returns how many are
// left.
pub inline fn flush(edit out: [u8], edit size: Size, word: u64, count: Int) -> Pending {
  require 0 <= count < 64
  claim is_flushed(out, size, word, result) and old size <= out.size
  claim written(out, size, word, result) == written(old out, old size, word, count)

  out.store_be64(size, word <<% (-count & 63))
  proof stored_bytes(out, size, word, count)
  proof stored_rest(out, size, word, count)
  size += count >> 3
  count & 7
}

// The stack that some bytes hold, under the last bit that's set.
pub spec fn stack_in(bytes: [u8]) -> Int {
  last = bytes.last() else return 0
  if last == 0 { 0 } else { below(of_bytes(bytes), last.trailing_zeros() + 1) }
}

// A one marks the top of the stack.
pub fn Writer.finish(take self) -> List<u8> {
  claim if (old self).stack() > 0 { stack_in(result) == (old self).stack() }

  @push(1, 1)
  proof pads_last_byte(@out, @size, @word, @count)
  @out.truncate(@size + Int(@count > 0))
  proof finds_mark(@out, (old self).stack(), -@count & 7)
  take @out
}

// The bits that aren't yet a whole byte have been stored too.
pub spec fn is_flushed(out: [u8], size: Int, word: u64, count: Int) -> Bool {
  0 <= size <= out.size and if 0 < count < 8 { out.get(size) == u8.wrap(word <<% (8 - count)) }
}

pub inline fn lowest(word: u64, count: Int) -> u64 {
  require 0 <= count < 64

  word & ((u64(1) << count) - 1)
}

// The first `left` bits of `bytes` haven't been popped.
pub data Reader { bytes: [u8], left: Int } where 0 <= left < 8 * bytes.size

pub spec fn Reader.stack(self) -> Int { unread(@bytes, @left) }

pub spec fn unread(bytes: [u8], left: Int) -> Int { below(of_bytes(bytes), 8 * bytes.size - left) }

pub fn Reader.new(bytes: [u8]) -> Reader fails Malformed {
  claim if stack_in(bytes) > 0 { succeeds and result.stack() == stack_in(bytes) }

  last = bytes.last() else fail Malformed {}
  if last == 0 { fail Malformed {} }
  Reader { bytes, left: 8 * bytes.size - 1 - last.trailing_zeros() }
}

pub fn Reader.pop(edit self, width: Int) -> u64 fails Malformed {
  require 0 <= width <= 64
  claim never panics
  claim @bytes == old @bytes and succeeds == (below((old self).stack(), width) > 0)
  claim if succeeds { result < 1 << width }
  claim if succeeds {
    result == top((old self).stack(), width) and @stack() == below((old self).stack(), width)
  }

  proof stack.pops_join(@stack(), 32, max(width - 32, 0))
  low = @pop_narrow(min(width, 32))
  if width > 32 { low | (@pop_narrow(width - 32) << 32) } else { low }
}

fn Reader.pop_narrow(edit self, width: Int) -> u64 fails Malformed {
  require 0 <= width <= word_bits
  claim @bytes == old @bytes and succeeds == (below((old self).stack(), width) > 0)
  claim if succeeds {
    result == top((old self).stack(), width) and @stack() == below((old self).stack(), width)
  }

  proof reads_on(@bytes, @left, width)
  if width > @left { fail Malformed {} }
  var word: u64 = 0
  if @left > word_bits {
    word = top_word(@bytes, @left - word_bits - 1)
  } else {
    for at, byte in @bytes[..@left.ceil_div(8)] {
      invariant word == big_endian(@bytes[..at]) and word < 1 << (8 * at)

      word = (word <<% 8) | byte
    }

    proof shows_bytes(@bytes, 0, @left.ceil_div(8), word, -@left & 7)
    word >>= -@left & 7
  }

  proof stack.shows_both(word, @stack(), width, min(@left, word_bits) - width)
  proof stack.word_has_fields(word, width)
  @left -= width
  lowest(word, width)
}

// Returns a word whose low bits are the next to be popped, if `spare` + `word_bits` + 1 are left.
pub inline fn top_word(bytes: [u8], spare: Int) -> u64 {
  claim shows(result, unread(bytes, spare + word_bits + 1), word_bits)

  word = bytes.load_be64(spare >> 3)
  proof shows_bytes(bytes, spare >> 3, (spare >> 3) + 8, word, ~spare & 7)
  proof stack.shows_both(
    word >> (~spare & 7),
    unread(bytes, spare + word_bits + 1),
    word_bits,
    8 - (~spare & 7),
  )
  word >> (~spare & 7)
}
