// Lemmas, and the terms that only the proofs of ../bits.stet use.

part of bits

pub proof fn joins_word(out: [u8], size: Int, word: u64, count: Int, value: u64, width: Int) {
  require count >= 0, width >= 0, count + width < 64, value < 1 << width
  claim top(value, width) == value
  claim if 0 <= size <= out.size {
    written(out, size, (word <<% width) | value, count + width)
      == pushed(written(out, size, word, count), value, width)
  }

  stack.word_takes_field(word, value, width)
  stack.pops_join(word, count, 64 - width - count)
  if 0 <= size <= out.size {
    stack.pushes_join(of_bytes(out[..size]), (word <<% width) | value, count, width)
  }
}

// The whole bytes of those bits are where they belong.
proof fn stored_bytes(out: [u8], size: Int, word: u64, count: Int) {
  require 0 <= count < 64, 0 <= size, size + 8 <= out.size
  require out.load_be64(size) == word <<% (-count & 63)
  claim written(out, size + count / 8, word, count % 8) == written(out, size, word, count)

  spec (whole, eight) = (count / 8, out[size..size + 8])
  stack.bytes_join(eight, whole)
  stack.bytes_join(out[..size + whole], size)
  prove top(below(word <<% (-count & 63), 64 - 8 * whole), 8 * whole)
    == top(below(word, count % 8), 8 * whole)

  stack.pushes_join(of_bytes(out[..size]), word, 8 * whole, count % 8)
}

proof fn stored_rest(out: [u8], size: Int, word: u64, count: Int) {
  require 0 <= count < 64, 0 <= size, size + 8 <= out.size
  require out.load_be64(size) == word <<% (-count & 63)
  claim is_flushed(out, size + count / 8, word, count % 8)

  spec (whole, stored) = (count / 8, out.load_be64(size))
  prove out[size + whole] == u8.wrap(stored >> (56 - 8 * whole))
  shifts_meet(word, count)
}

proof fn shifts_meet(word: u64, count: Int) {
  require 0 <= count < 64
  claim if count & 7 > 0 {
    u8.wrap((word <<% (-count & 63)) >> (56 - (count & 56))) == u8.wrap(word <<% (8 - (count & 7)))
  } by bits
}

proof fn pads_last_byte(out: [u8], size: Int, word: u64, count: Int) {
  require 0 <= count < 8, is_flushed(out, size, word, count)
  claim of_bytes(out[..size + Int(count > 0)])
    == pushed(written(out, size, word, count), 0, -count & 7)

  if count > 0 {
    stack.bytes_join(out[..size + 1], size)
    stack.pushes_join(of_bytes(out[..size]), out[size], count, 8 - count)
    prove top(below(out[size], 8 - count), count) == top(word, count)
      and top(out[size], 8 - count) == 0
  }
}

proof fn finds_mark(bytes: [u8], under: Int, zeros: Int) {
  require 0 <= zeros < 8
  claim if under > 0 and of_bytes(bytes) == pushed(pushed(under, 1, 1), 0, zeros) {
    stack_in(bytes) == under
  }

  if under > 0 and of_bytes(bytes) == pushed(pushed(under, 1, 1), 0, zeros) {
    stack.bytes_join(bytes, bytes.size - 1)
  }
}

pub proof fn reads_on(bytes: [u8], left: Int, width: Int) {
  require 0 <= left <= 8 * bytes.size, width >= 0
  claim unread(bytes, left) >= stack.empty and (unread(bytes, left) == stack.empty) == (left == 0)
  claim (below(unread(bytes, left), width) > 0) == (width <= left)
  claim below(unread(bytes, left), width) == unread(bytes, left - width)

  stack.pops_join(of_bytes(bytes), 8 * bytes.size - left, width)
}

// A word of a few bytes shows the top of the stack that ends `popped` bits before they do.
proof fn shows_bytes(bytes: [u8], from: Int, to: Int, word: u64, popped: Int) {
  require 0 <= from <= to <= bytes.size, 0 <= popped < 8, popped <= 8 * (to - from)
  require word == big_endian(bytes[from..to])
  claim shows(word >> popped, unread(bytes, 8 * to - popped), 8 * (to - from) - popped)

  stack.bytes_join(bytes, to)
  stack.bytes_join(bytes[..to], from)
  stack.shows_both(word, of_bytes(bytes[..to]), popped, 8 * (to - from) - popped)
  stack.pops_join(of_bytes(bytes), 8 * (bytes.size - to), popped)
  stack.word_has_fields(word, popped)
}
