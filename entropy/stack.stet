// What a stack of bits means, for claims. It's a number of any size: a one, and then each bit in
// the order that it was pushed. So the empty stack is 1, and one that has run out is 0.

pub const empty = 1

// The field that would be popped.
pub spec fn top(stack: Int, width: Int) -> Int {
  opaque

  claim 0 <= result < 1 << max(width, 0)

  stack.floor_mod(1 << max(width, 0))
}

// What would be left after that.
pub spec fn below(stack: Int, width: Int) -> Int {
  opaque

  claim if stack >= 0 { 0 <= result <= stack }
  claim stack == result * (1 << max(width, 0)) + top(stack, width)

  stack.floor_div(1 << max(width, 0))
}

// The stack with the low `width` bits of `value` on top.
pub spec fn pushed(stack: Int, value: Int, width: Int) -> Int {
  opaque

  claim if stack >= 0 { result >= stack }
  claim top(result, width) == top(value, width) and below(result, width) == stack
  proof parts_are_unique(stack, top(value, width), max(width, 0))

  stack * (1 << max(width, 0)) + top(value, width)
}

pub proof fn parts_are_unique(high: Int, low: Int, width: Int) {
  require 0 <= width, 0 <= low < 1 << width
  claim top(high * (1 << width) + low, width) == low
  claim below(high * (1 << width) + low, width) == high
}

// Two fields can be popped as one.
pub proof fn pops_join(stack: Int, first: Int, second: Int) {
  require first >= 0, second >= 0
  claim below(stack, first + second) == below(below(stack, first), second)
  claim top(top(stack, first + second), first) == top(stack, first)
  claim below(top(stack, first + second), first) == top(below(stack, first), second)

  spec (low, middle) = (top(stack, first), top(below(stack, first), second))
  spec high = below(below(stack, first), second)
  shift_of_sum(first, second)
  prove stack == high * (1 << (first + second)) + (middle * (1 << first) + low)
  parts_are_unique(high, middle * (1 << first) + low, first + second)
  parts_are_unique(middle, low, first)
}

// Two fields can be pushed as one.
pub proof fn pushes_join(stack: Int, value: Int, high_width: Int, low_width: Int) {
  require high_width >= 0, low_width >= 0
  claim pushed(stack, value, high_width + low_width)
    == pushed(pushed(stack, below(value, low_width), high_width), value, low_width)

  pops_join(value, low_width, high_width)
}

// A word's low `width` bits are the top of a stack.
pub spec fn shows(word: Int, stack: Int, width: Int) -> Bool {
  top(word, width) == top(stack, width)
}

pub proof fn shows_both(word: Int, stack: Int, first: Int, second: Int) {
  require first >= 0, second >= 0, shows(word, stack, first + second)
  claim shows(word, stack, first) and shows(below(word, first), below(stack, first), second)

  pops_join(word, first, second)
  pops_join(stack, first, second)
}

// A stack of exactly this many bits.
pub spec fn has_size(stack: Int, size: Int) -> Bool { size >= 0 and below(stack, size) == empty }

pub proof fn runs_out(stack: Int, size: Int, width: Int) {
  require has_size(stack, size), width >= 0
  claim stack >= empty and (stack == empty) == (size == 0)
  claim if width <= size {
    has_size(below(stack, width), size - width) and below(stack, width) >= empty
  } else {
    below(stack, width) == 0
  }

  if width <= size { pops_join(stack, width, size - width) }
}

pub spec fn of_bytes(bytes: [u8]) -> Int {
  opaque

  claim result >= empty

  pushed(empty, big_endian(bytes), 8 * bytes.size)
}

proof fn byte_is_eight_bits(count: Int) {
  require count >= 0
  claim pow256(count) == 1 << (8 * count)

  if count > 0 { byte_is_eight_bits(count - 1) }
}

pub proof fn bytes_join(bytes: [u8], at: Int) {
  require 0 <= at <= bytes.size
  claim of_bytes(bytes)
    == pushed(of_bytes(bytes[..at]), big_endian(bytes[at..]), 8 * (bytes.size - at))
  claim top(big_endian(bytes[at..]), 8 * (bytes.size - at)) == big_endian(bytes[at..])
  claim below(big_endian(bytes), 8 * (bytes.size - at)) == big_endian(bytes[..at])

  big_endian_join(bytes[..at], bytes[at..])
  byte_is_eight_bits(bytes.size - at)
  parts_are_unique(big_endian(bytes[..at]), big_endian(bytes[at..]), 8 * (bytes.size - at))
  parts_are_unique(0, big_endian(bytes[at..]), 8 * (bytes.size - at))
  pushes_join(empty, big_endian(bytes), 8 * at, 8 * (bytes.size - at))
}

// Shifts and masks do that to a word.
pub proof fn word_has_fields(word: u64, width: Int) {
  require 0 <= width < 64
  claim word & ((u64(1) << width) - 1) == top(word, width) and word >> width == below(word, width)
}

pub proof fn word_takes_field(word: u64, value: u64, width: Int) {
  require 0 <= width < 64, value < 1 << width
  claim below((word <<% width) | value, width) == top(word, 64 - width)
  claim top((word <<% width) | value, width) == value and top(value, width) == value

  prove (word <<% width) | value == top(word, 64 - width) * (1 << width) + value
}
