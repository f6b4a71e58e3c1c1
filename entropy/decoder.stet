// Decodes runs of a column's numbers.

import ./bits { Reader, lowest, word_bits }
import ./code { Code, States, run_size }
import ./wire { Malformed }

// What to do in one state. Of the `bits` to pop, the lowest `width` are added to `low`, and the
// rest to `next`. If `bits` is `unusual`, then `low` is the symbol's position, and `width` is the
// bits for the next state.
type Step { bits: Bits, width: Bits, next: u16, low: i32 }
type Bits = u8 where it < 64

const unusual = 63

// The next state is small, whatever bits are popped.
spec fn Step.is_sound(self) -> Bool {
  @next < 4096 and if @bits == unusual { @width <= 12 } else { @width <= @bits <= @width + 12 }
}

pub type Decoder { code: Code, steps: List<Step> }
  claim @steps.size == @code.tables.size << @code.table_bits
  claim every step in @steps { step.is_sound() }

pub simd fn Decoder.new(take given: Code) -> Decoder {
  claim never panics

  size = 1 << given.table_bits
  var steps = List<Step>(), owners = List.filled(size, u16(0))
  steps.reserve(given.tables.size * size)
  for key, symbols in given.tables {
    invariant steps.size == key * size and owners.size == size
    invariant every step in steps { step.is_sound() }

    // A symbol's `next` is its next rank, and its `bits` leave out the state's.
    weights = given.weights(key)
    var coming = List.filled_by(weights.size, at => {
      if symbols.get(at) is some(symbol)
          and symbol.width <= word_bits - given.table_bits
          and i32.of(symbol.low) is some(low) {
        Step { bits: u8(symbol.width), width: u8(symbol.width), next: u16(weights[at]), low }
      } else {
        Step { bits: unusual, width: 0, next: u16(weights[at]), low: i32(at) }
      }
    })

    code.spread(weights, edit owners)
    spec first = coming
    for state, owner in owners {
      invariant steps.size == key * size + state and coming.size == first.size
      invariant every step in steps { step.is_sound() }
      invariant every at, each in coming {
        each.bits == first[at].bits
          and each.width == first[at].width
          and weights[at] <= each.next <= weights[at] + state
      }

      edit model = coming[owner]
      state_bits = given.table_bits + 1 - model.next.bit_width()
      next = u16((Int(model.next) << state_bits) - size)
      model.next += 1
      steps.push(
        if model.bits == unusual {
          Step { ..model, width: u8(state_bits), next }
        } else {
          Step { ..model, bits: model.bits + u8(state_bits), next }
        }
      )
    }
  }

  Decoder { code: given, steps }
}

pub fn Decoder.start(self, edit input: Reader) -> States fails Malformed {
  claim never panics

  var states = [u16(0); 4]
  for k in 0..4 { states[k] = u16(input.pop(@code.table_bits)) }
  states
}

pub fn expect_finished(states: States) fails Malformed {
  if states != [0; 4] { fail Malformed {} }
}

// A key's *row* is where its table starts, which is this many steps for each key before it.
pub inline fn Decoder.row_size(self) -> u32 { u32(1) << @code.table_bits }

// The row of each number in a run. Decoding adds each number's state to its row, four numbers
// ahead, which leaves the processor's few registers for other things.
pub type Rows = [u32; run_size + 4]

pub type Run = [Int; run_size]
pub type Count = Int where 0 <= it <= run_size

// Fills the first `count` values, and spoils the rows. Fails if there's no such row.
pub simd fn Decoder.pop_run(
  self,
  edit rows: Rows,
  edit values: Run,
  count: Count,
  edit states: States,
  edit input: Reader,
) fails Malformed {
  proved require every i in 0..count { rows[i] < 1 << 31 }
  claim never panics

  @pop_with(edit rows, edit values, count, edit states, edit input, 0, _ => 0)
}

// The same, where a number's key is the number before it, shifted right.
pub simd fn Decoder.pop_chain(
  self,
  previous: Int,
  shift: Int,
  edit rows: Rows,
  edit values: Run,
  count: Count,
  edit states: States,
  edit input: Reader,
) fails Malformed {
  require 0 <= shift < 16
  claim never panics

  table_bits = @code.table_bits
  rows[..count].fill(0)
  @pop_with(edit rows, edit values, count, edit states, edit input, previous, before => {
    u32.wrap(before >> shift) <<% table_bits
  })
}

inline fn Decoder.pop_with(
  self,
  edit rows: Rows,
  edit values: Run,
  count: Count,
  edit states: States,
  edit input: Reader,
  previous: Int,
  row_after: fn(Int) -> u32,
) fails Malformed {
  proved require every i in 0..count { rows[i] < 1 << 31 }

  if @code.usual is some(usual) and input.pop(1) == 1 { return values[..count].fill(usual) }

  rows[count..count + 4].fill(0)
  for k in 0..4 { rows[k] += states[k] }
  (steps, bytes) = (@steps[..], input.bytes)
  var at: Count = 0, last = previous
  while at < count {
    invariant has_room(rows, at, count)

    // This goes two at a time, for as long as they fit in a word.
    var spare = input.left - word_bits - 1
    while at + 2 <= count and spare >= 0 {
      invariant has_room(rows, at, count) and -word_bits <= spare + 1 <= input.left - word_bits

      word = bits.top_word(bytes, spare)
      first = steps.get(rows[at] +% row_after(last)) else break
      value = first.value(word)
      second = steps.get(rows[at + 1] +% row_after(value)) else break
      both = Int(first.bits) + second.bits
      if both > word_bits { break }

      spare -= both
      rest = word >> first.bits
      values[at] = value
      rows[at + 4] = rows[at + 4] +% first.state(word)
      last = second.value(rest)
      values[at + 1] = last
      rows[at + 5] = rows[at + 5] +% second.state(rest)
      at += 2
    }

    input.left = spare + word_bits + 1
    if at == count { break }
    (value, state) = @pop_one(rows[at] +% row_after(last), edit input)
    (values[at], last) = (value, value)
    rows[at + 4] += state
    at += 1
  }

  for i in count..count + 4 { states[i % 4] = u16(rows[i]) }
}

// Four numbers from `at` on have had a state added to their rows, and the rest have room for one.
spec fn has_room(rows: Rows, at: Int, count: Count) -> Bool {
  0 <= at <= count and every i in at..count + 4 {
    rows[i] <= (if i < count { 1 << 31 } else { 0 }) + if i < at + 4 { 0xffff } else { 0 }
  }
}

inline fn Step.value(self, word: u64) -> Int { Int(@low) +% Int.wrap(lowest(word, @width)) }

inline fn Step.state(self, word: u64) -> u32 {
  proved require @is_sound() and @bits != unusual
  claim result <= 0xffff

  u32(@next) +% u32.wrap(lowest(word, @bits) >> @width)
}

// Returns a number, and the next state.
fn Decoder.pop_one(self, at: u32, edit input: Reader) -> (Int, u32) fails Malformed {
  claim never panics
  claim if succeeds { result.1 <= 0xffff }

  step = @steps.get(at) else fail Malformed {}
  if step.bits != unusual {
    word = input.pop(step.bits)
    return (step.value(word), step.state(word))
  }

  value = if @code.tables[at >> @code.table_bits].get(step.low) is some(symbol) {
    symbol.low +% Int.wrap(input.pop(symbol.width))
  } else {
    zigzag = input.pop(Int(input.pop(code.escape_width_bits)) + 1)
    Int.wrap(zigzag >> 1) ^ -Int(zigzag & 1)
  }

  (value, step.next + u32(input.pop(step.width)))
}
