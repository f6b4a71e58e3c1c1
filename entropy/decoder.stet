// Decodes runs of a column's numbers.

import ./bits { Reader, lowest, word_bits }
import ./code { Code, States }
import ./wire { Malformed }

// What to do in one state. Of the `bits` to pop, the lowest `width` are added to `low`, and the
// rest to `next`. If `bits` is `unusual`, then `low` is the symbol's position, and `width` is the
// bits for the next state.
type Step { bits: u8, width: u8, next: u16, low: i32 }

const unusual = 255

pub type Decoder { code: Code, steps: List<Step> }

pub simd fn Decoder.new(take given: Code) -> Decoder {
  size = 1 << given.table_bits
  var steps = List<Step>(), owners = List.filled(size, u16(0))
  steps.reserve(given.tables.size * size)
  for key, symbols in given.tables {
    // A symbol's `next` is its next rank, and its `bits` leave out the state's.
    weights = given.weights(key)
    var coming = List.filled_by(weights.size, at => {
      if symbols.get(at) is some(symbol)
          and symbol.width <= word_bits
          and i32.of(symbol.low) is some(low) {
        Step { bits: u8(symbol.width), width: u8(symbol.width), next: u16(weights[at]), low }
      } else {
        Step { bits: unusual, width: 0, next: u16(weights[at]), low: i32(at) }
      }
    })

    code.spread(weights, edit owners)
    for owner in owners {
      edit model = coming[owner]
      state_bits = given.table_bits + 1 - model.next.bit_width()
      next = u16((Int(model.next) << state_bits) - size)
      model.next += 1
      steps.push(
        if model.bits == unusual {
          Step { ..model, width: u8(state_bits), next }
        } else {
          Step { ..model, bits: model.bits + u8(state_bits), next }
        }
      )
    }
  }

  Decoder { code: given, steps }
}

pub fn Decoder.start(self, edit input: Reader) -> States fails Malformed {
  var states = [u16(0); 4]
  for k in 0..4 { states[k] = u16(input.pop(@code.table_bits)) }
  states
}

pub fn expect_finished(states: States) fails Malformed {
  if states != [0; 4] { fail Malformed {} }
}

// Returns a key's *row*, which is where its table starts.
pub inline fn Decoder.row_size(self) -> u32 { u32(1) << @code.table_bits }

// Fills `values`, given the row of each. Fails if there's no such row.
pub simd fn Decoder.pop_run(
  self,
  rows: [u32],
  edit values: [Int],
  edit states: States,
  edit input: Reader,
) fails Malformed {
  require rows.size == values.size

  @pop_with(edit values, edit states, edit input, 0, (i, _) => Int(rows[i]))
}

// The same, where a number's key is the number before it, shifted right.
pub simd fn Decoder.pop_chain(
  self,
  previous: Int,
  shift: Int,
  edit values: [Int],
  edit states: States,
  edit input: Reader,
) fails Malformed {
  require 0 <= shift < 16

  size = Int(@row_size())
  @pop_with(
    edit values,
    edit states,
    edit input,
    previous,
    (_, before) => (before >> shift) *% size,
  )
}

inline fn Decoder.pop_with(
  self,
  edit values: [Int],
  edit states: States,
  edit input: Reader,
  previous: Int,
  row_of: fn(Int, Int) -> Int,
) fails Malformed {
  if @code.usual is some(usual) and input.pop(1) == 1 { return values.fill(usual) }

  (steps, bytes) = (@steps[..], input.bytes)
  var done: Size = 0, last = previous
  while done < values.size {
    // This goes two at a time, for as long as they fit in a word.
    var a = Int(states[0]), b = Int(states[1]), c = Int(states[2]), d = Int(states[3])
    var spare = input.left - word_bits - 1
    while done + 4 <= values.size {
      if not pop_two(
        steps,
        bytes,
        edit spare,
        edit a,
        edit b,
        edit values,
        done,
        edit last,
        row_of,
      ) {
        break
      }

      done += 2
      if not pop_two(
        steps,
        bytes,
        edit spare,
        edit c,
        edit d,
        edit values,
        done,
        edit last,
        row_of,
      ) {
        break
      }

      done += 2
    }

    states = [u16(a), u16(b), u16(c), u16(d)]
    input.left = spare + word_bits + 1
    for _ in 0..min(values.size - done, 4 - (done & 3)) {
      last = @pop_one(row_of(done, last), edit states[done & 3], edit input)
      values[done] = last
      done += 1
    }
  }
}

// Returns false, with nothing popped, unless both numbers are ordinary.
inline fn pop_two(
  steps: [Step],
  bytes: [u8],
  edit spare: Int,
  edit first: Int,
  edit second: Int,
  edit values: [Int],
  at: Size,
  edit last: Int,
  row_of: fn(Int, Int) -> Int,
) -> Bool {
  require at + 2 <= values.size

  if spare < 0 { return false }
  word = bits.top_word(bytes, spare)
  one = steps.get(row_of(at, last) +% first) else return false
  value = value_of(one, word)
  two = steps.get(row_of(at + 1, value) +% second) else return false
  both = Int(one.bits) + two.bits
  if both > word_bits { return false }

  rest = word >> one.bits
  last = value_of(two, rest)
  (values[at], values[at + 1]) = (value, last)
  (first, second) = (state_after(one, word), state_after(two, rest))
  spare -= both
  true
}

inline fn value_of(step: Step, word: u64) -> Int {
  Int(step.low) +% Int.wrap(lowest(word, Int(step.width) & 63))
}

inline fn state_after(step: Step, word: u64) -> Int {
  require step.bits <= word_bits

  Int(step.next) +% Int.wrap(lowest(word, step.bits) >> (Int(step.width) & 63))
}

fn Decoder.pop_one(self, row: Int, edit state: u16, edit input: Reader) -> Int fails Malformed {
  step = @steps.get(row +% state) else fail Malformed {}
  if step.bits != unusual {
    value = Int(step.low) +% Int.wrap(input.pop(step.width))
    state = step.next + u16(input.pop(step.bits - step.width))
    return value
  }

  value = if @code.tables[row >> @code.table_bits].get(step.low) is some(symbol) {
    symbol.low +% Int.wrap(input.pop(symbol.width))
  } else {
    zigzag = input.pop(Int(input.pop(code.escape_width_bits)) + 1)
    Int.wrap(zigzag >> 1) ^ -Int(zigzag & 1)
  }

  state = step.next + u16(input.pop(step.width))
  value
}
