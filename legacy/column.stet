// Reads a column of PHO1 or PHO2, which is a list of numbers with its own tANS table.

import cursor { Cursor }
import cursor/low_bits
import ../entropy/wire { Malformed }

// Set in a symbol's first byte if it doesn't start where the one before it ends.
const jump_flag = 1

// Reads a column, and fails if it has more than `max_count` numbers.
pub fn read(edit input: Cursor, max_count: Int) -> List<Int> fails Malformed {
  claim never panics
  claim if succeeds { result.size <= max_count }

  var values = List.filled(wire.read(edit input, 0, max_count), 0)
  if not values.is_empty() {
    code = read_code(edit input)
    coded = input.length_prefixed() catch _ { fail Malformed {} }
    code.decode(coded, edit values)
  }

  values
}

fn read_code(edit input: Cursor) -> Code fails Malformed {
  table_bits = wire.read(edit input, 0, max_table_bits)
  var symbols = List<Symbol>(), end = 0, states_left = 1 << table_bits
  while states_left > 0 {
    invariant 0 <= states_left <= (1 << table_bits) - symbols.size

    head = wire.read(edit input, 0, 2 * 64 + jump_flag)
    jump = if head & jump_flag == 0 { 0 } else { wire.read_signed(edit input) }
    weight = wire.read(edit input, 1, states_left)
    symbol = Symbol { low: end +% jump, width: head / 2, weight }
    symbols.push(symbol)
    states_left -= weight
    end = end_of(symbol)
  }

  Code { table_bits, symbols }
}

// Returns the first number after a symbol's bin, modulo 2^64.
fn end_of(symbol: Symbol) -> Int {
  if symbol.width == 64 { symbol.low } else { symbol.low +% (1 <<% symbol.width) }
}

type Width = Int where 0 <= it <= 64

const max_table_bits = 12

const max_states = 1 << max_table_bits

// An offset of up to this many bits is moved in the same word as its state's bits.
const narrow_width = 44

type TableBits = Int where 0 <= it <= max_table_bits

// A bin, and how many of the table's states it has.
data Symbol { low: Int, width: Width, weight: Int where 1 <= it <= max_states }

// The weights add up to 2^table_bits.
type Code { table_bits: TableBits, symbols: List<Symbol> }
  claim 1 <= @symbols.size <= max_states
  claim every symbol in @symbols { symbol.weight <= 1 << @table_bits }

// Returns the symbol that has each state. An odd stride visits every state once.
fn Code.owners(self) -> List<u16> {
  claim never panics
  claim result.size == 1 << @table_bits and every owner in result { owner < @symbols.size }

  size = 1 << @table_bits
  stride = (size / 2 + size / 8 + 3) | 1
  var owners = List.filled(size, u16(0)), state = 0
  for at, symbol in @symbols {
    for _ in 0..symbol.weight {
      owners[state] = u16(at)
      state = (state + stride) & (size - 1)
    }
  }

  owners
}

// The four states, in the order that the decoder will use them. An array would be kept in a vector
// register, where taking turns is much slower.
type States { a: Int, b: Int, c: Int, d: Int }

type StateBits = u8 where it <= max_table_bits

// What the decoder does in one state.
type Step { symbol: u16, next_base: u16, state_bits: StateBits, width: u8 where it <= 64 }

fn Code.steps(self) -> List<Step> {
  claim never panics
  claim result.size == 1 << @table_bits
  claim every step in result {
    step.symbol < @symbols.size and step.next_base + (1 << step.state_bits) <= 1 << @table_bits
  }

  var ranks = @symbols.map(symbol => Int(symbol.weight)), steps = List<Step>()
  steps.reserve(1 << @table_bits)
  for state, symbol in @owners() {
    invariant steps.size == state and ranks.size == @symbols.size
    invariant every rank in ranks { 1 <= rank <= (1 << @table_bits) + state }
    invariant every step in steps {
      step.symbol < @symbols.size and step.next_base + (1 << step.state_bits) <= 1 << @table_bits
    }

    rank = ranks[symbol]
    ranks[symbol] += 1
    state_bits = @table_bits + 1 - rank.bit_width()
    next_base = u16((rank << state_bits) - (1 << @table_bits))
    steps.push(Step {
      symbol,
      next_base,
      state_bits: u8(state_bits),
      width: u8(@symbols[symbol].width),
    })
  }

  steps
}

// Fills `values`, and fails unless that takes exactly all of the bits.
simd fn Code.decode(self, coded: [u8], edit values: [Int]) fails Malformed {
  claim never panics

  last_byte = coded.last() else fail Malformed {}
  var position = 8 * (coded.size - 1) + Int(last_byte).bit_width() - 1 - 4 * @table_bits
  if last_byte == 0 or position < 0 { fail Malformed {} }

  steps = @steps()
  first = List.filled_by(4, i => {
    lowest(low_bits.peek_at(coded, position + i * @table_bits), @table_bits)
  })

  var states = States { a: first[0], b: first[1], c: first[2], d: first[3] }
  for edit value in values {
    invariant 0 <= position <= 8 * coded.size
    invariant every state in [states.a, states.b, states.c, states.d] { 0 <= state < steps.size }

    step = steps[states.a]
    position -= Int(step.state_bits) + step.width
    if position < 0 { fail Malformed {} }

    word = low_bits.peek_at(coded, position)
    next = step.next_base + lowest(word, step.state_bits)
    states = States { a: states.b, b: states.c, c: states.d, d: next }
    offset = if step.width <= narrow_width {
      lowest(word >> step.state_bits, step.width)
    } else {
      wide_offset(coded, position + step.state_bits, step.width)
    }

    value = @symbols[step.symbol].low +% offset
  }

  if position != 0 or states != (States { a: 0, b: 0, c: 0, d: 0 }) { fail Malformed {} }
}

fn wide_offset(coded: [u8], position: Int, width: Width) -> Int {
  require width > narrow_width

  high = lowest(low_bits.peek_at(coded, position + narrow_width), width - narrow_width)
  (high <<% narrow_width) | lowest(low_bits.peek_at(coded, position), narrow_width)
}

inline fn lowest(word: u64, count: Int) -> Int {
  require 0 <= count <= narrow_width

  Int(word & ((u64(1) << count) - 1))
}
