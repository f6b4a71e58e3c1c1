// The entropy coder: tabled asymmetric numeral systems (tANS).
//
// A table has a power of two of states, which are shared among the bins by their weights. To decode
// a number, look up the state, which gives its bin, and how many bits to read for the next state
// and for its offset in the bin. Several states take turns, so that one lookup needn't wait for the
// last. The encoder works from the last number to the first, and the decoder reads its bits from
// the end.

import cursor/low_bits
import ./bins { Bin, Finder, Width }

pub const max_table_bits = 12
const max_states = 1 << max_table_bits

// An offset of up to this many bits is moved in the same word as its state's bits.
const narrow_width = 44

pub type TableBits = Int where 0 <= it <= max_table_bits

// A bin, and how many of the table's states it has.
pub data Symbol { low: Int, width: Width, weight: Int where 1 <= it <= max_states }

// The weights add up to 2^table_bits.
pub data Code { table_bits: TableBits, symbols: List<Symbol> }

// Shares out a table's states in proportion to the bins' counts.
pub fn Code.for_bins(learned: [Bin]) -> Code {
  require 1 <= learned.size <= bins.max_bins

  var count_left = learned.sum(bin => bin.count)
  wanted_bits = max(count_left.bit_width() - 3, learned.size.bit_width() + 2)
  table_bits = if learned.size == 1 { 0 } else { min(wanted_bits, max_table_bits) }

  // The rarest go first, so that the states that they're rounded up to come from the commonest.
  var symbols = learned.map(bin => Symbol { low: bin.low, width: bin.width, weight: 1 })
  var states_left = 1 << table_bits
  for at in List.filled_by(learned.size, i => i).sorted_by(i => learned[i].count) {
    weight = max((learned[at].count * states_left + count_left / 2) / count_left, 1)
    symbols[at].weight = weight
    states_left -= weight
    count_left -= learned[at].count
  }

  Code { table_bits, symbols }
}

// Returns the symbol that has each state. An odd stride visits every state once.
fn Code.owners(self) -> List<u16> {
  size = 1 << @table_bits
  stride = (size / 2 + size / 8 + 3) | 1
  var owners = List.filled(size, u16(0)), state = 0
  for at, symbol in @symbols {
    for _ in 0..symbol.weight {
      owners[state] = u16(at)
      state = (state + stride) & (size - 1)
    }
  }

  owners
}

// The four states, in the order that the decoder will use them. An array would be kept in a vector
// register, where taking turns is much slower.
type States { a: Int, b: Int, c: Int, d: Int }

// How the encoder leaves a state for one symbol. Its states have the table's size added. It writes
// `(state + bits_bias) >> 16` low bits of the state, and the rest, plus `row`, indexes its targets.
type Exit { bits_bias: i32, row: i32 }

fn Code.exits_and_targets(self) -> (List<Exit>, List<u16>) {
  size = 1 << @table_bits
  var exits = List<Exit>(), next_target = List<Int>(), taken = 0
  for symbol in @symbols {
    most_bits = @table_bits + 1 - symbol.weight.bit_width()
    bits_bias = i32((most_bits << 16) - (symbol.weight << most_bits))
    exits.push(Exit { bits_bias, row: i32(taken - symbol.weight) })
    next_target.push(taken)
    taken += symbol.weight
  }

  var targets = List.filled(size, u16(0))
  for state, owner in @owners() {
    targets[next_target[owner]] = u16(size + state)
    next_target[owner] += 1
  }

  (exits, targets)
}

// Returns the coded bytes. `finder` is for the bins that the code was made from.
pub simd fn Code.encode(self, values: [Int], finder: Finder) -> List<u8> {
  // Each of the three passes is small enough to stay in registers.
  symbols = values.map(value => u16(finder.find(value)))
  (shed, states) = @walk_states(symbols)
  widest = @symbols.map(symbol => symbol.width).max() else 0
  var out = List.filled(values.size * (@table_bits + widest) / 8 + 16, u8(0))
  var at = 0, word = u64(0), count = 0
  for i in reverse 0..values.size {
    // Each pass flushes its whole bytes, so the next always has room in the word.
    invariant 0 <= count < 8

    symbol = @symbols[symbols[i]]
    low_bits.add_bits(edit word, edit count, shed[i].state, shed[i].bits)
    var offset = u64.wrap(values[i] -% symbol.low), width: Int = symbol.width
    if width > narrow_width {
      low_bits.add_bits(edit word, edit count, offset, narrow_width)
      low_bits.flush_bytes(edit out, edit at, edit word, edit count)
      offset >>= narrow_width
      width -= narrow_width
    }

    low_bits.add_bits(edit word, edit count, offset, width)
    low_bits.flush_bytes(edit out, edit at, edit word, edit count)
  }

  // A one after the states marks where the bits end.
  for state in [states.a, states.b, states.c, states.d] {
    low_bits.add_bits(edit word, edit count, u64(state), @table_bits)
  }

  low_bits.add_bits(edit word, edit count, 1, 1)
  low_bits.flush_bytes(edit out, edit at, edit word, edit count)
  out.truncate(at + Int(count > 0))
  out
}

// A state that the encoder left, and how many of its low bits the decoder needs to get back to it.
type Shed { state: u16 = 0, bits: StateBits = 0 }
type StateBits = u8 where it <= max_table_bits

// Returns what's shed for each symbol, and the states that the decoder starts in.
simd fn Code.walk_states(self, symbols: [u16]) -> (List<Shed>, States) {
  (exits, targets) = @exits_and_targets()
  start = 1 << @table_bits
  var states = States { a: start, b: start, c: start, d: start }
  var shed = List.filled(symbols.size, Shed {})
  for i, symbol in reverse symbols {
    exit = exits[symbol]
    bits = (states.d + exit.bits_bias) >> 16
    shed[i] = Shed { state: u16(states.d), bits: u8(bits) }
    target = targets[(states.d >> bits) + exit.row]
    states = States { a: target, b: states.a, c: states.b, d: states.c }
  }

  (shed, states)
}
