// What a column's code means, as FORMAT.md gives it, one number at a time. The encoder and the
// decoder are both proved against this.

import ./code { Code, Symbol, escape_width_bits, owners_of }
import ./stack { below, top }

// A column's four states, each less than its table's size, and the stack that's left to pop.
pub spec data Progress { a: Int, b: Int, c: Int, d: Int, stack: Int }

pub spec fn Progress.state(self, at: Int) -> Int {
  match at % 4 {
    0 => @a
    1 => @b
    2 => @c
    else => @d
  }
}

pub spec fn Progress.moved(self, at: Int, state: Int, rest: Int) -> Progress {
  Progress {
    a: if at % 4 == 0 { state } else { @a },
    b: if at % 4 == 1 { state } else { @b },
    c: if at % 4 == 2 { state } else { @c },
    d: if at % 4 == 3 { state } else { @d },
    stack: rest,
  }
}

// A run's numbers, and the key of each.
pub spec data Numbers { keys: [u16], values: [Int] }

// For a caller that claims nothing about the numbers that it pops.
pub fn unknown_run() -> ProofOnly<Numbers> { proof_only(Numbers { keys: [], values: [] }) }

pub spec fn Numbers.has_size(self, size: Int) -> Bool {
  @keys.size == size and @values.size == size
}

pub spec fn Numbers.before(self, at: Int, first: Int) -> Int {
  Int.wrap(@values.get(at - 1) else first)
}

// Pops the four states that start a column.
pub spec fn started(given: Code, from: Int) -> Progress? {
  bits = given.table_bits
  second = below(from, bits)
  third = below(second, bits)
  fourth = below(third, bits)
  if from < stack.empty or below(fourth, bits) < stack.empty { return none }
  Progress {
    a: top(from, bits),
    b: top(second, bits),
    c: top(third, bits),
    d: top(fourth, bits),
    stack: below(fourth, bits),
  }
}

// Returns where popping a run leaves off, or none unless the run has just these numbers.
pub spec fn after_run(given: Code, run: Numbers, from: Progress) -> Progress? {
  opaque

  usual = given.usual else return after_numbers(given, run, 0, from)
  rest = Progress { ..from, stack: below(from.stack, 1) }
  if rest.stack < stack.empty { return none }
  if top(from.stack, 1) == 0 { return after_numbers(given, run, 0, rest) }
  if run.values.all(value => value == usual) { rest } else { none }
}

// The same, for the numbers from `at` on.
pub spec fn after_numbers(given: Code, run: Numbers, at: Int, from: Progress) -> Progress? {
  decreases max(run.values.size - at, 0)

  if at >= run.values.size { return from }
  popped = try pop(given, try run.keys.get(at), from.state(at), from.stack)
  if run.values.get(at) != popped.value { return none }
  after_numbers(given, run, at + 1, from.moved(at, popped.state, popped.stack))
}

pub spec data Popped { value: Int, state: Int, stack: Int }

// Pops one number, and the state's replacement. Returns none if the stack runs out.
pub spec fn pop(given: Code, key: Int, state: Int, from: Int) -> Popped? {
  opaque

  size = 1 << given.table_bits
  if not (0 <= key < given.tables.size and 0 <= state < size) { return none }
  (value, rest) = pop_value(given.tables[key].get(owner(given, key, state)), from)
  (low, width) = next_states(given.table_bits, rank(given, key, state))
  if below(rest, width) < stack.empty { return none }
  Popped { value, state: low + top(rest, width), stack: below(rest, width) }
}

// Pops an offset in a bin, or else an escaped number.
pub spec fn pop_value(bin: Symbol?, from: Int) -> (Int, Int) {
  if bin is some(it) {
    return (it.low +% Int.wrap(top(from, it.width)), below(from, it.width))
  }

  (width, rest) = (top(from, escape_width_bits) + 1, below(from, escape_width_bits))
  zigzag = top(rest, width)
  (if zigzag % 2 == 0 { zigzag / 2 } else { -(zigzag + 1) / 2 }, below(rest, width))
}

// The lowest state that can follow a rank, and the width of the field that's added to it.
pub spec fn next_states(table_bits: Int, rank: Int) -> (Int, Int) {
  width = max(table_bits + 1 - u16.wrap(rank).bit_width(), 0)
  ((rank << width) - (1 << max(table_bits, 0)), width)
}

// The position of a state's bin in its table. The escape's comes after them all.
pub spec fn owner(given: Code, key: Int, state: Int) -> Int {
  opaque
  owners_of(given.weights_of(key), 1 << given.table_bits).get(state) else 0
}

pub spec fn rank(given: Code, key: Int, state: Int) -> Int {
  opaque

  (weights, symbol) = (given.weights_of(key), owner(given, key, state))
  owners = owners_of(weights, 1 << given.table_bits)
  (weights.get(symbol) else 0) + owners[..state.clamp(0, owners.size)].count(each => each == symbol)
}
