// The tables of the entropy coder, which uses tabled asymmetric numeral systems (tANS).
//
// A column has a table for each key. A table has a power of two of states, which are shared among
// its symbols by their weights. To decode a number, look up the state in its key's table. That
// gives its bin, and how many bits to pop for its offset in the bin and for the next state.

part proofs/code

import cursor { Cursor }
import ./shape { Bin, Shape, Shapes, Width }
import ./wire { Malformed }

const max_table_bits = 12

// A column's tables have no more than 2^18 states between them.
const max_column_bits = 18

// Larger tables code a little more closely, but don't stay in the processor's first cache.
const cached_table_bits = 10
const cached_column_bits = 14

pub type TableBits = Int where 0 <= it <= max_table_bits
pub type KeyCount = Int where 1 <= it <= 1024

// A bin, and how many of the table's states it has.
pub data Symbol { low: Int, width: Width, weight: Int where 1 <= it <= 1 << max_table_bits }

// The states that a table's symbols leave over are for escaped numbers. A run of numbers that are
// all `usual` is coded in one bit.
pub data Code { table_bits: TableBits, usual: Int?, tables: List<List<Symbol>> }
  where tables.size <= 1024, tables.all(symbols => total_weight(symbols) <= 1 << table_bits)

fn total_weight(symbols: [Symbol]) -> Int { symbols.sum(symbol => Int(symbol.weight)) }

fn most_table_bits(key_count: KeyCount) -> Int {
  min(max_table_bits, max_column_bits - (key_count - 1).bit_width())
}

// The most bins that a shape may have, so that each gets two states or more on average.
pub fn max_bins(key_count: KeyCount) -> Size { (1 << (most_table_bits(key_count) - 1)) - 3 }

pub spec fn Symbol.is_for(self, bin: Bin) -> Bool { @low == bin.low and @width == bin.width }

// Each table's symbols are its shape's bins, and then perhaps the background.
pub spec fn Code.has_bins_of(self, shapes: Shapes) -> Bool {
  @tables.size == shapes.of_keys.size and every key, symbols in @tables {
    are_symbols_of(symbols, shapes.of_keys[key].bins, shapes.cells.background(0))
  }
}

pub spec fn are_symbols_of(symbols: [Symbol], bins: [Bin], background: Bin) -> Bool {
  symbols.size >= bins.size
    and every at, symbol in symbols { symbol.is_for(bins.get(at) else background) }
}

// Shares out each table's states in proportion to its shape's counts.
pub fn Code.for_shapes(shapes: Shapes) -> Code {
  claim result.has_bins_of(shapes)

  counts = shapes.of_keys.map(each => symbol_counts(each, shapes.is_sampled))

  // If only one number was seen, few runs will need the tables, but every stack has their states.
  is_constant = shapes.usual is not none and counts.all(each => each.count(it => it > 1) <= 1)
  is_alone = shapes.of_keys.count(each => not each.bins.is_empty()) == 1
  table_bits =
    table_bits_for(counts, if is_constant { 7 } else { cached_table_bits + Int(is_alone) })
  tables = List.filled_by(counts.size, key => {
    learned = shapes.of_keys[key]
    weights = weights_for(counts[key], table_bits)
    var bins = copy learned.bins
    if has_background(learned, shapes.is_sampled) { bins.push(shapes.cells.background(0)) }
    List.filled_by(bins.size, i => Symbol {
      low: bins[i].low,
      width: bins[i].width,
      weight: weights[i],
    })
  })

  Code { table_bits, usual: shapes.usual, tables }
}

fn has_background(learned: Shape, is_sampled: Bool) -> Bool {
  learned.in_background > 0 or (is_sampled and not learned.bins.is_empty())
}

fn symbol_counts(learned: Shape, is_sampled: Bool) -> List<Int> {
  var counts = learned.bins.map(bin => bin.count)
  if has_background(learned, is_sampled) { counts.push(max(learned.in_background, 1)) }
  if learned.escaped > 0 or is_sampled { counts.push(learned.escaped) }
  counts
}

fn table_bits_for(counts: [List<Int>], usual_bits: Int) -> Int {
  symbols = counts.map(each => each.size).max() else 0
  if symbols <= 1 { return 0 }

  numbers = counts.map(each => each.sum()).max() else 0
  cached = min(usual_bits, cached_column_bits - (counts.size - 1).bit_width())
  wanted = max(min(numbers.bit_width() - 2, cached), symbols.bit_width() + 2)
  min(wanted, most_table_bits(counts.size))
}

fn weights_for(counts: [Int], table_bits: TableBits) -> List<Int> {
  // The rarest go first, so that the states that they're rounded up to come from the commonest.
  var weights = List.filled(counts.size, 1)
  var states_left = 1 << table_bits
  var count_left = counts.sum()
  for at in List.filled_by(counts.size, i => i).sorted_by(i => counts[i]) {
    if count_left > 0 {
      weights[at] = max((counts[at] * states_left + count_left / 2) / count_left, 1)
    }

    states_left -= weights[at]
    count_left -= counts[at]
  }

  weights
}

// Returns the weight of each of a table's symbols, and then that of the escape, which may be 0.
pub fn Code.weights(self, key: Int) -> List<Int> {
  require 0 <= key < @tables.size
  claim never panics
  claim result.size == @tables[key].size + 1 and result.size <= (1 << @table_bits) + 1
  claim result == @weights_of(key)
  claim every at, symbol in @tables[key] { result[at] == symbol.weight }
  claim result.sum() == 1 << @table_bits
    and every weight in result { 0 <= weight <= 1 << @table_bits }

  var weights = @tables[key].map(symbol => Int(symbol.weight))
  weights.push((1 << @table_bits) - weights.sum())
  weights
}

pub spec fn Code.weights_of(self, key: Int) -> [Int] {
  opaque

  symbols = @tables.get(key) else return []
  weights = symbols.map(symbol => Int(symbol.weight))
  weights + [(1 << @table_bits) - weights.sum()]
}

// The symbol that has each state.
pub spec fn owners_of(weights: [Int], size: Int) -> [u16] {
  opaque

  require size > 0
  claim result.size == size

  range_list(0, size).map(state => u16.wrap(symbol_at(weights, turn_of(state, size))))
}

// Writes the symbol that has each state. An odd stride visits every state once.
pub fn spread(weights: [Int], edit owners: [u16]) {
  require owners.size.is_power_of_two(), owners.size <= 1 << max_table_bits
  proved require weights.size < 1 << 16,
    weights.sum() == owners.size,
    every weight in weights { weight >= 0 }
  claim never panics
  claim owners == owners_of(weights, owners.size)
  claim every owner in owners { owner < weights.size and weights[owner] > 0 }
  claim every symbol, weight in weights { owners.count(owner => owner == symbol) == weight }

  stride = (owners.size / 2 + owners.size / 8 + 3) | 1
  var state = 0
  spec size = owners.size
  spec var taken = 0
  spec var known = range_list(0, size).map(_ => u16(0xffff))
  for symbol, weight in weights {
    invariant taken == weights[..symbol].sum() and state == state_of(taken, size)
    invariant are_taken(weights, owners, known, taken)
    invariant every each in 0..weights.size {
      known.count(owner => owner == each) == if each < symbol { weights[each] } else { 0 }
    }

    prove weights[..symbol + 1].sum() <= weights.sum()
    for done in 0..weight {
      invariant taken == weights[..symbol].sum() + done and state == state_of(taken, size)
      invariant are_taken(weights, owners, known, taken)
      invariant every each in 0..weights.size {
        known.count(owner => owner == each)
          == if each < symbol { weights[each] } else if each == symbol { done } else { 0 }
      }

      proof stride_visits_all(size, taken)
      proof symbol_has_its_turns(weights, symbol, taken)
      prove known[state] == 0xffff
      spec taken += 1
      spec known = known.with_item_at(state, u16(symbol))
      owners[state] = u16(symbol)
      state = (state + stride) & (owners.size - 1)
    }
  }

  prove known == owners
}

// Set in a symbol's first byte if it doesn't start where the one before it ends.
const jump_flag = 1

pub fn Code.write(self, edit out: List<u8>) {
  wire.put(edit out, 2 * @table_bits + Int(@usual is not none))
  if @usual is some(usual) { wire.put_signed(edit out, usual) }
  for symbols in @tables {
    wire.put(edit out, symbols.size)
    var end = 0
    for symbol in symbols {
      jump = symbol.low -% end
      wire.put(edit out, 2 * symbol.width + if jump == 0 { 0 } else { jump_flag })
      if jump != 0 { wire.put_signed(edit out, jump) }
      wire.put(edit out, symbol.weight)
      end = end_of(symbol)
    }
  }
}

pub fn Code.read(edit input: Cursor, key_count: KeyCount) -> Code fails Malformed {
  claim never panics
  claim if succeeds { result.tables.size == key_count }

  head = wire.read(edit input, 0, 2 * most_table_bits(key_count) + 1)
  table_bits = head / 2
  usual = if head % 2 == 1 { wire.read_signed(edit input) } else { none }
  var tables = List<List<Symbol>>()
  for _ in 0..key_count { tables.push(read_table(edit input, table_bits)) }

  // allow(slow-guard): this is once for each table.
  Code { table_bits, usual, tables }
}

fn read_table(edit input: Cursor, table_bits: TableBits) -> List<Symbol> fails Malformed {
  claim if succeeds { total_weight(result) <= 1 << table_bits }

  var symbols = List<Symbol>(), end = 0, states_left = 1 << table_bits
  for _ in 0..wire.read(edit input, 0, states_left) {
    invariant states_left >= 0 and total_weight(symbols) + states_left == 1 << table_bits

    flags = wire.read(edit input, 0, 2 * 64 + jump_flag)
    jump = if flags & jump_flag == 0 { 0 } else { wire.read_signed(edit input) }
    symbol = Symbol {
      low: end +% jump,
      width: flags / 2,
      weight: wire.read(edit input, 1, states_left),
    }

    symbols.push(symbol)
    states_left -= symbol.weight
    end = end_of(symbol)
  }

  symbols
}

// Returns the first number after a symbol's bin, modulo 2^64.
fn end_of(symbol: Symbol) -> Int {
  if symbol.width == 64 { symbol.low } else { symbol.low +% (1 <<% symbol.width) }
}

// Four states take turns, so that one lookup needn't wait for the last. Each is less than the
// table's size, which the encoder adds to it.
pub type States = [u16; 4]

// The most numbers that are coded in one call. A run's lists stay in the processor's first cache.
pub const run_size = 512

// An escaped number's width, less one, takes this many bits.
pub const escape_width_bits = 6
