// Lemmas, and the terms that only the proofs of ../encoder.stet use.

part of encoder

// The tables.

spec fn Exit.is_for(self, given: Code, key: Int, symbol: Int) -> Bool {
  opaque

  weights = given.weights_of(key)
  weight = weights.get(symbol) else return false
  if weight == 0 { return self == no_exit }
  most_bits = max(given.table_bits + 1 - u16.wrap(weight).bit_width(), 0)
  @bias == u32.wrap(
    (width_of(bin_of(given, key, symbol)) << 24) + (most_bits << 16) - (weight << most_bits)
  ) and @row == u32.wrap((key << given.table_bits) + weights[..symbol].sum() - weight)
}

spec fn bin_of(given: Code, key: Int, symbol: Int) -> Symbol? {
  (try given.tables.get(key)).get(symbol)
}

spec fn width_of(bin: Symbol?) -> Int { bin?.width else escape_mark }

spec fn are_exits(exits: [List<Exit>], given: Code, key_count: Int) -> Bool {
  exits.size == key_count and every key, row in exits {
    every symbol, exit in row { exit.is_for(given, key, symbol) }
  }
}

// The first `count` of a symbol's states are in their places.
spec fn lists_states(
  targets: [u16],
  weights: [Int],
  owners: [u16],
  symbol: Int,
  count: Int,
) -> Bool {
  opaque

  require 0 <= symbol <= weights.size
  claim if count == 0 { result }

  every at in 0..count {
    is_nth(owners, symbol, at, (targets.get(weights[..symbol].sum() + at) else 0) - owners.size)
  }
}

spec fn is_nth(owners: [u16], symbol: Int, at: Int, state: Int) -> Bool {
  0 <= state < owners.size
    and owners[state] == symbol
    and owners[..state].count(each => each == symbol) == at
}

proof fn lists_one_more(earlier: [u16], targets: [u16], weights: [Int], owners: [u16], state: Int) {
  require 0 <= state < owners.size, owners[state] < weights.size, earlier.size == owners.size
  require every symbol, weight in weights { owners.count(owner => owner == symbol) == weight }
  require every symbol in 0..weights.size {
    lists_states(earlier, weights, owners, symbol, owners[..state].count(each => each == symbol))
  }

  spec place = weights[..owners[state]].sum() + owners[..state].count(each => each == owners[state])

  require 0 <= place < earlier.size,
    targets == earlier.with_item_at(place, u16.wrap(owners.size + state)),
    owners.size + state < 1 << 16

  claim every symbol in 0..weights.size {
    lists_states(
      targets,
      weights,
      owners,
      symbol,
      owners[..state + 1].count(each => each == symbol),
    )
  }

  spec owner = Int(owners[state])
  prove every weight in weights { weight >= 0 }
  prove every symbol in 0..weights.size {
    lists_states(
      targets,
      weights,
      owners,
      symbol,
      owners[..state + 1].count(each => each == symbol),
    )
  } by {
    counts_so_far(owners, state, symbol)
    counts_so_far(owners, state, owner)
    sums_rise(weights, min(symbol, owner), max(symbol, owner))
    prove lists_states(
      earlier,
      weights,
      owners,
      symbol,
      owners[..state].count(each => each == symbol),
    )
    cases symbol == owner
  }
}

proof fn counts_so_far(owners: [u16], state: Int, symbol: Int) {
  require 0 <= state < owners.size
  claim owners[..state + 1].count(each => each == symbol)
    == owners[..state].count(each => each == symbol) + Int(owners[state] == symbol)
  claim owners[..state + 1].count(each => each == symbol) <= owners.count(each => each == symbol)
}

proof fn sums_rise(weights: [Int], first: Int, second: Int) {
  require 0 <= first <= second < weights.size, every weight in weights { weight >= 0 }
  claim weights[..first].sum() >= 0 and weights[..second].sum() + weights[second] <= weights.sum()
  claim if first < second {
    weights[..first].sum() + weights[first] <= weights[..second].sum()
  }

  prove weights[..second + 1].sum() <= weights.sum()
  prove if first < second { weights[..first + 1].sum() <= weights[..second].sum() }
}

spec fn has_targets(row: [u16], given: Code, key: Int) -> Bool {
  opaque

  weights = given.weights_of(key)
  every symbol, weight in weights {
    lists_states(row, weights, code.owners_of(weights, 1 << given.table_bits), symbol, weight)
  }
}

// One of the equal parts of a list.
spec fn row_of<T: Exact>(items: [T], key: Int, size: Int) -> [T] {
  if 0 <= key * size <= key * size + size <= items.size {
    items[key * size..key * size + size]
  } else {
    []
  }
}

// The first `key_count` rows have been filled.
spec fn are_targets(targets: [u16], given: Code, key_count: Int) -> Bool {
  targets.size == given.tables.size << given.table_bits and every key in 0..key_count {
    has_targets(row_of(targets, key, 1 << given.table_bits), given, key)
  }
}

// Nothing has changed but one row.
spec fn keeps_other_rows<T: Exact>(earlier: [T], later: [T], key: Int, size: Int) -> Bool {
  earlier.size == later.size and every at in 0..later.size {
    if not (key * size <= at < key * size + size) { identical(later[at], earlier[at]) }
  }
}

proof fn rows_are_apart<T: Exact>(earlier: [T], later: [T], key: Int, size: Int, other: Int) {
  require size > 0, keeps_other_rows(earlier, later, key, size)
  claim if other != key {
    identical(row_of(later, other, size), row_of(earlier, other, size))
  }

  mul_monotonic(min(key, other) + Int(other != key), max(key, other), size)
}

proof fn adds_targets(earlier: [u16], targets: [u16], given: Code, key: Int) {
  require are_targets(earlier, given, key),
    keeps_other_rows(earlier, targets, key, 1 << given.table_bits)
  require has_targets(row_of(targets, key, 1 << given.table_bits), given, key)
  claim are_targets(targets, given, key + 1)

  prove every other in 0..key {
    has_targets(row_of(targets, other, 1 << given.table_bits), given, other)
  } by {
    rows_are_apart(earlier, targets, key, 1 << given.table_bits, other)
  }
}

// An offset from the cells' start has the offset in this bin as its low bits, all through the cell.
spec fn holds_cell(bin: Symbol, cells: Cells, cell: Int) -> Bool {
  opaque

  start = u64.wrap(bin.low -% cells.low)
  0 <= cell < 1 << cells.levels
    and cells.width <= bin.width
    and start == below(cell, bin.width - cells.width) * (1 << bin.width)
}

proof fn fills_bin(bin: Symbol, cells: Cells, cell: Int) {
  spec start = u64.wrap(bin.low -% cells.low)
  spec first = start >> cells.width

  require 0 <= cell < 1 << cells.levels, cells.width <= bin.width <= start.trailing_zeros()
  require first <= cell < first + (1 << (bin.width - cells.width))

  claim holds_cell(bin, cells, cell)

  spec (high, finer) = (below(start, bin.width), bin.width - cells.width)
  prove top(start, bin.width) == 0 by { cases bin.width }
  stack.word_has_fields(start, cells.width)
  stack.pops_join(start, cells.width, finer)
  stack.parts_are_unique(0, 0, cells.width)
  prove first == high * (1 << finer)
  stack.parts_are_unique(high, cell - first, finer)
}

spec fn Exit.suits(self, cells: Cells, cell: Int, symbols: [Symbol], exits: [Exit]) -> Bool {
  self == no_exit or any at in 0..min(symbols.size, exits.size) {
    self == exits[at] and holds_cell(symbols[at], cells, cell)
  }
}

spec fn has_cell_exits(row: [Exit], cells: Cells, given: Code, key: Int) -> Bool {
  opaque

  symbols = given.tables.get(key) else return false
  every cell, exit in row {
    exit == no_exit
      or any at, bin in symbols { exit.is_for(given, key, at) and holds_cell(bin, cells, cell) }
  }
}

// The first `key_count` rows have been filled, and the rest have no exits.
spec fn are_cell_exits(exits: [Exit], cells: Cells, given: Code, key_count: Int) -> Bool {
  exits.size == given.tables.size * cells.slot_count()
    and (every key in 0..key_count {
      has_cell_exits(row_of(exits, key, cells.slot_count()), cells, given, key)
    })
    and every at in max(key_count * cells.slot_count(), 0)..exits.size { exits[at] == no_exit }
}

proof fn adds_cell_exits(
  earlier: [Exit],
  later: [Exit],
  cells: Cells,
  given: Code,
  key: Int,
  exits: [Exit],
) {
  require 0 <= key < given.tables.size,
    every symbol, exit in exits { exit.is_for(given, key, symbol) }
  require are_cell_exits(earlier, cells, given, key),
    keeps_other_rows(earlier, later, key, cells.slot_count())
  require every cell, exit in row_of(later, key, cells.slot_count()) {
    exit.suits(cells, cell, given.tables[key], exits)
  }

  claim are_cell_exits(later, cells, given, key + 1)

  prove has_cell_exits(row_of(later, key, cells.slot_count()), cells, given, key)
  prove every other in 0..key {
    has_cell_exits(row_of(later, other, cells.slot_count()), cells, given, other)
  } by {
    rows_are_apart(earlier, later, key, cells.slot_count(), other)
  }
}
