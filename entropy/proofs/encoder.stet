// Lemmas, and the terms that only the proofs of ../encoder.stet use.

part of encoder

// The tables.

spec fn Exit.is_for(self, given: Code, key: Int, symbol: Int) -> Bool {
  opaque

  weights = given.weights_of(key)
  weight = weights.get(symbol) else return false
  if weight == 0 { return self == no_exit }
  most_bits = max(given.table_bits + 1 - u16.wrap(weight).bit_width(), 0)
  @bias == u32.wrap(
    (width_of(bin_of(given, key, symbol)) << 24) + (most_bits << 16) - (weight << most_bits)
  ) and @row == u32.wrap((key << given.table_bits) + weights[..symbol].sum() - weight)
}

spec fn bin_of(given: Code, key: Int, symbol: Int) -> Symbol? {
  (try given.tables.get(key)).get(symbol)
}

spec fn width_of(bin: Symbol?) -> Int { bin?.width else escape_mark }

spec fn are_exits(exits: [List<Exit>], given: Code, key_count: Int) -> Bool {
  exits.size == key_count and every key, row in exits {
    every symbol, exit in row { exit.is_for(given, key, symbol) }
  }
}

// The first `count` of a symbol's states are in their places.
spec fn lists_states(
  targets: [u16],
  weights: [Int],
  owners: [u16],
  symbol: Int,
  count: Int,
) -> Bool {
  opaque

  require 0 <= symbol <= weights.size
  claim if count == 0 { result }

  every at in 0..count {
    is_nth(owners, symbol, at, (targets.get(weights[..symbol].sum() + at) else 0) - owners.size)
  }
}

spec fn is_nth(owners: [u16], symbol: Int, at: Int, state: Int) -> Bool {
  0 <= state < owners.size
    and owners[state] == symbol
    and owners[..state].count(each => each == symbol) == at
}

proof fn lists_one_more(earlier: [u16], targets: [u16], weights: [Int], owners: [u16], state: Int) {
  require 0 <= state < owners.size, owners[state] < weights.size, earlier.size == owners.size
  require every symbol, weight in weights { owners.count(owner => owner == symbol) == weight }
  require every symbol in 0..weights.size {
    lists_states(earlier, weights, owners, symbol, owners[..state].count(each => each == symbol))
  }

  spec place = weights[..owners[state]].sum() + owners[..state].count(each => each == owners[state])

  require 0 <= place < earlier.size,
    targets == earlier.with_item_at(place, u16.wrap(owners.size + state)),
    owners.size + state < 1 << 16

  claim every symbol in 0..weights.size {
    lists_states(
      targets,
      weights,
      owners,
      symbol,
      owners[..state + 1].count(each => each == symbol),
    )
  }

  spec owner = Int(owners[state])
  prove every weight in weights { weight >= 0 }
  prove every symbol in 0..weights.size {
    lists_states(
      targets,
      weights,
      owners,
      symbol,
      owners[..state + 1].count(each => each == symbol),
    )
  } by {
    counts_so_far(owners, state, symbol)
    counts_so_far(owners, state, owner)
  }
}

proof fn counts_so_far(owners: [u16], state: Int, symbol: Int) {
  require 0 <= state < owners.size
  claim owners[..state + 1].count(each => each == symbol)
    == owners[..state].count(each => each == symbol) + Int(owners[state] == symbol)
  claim owners[..state + 1].count(each => each == symbol) <= owners.count(each => each == symbol)
}

proof fn sums_rise(weights: [Int], first: Int, second: Int) {
  require 0 <= first <= second < weights.size, every weight in weights { weight >= 0 }
  claim weights[..first].sum() >= 0 and weights[..second].sum() + weights[second] <= weights.sum()
  claim if first < second {
    weights[..first].sum() + weights[first] <= weights[..second].sum()
  }
}

spec fn has_targets(row: [u16], given: Code, key: Int) -> Bool {
  opaque

  weights = given.weights_of(key)
  every symbol, weight in weights {
    lists_states(row, weights, code.owners_of(weights, 1 << given.table_bits), symbol, weight)
  }
}

// One of the equal parts of a list.
spec fn row_of<T: Exact>(items: [T], key: Int, size: Int) -> [T] {
  if 0 <= key * size <= key * size + size <= items.size {
    items[key * size..key * size + size]
  } else {
    []
  }
}

// The first `key_count` rows have been filled.
spec fn are_targets(targets: [u16], given: Code, key_count: Int) -> Bool {
  targets.size == given.tables.size << given.table_bits and every key in 0..key_count {
    has_targets(row_of(targets, key, 1 << given.table_bits), given, key)
  }
}

// Nothing has changed but one row.
spec fn keeps_other_rows<T: Exact>(earlier: [T], later: [T], key: Int, size: Int) -> Bool {
  earlier.size == later.size and every at in 0..later.size {
    if not (key * size <= at < key * size + size) { identical(later[at], earlier[at]) }
  }
}

proof fn adds_targets(earlier: [u16], targets: [u16], given: Code, key: Int) {
  require are_targets(earlier, given, key),
    keeps_other_rows(earlier, targets, key, 1 << given.table_bits)
  require has_targets(row_of(targets, key, 1 << given.table_bits), given, key)
  claim are_targets(targets, given, key + 1)
}

// An offset from the cells' start has the offset in this bin as its low bits, all through the cell.
spec fn holds_cell(bin: Symbol, cells: Cells, cell: Int) -> Bool {
  opaque

  start = u64.wrap(bin.low -% cells.low)
  0 <= cell < 1 << cells.levels
    and cells.width <= bin.width
    and start == below(cell, bin.width - cells.width) * (1 << bin.width)
}

proof fn fills_bin(bin: Symbol, cells: Cells, cell: Int) {
  spec start = u64.wrap(bin.low -% cells.low)
  spec first = start >> cells.width

  require 0 <= cell < 1 << cells.levels, cells.width <= bin.width <= start.trailing_zeros()
  require first <= cell < first + (1 << (bin.width - cells.width))

  claim holds_cell(bin, cells, cell)

  spec (high, finer) = (below(start, bin.width), bin.width - cells.width)
  prove top(start, bin.width) == 0
  stack.word_has_fields(start, cells.width)
  stack.pops_join(start, cells.width, finer)
  stack.parts_are_unique(high, cell - first, finer)
}

spec fn Exit.suits(self, cells: Cells, cell: Int, symbols: [Symbol], exits: [Exit]) -> Bool {
  self == no_exit or any at in 0..min(symbols.size, exits.size) {
    self == exits[at] and holds_cell(symbols[at], cells, cell)
  }
}

spec fn has_cell_exits(row: [Exit], cells: Cells, given: Code, key: Int) -> Bool {
  opaque

  symbols = given.tables.get(key) else return false
  every cell, exit in row {
    exit == no_exit
      or any at, bin in symbols { exit.is_for(given, key, at) and holds_cell(bin, cells, cell) }
  }
}

// The first `key_count` rows have been filled, and the rest have no exits.
spec fn are_cell_exits(exits: [Exit], cells: Cells, given: Code, key_count: Int) -> Bool {
  exits.size == given.tables.size * cells.slot_count()
    and (every key in 0..key_count {
      has_cell_exits(row_of(exits, key, cells.slot_count()), cells, given, key)
    })
    and every at in max(key_count * cells.slot_count(), 0)..exits.size { exits[at] == no_exit }
}

proof fn adds_cell_exits(
  earlier: [Exit],
  later: [Exit],
  cells: Cells,
  given: Code,
  key: Int,
  exits: [Exit],
) {
  require 0 <= key < given.tables.size,
    every symbol, exit in exits { exit.is_for(given, key, symbol) }
  require are_cell_exits(earlier, cells, given, key),
    keeps_other_rows(earlier, later, key, cells.slot_count())
  require every cell, exit in row_of(later, key, cells.slot_count()) {
    exit.suits(cells, cell, given.tables[key], exits)
  }

  claim are_cell_exits(later, cells, given, key + 1)
}

// One number.

// The encoder's states are the decoder's, plus the table's size.
spec fn is_state(given: Code, state: Int) -> Bool {
  1 << given.table_bits <= state < 2 << given.table_bits
}

spec fn is_offset(bin: Symbol?, offset: u64, value: Int) -> Bool {
  opaque

  if bin is some(it) { return it.low +% Int.wrap(top(offset, it.width)) == value }
  value == if offset % 2 == 0 { offset / 2 } else { -(offset + 1) / 2 }
}

// This move and offset take the decoder from one state to the next, and give it the value.
spec fn is_move(
  given: Code,
  key: Int,
  value: Int,
  move: Move,
  offset: u64,
  state: Int,
  next: Int,
) -> Bool {
  opaque

  claim if result {
    is_state(given, state)
      and is_state(given, next)
      and state_bits(move) <= 12
      and offset_bits(move) <= escape_mark
  }

  size = 1 << given.table_bits
  bin = bin_of(given, key, meaning.owner(given, key, state - size))
  (low, width) = meaning.next_states(given.table_bits, meaning.rank(given, key, state - size))
  0 <= key < given.tables.size
    and is_state(given, state)
    and is_state(given, next)
    and offset_bits(move) == width_of(bin)
    and is_offset(bin, offset, value)
    and state_bits(move) == width
    and width <= 12
    and low + top(move, width) == next - size
}

spec fn Exit.target(self, state: u32) -> u32 { (state >> state_bits(state +% @bias)) +% @row }

spec fn Exit.move(self, state: u32) -> Move {
  opaque
  state +% @bias
}

spec fn Exit.leads_to(self, state: u32, targets: [u16]) -> u32? {
  opaque

  claim if result is some(next) { next <= 0xffff }

  u32(try targets.get(@target(state)))
}

proof fn leaves_cell(job: Job, scratch: Scratch, at: Int, state: u32) {
  spec coder = job.coder
  spec key = job.run.keys.get(at) else 0
  spec value = job.run.values.get(at) else 0

  require scratch.is_located(coder.cells, value, key, at)

  claim if is_state(coder.code, state)
      and coder.cell_exits.get(scratch.slots[at]) is some(exit)
      and exit.leads_to(state, coder.targets) is some(next) {
    is_move(coder.code, key, value, exit.move(state), scratch.offsets[at], next, state)
  }

  cell_exit_codes(coder, key, value)
}

// Leaving any state by this exit codes the value, unless it leads past the targets.
spec fn Exit.codes(self, coder: Encoder, key: Int, value: Int, offset: u64) -> Bool {
  every state: u32 {
    if is_state(coder.code, state) and coder.targets.get(@target(state)) is some(target) {
      is_move(coder.code, key, value, state +% @bias, offset, target, state)
    }
  }
}

proof fn exit_codes(coder: Encoder, exit: Exit, key: Int, symbol: Int, value: Int, offset: u64) {
  require 0 <= key < coder.code.tables.size, exit.is_for(coder.code, key, symbol)
  require is_offset(bin_of(coder.code, key, symbol), offset, value)
  claim exit.codes(coder, key, value, offset)

  code.weights_fill_table(coder.code, key)
  if coder.code.weights_of(key)[symbol] == 0 {} else {
    prove every state: u32 {
      if is_state(coder.code, state) and coder.targets.get(exit.target(state)) is some(target) {
        is_move(coder.code, key, value, state +% exit.bias, offset, target, state)
      }
    } by {
      if is_state(coder.code, state) { exit_moves(coder, exit, key, symbol, value, offset, state) }
    }
  }
}

proof fn exit_moves(
  coder: Encoder,
  exit: Exit,
  key: Int,
  symbol: Int,
  value: Int,
  offset: u64,
  state: u32,
) {
  require 0 <= key < coder.code.tables.size,
    exit.is_for(coder.code, key, symbol),
    is_state(coder.code, state)
  require is_offset(bin_of(coder.code, key, symbol), offset, value),
    (coder.code.weights_of(key).get(symbol) else 0) > 0
  claim coder.targets.get(exit.target(state)) is some(target)
    and is_move(coder.code, key, value, state +% exit.bias, offset, target, state)

  spec (given, weights, move) = (coder.code, coder.code.weights_of(key), state +% exit.bias)
  spec (weight, size, shed) = (weights[symbol], 1 << given.table_bits, state_bits(move))
  code.weights_fill_table(given, key)
  sums_rise(weights, symbol, symbol)
  sheds_to_rank(given.table_bits, width_of(bin_of(given, key, symbol)), weight, state, exit.bias)
  spec place = weights[..symbol].sum() + (state >> shed) - weight
  prove key * size + size <= coder.targets.size <= 1 << 22
  prove exit.target(state) == key * size + place
  spec row = row_of(coder.targets, key, size)
  spec owners = code.owners_of(weights, size)
  prove lists_states(row, weights, owners, symbol, weight)
  prove is_nth(owners, symbol, (state >> shed) - weight, row[place] - size)
  prove meaning.rank(given, key, row[place] - size) == state >> shed
}

// A bias makes a state shed just enough bits to leave one of the symbol's ranks.
proof fn sheds_to_rank(table_bits: Int, width: Int, weight: Int, state: u32, bias: u32) {
  spec most_bits = max(table_bits + 1 - u16.wrap(weight).bit_width(), 0)
  spec move = state +% bias
  spec shed = state_bits(move)

  require 0 <= table_bits <= 12, 0 <= width <= escape_mark, 1 <= weight <= 1 << table_bits
  require 1 << table_bits <= state < 2 << table_bits
  require bias == u32.wrap((width << 24) + (most_bits << 16) - (weight << most_bits))

  claim offset_bits(move) == width and shed <= 12 and weight <= state >> shed < 2 * weight
  claim meaning.next_states(table_bits, state >> shed)
    == (state - top(move, shed) - (1 << table_bits), shed)

  spec least = weight << most_bits
  prove 1 << table_bits <= least < 2 << table_bits by { cases most_bits }
  prove most_bits > 0 or state >= least
  prove move == (width << 24) + (most_bits << 16) + state - least
  prove shed == most_bits - Int(state < least) and offset_bits(move) == width
  prove weight <= state >> shed < 2 * weight
  prove ((state >> shed) << shed) + top(move, shed) == state
  prove u16.wrap(state >> shed).bit_width() == table_bits + 1 - shed
}

spec fn slot_for(cells: Cells, value: Int, key: u16) -> Int {
  key * cells.slot_count() + min(u64.wrap(value - cells.low) >> cells.width, 1 << cells.levels)
}

proof fn cell_exit_codes(coder: Encoder, key: u16, value: Int) {
  spec offset = u64.wrap(value - coder.cells.low)

  claim if coder.cell_exits.get(slot_for(coder.cells, value, key)) is some(exit) {
    key < coder.code.tables.size
      and if Int.min_value() <= value <= Int.max_value() { exit.codes(coder, key, value, offset) }
  }

  spec (cells, size) = (coder.cells, coder.cells.slot_count())
  spec cell = min(offset >> cells.width, 1 << cells.levels)
  if key >= coder.code.tables.size {} else if Int.min_value() <= value <= Int.max_value() {
    spec row = row_of(coder.cell_exits, key, size)
    prove every at, bin in coder.code.tables[key] {
      if row[cell].is_for(coder.code, key, at) and holds_cell(bin, cells, cell) {
        row[cell].codes(coder, key, value, offset)
      }
    } by {
      if row[cell].is_for(coder.code, key, at) and holds_cell(bin, cells, cell) {
        cell_has_offset(bin, cells, value)
        exit_codes(coder, row[cell], key, at, value, offset)
      }
    }
  }
}

proof fn cell_has_offset(bin: Symbol, cells: Cells, value: Int) {
  spec offset = u64.wrap(value - cells.low)

  require Int.min_value() <= value <= Int.max_value(), holds_cell(bin, cells, offset >> cells.width)

  claim is_offset(bin, offset, value)

  stack.word_has_fields(offset, cells.width)
  stack.pops_join(offset, cells.width, bin.width - cells.width)
}

proof fn bin_has_offset(bin: Symbol, value: Int) {
  require Int.min_value() <= value <= Int.max_value(),
    u64.wrap(value -% bin.low).bit_width() <= bin.width
  claim is_offset(bin, u64.wrap(value -% bin.low), value)
}

// A stack with one more number's bits.
spec fn with_number(under: Int, move: Move, offset: u64) -> Int {
  opaque

  claim if under > 0 { result > 0 }

  with_state = pushed(under, move, state_bits(move))
  if offset_bits(move) != escape_mark { return pushed(with_state, offset, offset_bits(move)) }
  width = max(offset.bit_width(), 1)
  pushed(pushed(with_state, offset, width), width - 1, code.escape_width_bits)
}

proof fn pops_number(
  given: Code,
  key: Int,
  value: Int,
  move: Move,
  offset: u64,
  state: Int,
  next: Int,
  under: Int,
) {
  spec size = 1 << given.table_bits

  require is_move(given, key, value, move, offset, state, next), under > 0

  claim meaning.pop(given, key, state - size, with_number(under, move, offset))
    == some(meaning.Popped { value, state: next - size, stack: under })

  spec width = max(offset.bit_width(), 1)
  stack.parts_are_unique(0, offset, width)
  stack.parts_are_unique(0, width - 1, code.escape_width_bits)
}

// A run.

// A run that's being pushed, and the states before it was.
spec data Job { coder: Encoder, run: Numbers, first: States }

spec fn Job.is_valid(self) -> Bool {
  @coder.can_be_in(@first) and @run.keys.size == @run.values.size and @run.values.size <= run_size
}

spec fn Scratch.is_located(self, cells: Cells, value: Int, key: u16, at: Int) -> Bool {
  0 <= at < run_size
    and Int.min_value() <= value <= Int.max_value()
    and @offsets[at] == u64.wrap(value - cells.low)
    and @slots[at] == slot_for(cells, value, key)
}

spec fn Scratch.has_located(self, cells: Cells, values: [Int], keys: [u16], count: Int) -> Bool {
  count <= values.size
    and count <= keys.size
    and every at in 0..count { @is_located(cells, values[at], keys[at], at) }
}

spec fn with_state(trail: [Int], at: Int, state: Int) -> [Int] {
  if 0 <= at < trail.size { trail.with_item_at(at, state) } else { trail }
}

// The numbers from `left` on have their moves, which lead from `states` to the job's first ones.
spec fn Scratch.has_walked(self, job: Job, left: Int, states: States) -> Bool {
  @has_moves(job, left)
    and job.coder.can_be_in(states)
    and every at in left..left + 4 { @trail[at] == states[at % 4] }
}

spec fn Scratch.has_moves(self, job: Job, left: Int) -> Bool {
  values = job.run.values
  job.is_valid()
    and 0 <= left <= values.size
    and @trail.size == values.size + 4
    and (every at in values.size..values.size + 4 { @trail[at] == job.first[at % 4] })
    and every at in left..values.size { @has_move(job, at) }
}

spec fn Scratch.has_move(self, job: Job, at: Int) -> Bool {
  require job.is_valid(), 0 <= at < job.run.values.size, at + 4 < @trail.size

  is_move(
    job.coder.code,
    job.run.keys[at],
    job.run.values[at],
    @moves[at],
    @offsets[at],
    @trail[at],
    @trail[at + 4],
  )
}

// How many numbers are being pushed, and on what stack.
spec data Pushing { count: Int, under: Int }

spec fn are_moves(moves: [Move], count: Int) -> Bool {
  count <= moves.size and every at in 0..count {
    state_bits(moves[at]) <= 12 and offset_bits(moves[at]) <= escape_mark
  }
}

// A stack with the numbers from `at` up to `count` pushed on it, last first.
spec fn stacked(moves: [Move], offsets: [u64], at: Int, count: Int, under: Int) -> Int {
  decreases max(count - at, 0)
  claim if under > 0 { result > 0 }

  if at >= count { return under }
  with_number(
    stacked(moves, offsets, at + 1, count, under),
    moves.get(at) else 0,
    offsets.get(at) else 0,
  )
}

spec fn Scratch.has_pairs(self, count: Int) -> Bool {
  count <= run_size / 2 and every at in 0..count { @has_pair(at) }
}

spec fn Scratch.has_pair(self, at: Int) -> Bool {
  require 0 <= at < run_size / 2

  (first, first_count) = bits_of(@moves[2 * at], @offsets[2 * at])
  (second, second_count) = bits_of(@moves[2 * at + 1], @offsets[2 * at + 1])
  @words[at] == (second <<% Int.wrap(first_count & 63)) | first
    and @counts[at] == u8.wrap(first_count +% second_count)
}

proof fn pushes_pair(scratch: Scratch, at: Int, under: Int) {
  require 0 <= at < run_size / 2,
    scratch.has_pair(at),
    are_moves(scratch.moves, 2 * at + 2),
    scratch.counts[at] <= word_bits
  claim scratch.words[at] < 1 << scratch.counts[at]
  claim pushed(under, scratch.words[at], scratch.counts[at]) == with_number(
    with_number(under, scratch.moves[2 * at + 1], scratch.offsets[2 * at + 1]),
    scratch.moves[2 * at],
    scratch.offsets[2 * at],
  )

  spec (first, first_count) = bits_of(scratch.moves[2 * at], scratch.offsets[2 * at])
  spec (second, second_count) = bits_of(scratch.moves[2 * at + 1], scratch.offsets[2 * at + 1])
  pushes_bits(under, scratch.moves[2 * at + 1], scratch.offsets[2 * at + 1])
  pushes_bits(pushed(under, second, second_count), scratch.moves[2 * at], scratch.offsets[2 * at])
  pushes_two(under, second, second_count, first, first_count)
}

proof fn pushes_bits(under: Int, move: Move, offset: u64) {
  spec joined = bits_of(move, offset)

  require joined.1 <= word_bits

  claim joined.0 < 1 << joined.1
    and pushed(under, joined.0, joined.1) == with_number(under, move, offset)

  spec (shed, width) = (state_bits(move), offset_bits(move))
  stack.word_has_fields(move, shed)
  stack.word_has_fields(offset, width)
  stack.parts_are_unique(0, top(move, shed), shed)
  stack.parts_are_unique(0, top(offset, width), width)
  pushes_two(under, lowest(move, shed), shed, lowest(offset, width), width)
}

proof fn pushes_two(under: Int, high: u64, high_width: Int, low: u64, low_width: Int) {
  spec both = (high <<% (low_width & 63)) | low

  require high_width >= 0,
    low_width >= 0,
    high_width + low_width < 64,
    high < 1 << high_width,
    low < 1 << low_width

  claim both < 1 << (high_width + low_width)
  claim pushed(under, both, high_width + low_width)
    == pushed(pushed(under, high, high_width), low, low_width)

  stack.word_takes_field(high, low, low_width)
  stack.parts_are_unique(0, high, 64 - low_width)
  stack.pushes_join(under, both, high_width, low_width)
}

// Where the decoder is when it comes to a number.
spec fn trail_progress(job: Job, scratch: Scratch, at: Int, left: Int) -> Progress {
  size = 1 << job.coder.code.table_bits
  Progress { a: 0, b: 0, c: 0, d: 0, stack: 0 }
    .moved(at, (scratch.trail.get(at) else 0) - size, left)
    .moved(at + 1, (scratch.trail.get(at + 1) else 0) - size, left)
    .moved(at + 2, (scratch.trail.get(at + 2) else 0) - size, left)
    .moved(at + 3, (scratch.trail.get(at + 3) else 0) - size, left)
}

proof fn pops_moves(job: Job, scratch: Scratch, at: Int, under: Int) {
  spec count = job.run.values.size
  spec from =
    trail_progress(job, scratch, at, stacked(scratch.moves, scratch.offsets, at, count, under))

  decreases max(count - at, 0)

  claim if scratch.has_moves(job, at) and under > 0 {
    after_numbers(job.coder.code, job.run, at, from) == some(job.coder.progress(job.first, under))
  }

  if scratch.has_moves(job, at) and under > 0 {
    if at == count {} else {
      spec rest = stacked(scratch.moves, scratch.offsets, at + 1, count, under)
      spec (size, state, next) =
        (1 << job.coder.code.table_bits, scratch.trail[at], scratch.trail[at + 4])
      pops_number(
        job.coder.code,
        job.run.keys[at],
        job.run.values[at],
        scratch.moves[at],
        scratch.offsets[at],
        state,
        next,
        rest,
      )

      pops_moves(job, scratch, at + 1, under)
    }
  }
}
