// Codes runs of a column's numbers. It works from the last number to the first, so that the decoder
// pops them in order.

part proofs/encoder

import ./bits { Pending, Writer, lowest, word_bits }
import ./code { Code, States, Symbol, run_size }
import ./meaning { Numbers, Progress, after_numbers, after_run }
import ./shape { Cells, Shapes }
import ./stack { below, pushed, top }

// A state plus an exit's bias. Its top byte is the width of the number's offset. The next is how
// many of the state's low bits the decoder needs, and those are its own low bits.
type Move = u32

inline fn state_bits(move: u64) -> Int { Int((move >> 16) & 31) }
inline fn offset_bits(move: u64) -> Int { Int((move >> 24) & 255) }

// Stands for the width of an escaped number.
const escape_mark = 65

// How to leave a state for one symbol. The rest of the state, plus `row`, indexes the targets. Both
// sums wrap, since either may have to subtract.
type Exit { bias: u32, row: u32 }

// Stands for a cell whose numbers have to be searched for. It leads past the targets.
const no_exit = Exit { bias: 0, row: 1 << 31 }

pub type Encoder {
  shapes: Shapes,
  pub readonly code: Code,
  // The exits of each key's symbols and then its escape.
  symbol_exits: List<List<Exit>>,
  targets: List<u16>,
  cells: Cells,
  cell_exits: List<Exit>,
}
  claim @code.has_bins_of(@shapes) and @cells.background(0) == @shapes.cells.background(0)
  claim are_exits(@symbol_exits, @code, @code.tables.size)
  claim are_targets(@targets, @code, @code.tables.size)
  claim are_cell_exits(@cell_exits, @cells, @code, @code.tables.size)

pub fn Encoder.new(take shapes: Shapes) -> Encoder {
  learned = Code.for_shapes(shapes)
  cells = coarsest_cells(shapes)
  (key_count, size) = (learned.tables.size, 1 << learned.table_bits)
  var symbol_exits = List<List<Exit>>(), owners = List.filled(size, u16(0))
  var targets = List.filled(key_count * size, u16(0))
  var cell_exits = List.filled(key_count * cells.slot_count(), no_exit)
  for key, learned_shape in shapes.of_keys {
    invariant owners.size == size and are_exits(symbol_exits, learned, key)
    invariant are_targets(targets, learned, key) and are_cell_exits(cell_exits, cells, learned, key)

    weights = learned.weights(key)
    symbol_exits.push(exits_for(learned, key, weights))
    code.spread(weights, edit owners)
    spec (earlier_targets, earlier_exits) = (targets, cell_exits)
    fill_targets(edit targets.chunk(key, size), weights, owners)
    proof adds_targets(earlier_targets, targets, learned, key)
    edit row = cell_exits.chunk(key, cells.slot_count())
    fill_cells(edit row, cells, learned_shape.bins.size, learned.tables[key], symbol_exits[key])
    proof adds_cell_exits(earlier_exits, cell_exits, cells, learned, key, symbol_exits[key])
  }

  Encoder { shapes, code: learned, symbol_exits, targets, cells, cell_exits }
}

// Returns the exits of a key's symbols, and then of its escape.
fn exits_for(learned: Code, key: Size, weights: [Int]) -> List<Exit> {
  proved require weights == learned.weights_of(key)
  claim result.size == weights.size and every at, exit in result { exit.is_for(learned, key, at) }

  var exits = List<Exit>(), taken = key << learned.table_bits
  exits.reserve(weights.size)
  for at, weight in weights {
    invariant taken == (key << learned.table_bits) + weights[..at].sum() and exits.size == at

    width: Int = learned.tables[key].get(at)?.width else escape_mark
    exits.push(
      if weight == 0 { no_exit } else { Exit.of(learned.table_bits, width, weight, taken) }
    )
    taken += weight
  }

  exits
}

// The symbol's targets start at `first`.
inline fn Exit.of(table_bits: Int, width: Int, weight: Int, first: Int) -> Exit {
  most_bits = table_bits + 1 - weight.bit_width()
  Exit {
    bias: u32.wrap((width << 24) + (most_bits << 16) - (weight << most_bits)),
    row: u32.wrap(first - weight),
  }
}

// Lists a table's states by their owners, and in rising order for each.
fn fill_targets(edit targets: [u16], weights: [Int], owners: [u16]) {
  require targets.size == owners.size
  proved require every symbol, weight in weights {
    owners.count(owner => owner == symbol) == weight
  }

  claim every symbol, weight in weights { lists_states(targets, weights, owners, symbol, weight) }

  var next_target = List<Int>(), taken = 0
  next_target.reserve(weights.size)
  for symbol, weight in weights {
    invariant taken == weights[..symbol].sum() and next_target.size == symbol

    next_target.push(taken)
    taken += weight
  }

  for state, owner in owners {
    invariant every symbol, next in next_target {
      next == weights[..symbol].sum() + owners[..state].count(each => each == symbol)
    }

    // Each symbol's states so far are listed in order.
    invariant every symbol in 0..weights.size {
      lists_states(targets, weights, owners, symbol, owners[..state].count(each => each == symbol))
    }

    spec earlier = targets
    edit at = next_target[owner]
    targets[at] = u16(owners.size + state)
    proof lists_one_more(earlier, targets, weights, owners, state)
    at += 1
  }
}

// Cells needn't be finer than the finest bin, and fewer of them stay in the cache.
fn coarsest_cells(shapes: Shapes) -> Cells {
  claim result.background(0) == shapes.cells.background(0)

  whole = shapes.cells.background(0)
  var width = min(whole.width, 63)
  for learned in shapes.of_keys {
    for bin in learned.bins {
      if whole.holds(bin.low) { width = min(width, max(bin.width, shapes.cells.width)) }
    }
  }

  Cells { low: whole.low, width, levels: whole.width - width }
}

// Gives a cell the exit of a symbol that holds it all, unless that's the background and a finer bin
// holds a part.
fn fill_cells(edit row: [Exit], cells: Cells, bin_count: Size, symbols: [Symbol], exits: [Exit]) {
  require row.size == cells.slot_count()
  proved require every exit in row { exit == no_exit }
  proved require if symbols.get(bin_count) is some(last) { last.is_for(cells.background(0)) }
  claim every cell, exit in row { exit.suits(cells, cell, symbols, exits) }

  cell_count = row.size - 1
  if symbols.size > bin_count { row[..cell_count].fill(exits[bin_count]) }

  for at, symbol in symbols[..bin_count] {
    // Bins may overlap, since any that holds a whole cell will do for it.
    invariant every cell, exit in row { exit.suits(cells, cell, symbols, exits) }

    start = u64.wrap(symbol.low -% cells.low)
    if start >> cells.width >= cell_count { continue }

    first = Int(start >> cells.width)
    if cells.width <= symbol.width <= start.trailing_zeros() {
      end = first + min(1 << min(symbol.width - cells.width, cells.levels), cell_count - first)
      prove every cell in first..end { holds_cell(symbols[at], cells, cell) } by {
        fills_bin(symbol, cells, cell)
      }

      row[first..end].fill(exits[at])
    } else {
      row[first] = no_exit
    }
  }
}

// The states that the decoder will end in.
pub fn Encoder.start(self) -> States { [u16(1 << @code.table_bits); 4] }

// Where the decoder will be, when it has this much left to pop.
pub spec fn Encoder.progress(self, states: States, left: Int) -> Progress {
  size = 1 << @code.table_bits
  Progress {
    a: states[0] - size,
    b: states[1] - size,
    c: states[2] - size,
    d: states[3] - size,
    stack: left,
  }
}

pub spec fn Encoder.can_be_in(self, states: States) -> Bool {
  every state in states { 1 << @code.table_bits <= state < 2 << @code.table_bits }
}

// Pushes the states that the decoder starts in.
pub fn Encoder.finish(self, states: States, edit out: Writer) {
  claim if @can_be_in(states) and (old out).stack() > 0 {
    meaning.started(@code, out.stack()) == some(@progress(states, (old out).stack()))
  }

  prove every k in 0..4 {
    if @can_be_in(states) {
      top(states[k], @code.table_bits) == states[k] - (1 << @code.table_bits)
    }
  }

  for k in reverse 0..4 { out.push(states[k], @code.table_bits) }
}

type Count = Int where 0 <= it <= run_size

// A run goes through four passes, each of which is small enough to stay in registers. Two are in
// vectors. These are what they leave for each other.
pub type Scratch {
  slots: [u32; run_size] = [0; run_size],
  offsets: [u64; run_size] = [0; run_size],
  moves: [Move; run_size] = [0; run_size],
  // The bits of each two numbers, and how many there are.
  words: [u64; run_size / 2] = [0; run_size / 2],
  counts: [u8; run_size / 2] = [0; run_size / 2],
  // The state that each number is popped in, and then the four that follow the run.
  trail: ProofOnly<List<Int>> = proof_only([]),
}

pub fn Scratch.new() -> Scratch { Scratch {} }

pub fn Encoder.push_run(
  self,
  values: [Int],
  keys: [u16],
  edit states: States,
  edit out: Writer,
  edit scratch: Scratch,
) {
  require values.size == keys.size, values.size <= run_size

  // Popping the run gives these numbers, and leaves the states and the stack as they were.
  claim if @can_be_in(old states) and (old out).stack() > 0 {
    @can_be_in(states)
      and out.stack() > 0
      and after_run(@code, Numbers { keys, values }, @progress(states, out.stack()))
        == some(@progress(old states, (old out).stack()))
  }

  if @code.usual is some(usual) and shape.count_equal(values, usual) == values.size {
    return out.push(1, 1)
  }

  spec job = Job { coder: self, run: Numbers { keys, values }, first: states }
  @find_moves(values, keys, edit states, edit scratch, proof_only(job))
  scratch.join_pairs(values.size)
  scratch.push_moves(values.size, edit out)
  proof pops_moves(job, scratch, 0, (old out).stack())
  prove if job.is_valid() {
    trail_progress(job, scratch, 0, out.stack()) == @progress(states, out.stack())
  }

  if @code.usual is not none { out.push(0, 1) }
}

// Moves the states past every number, from the last to the first.
inline fn Encoder.find_moves(
  self,
  values: [Int],
  keys: [u16],
  edit states: States,
  edit scratch: Scratch,
  job: ProofOnly<Job>,
) {
  require values.size == keys.size, values.size <= run_size
  proved require identical(job, Job { coder: self, run: Numbers { keys, values }, first: states })
  claim if job.is_valid() { scratch.has_walked(job, 0, states) }

  scratch.locate(@cells, values, keys)
  scratch.trail = proof_only(range_list(0, values.size + 4).map(at => Int(states[at % 4])))
  var left: Count = values.size
  while left > 0 {
    invariant if job.is_valid() { scratch.has_walked(job, left, states) }

    if left % 4 == 0 {
      left = scratch.walk(@cell_exits, @targets, left, edit states, job)
    }

    if left == 0 { break }
    left -= 1
    states[left % 4] = @walk_one(values[left], keys[left], left, states[left % 4], edit scratch)
  }
}

inline fn Scratch.push_moves(self, count: Count, edit out: Writer) {
  proved require @has_pairs(count / 2)
  claim if (old out).stack() > 0 and are_moves(@moves, count) {
    out.stack() == stacked(@moves, @offsets, 0, count, (old out).stack())
  }

  spec is_valid = out.stack() > 0 and are_moves(@moves, count)
  if count % 2 == 1 { @push_one(count - 1, edit out) }
  var pairs = count / 2
  while pairs > 0 {
    invariant if is_valid {
      out.stack() == stacked(@moves, @offsets, 2 * pairs, count, (old out).stack())
    }

    out.make_room(pairs * word_bits)
    pairs = @push_pairs(pairs, edit out, proof_only(Pushing { count, under: (old out).stack() }))
    if pairs == 0 { break }
    pairs -= 1
    @push_one(2 * pairs + 1, edit out)
    @push_one(2 * pairs, edit out)
  }
}

simd fn Scratch.locate(edit self, cells: Cells, values: [Int], keys: [u16]) {
  require values.size == keys.size, values.size <= run_size
  claim @has_located(cells, values, keys, values.size)

  (low, width, outside) = (cells.low, cells.width, u64(1) << cells.levels)
  slot_count = u32(cells.slot_count())
  var at: Size = 0
  while at + 16 <= values.size {
    var offsets = [u64(0); 16], slots = [u32(0); 16]
    for k in 0..16 { offsets[k] = u64.wrap(values[at + k] -% low) }
    for k in 0..16 { slots[k] = u32.wrap(min(offsets[k] >> width, outside)) }
    for k in 0..16 { @offsets[at + k] = offsets[k] }
    for k in 0..16 { @slots[at + k] = slots[k] +% u32(keys[at + k]) *% slot_count }
    at += 16
  }

  for i in at..values.size {
    (@offsets[i], @slots[i]) = (u64.wrap(values[i] -% low), cells.slot_of(values[i], keys[i]))
  }
}

// Moves the states past the numbers before `end`, four at a time, until one has to be searched for.
// Returns how many are left.
simd fn Scratch.walk(
  edit self,
  exits: [Exit],
  targets: [u16],
  end: Count,
  edit states: States,
  job: ProofOnly<Job>,
) -> Count {
  proved require exits == job.coder.cell_exits and targets == job.coder.targets and end % 4 == 0
  proved require @has_located(job.coder.cells, job.run.values, job.run.keys, end)
  claim result <= end
  claim if job.is_valid() and (old self).has_walked(job, end, old states) {
    @has_walked(job, result, states)
  }

  spec is_valid = job.is_valid() and @has_walked(job, end, states)
  var a = u32(states[0]), b = u32(states[1]), c = u32(states[2]), d = u32(states[3]), left = end
  while left >= 4 {
    invariant left <= end and left % 4 == 0 and max(max(a, b), max(c, d)) <= 0xffff
    invariant if is_valid { @has_walked(job, left, [u16(a), u16(b), u16(c), u16(d)]) }

    spec before = self
    prove if is_valid {
      @trail[left] == a
        and @trail[left + 1] == b
        and @trail[left + 2] == c
        and @trail[left + 3] == d
    }

    proof leaves_cell(job, before, left - 1, d)
    proof leaves_cell(job, before, left - 2, c)
    proof leaves_cell(job, before, left - 3, b)
    proof leaves_cell(job, before, left - 4, a)
    next_d = @leave(left - 1, d, exits[@slots[left - 1]], targets) else break
    next_c = @leave(left - 2, c, exits[@slots[left - 2]], targets) else break
    next_b = @leave(left - 3, b, exits[@slots[left - 3]], targets) else break
    a = @leave(left - 4, a, exits[@slots[left - 4]], targets) else break
    prove if is_valid {
      @has_moves(job, left)
        and @trail[left - 4] == a
        and @trail[left - 3] == next_b
        and @trail[left - 2] == next_c
        and @trail[left - 1] == next_d
    }

    prove if is_valid { @has_move(job, left - 1) }
    prove if is_valid { @has_move(job, left - 2) }
    prove if is_valid { @has_move(job, left - 3) }

    // With the fourth, the moves reach four numbers further back.
    prove if is_valid { @has_move(job, left - 4) }
    (b, c, d) = (next_b, next_c, next_d)
    left -= 4
  }

  states = [u16(a), u16(b), u16(c), u16(d)]
  left
}

// Notes a number's move, and returns the next state.
inline fn Scratch.leave(edit self, at: Int, state: u32, exit: Exit, targets: [u16]) -> u32? {
  require 0 <= at < run_size
  claim result == exit.leads_to(state, targets)
  claim @trail == with_state(old @trail, at, result else 0)
  claim every other, move in @moves {
    move == if other == at { exit.move(state) } else { (old @moves)[other] }
  }

  move = state +% exit.bias
  @moves[at] = move
  target = (state >> state_bits(move)) +% exit.row
  @trail = proof_only(with_state(@trail, at, targets.get(target) else 0))
  if target < targets.size { u32(targets[target]) } else { none }
}

fn Encoder.walk_one(self, value: Int, key: u16, at: Int, state: u16, edit scratch: Scratch) -> u16 {
  require 0 <= at < run_size
  proved require scratch.is_located(@cells, value, key, at)
  claim scratch.trail == with_state((old scratch).trail, at, result)
  claim every other in 0..run_size {
    if other != at {
      scratch.moves[other] == (old scratch).moves[other]
        and scratch.offsets[other] == (old scratch).offsets[other]
    }
  }

  claim if is_state(@code, state) {
    is_move(@code, key, value, scratch.moves[at], scratch.offsets[at], result, state)
  }

  var exit = @cell_exits[scratch.slots[at]]
  proof cell_exit_codes(self, key, value)
  if exit == no_exit {
    (learned, symbols) = (@shapes.of_keys[key], @code.tables[key])
    is_in_background = symbols.size > learned.bins.size and @cells.background(0).holds(value)
    found = learned.find(value) else if is_in_background { learned.bins.size } else { symbols.size }
    exit = @symbol_exits[key][found]
    scratch.offsets[at] = if symbols.get(found) is some(symbol) {
      u64.wrap(value -% symbol.low)
    } else {
      shape.zigzag(value)
    }

    proof if found < symbols.size { bin_has_offset(symbols[found], value) }
    proof exit_codes(self, exit, key, found, value, scratch.offsets[at])
  }

  next = scratch.leave(at, state, exit, @targets)
  u16(next else panic("a column that wasn't sampled has a symbol for each number"))
}

simd fn Scratch.join_pairs(edit self, count: Count) {
  claim @has_pairs(count / 2)

  for at in 0..count by 16 {
    invariant @has_pairs(min(at, count) / 2)

    var words = [u64(0); 16], counts = [u64(0); 16]
    for k in 0..16 {
      (words[k], counts[k]) = bits_of(@moves[at + k], @offsets[at + k])
    }

    var joined = [u64(0); 8], both = [u64(0); 8]
    for k in 0..8 {
      joined[k] = (words[2 * k + 1] <<% Int.wrap(counts[2 * k] & 63)) | words[2 * k]
      both[k] = counts[2 * k] +% counts[2 * k + 1]
    }

    for k in 0..8 { @words[at / 2 + k] = joined[k] }
    for k in 0..8 { @counts[at / 2 + k] = u8.wrap(both[k]) }
  }
}

// Returns a number's bits, if they fit in a word, and how many there are.
inline fn bits_of(move: u64, offset: u64) -> (u64, u64) {
  (shed, width) = (state_bits(move), offset_bits(move))
  ((lowest(move, shed) <<% (width & 63)) | lowest(offset, width & 63), u64.wrap(shed + width))
}

// Pushes the pairs before `end`, until one doesn't fit in a word. Returns how many are left.
simd fn Scratch.push_pairs(self, end: Int, edit out: Writer, job: ProofOnly<Pushing>) -> Int {
  require 0 <= end <= run_size / 2
  proved require @has_pairs(end) and 2 * end <= job.count

  spec is_valid = job.under > 0
    and are_moves(@moves, job.count)
    and (old out).stack() == stacked(@moves, @offsets, 2 * end, job.count, job.under)

  claim 0 <= result <= end
  claim if is_valid {
    out.stack() == stacked(@moves, @offsets, 2 * result, job.count, job.under)
  }

  var word = out.word, count: Pending = out.count, size: Size = out.size, left = 0
  edit bytes = out.out[..]
  for at in reverse 0..end {
    invariant if is_valid {
      bits.written(bytes, size, word, count)
        == stacked(@moves, @offsets, 2 * at, job.count, job.under)
    }

    added = @counts[at]
    if added > word_bits {
      left = at + 1
      break
    }

    proof if is_valid {
      pushes_pair(self, at, bits.written(bytes, size, word, count))
      bits.joins_word(bytes, size, word, count, @words[at], added)
    }

    word = (word <<% added) | @words[at]
    count = bits.flush(edit bytes, edit size, word, count + added)
  }

  (out.word, out.count, out.size) = (word, count, size)
  left
}

fn Scratch.push_one(self, at: Int, edit out: Writer) {
  require 0 <= at < run_size
  claim if (old out).stack() > 0 {
    out.stack() == with_number((old out).stack(), @moves[at], @offsets[at])
  }

  (move, offset) = (@moves[at], @offsets[at])
  out.push(move, state_bits(move))
  if offset_bits(move) != escape_mark { return out.push(offset, offset_bits(move)) }

  width = max(offset.bit_width(), 1)
  out.push(offset, width)
  out.push(u64(width - 1), code.escape_width_bits)
}
