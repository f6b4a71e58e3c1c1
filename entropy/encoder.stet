// Codes runs of a column's numbers. It works from the last number to the first, so that the decoder
// pops them in order.

import ./bits { Writer, lowest, word_bits }
import ./code { Code, States, run_size }
import ./shape { Cells, Shapes }

// How to leave a state for one symbol. The offset and the state's low bits take
// `(state + bias) >> 16` bits. The rest of the state, plus the symbol's row, indexes its targets.
type Exit { bias: i32, row_and_width: i32 }

inline fn Exit.width(self) -> Int { Int(@row_and_width) & 63 }
inline fn Exit.row(self) -> Int { Int(@row_and_width) >> 8 }
inline fn Exit.bits(self, state: Int) -> Int { Int(u32.wrap(state + @bias) >> 16) }

// Stands for a cell whose numbers have to be searched for. It takes more bits than a word has.
const no_exit = Exit { bias: 64 << 16, row_and_width: 0 }

pub type Encoder {
  shapes: Shapes,
  pub readonly code: Code,
  // The exits of each key's symbols and then its escape, as if they had no offsets.
  state_exits: List<List<Exit>>,
  targets: List<u16>,
  cells: Cells,
  cell_exits: List<Exit>,
}

pub fn Encoder.new(take shapes: Shapes) -> Encoder {
  learned = Code.for_shapes(shapes)
  size = 1 << learned.table_bits
  var targets = List.filled(learned.tables.size * size, u16(0)), owners = List.filled(size, u16(0))
  state_exits = List.filled_by(learned.tables.size, key => {
    weights = learned.weights(key)
    var taken = key * size, next_target = List<Int>()
    exits = weights.map(weight => {
      most_bits = learned.table_bits + 1 - weight.bit_width()
      next_target.push(taken)
      taken += weight
      Exit {
        bias: i32((most_bits << 16) - (weight << most_bits)),
        row_and_width: i32((taken - 2 * weight) * 256),
      }
    })

    code.spread(weights, edit owners)
    for state, owner in owners {
      edit at = next_target[owner]
      targets[at] = u16(size + state)
      at += 1
    }

    exits
  })

  cells = coarsest_cells(shapes)
  var cell_exits = List.filled(learned.tables.size * cells.slot_count(), no_exit)
  for key, learned_shape in shapes.of_keys {
    edit row = cell_exits.chunk(key, cells.slot_count())
    fill_cells(
      edit row[..row.size - 1],
      cells,
      learned_shape.bins.size,
      learned.tables[key],
      state_exits[key],
    )
  }

  Encoder { shapes, code: learned, state_exits, targets, cells, cell_exits }
}

// Cells needn't be finer than the finest bin, and fewer of them stay in the cache.
fn coarsest_cells(shapes: Shapes) -> Cells {
  whole = shapes.cells.background(0)
  var width = min(whole.width, 63)
  for learned in shapes.of_keys {
    for bin in learned.bins {
      if whole.holds(bin.low) { width = min(width, max(bin.width, shapes.cells.width)) }
    }
  }

  Cells { low: whole.low, width, levels: whole.width - width }
}

// Gives a cell the exit of a symbol that holds it all, unless that's the background and a finer bin
// holds a part.
fn fill_cells(
  edit row: [Exit],
  cells: Cells,
  bin_count: Size,
  symbols: [code.Symbol],
  exits: [Exit],
) {
  if symbols.size > bin_count {
    row.fill(with_offset(exits[bin_count], symbols[bin_count].width))
  }

  for at, symbol in symbols[..bin_count] {
    start = u64.wrap(symbol.low -% cells.low)
    if start >> cells.width >= row.size { continue }

    first = Int(start >> cells.width)
    if cells.width <= symbol.width < 64 and lowest(start, symbol.width) == 0 {
      end = first + min(1 << min(symbol.width - cells.width, cells.levels), row.size - first)
      row[first..end].fill(with_offset(exits[at], symbol.width))
    } else {
      row[first] = no_exit
    }
  }
}

fn with_offset(exit: Exit, width: Int) -> Exit {
  if width > word_bits - 13 { return no_exit }
  Exit { bias: exit.bias + i32(width << 16), row_and_width: exit.row_and_width + i32(width) }
}

// The states that the decoder will end in.
pub fn Encoder.start(self) -> States { [u16(1 << @code.table_bits); 4] }

// Pushes the states that the decoder starts in.
pub fn Encoder.finish(self, states: States, edit out: Writer) {
  for k in reverse 0..4 { out.push(states[k], @code.table_bits) }
}

// The slots and offsets of a run.
pub type Scratch {
  slots: [u32; run_size] = [0; run_size],
  offsets: [u64; run_size] = [0; run_size],
}

pub fn Scratch.new() -> Scratch { Scratch {} }

pub simd fn Encoder.push_run(
  self,
  values: [Int],
  keys: [u16],
  edit states: States,
  edit out: Writer,
  edit scratch: Scratch,
) {
  require values.size == keys.size, values.size <= run_size

  if @code.usual is some(usual) and shape.count_equal(values, usual) == values.size {
    return out.push(1, 1)
  }

  var left = values.size.round_down(8)
  for i in reverse left..values.size { @push_one(values[i], keys[i], edit states[i & 3], edit out) }
  locate(@cells, values[..left], keys[..left], edit scratch)
  while left > 0 {
    out.make_room(left * word_bits / 2)
    left = push_fours(@cell_exits, @targets, scratch, left, edit states, edit out)
    for _ in 0..min(left, 4) {
      left -= 1
      @push_one(values[left], keys[left], edit states[left & 3], edit out)
    }
  }

  if @code.usual is not none { out.push(0, 1) }
}

inline fn locate(cells: Cells, values: [Int], keys: [u16], edit scratch: Scratch) {
  require values.size == keys.size, values.size <= run_size

  (low, width, outside) = (cells.low, cells.width, u64(1) << cells.levels)
  slot_count = u32(cells.slot_count())
  var at: Size = 0
  while at + 8 <= values.size {
    var offsets = [u64(0); 8], slots = [u32(0); 8]
    for k in 0..8 { offsets[k] = u64.wrap(values[at + k] -% low) }
    for k in 0..8 { slots[k] = u32.wrap(min(offsets[k] >> width, outside)) }
    for k in 0..8 { slots[k] = slots[k] +% u32(keys[at + k]) *% slot_count }
    for k in 0..8 { scratch.offsets[at + k] = offsets[k] }
    for k in 0..8 { scratch.slots[at + k] = slots[k] }
    at += 8
  }
}

// Codes the numbers before `end`, four at a time, until some don't fit their word. Returns how many
// are left.
simd fn push_fours(
  exits: [Exit],
  targets: [u16],
  scratch: Scratch,
  end: Int,
  edit states: States,
  edit out: Writer,
) -> Int {
  require 0 <= end <= run_size

  var a = Int(states[0]), b = Int(states[1]), c = Int(states[2]), d = Int(states[3])
  var word = out.word, count: Int = out.count, size: Size = out.size, left = end
  edit bytes = out.out[..]
  while left >= 4 {
    invariant 0 <= count < 8, left <= run_size

    (exit_d, exit_c) = (exits[scratch.slots[left - 1]], exits[scratch.slots[left - 2]])
    (exit_b, exit_a) = (exits[scratch.slots[left - 3]], exits[scratch.slots[left - 4]])
    (bits_d, bits_c, bits_b, bits_a) =
      (exit_d.bits(d), exit_c.bits(c), exit_b.bits(b), exit_a.bits(a))
    if bits_d + bits_c > word_bits or bits_b + bits_a > word_bits { break }

    d = leave(d, exit_d, bits_d, scratch.offsets[left - 1], targets, edit word)
    c = leave(c, exit_c, bits_c, scratch.offsets[left - 2], targets, edit word)
    count = bits.flush(edit bytes, edit size, word, count + bits_d + bits_c)
    b = leave(b, exit_b, bits_b, scratch.offsets[left - 3], targets, edit word)
    a = leave(a, exit_a, bits_a, scratch.offsets[left - 4], targets, edit word)
    count = bits.flush(edit bytes, edit size, word, count + bits_b + bits_a)
    left -= 4
  }

  states = [u16(a), u16(b), u16(c), u16(d)]
  (out.word, out.count, out.size) = (word, count, size)
  left
}

// Adds a number's bits to the word, and returns the next state.
inline fn leave(
  state: Int,
  exit: Exit,
  count: Int,
  offset: u64,
  targets: [u16],
  edit word: u64,
) -> Int {
  require 0 <= count <= word_bits

  both = (u64.wrap(state) <<% exit.width()) | lowest(offset, exit.width())
  word = (word <<% count) | lowest(both, count)
  targets[Int.wrap(both >> count) +% exit.row()]
}

fn Encoder.push_one(self, value: Int, key: u16, edit state: u16, edit out: Writer) {
  (learned, symbols) = (@shapes.of_keys[key], @code.tables[key])
  is_in_background = symbols.size > learned.bins.size and @cells.background(0).holds(value)
  at = learned.find(value) else if is_in_background { learned.bins.size } else { symbols.size }
  exit = @state_exits[key][at]
  count = exit.bits(state)
  if count > @code.table_bits {
    panic("a column that wasn't sampled has a symbol for each number")
  }

  out.push(state, count)
  state = @targets[(Int(state) >> count) + exit.row()]

  if symbols.get(at) is some(symbol) {
    out.push(u64.wrap(value -% symbol.low), symbol.width)
  } else {
    width = max(shape.zigzag(value).bit_width(), 1)
    out.push(shape.zigzag(value), width)
    out.push(u64(width - 1), code.escape_width_bits)
  }
}
