// Decodes runs of a column's numbers.

part proofs/decoder

import ./bits { Reader, lowest, unread, word_bits }
import ./code { Code, States, Symbol, run_size }
import ./meaning { Numbers, Progress, after_numbers, after_run, next_states, pop, rank }
import ./stack { below, shows, top }
import ./wire { Malformed }

// What to do in one state. Of the `bits` to pop, the lowest `width` are added to `low`, and the
// rest to `next`. If `bits` is `unusual`, then `low` is the symbol's position, and `width` is the
// bits for the next state.
type Step { bits: Bits, width: Bits, next: u16, low: i32 }
type Bits = u8 where it < 64

const unusual = 63

pub type Decoder { pub readonly code: Code, steps: List<Step> }
  claim @steps.size == @code.tables.size << @code.table_bits
  claim are_steps(@steps, @code)

pub simd fn Decoder.new(take given: Code) -> Decoder {
  claim never panics
  claim identical(result.code, given)

  size = 1 << given.table_bits
  var steps = List<Step>(), owners = List.filled(size, u16(0))
  steps.reserve(given.tables.size * size)
  for key, symbols in given.tables {
    invariant steps.size == key * size and owners.size == size and are_steps(steps, given)

    // A symbol's `next` is its next rank, and its `bits` leave out the state's.
    weights = given.weights(key)
    var coming = List.filled_by(weights.size, at => {
      if symbols.get(at) is some(symbol)
          and symbol.width <= word_bits - given.table_bits
          and i32.of(symbol.low) is some(low) {
        Step { bits: u8(symbol.width), width: u8(symbol.width), next: u16(weights[at]), low }
      } else {
        Step { bits: unusual, width: 0, next: u16(weights[at]), low: i32(at) }
      }
    })

    code.spread(weights, edit owners)
    spec first = coming
    for state, owner in owners {
      invariant steps.size == key * size + state
        and coming.size == first.size
        and are_steps(steps, given)
      invariant every at, each in coming {
        each.bits == first[at].bits
          and each.width == first[at].width
          and each.low == first[at].low
          and each.next == weights[at] + owners[..state].count(it => it == at)
      }

      prove meaning.owner(given, key, state) == owner
        and rank(given, key, state) == coming[owner].next
      prove 1 <= coming[owner].next < 2 * size
      proof stack.parts_are_unique(key, state, given.table_bits)
      edit model = coming[owner]
      state_bits = given.table_bits + 1 - model.next.bit_width()
      next = u16((Int(model.next) << state_bits) - size)
      model.next += 1
      steps.push(
        if model.bits == unusual {
          Step { ..model, width: u8(state_bits), next }
        } else {
          Step { ..model, bits: model.bits + u8(state_bits), next }
        }
      )
      prove steps[steps.size - 1].is_for(given, key, state)
    }
  }

  Decoder { code: given, steps }
}

pub fn Decoder.start(self, edit input: Reader) -> States fails Malformed {
  claim never panics
  claim if meaning.started(@code, (old input).stack()) is some(start) {
    succeeds and progress(result, input) == start
  }

  var states = [u16(0); 4]
  for k in 0..4 { states[k] = u16(input.pop(@code.table_bits)) }
  states
}

pub spec fn progress(states: States, input: Reader) -> Progress {
  Progress { a: states[0], b: states[1], c: states[2], d: states[3], stack: input.stack() }
}

pub fn expect_finished(states: States) fails Malformed {
  if states != [0; 4] { fail Malformed {} }
}

// A key's *row* is where its table starts, which is the key shifted left by the code's
// `table_bits`. These are the rows of each number in a run. Decoding adds each number's state to
// its row, four numbers ahead, which leaves the processor's few registers for other things.
pub type Rows = [u32; run_size + 4]

pub type Run = [Int; run_size]
pub type Count = Int where 0 <= it <= run_size

// Fills the first `count` values, and spoils the rows. Fails if there's no such row.
pub simd fn Decoder.pop_run(
  self,
  edit rows: Rows,
  edit values: Run,
  count: Count,
  edit states: States,
  edit input: Reader,
  run: ProofOnly<Numbers> = meaning.unknown_run(),
) fails Malformed {
  proved require every i in 0..count { rows[i] < 1 << 31 }
  claim never panics

  // If the stack has this run on top, it's popped.
  claim if run.has_size(count)
      and (every i, key in run.keys { (old rows)[i] == key << @code.table_bits })
      and after_run(@code, run, progress(old states, old input)) is some(end) {
    succeeds and values[..count] == run.values and progress(states, input) == end
  }

  @pop_with(edit rows, edit values, count, edit states, edit input, run, 0, _ => 0)
}

pub type Shift = Int where 0 <= it < 16

// The same, where a number's key is the number before it, shifted right.
pub simd fn Decoder.pop_chain(
  self,
  previous: Int,
  shift: Shift,
  edit rows: Rows,
  edit values: Run,
  count: Count,
  edit states: States,
  edit input: Reader,
  run: ProofOnly<Numbers> = meaning.unknown_run(),
) fails Malformed {
  claim never panics
  claim if run.has_size(count)
      and (every i, key in run.keys { key == run.before(i, previous) >> shift })
      and after_run(@code, run, progress(old states, old input)) is some(end) {
    succeeds and values[..count] == run.values and progress(states, input) == end
  }

  table_bits = @code.table_bits
  rows[..count].fill(0)
  @pop_with(edit rows, edit values, count, edit states, edit input, run, previous, before => {
    u32.wrap(before >> shift) <<% table_bits
  })
}

inline fn Decoder.pop_with(
  self,
  edit rows: Rows,
  edit values: Run,
  count: Count,
  edit states: States,
  edit input: Reader,
  run: ProofOnly<Numbers>,
  previous: Int,
  row_after: fn(Int) -> u32,
) fails Malformed {
  proved require every i in 0..count { rows[i] < 1 << 31 }

  spec end = after_run(@code, run, progress(old states, old input))
  spec is_there = run.has_size(count) and end is not none and every i, key in run.keys {
    (old rows)[i] +% row_after(run.before(i, previous)) == key << @code.table_bits
  }

  claim if is_there {
    succeeds and values[..count] == run.values and some(progress(states, input)) == end
  }

  if @code.usual is some(usual) and input.pop(1) == 1 { return values[..count].fill(usual) }

  rows[count..count + 4].fill(0)
  for k in 0..4 { rows[k] += states[k] }
  (steps, bytes) = (@steps[..], input.bytes)
  var at: Count = 0, last = previous
  spec var now = progress(states, input)
  while at < count {
    invariant has_states(rows, old rows, at, count, now)
      and input.bytes == bytes
      and now.stack == input.stack()
    invariant if is_there {
      has_popped(values, last, run, at, previous) and after_numbers(@code, run, at, now) == end
    }

    // This goes two at a time, for as long as they fit in a word.
    var spare = input.left - word_bits - 1
    while at + 2 <= count and spare >= 0 {
      invariant has_states(rows, old rows, at, count, now)
        and now.stack == unread(bytes, spare + word_bits + 1)
      invariant if is_there {
        has_popped(values, last, run, at, previous) and after_numbers(@code, run, at, now) == end
      }

      word = bits.top_word(bytes, spare)
      first = steps.get(rows[at] +% row_after(last)) else break
      value = first.value(word)
      second = steps.get(rows[at + 1] +% row_after(value)) else break
      both = Int(first.bits) + second.bits
      if both > word_bits { break }

      rest = word >> first.bits
      spec between = now.moved(at, first.state(word), below(now.stack, first.bits))
      proof bits.reads_on(bytes, spare + word_bits + 1, first.bits)
      proof bits.reads_on(bytes, spare + word_bits + 1 - first.bits, second.bits)
      proof takes_step(self, run, at, now, word, word_bits)
      prove if is_there {
        value == run.values[at]
          and after_numbers(@code, run, at + 1, between) == end
          and shows(rest, between.stack, word_bits - first.bits)
      }

      proof takes_step(self, run, at + 1, between, rest, word_bits - first.bits)
      spec now = between.moved(at + 1, second.state(rest), below(between.stack, second.bits))
      prove if is_there {
        second.value(rest) == run.values[at + 1] and after_numbers(@code, run, at + 2, now) == end
      }

      spare -= both
      values[at] = value
      rows[at + 4] = rows[at + 4] +% first.state(word)
      last = second.value(rest)
      values[at + 1] = last
      rows[at + 5] = rows[at + 5] +% second.state(rest)
      at += 2
    }

    input.left = spare + word_bits + 1
    if at == count { break }
    proof if is_there { finds_step(self, run, at, now) }
    (value, state) = @pop_one(rows[at] +% row_after(last), edit input)
    spec now = now.moved(at, state, input.stack())
    (values[at], last) = (value, value)
    rows[at + 4] += state
    at += 1
  }

  for i in count..count + 4 {
    invariant every done in count..i { states[done % 4] == now.state(done) }

    states[i % 4] = u16(rows[i])
  }

  prove every k in 0..4 { states[k] == now.state(count + (k - count).floor_mod(4)) }

  prove progress(states, input) == now
}

inline fn Step.value(self, word: u64) -> Int { Int(@low) +% Int.wrap(lowest(word, @width)) }

inline fn Step.state(self, word: u64) -> u32 {
  proved require @is_sound() and @bits != unusual
  claim result <= 0xffff

  u32(@next) +% u32.wrap(lowest(word, @bits) >> @width)
}

// Returns a number, and the next state.
fn Decoder.pop_one(self, at: u32, edit input: Reader) -> (Int, u32) fails Malformed {
  claim never panics
  claim input.bytes == old input.bytes and if succeeds { result.1 <= 0xffff }
  claim if at < @steps.size
      and pop(@code, below(at, @code.table_bits), top(at, @code.table_bits), (old input).stack())
        is some(popped) {
    succeeds
      and result.0 == popped.value
      and result.1 == popped.state
      and input.stack() == popped.stack
  }

  step = @steps.get(at) else fail Malformed {}
  proof stack.word_has_fields(at, @code.table_bits)
  proof bits.reads_on(input.bytes, input.left, 0)
  if step.bits != unusual {
    proof stack.pops_join(input.stack(), step.width, step.bits - step.width)
    word = input.pop(step.bits)
    proof stack.parts_are_unique(0, word, step.bits)
    proof pops_fields(
      step,
      @code,
      below(at, @code.table_bits),
      top(at, @code.table_bits),
      word,
      (old input).stack(),
    )
    return (step.value(word), step.state(word))
  }

  spec (key, state) = (below(at, @code.table_bits), top(at, @code.table_bits))
  prove at >> @code.table_bits == key and step.is_for(@code, key, state)
  value = pop_value(@code.tables[at >> @code.table_bits].get(step.low), edit input)
  (value, step.next + u32(input.pop(step.width)))
}

fn pop_value(bin: Symbol?, edit input: Reader) -> Int fails Malformed {
  spec popped = meaning.pop_value(bin, (old input).stack())

  claim never panics
  claim input.bytes == old input.bytes
  claim if popped.1 > 0 {
    succeeds and result == popped.0 and input.stack() == popped.1
  }

  if bin is some(it) { return it.low +% Int.wrap(input.pop(it.width)) }
  zigzag = input.pop(Int(input.pop(code.escape_width_bits)) + 1)

  Int.wrap(zigzag >> 1) ^ -Int(zigzag & 1)
}
