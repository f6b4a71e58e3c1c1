// Lemmas, and the terms that only the proofs of ../decoder.stet use.

part of decoder

// The next state is small, whatever bits are popped.
spec fn Step.is_sound(self) -> Bool {
  @next < 4096 and if @bits == unusual { @width <= 12 } else { @width <= @bits <= @width + 12 }
}

// The step does what the code says, for this key and state.
spec fn Step.is_for(self, given: Code, key: Int, state: Int) -> Bool {
  opaque

  (next, state_bits) = next_states(given.table_bits, rank(given, key, state))
  symbols = given.tables.get(key) else return false
  @next == next
    and 0 <= state_bits <= 12
    and if @bits == unusual {
      @low == meaning.owner(given, key, state) and @width == state_bits
    } else {
      symbols.get(meaning.owner(given, key, state)) is some(bin)
        and @low == bin.low
        and @width == bin.width
        and @bits == bin.width + state_bits
    }
}

spec fn are_steps(steps: [Step], given: Code) -> Bool {
  every at, step in steps {
    step.is_sound() and step.is_for(given, below(at, given.table_bits), top(at, given.table_bits))
  }
}

// The four numbers from `at` on have had their states added to their rows, and the rest haven't.
spec fn has_states(rows: Rows, given: Rows, at: Int, count: Count, now: Progress) -> Bool {
  0 <= at <= count
    and 0 <= now.a <= 0xffff
    and 0 <= now.b <= 0xffff
    and 0 <= now.c <= 0xffff
    and 0 <= now.d <= 0xffff
    and every i in at..count + 4 {
      rows[i] == (if i < count { given[i] } else { 0 }) + if i < at + 4 { now.state(i) } else { 0 }
    }
}

spec fn has_popped(values: Run, last: Int, run: Numbers, at: Int, previous: Int) -> Bool {
  at <= min(run.values.size, run_size)
    and last == run.before(at, previous)
    and every i in 0..at { values[i] == run.values[i] }
}

// Where the step for a run's next number is.
spec fn step_at(given: Code, run: Numbers, at: Int, now: Progress) -> Int {
  ((run.keys.get(at) else 0) << given.table_bits) + now.state(at)
}

proof fn finds_step(coder: Decoder, run: Numbers, at: Int, now: Progress) {
  spec found = step_at(coder.code, run, at, now)

  claim if 0 <= at < run.values.size and after_numbers(coder.code, run, at, now) is not none {
    0 <= found < coder.steps.size
      and found < 1 << 31
      and run.keys.get(at) == u16.wrap(below(found, coder.code.table_bits))
      and below(found, coder.code.table_bits) == (run.keys.get(at) else 0)
      and top(found, coder.code.table_bits) == now.state(at)
  }
}

// A usual step can take its bits from a word that shows the top of the stack.
proof fn takes_step(coder: Decoder, run: Numbers, at: Int, now: Progress, word: u64, width: Int) {
  require at >= 0, width <= word_bits
  claim if at < run.values.size and after_numbers(coder.code, run, at, now) is some(end) {
    coder.steps.get(step_at(coder.code, run, at, now)) is some(step)
      and if step.bits <= width and shows(word, now.stack, width) {
        step.value(word) == run.values[at]
          and after_numbers(
            coder.code,
            run,
            at + 1,
            now.moved(at, step.state(word), below(now.stack, step.bits)),
          ) == some(end)
          and shows(word >> step.bits, below(now.stack, step.bits), width - step.bits)
      }
  }

  finds_step(coder, run, at, now)
  if at < run.values.size and after_numbers(coder.code, run, at, now) is not none {
    spec step = coder.steps[step_at(coder.code, run, at, now)]
    if step.bits <= width and shows(word, now.stack, width) {
      stack.shows_both(word, now.stack, step.bits, width - step.bits)
      pops_fields(step, coder.code, run.keys[at], now.state(at), word, now.stack)
    }
  }
}

proof fn pops_fields(step: Step, given: Code, key: Int, state: Int, word: u64, from: Int) {
  require step.is_sound(), step.is_for(given, key, state), step.bits != unusual
  claim if shows(word, from, step.bits) and pop(given, key, state, from) is some(popped) {
    popped.value == step.value(word)
      and popped.state == step.state(word)
      and popped.stack == below(from, step.bits)
  }

  stack.pops_join(word, step.width, step.bits - step.width)
  stack.pops_join(from, step.width, step.bits - step.width)
  stack.word_has_fields(lowest(word, step.bits), step.width)
}
