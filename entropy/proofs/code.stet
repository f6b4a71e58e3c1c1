// Lemmas, and the terms that only the proofs of ../code.stet use.

part of code

// The symbols take turns in order, each for as long as its weight.
spec fn symbol_at(weights: [Int], turn: Int) -> Int {
  decreases weights.size

  if weights.size <= 1 { return 0 }
  before = weights[..weights.size - 1]
  if turn >= before.sum() { before.size } else { symbol_at(before, turn) }
}

proof fn symbol_has_its_turns(weights: [Int], symbol: Int, turn: Int) {
  require 0 <= symbol < weights.size, every weight in weights { weight >= 0 }
  require weights[..symbol].sum() <= turn < weights[..symbol + 1].sum()
  claim symbol_at(weights, turn) == symbol

  spec before = weights[..weights.size - 1]
  if symbol < before.size { symbol_has_its_turns(before, symbol, turn) }
}

// `known` has the owners of the states that have been taken, and 0xffff for the rest.
spec fn are_taken(weights: [Int], owners: [u16], known: [u16], taken: Int) -> Bool {
  known.size == owners.size and every state, owner in owners {
    turn = turn_of(state, owners.size)
    if turn < taken {
      known[state] == owner
        and owner == symbol_at(weights, turn)
        and owner < weights.size
        and weights[owner] > 0
    } else {
      known[state] == 0xffff
    }
  }
}

// The state that's taken at a given turn, and the turn at which a given state is taken.
spec fn state_of(turn: Int, size: Int) -> Int {
  opaque

  require size > 0
  claim 0 <= result < size
  claim if turn == 0 { result == 0 }

  turn.floor_mod(size) * ((size / 2 + size / 8 + 3) | 1) % size
}

spec fn turn_of(state: Int, size: Int) -> Int {
  opaque

  require size > 0
  claim 0 <= result < size

  inverse = match size {
    2 => 1
    4 => 1
    8 => 1
    16 => 5
    32 => 7
    64 => 3
    128 => 91
    256 => 11
    512 => 363
    1024 => 43
    2048 => 1451
    4096 => 171
    else => 0
  }

  (state * inverse).floor_mod(size)
}

proof fn stride_visits_all(size: Int, turn: Int) {
  require size.is_power_of_two(), size <= 4096, 0 <= turn < size
  claim state_of(turn + 1, size)
    == (state_of(turn, size) + ((size / 2 + size / 8 + 3) | 1)) & (size - 1)
  claim every state in 0..size {
    (turn_of(state, size) == turn) == (state == state_of(turn, size))
  }

  spec bits = size.bit_width() - 1
  prove size == 1 << bits
  prove state_of(turn + 1, size)
      == (state_of(turn, size) + ((size / 2 + size / 8 + 3) | 1)) & (size - 1) by {
    cases bits
  }

  prove turn_of(state_of(turn, size), size) == turn by { cases bits }
  prove every state in 0..size { state_of(turn_of(state, size), size) == state } by { cases bits }
}

pub proof fn weights_fill_table(given: Code, key: Int) {
  require 0 <= key < given.tables.size
  claim given.weights_of(key).sum() == 1 << given.table_bits
  claim every weight in given.weights_of(key) { weight >= 0 }
}
