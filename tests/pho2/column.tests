// A column is a list of numbers of one kind, such as one channel's delays. It's stored with its own
// learned shape, which is how the packer comes to know each channel. FORMAT.md has the bytes.

import cursor
import ./ans { Code, Symbol }
import ./bins { Finder, Shape }
import ./wire

// Set in a symbol's first byte if it doesn't start where the one before it ends.
const jump_flag = 1

pub type Column { values: List<Int>, shape: Shape }

pub fn Column.new(take values: List<Int>) -> Column {
  shape = bins.learn(values)
  Column { values, shape }
}

// Estimates the column's size, without the work of writing it.
pub fn Column.bits(self) -> F64 { @shape.bits }

pub fn Column.write(self, edit out: List<u8>) {
  wire.put(edit out, @values.size)
  if @values.is_empty() { return }

  code = Code.for_bins(@shape.bins)
  write_code(code, edit out)
  cursor.put_length_prefixed(edit out, code.encode(@values, Finder(@shape.bins)))
}

fn write_code(code: Code, edit out: List<u8>) {
  wire.put(edit out, code.table_bits)
  var end = 0
  for symbol in code.symbols {
    jump = symbol.low -% end
    wire.put(edit out, 2 * symbol.width + if jump == 0 { 0 } else { jump_flag })
    if jump != 0 { wire.put_signed(edit out, jump) }
    wire.put(edit out, symbol.weight)
    end = end_of(symbol)
  }
}

// Returns the first number after a symbol's bin, modulo 2^64.
fn end_of(symbol: Symbol) -> Int {
  if symbol.width == 64 { symbol.low } else { symbol.low +% (1 <<% symbol.width) }
}
