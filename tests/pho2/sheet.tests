// A sheet is a row of numbered columns. A model deals each number to the column for its context,
// and the decoder, which knows the same context, draws it from there.

import ./column { Column }

pub type Builder { columns: List<List<Int>> }

pub fn Builder.new(column_count: Size) -> Builder {
  Builder { columns: List.filled(column_count, List<Int>()) }
}

pub inline fn Builder.push(edit self, at: Int, value: Int) { @columns[at].push(value) }

// Learns the shape of each column.
pub fn Builder.finish(take self) -> Sheet {
  var columns = List<Column>()
  for values in take @columns { columns.push(Column(values)) }
  Sheet { columns }
}

pub type Sheet { columns: List<Column> }

// Estimates the sheet's size, without the work of writing it.
pub fn Sheet.bits(self) -> F64 { @columns.sum(each => each.bits()) }

// Empties the larger of two columns that say the same thing.
pub fn Sheet.keep_smaller(edit self, first: Int, second: Int) {
  larger = if @columns[first].bits() <= @columns[second].bits() { second } else { first }
  @columns[larger] = Column([])
}

pub fn Sheet.write(self, edit out: List<u8>) {
  for each in @columns { each.write(edit out) }
}
