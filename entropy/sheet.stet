// A sheet is a row of numbered columns. A model deals each number to the column for its context,
// and the decoder, which knows the same context, draws it from there.

import cursor { Cursor }
import ./column { Column }
import ./wire { Malformed }

pub type Builder { columns: List<List<Int>> }

pub fn Builder.new(column_count: Size) -> Builder {
  Builder { columns: List.filled(column_count, List<Int>()) }
}

pub inline fn Builder.push(edit self, at: Int, value: Int) { @columns[at].push(value) }

// Learns the shape of each column.
pub fn Builder.finish(take self) -> Sheet {
  var columns = List<Column>()
  for values in take @columns { columns.push(Column(values)) }
  Sheet { columns }
}

pub type Sheet { columns: List<Column> }

// Estimates the sheet's size, without the work of writing it.
pub fn Sheet.bits(self) -> F64 { @columns.sum(each => each.bits()) }

// Empties the larger of two columns that say the same thing.
pub fn Sheet.keep_smaller(edit self, first: Int, second: Int) {
  larger = if @columns[first].bits() <= @columns[second].bits() { second } else { first }
  @columns[larger] = Column([])
}

pub fn Sheet.write(self, edit out: List<u8>) {
  for each in @columns { each.write(edit out) }
}

pub type Reader { queues: List<Queue> }
type Queue { values: List<Int>, taken: Size = 0 }

// Reads a sheet, and fails if its columns have more than `max_values` numbers between them. A
// model passes just as many as it will draw, so none can be left over.
pub fn read(edit input: Cursor, column_count: Size, max_values: Int) -> Reader fails Malformed {
  var queues = List<Queue>(), room = max_values
  for _ in 0..column_count {
    values = column.read(edit input, room)
    room -= values.size
    queues.push(Queue { values })
  }

  Reader { queues }
}

pub inline fn Reader.next(edit self, at: Int) -> Int fails Malformed {
  edit queue = @queues[at]
  value = queue.values.get(queue.taken) else fail Malformed {}
  queue.taken += 1
  value
}

// Whether a column was empty from the start.
pub inline fn Reader.is_blank(self, at: Int) -> Bool { @queues[at].values.is_empty() }
