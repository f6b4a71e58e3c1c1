// A sheet is a row of numbered columns. The decoder draws each number from the column for its
// context.

import cursor { Cursor }
import ../entropy/wire { Malformed }
import ./column

pub type Reader { pub readonly queues: List<Queue> }

pub type Queue { values: List<Int>, taken: Size = 0 }

// Reads a sheet, and fails if its columns have more than `max_values` numbers between them. A
// model passes just as many as it will draw, so none can be left over.
pub fn read(edit input: Cursor, column_count: Size, max_values: Int) -> Reader fails Malformed {
  claim never panics
  claim if succeeds { result.queues.size == column_count }

  var queues = List<Queue>(), room = max_values
  for _ in 0..column_count {
    values = column.read(edit input, room)
    room -= values.size
    queues.push(Queue { values })
  }

  Reader { queues }
}

pub inline fn Reader.next(edit self, at: Int) -> Int fails Malformed {
  claim @queues.size == old @queues.size

  edit queue = @queues[at]
  value = queue.values.get(queue.taken) else fail Malformed {}
  queue.taken += 1
  value
}

// Whether a column was empty from the start.
pub inline fn Reader.is_blank(self, at: Int) -> Bool { @queues[at].values.is_empty() }
