// Codes a list of numbers by itself, with one table.

import cursor { Cursor }
import ./bits { Reader, Writer }
import ./code { Code, run_size }
import ./decoder { Decoder }
import ./encoder { Encoder, Scratch }
import ./shape
import ./wire { Malformed }

pub fn write(values: [Int], edit out: List<u8>) {
  wire.put(edit out, values.size)
  if values.is_empty() { return }

  keys = List.filled(values.size, u16(0))
  coder = Encoder(shape.learn(values, keys, 1, code.max_bins(1), 1.0))
  var stack = Writer {}, states = coder.start(), scratch = Scratch()
  for at in reverse 0..values.size.ceil_div(run_size) {
    run = values.chunk_up_to(at, run_size)
    coder.push_run(run, keys[..run.size], edit states, edit stack, edit scratch)
  }

  coder.finish(states, edit stack)
  coder.code.write(edit out)
  cursor.put_length_prefixed(edit out, stack.finish())
}

// Fails if the list has more than `max_count` numbers.
pub fn read(edit input: Cursor, max_count: Int) -> List<Int> fails Malformed {
  claim never panics
  claim if succeeds { result.size <= max_count }

  count = wire.read(edit input, 0, max_count)
  if count == 0 { return [] }

  coder = Decoder(Code.read(edit input, 1))
  var stack = Reader(input.length_prefixed() catch _ { fail Malformed {} })
  var states = coder.start(edit stack)
  var values = List<Int>(), run = [0; run_size]
  while values.size < count {
    size = min(run_size, count - values.size)
    var rows = [u32(0); run_size + 4]
    coder.pop_run(edit rows, edit run, size, edit states, edit stack)
    values.extend(run[..size])
  }

  decoder.expect_finished(states)
  if stack.left != 0 { fail Malformed {} }
  values
}
