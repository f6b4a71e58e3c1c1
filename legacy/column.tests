import random
import ../tests/pho2/column as old_column { Column }

fn written(values: [Int]) -> List<u8> {
  var out = List<u8>()
  Column(copy values).write(edit out)
  out
}

fn read_all(bytes: [u8], max_count: Int = 100_000) -> List<Int> {
  var input = cursor.new(bytes)
  values = read(edit input, max_count)
  if not input.is_at_end() { fail Malformed {} }
  values
}

test "a column of one bin, worked by hand" {
  // There are 3 numbers and a table of 2^0 states. The bin is 2 bits wide, jumps to 5 and has the
  // one state. A byte follows with the end mark, and the offsets 0, 3 and 1.
  expect written([5, 8, 6]) == [3, 0, 2 * 2 + 1, 10, 1, 1, 0b1_00_11_01]
  expect written([]) == [0]
}

test "any numbers are read back" (values: List<Int>) { expect read_all(written(values)) == values }

test "offsets of every width are read back" {
  var rng = random.new(1)
  for width in 1..=64 {
    values =
      List.filled_by(200, i => if i % 3 == 0 { -7 } else { Int.wrap(rng.next() >> (64 - width)) })
    expect read_all(written(values)) == values
  }
}

test "a decay is coded within a twentieth of a bit of its entropy" {
  var rng = random.new(2)
  values = List.filled_by(20_000, _ => (-3000.0 * (1.0 - rng.float()).ln()).to_int_clamped())
  bytes = written(values)
  entropy = (3000.0 * 1.0.exp()).log2()
  expect F64(8 * bytes.size) / 20_000.0 < entropy + 0.05
  expect read_all(bytes) == values
}

test "a column that's too long, or cut short, is refused" {
  bytes = written(List.filled_by(300, i => i * i % 50 * (i % 3)))
  expect read_all(bytes, 299) fails Malformed {}
  for size in 0..bytes.size { expect read_all(bytes[..size]) fails Malformed {} }
}

test "bits that are left over, or run out, are refused" {
  expect read_all([2, 0, 5, 10, 1, 1, 0b1_00_11_01]) fails Malformed {}
  expect read_all([4, 0, 5, 10, 1, 1, 0b1_00_11_01]) fails Malformed {}
  expect read_all([3, 0, 5, 10, 1, 2, 0b1_00_11_01, 0]) fails Malformed {}
}
