fn written(values: [Int]) -> List<u8> {
  var bytes = List<u8>()
  write(values, edit bytes)
  bytes
}

test "any list is read back, and no further" (values: List<Int>, copies: u8) {
  many = List.filled(Int(copies) % 40, values).flatten()
  bytes = written(many)
  var input = cursor.new(bytes)
  expect read(edit input, many.size) == many and input.is_at_end()
}

test "a list that's too long is refused" {
  bytes = written([4, 5, 6])
  var input = cursor.new(bytes)
  expect read(edit input, 2) fails Malformed {}
}
