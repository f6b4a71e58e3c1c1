import random
import ./bits { Reader, Writer }
import ./decoder { Decoder }
import ./encoder { Encoder, Scratch }

// Codes a column by the shapes of its first `seen` numbers.
fn written(values: [Int], keys: [u16], key_count: KeyCount, seen: Size) -> List<u8> {
  scale = F64(values.size) / F64(seen)
  coder = Encoder(shape.learn(values[..seen], keys[..seen], key_count, max_bins(key_count), scale))
  var out = Writer {}, states = coder.start(), scratch = Scratch(), bytes = List<u8>()
  for run in reverse 0..values.size.ceil_div(run_size) {
    run_keys = keys.chunk_up_to(run, run_size)
    coder.push_run(values.chunk_up_to(run, run_size), run_keys, edit states, edit out, edit scratch)
  }

  coder.finish(states, edit out)
  coder.code.write(edit bytes)
  bytes + out.finish()
}

fn read_all(bytes: [u8], keys: [u16], key_count: KeyCount) -> List<Int> {
  var header = cursor.new(bytes)
  coder = Decoder(Code.read(edit header, key_count))
  var input = Reader(header.rest), values = List<Int>()
  var states = coder.start(edit input)
  for run_keys in keys.chunks(run_size) {
    var rows = [u32(0); run_size + 4], run = [0; run_size]
    for i, key in run_keys { rows[i] = u32(key) << coder.code.table_bits }
    coder.pop_run(edit rows, edit run, run_keys.size, edit states, edit input)
    values.extend(run[..run_keys.size])
  }

  decoder.expect_finished(states)
  if input.left != 0 { fail Malformed {} }
  values
}

fn no_keys(count: Size) -> List<u16> { List.filled(count, u16(0)) }

fn round_trip(values: [Int], seen: Size) -> List<u8> {
  bytes = written(values, no_keys(values.size), 1, seen)
  expect read_all(bytes, no_keys(values.size), 1) == values
  bytes
}

test "a column of one bin, worked by hand" {
  // The table has 2^0 states and one bin, which is 2 bits wide, jumps to 500 and has the one state.
  // Then come the offsets, from the last to the first, and the end mark.
  expect round_trip([500, 503, 501, 502, 502], 5)
    == [0, 1, 5, 232, 7, 1, 0b10_10_01_11, 0b00_1_00000]
}

test "any numbers are read back, whatever was learned from" (
  first: Int,
  others: List<Int>,
  seen: u8,
) {
  _ = round_trip([first] + others, others.size + 1)
  _ = round_trip([first] + others, Int(seen) % (others.size + 1) + 1)
}

test "offsets of every width are read back" {
  var rng = random.new(1)
  for width in 1..=64 {
    values =
      List.filled_by(200, i => if i % 3 == 0 { -7 } else { Int.wrap(rng.next() >> (64 - width)) })
    for seen in [200, 50] { _ = round_trip(values, seen) }
  }
}

test "clusters under many keys are read back" (seed: Int) {
  var rng = random.new(seed), hits = List<(u16, Int)>()
  key_count = 1 + rng.below(1 << rng.below(5))
  for _ in 0..=rng.below(6) {
    (key, start) = (u16(rng.below(key_count)), Int.wrap(rng.next()) >> rng.below(64))
    shift = rng.between(1, 63)
    for _ in 0..=rng.below(400) { hits.push((key, start +% Int.wrap(rng.next() >> shift))) }
  }

  rng.shuffle(edit hits)
  (keys, values) = (hits.map(hit => hit.0), hits.map(hit => hit.1))
  seen = if rng.chance(0.5) { hits.size } else { 1 + rng.below(hits.size) }
  expect read_all(written(values, keys, key_count, seen), keys, key_count) == values
}

test "a decay is coded within a twentieth of a bit of its entropy" {
  var rng = random.new(2)
  values = List.filled_by(20_000, _ => (-3000.0 * (1.0 - rng.float()).ln()).to_int_clamped())
  entropy = (3000.0 * 1.0.exp()).log2()
  expect F64(8 * round_trip(values, each(20_000, 5000)).size) / 20_000.0 < entropy + 0.05
}

test "a run of the usual number takes one bit" {
  values = List.filled_by(40 * run_size, i => if i == 9000 { 4 } else { 39 })
  expect round_trip(values, 4000).size < 32
}

test "a column that's cut short is refused" {
  bytes = round_trip(List.filled_by(300, i => i * i % 50 * (i % 3)), 300)
  for size in 0..bytes.size {
    expect read_all(bytes[..size], no_keys(300), 1) fails Malformed {}
  }
}

test "bits that are left over, or run out, are refused" {
  head: List<u8> = [0, 1, 5, 10, 1]
  expect read_all(head + [0b01_11_00_10], no_keys(3), 1) == [5, 8, 6]
  expect read_all(head + [0b01_11_00_10], no_keys(each(2, 4)), 1) fails Malformed {}
  expect read_all(head + [0b01_11_00_10, 0], no_keys(3), 1) fails Malformed {}
}
