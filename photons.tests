import ./model/summary { Summary }

fn some_clicks(count: Int) -> List<Click> {
  List.filled_by(count, i => Click { channel: i32(i % 2), time: 1000 * i + i * i % 7 })
}

// Returns the frames of a recording with two short blocks.
fn three_frames() -> List<List<u8>> {
  var packer = Packer.new()
  first = packer.push(some_clicks(40)) + packer.flush()
  second = packer.push(some_clicks(3)) + packer.flush()
  [first, second, packer.finish()]
}

test "unpacking undoes packing" (clicks: List<Click>) { expect unpack(pack(clicks)) == clicks }

test "an empty recording is just its end" { expect pack([]).size == 28 and unpack(pack([])) == [] }

type Step = push(List<Click>) | flush

test "a stream gives back what went in, however it's divided" (steps: List<Step>, piece: u8) {
  var packer = Packer.new(), bytes = List<u8>(), sent = List<Click>()
  for step in steps {
    match step {
      :push(clicks) => {
        bytes += packer.push(clicks)
        sent += clicks
      }
      :flush => bytes += packer.flush()
    }
  }

  bytes += packer.finish()
  var unpacker = Unpacker.new(), received = List<Click>()
  for chunk in bytes.chunks(Int(piece) + 1) {
    unpacker.push(chunk)
    while unpacker.next() is some(next) { received += next.clicks }
  }

  unpacker.finish()
  expect received == sent
}

test "a recording that's cut off anywhere is refused" {
  bytes = three_frames().join([])
  for size in 0..bytes.size {
    expect unpack(bytes[..size]) fails Error { problem: :truncated, .. }
  }
}

test "the whole blocks of a cut-off recording can still be read" {
  frames = three_frames()
  var unpacker = Unpacker.new()
  unpacker.push(frames[0] + frames[1][..30])
  expect unpacker.next()?.clicks == some_clicks(40)
  expect unpacker.next() is none
  expect unpacker.finish() fails Error { problem: :truncated, .. }
}

test "any flipped bit is refused" {
  var bytes = three_frames().join([])
  for bit in 0..8 * bytes.size {
    bytes[bit / 8] ^= u8(1) << (bit % 8)
    expect unpack(bytes) fails Error { .. }
    bytes[bit / 8] ^= u8(1) << (bit % 8)
  }

  expect unpack(bytes).size == 43
}

test "a refusal says what's wrong, and where" {
  [first, second, end] = three_frames() else panic("there are three frames")
  expect unpack("time,channel") fails Error { problem: :not_a_recording, offset: 0 }
  expect unpack(second + first + end) fails Error { problem: :out_of_order, offset: 0 }
  expect unpack(first + second + end + [0]) fails Error { problem: :trailing_bytes, .. }
  expect unpack(first + second + end, 42) fails Error { problem: :too_many_clicks, .. }
  expect unpack(first + second + end, 43) succeeds

  message = "{unpack(first + end).size}" catch error { "{error}" }
  expect message == "a block is missing or out of order, at byte {first.size}"
}

test "nonsense with a good checksum is refused, and stays refused" {
  var chain = Chain(), unpacker = Unpacker.new()
  unpacker.push(
    chain.add(
      Loose.new(Summary { count: 1, earliest: 0, latest: 0 }, (edit out) => out.extend("nonsense"))
    )
  )
  for _ in 0..2 {
    expect unpacker.next() fails Error { problem: :damaged, offset: 0 }
  }
}

test "bytes that are pushed after the end are refused" {
  var unpacker = Unpacker.new()
  unpacker.push(pack([]))
  expect unpacker.next() is none
  unpacker.push([0])
  expect unpacker.finish() fails Error { problem: :trailing_bytes, .. }
}

test "the first fault is the one that's reported, though the headers are read first" {
  [first, second, _] = three_frames() else panic("there are three frames")
  var damaged = first + second
  damaged[first.size - 1] ^= 1
  expect unpack(damaged) fails Error { problem: :damaged, offset: 0 }
  expect unpack(damaged, each(10, 41)) fails Error { problem: :damaged, offset: 0 }
}
