// Opens recordings where they lie, whole or as far as they go.

import photons { Click, Error, Recording }
import ./helpers/frames { offset_of }
import ./helpers/reading { clicks_in }
import ./helpers/samples { frames_by_format, in_thousands, moved_clicks, sample_clicks }
import ./helpers/shelf { DiskFailure, Shelf, facts, facts_of }

test "opening tells the count and the times, and reads little" {
  var shelf = Shelf { bytes: in_thousands(sample_clicks()).join([]) }
  expect facts(shelf.open()) == (10_000, 0, 124_987_516)
  expect shelf.bytes_read() <= 1100

  (left, fault) = shelf.salvage()
  expect facts(left) == (10_000, 0, 124_987_516) and fault is none
}

test "an empty recording opens with no clicks and no times" {
  var shelf = Shelf { bytes: photons.pack([]) }
  expect facts(shelf.open()) == (0, none, none)
  expect shelf.bytes_read() <= 100
}

test "the earliest and latest times may be anywhere" {
  var shelf = Shelf { bytes: in_thousands(moved_clicks()).join([]) }
  expect facts(shelf.open()) == (10_000, Int.min_value(), Int.max_value())
}

// Opening has to refuse the bytes just as unpacking does. What's left has to have these clicks.
fn expect_fault(bytes: [u8], clicks: [Click]) -> Error {
  var shelf = Shelf { bytes }, errors = List<Error>()
  _ = photons.unpack(bytes) catch error { errors.push(error) }
  _ = shelf.open() catch Error(error) { errors.push(error) }
  (left, told) = shelf.salvage()
  fault = told else panic("there's a fault")
  expect errors == [fault, fault]
  expect facts(left) == facts_of(clicks)
  fault
}

test "a recording that's cut off is refused, and what's left has its whole blocks" {
  frames = in_thousands(sample_clicks())
  cut = frames[..7].join([]) + frames[7][..frames[7].size / 2]
  expect facts_of(sample_clicks()[..7000]) == (7000, 0, 87_488_006)
  fault = expect_fault(cut, sample_clicks()[..7000])
  expect fault == Error { problem: :truncated, offset: offset_of(frames, 7) }
}

test "another recording's blocks are refused, and what's left stops before them" {
  (own, other) = (in_thousands(sample_clicks()), in_thousands(sample_clicks(10)))
  fault = expect_fault(own[..5].join([]) + other[5..].join([]), sample_clicks()[..5000])
  expect fault == Error { problem: :out_of_order, offset: offset_of(own, 5) }
}

test "a recording twice over is refused, and what's left is the first" {
  bytes = in_thousands(sample_clicks()).join([])
  expect facts_of(sample_clicks()) == (10_000, 0, 124_987_516)
  fault = expect_fault(bytes + bytes, sample_clicks())
  expect fault == Error { problem: :trailing_bytes, offset: 15_540 }
}

test "what's left of other bytes, or of none, has no clicks and no times" {
  expect facts_of([]) == (0, none, none)
  expect expect_fault("time,channel", []) == Error { problem: :not_a_recording, offset: 0 }
  expect expect_fault([], []) == Error { problem: :truncated, offset: 0 }
}

test "any cut, missing block, damaged header or extra byte is the fault that unpacking finds" {
  set_time_limit(120s)
  frames = frames_by_format()[each(0..5)]
  for at, frame in frames {
    (before, after) = (frames[..at].join([]), frames[at + 1..].join([]))
    (clicks, header_size) = (clicks_in(before), frame.size - frame.load_le32(12))
    for size in 0..frame.size {
      if size <= header_size + 1 or size == frame.size - 1 {
        fault = expect_fault(before + frame[..size], clicks)
        expect fault == Error { problem: :truncated, offset: before.size }
      }
    }

    for byte in 0..header_size {
      var damaged = copy frame
      damaged[byte] ^= u8(1) << (byte % 8)
      expect expect_fault(before + damaged + after, clicks).offset == before.size
    }

    if after.is_empty() {
      expect expect_fault(before + frame + [0], clicks).problem == :trailing_bytes
    } else {
      expect expect_fault(before + after, clicks).problem == :out_of_order
    }
  }
}

test "a damaged body is only a fault in opening if the format is an older one" {
  var frames = copy frames_by_format()[each(0..5)]
  frames[1][frames[1].size - 1] ^= 1
  var shelf = Shelf { bytes: frames.join([]) }
  if shelf.bytes.starts_with("PHO5") {
    expect shelf.open().click_count == 36
  } else {
    fault = expect_fault(shelf.bytes, clicks_in(frames[0]))
    expect fault == Error { problem: :damaged, offset: frames[0].size }
  }
}

test "opening fails if a read does, even when it's for what's left" {
  frames = frames_by_format()[each(0..5)]
  var shelf = Shelf { bytes: frames.join([]), bad_spot: frames[0].size }
  expect shelf.open() fails DiskFailure {}
  expect shelf.salvage() fails DiskFailure {}
}

// Gives `extra` more bytes than it's asked for, or none at all, in its read number `bad`.
fn salvage_badly(bytes: [u8], bad: Int, extra: Int?) -> Recording {
  var reads = 0
  Recording.salvage(bytes.size, (offset, count) => {
    reads += 1
    bytes.slice(offset, offset + count + if reads == bad { try extra } else { 0 })
  }).0
}

test "opening fails if a read is short or long, and doesn't take that for a cut" {
  bytes = frames_by_format()[each(0..5)].join([])
  extra = each(none, some(-1), some(1))
  expect salvage_badly(bytes, each(1..4), extra) fails Error { problem: :bad_read, .. }
}
