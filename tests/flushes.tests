// Tries what each call of a Packer returns.

import photons { Packer }
import ./helpers/frames { offset_of }
import ./helpers/samples { in_thousands, sample_clicks }

test "a flush returns the waiting clicks' block, and nothing if none are waiting" {
  var packer = Packer.new()
  expect packer.flush() == []
  expect packer.push(sample_clicks()[..1000]) == []
  expect packer.flush().size == 1545
  expect packer.flush() == []
  expect packer.push([]) == []
  expect packer.finish().size == 28
}

test "the sample packs to a known size, with each flush's block at a known place" {
  frames = in_thousands(sample_clicks())
  expect frames.join([]).size == 15_568
  expect [2, 7, 8, 10].map(number => offset_of(frames, number)) == [3103, 10_872, 12_429, 15_540]
}
