// Opens the sample from a file, and takes a window all at once, with just enough room and with too
// little.

import io
import photons { Recording, Window }
import ./sample

fn main() {
  io.save("run.pho", sample.packed())
  file = io.open("run.pho")
  recording = Recording.open(file.size(), (offset, count) => file.read_exact(offset, count))

  window = Window { ..sample.usual, channels: Set.of([i32(2)]) }
  for limit in [334, 333] {
    clicks = recording.clicks(
      window,
      (offset, count) => file.read_exact(offset, count),
      limit,
    ) catch photons.Error(error) {
      Console.print(error.problem.name)
      continue
    }

    Console.print("{clicks.size} clicks")
  }
}
