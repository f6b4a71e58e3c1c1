// Opens the sample from memory, with a way of reading that can't fail.

import photons { Recording }
import ./sample

fn main() {
  bytes = sample.packed()
  recording = Recording.open(bytes.size, (offset, count) => bytes.slice(offset, offset + count))
  Console.print("{recording.click_count} clicks")
}
