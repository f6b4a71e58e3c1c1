// Measures memory, for the programs that the scripts in test/ build.

import unix { Process }

// The most that this process has held, in bytes.
pub fn peak_memory() -> Int {
  :ok(_, _, peak) =
    Process.resource_usage() else panic("the system doesn't say what memory is used")
  peak
}
