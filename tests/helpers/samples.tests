// Fixed recordings that several files of tests read.

import photons { Click }
import ./frames { frames_of, older_frames_of }

// The *sample* is 10,000 clicks, one at each pulse, on the channels 1, 2 and 3 in turn. Raising its
// channels makes another recording with the same times.
pub fn sample_clicks(raised_by: Int = 0) -> List<Click> {
  List.filled_by(10_000, i => {
    Click { channel: i32(1 + i % 3 + raised_by), time: 12_500 * i + i * i % 1999 }
  })
}

// The sample's clicks, with three of them moved far out of order.
pub fn moved_clicks() -> List<Click> {
  var clicks = sample_clicks()
  clicks[10].time = Int.max_value()
  clicks[8500].time = 31_251_126
  clicks[9000].time = Int.min_value()
  clicks
}

// Returns the frames of a recording that's flushed after each 1,000 of these clicks.
pub fn in_thousands(clicks: [Click]) -> List<List<u8>> {
  frames_of(clicks.chunks(1000).map(part => copy part))
}

// The frames of a short recording in each format, of which today's is the last. That one has 36
// clicks in three blocks.
pub fn frames_by_format() -> List<List<List<u8>>> {
  clicks = moved_clicks()
  older.map(bytes => older_frames_of(bytes))
    + [frames_of([clicks[..30], clicks[30..31], clicks[9000..9005]])]
}

// One recording in each older format. Each has several blocks.
pub const older: List<List<u8>> = [copy pho1, copy pho2, copy pho3, copy pho4]

// The first format's packer wrote this: a block by pulses, and one of plain gaps.
pub const pho1: [u8] = embed "../pho1.bin"

const pho2: [u8] = embed "../stored/pho2-wild.bin"
const pho3: [u8] = embed "../stored/pho3-wild.bin"
const pho4: [u8] = embed "../stored/pho4-wild.bin"
