// Puts the claims about each stage together, by calling them as model/block.stet does, and those
// about reading a window, by calling it as a user does.

import ./entropy/decoder { Decoder }
import ./entropy/encoder { Encoder }
import ./entropy/shape { Shapes }
import ./entropy/wire { Malformed }
import ./model/batch { Batch, Click, Legend, channel_of, max_clicks }
import ./model/intake { Intake }
import ./model/layout { Layout, strip_size }
import ./model/run
import ./model/strip { Origin, Strip }
import ./model/ties { Pairing }
import ./stream/frame { Error }
import ./stream/recording { Recording }
import ./stream/window { Window }

// All that's learned about a block, rightly or wrongly. Its lanes take the layout's blind intervals
// in turn, and `shapes` are for each column that it might have.
pub data Guesses {
  layout: Layout,
  pairings: List<Pairing>,
  shapes: [Shapes; 4],
  counts_pairs: Bool,
}

// Codes the strip of a block's clicks that begins at `start`, and returns what it decodes to. The
// decoder is handed what a block's header would tell it.
pub fn round_trip(clicks: [Click], start: Size, guesses: Guesses) -> List<Click> fails Malformed {
  require start < clicks.size <= max_clicks, start % strip_size == 0

  spec timing = guesses.layout.timing

  proved require timing.covers(clicks.size) and (timing.pulses is not none or timing.steps is none)

  // Every click comes back with its time and channel, in its place.
  claim succeeds and result == clicks[start..min(start + strip_size, clicks.size)]

  var gathered = Intake()
  gathered.add(clicks)
  (batched, legend) = gathered.take_batch()
  (lane_count, blinds) = (batched.lane_count, guesses.layout.blinds)
  given = Layout {
    ..guesses.layout,
    lane_count,
    blinds: List.filled_by(
      if blinds.is_empty() { 0 } else { lane_count },
      lane => blinds[lane % blinds.size],
    ),
  }

  var encoders = List<Encoder>(), decoders = List<Decoder>()
  for at, column in given.columns() {
    invariant encoders.size == at and decoders.size == at
    invariant every i, coder in decoders { identical(coder.code, encoders[i].code) }

    encoders.push(Encoder(guesses.shapes[Int(column)]))
    decoders.push(Decoder(encoders[at].code))
  }

  end = min(start + strip_size, clicks.size)
  prove every at, click in clicks { legend.leads_to(batched, at, click) }
  proof has_rare_channels(batched, legend, clicks, start, end)
  (bytes, _) =
    strip.encode(batched, given, guesses.pairings, encoders, start, 0, guesses.counts_pairs)
  coded = Strip {
    bytes,
    first_pulse: run.pulse_of(batched, given.timing, start),
    rare_channels: legend.rare_channels[
      rare_before(batched, legend, start)..rare_before(batched, legend, end)
    ],
  }

  spec origin = Origin {
    coded: strip.coded(batched, given, guesses.pairings, encoders, start),
    clicks: clicks[start..end],
  }

  prove origin.coded.is_valid()
  prove origin.has_clicks(legend, coded.rare_channels)
  var decoded = List.filled(end - start, Click { channel: 0, time: 0 })
  _ = coded.decode(given, decoders, legend, start, edit decoded, proof_only(origin))
  decoded
}

fn rare_before(batched: Batch, legend: Legend, end: Size) -> Size {
  require end <= batched.lanes.size

  batched.lanes[..end].count(lane => lane == legend.channels.size)
}

// Some of a batch's clicks have a part of its rare channels to themselves.
proof fn has_rare_channels(
  batched: Batch,
  legend: Legend,
  clicks: [Click],
  start: Size,
  end: Size,
) {
  spec from = rare_before(batched, legend, start)
  spec to = rare_before(batched, legend, end)
  spec lanes = batched.lanes[start..end]

  require start <= end <= clicks.size, clicks.size == batched.lanes.size
  require every at, click in clicks { legend.leads_to(batched, at, click) }

  claim from <= to <= legend.rare_channels.size
    and to - from == lanes.count(lane => lane == legend.channels.size)
  claim every i in 0..lanes.size {
    channel_of(legend.channels, legend.rare_channels[from..to], lanes, i)
      == some(Int(clicks[start + i].channel))
  }

  spec shared = legend.channels.size
  prove every at in 0..end + 1 {
    batched.lanes[..at].count(lane => lane == shared) <= legend.rare_channels.size
  }

  prove every i in 0..lanes.size + 1 {
    batched.lanes[..start + i].count(lane => lane == shared)
      == from + lanes[..i].count(lane => lane == shared)
  }

  prove every i in 0..lanes.size {
    lanes[..i + 1].count(lane => lane == shared) <= lanes.count(lane => lane == shared)
  }
}

// Opens what's left of a recording, and takes a window from it a block at a time. The reads get
// these `answers` in turn, so they stand for any bytes, even ones that change or fall short.
// Returns the last block's clicks.
pub fn read_window(size: Size, window: Window, answers: [List<u8>?]) -> List<Click> fails Error {
  // The count of clicks overflows after 2^46 blocks, whose index wouldn't fit in any memory.
  claim never panics except [Recording.add]
  claim terminates

  var asked: Size = 0, last = List<Click>()
  (opened, _) = Recording.salvage(size, (_, _) => next_answer(answers, edit asked))
  var blocks = opened.blocks(window)
  while blocks.next((_, _) => next_answer(answers, edit asked)) is some(block) {
    decreases blocks.left()

    last = block.clicks
  }

  last
}

fn next_answer(answers: [List<u8>?], edit asked: Size) -> List<u8>? {
  answer = try answers.get(asked)
  asked += 1
  answer
}
