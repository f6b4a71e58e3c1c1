// Splits each time into a count of the tagger's steps and a remainder.
//
// A common tick misses steps that aren't whole picoseconds, that restart at each pulse, or that a
// stray is off. But such steps make a rhythm, which a grid can follow as it would a fast laser's.
// The counts are then a batch of their own, in which only the laser's rhythm is left.

import ./sheet
import ./grid { Span }
import ./batch { Batch }
import ./pulses

// Returns the counts, and the bytes that lead from them back to the times. The spans have to cover
// the batch. They needn't fit it, which only costs bytes.
pub fn split(batch: Batch, spans: [Span]) -> (Batch, List<u8>) {
  arrivals = grid.split_all(batch.times, spans)
  var remainders = sheet.Builder(batch.lane_count)
  for i, arrival in arrivals { remainders.push(batch.lanes[i], arrival.delay) }

  var out = List<u8>()
  pulses.write_spans(spans, edit out)
  remainders.finish().write(edit out)
  (Batch { ..batch, times: arrivals.map(arrival => arrival.pulse) }, out)
}
