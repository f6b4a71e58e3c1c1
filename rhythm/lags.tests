import ../demo/lab
import ../tests/helpers/batches { of_clicks }

fn all_lags(batch: Batch, min_lag: Int, window: Int) -> List<Int> {
  var lags = List<Int>()
  for i, time in batch.times {
    for later in i + 1..batch.times.size {
      lag = batch.times[later] - time - min_lag
      if lag >= window { break }
      if lag > 0 and batch.lanes[later] == batch.lanes[i] { lags.push(lag) }
    }
  }

  lags
}

test "every lag is between two clicks of one lane, and few are missed if there aren't enough" {
  batch = of_clicks(each(lab.fluorescence, lab.pixel_array).record(3000)).0
  sampler = Sampler(batch)
  for bits in 13..=28 by 3 {
    (found, all) = (sampler.lags(1 << bits, 1000), all_lags(batch, sampler.min_lag, 1 << bits))
    known = Set.of(all)
    expect found.values.all(lag => known.has(lag))
    expect found.values.size >= min(all.size * 3 / 4 - 2, 1000)
  }
}
