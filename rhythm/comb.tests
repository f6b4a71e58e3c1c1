import ../demo/lab { Setup, Tagger }
import ../tests/helpers/batches { of_clicks }
import ./search { Beat }

// Returns the step, and the share of clicks whose remainder is within one of the first lane's
// usual.
fn followed(setup: Setup, tagger: Tagger) -> (F64, F64)? {
  batch = of_clicks(setup.retime(setup.record(8000), tagger)).0
  track = drift.track(batch, Beat { frequency: 1.0 / setup.period, strength: 0.5 })
  (pulses, steps) = try follow(track else panic("the period is in range"), 1.0)
  var counts = List.filled(8000, 0)
  var delays = List.filled(8000, 0)
  var remainders = List.filled(8000, 0)
  pulses.split(0, batch.times, edit counts, edit delays)
  steps.split(0, delays, edit counts, edit remainders)
  usual = remainders.sorted()[4000]
  (
    grid.in_ticks(steps.steady_period()),
    F64(remainders.count(it => (it - usual).abs() <= 1)) / 8000.0,
  )
}

test "steps from each pulse of a drifting laser are found, and leave little over" {
  step = each(16.0, 25.0, 64.0, 81.03)
  found =
    followed(each(lab.fluorescence, lab.pixel_array), Tagger { step, counts_from_pulse: true })
  expect found is some((told, share)) and (told - step).abs() < 0.01 and share > 0.9
}

test "they're found in a pulse that's a few steps wide, and partly early" {
  found = followed(lab.photon_pairs, Tagger { step: 16.0, counts_from_pulse: true })
  expect found is some((told, share)) and told == 16.0 and share > 0.6
}

test "a tagger with no steps has no comb" {
  setup = each(lab.fluorescence, lab.photon_pairs, lab.pixel_array)
  expect followed(setup, Tagger { step: 1.0, counts_from_pulse: true }) is none
}
