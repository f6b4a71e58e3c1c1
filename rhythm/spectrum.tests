test "the transform matches its definition" {
  spikes = [(0, 1.0), (3, 2.0), (1234, -1.5), (4095, 0.5), (8191, 1.0)]
  var samples = List.filled(size, F32(0))
  for (at, height) in spikes { samples[at] = F32(height) }
  for k, magnitude in magnitudes(samples) {
    re = spikes.sum(((at, height)) => height * (tau * F64(at * k) / F64(size)).cos())
    im = spikes.sum(((at, height)) => height * (tau * F64(at * k) / F64(size)).sin())
    expect (F64(magnitude) - re.hypot(im)).abs() < 1e-4
  }
}

test "the quick phasor is within 0.0015 of a turn" (thousandths: i16) {
  turns = F64(thousandths) / 1000.0
  expect Phasor.at(turns).against(Phasor.exactly_at(turns)).turns().abs() < 0.0015
}
