test "the transform matches its definition" {
  spikes = [(0, 1.0), (3, 2.0), (1234, -1.5), (4095, 0.5), (4100, 0.7), (8191, 1.0)]
  var samples = List.filled(size, F32(0))
  for (at, height) in spikes { samples[at] = F32(height) }
  for k, magnitude in magnitudes(samples, size / 2) {
    angle = tau * (F64(k) + 0.5) / F64(size)
    re = spikes.sum(((at, height)) => height * (angle * F64(at)).cos())
    im = spikes.sum(((at, height)) => height * (angle * F64(at)).sin())
    expect (F64(magnitude) - re.hypot(im)).abs() < 1e-4
  }
}

test "the quick phasor is within 0.0005 of a turn" (thousandths: i16) {
  turns = F64(thousandths) / 1000.0
  expect Phasor.at(phase_of(turns)).against(Phasor.exactly_at(turns)).turns().abs() < 0.0005
}

test "the vector sines are within 0.002" (phase: i32) {
  exact = Phasor.exactly_at(F64(phase) / 4_294_967_296.0)
  expect (F64(sine(phase)) - exact.im).abs() < 0.002
    and (F64(cosine(phase)) - exact.re).abs() < 0.002
}

test "a rate moves the phase exactly, however long the time" (ticks: Int) {
  // Both of this frequency's bits are finer than a phase.
  rate = rate_of((0.5).powi(66) + (0.5).powi(100))
  expect advance(rate, ticks) == Int((i128(ticks) * ((1 << 34) + 1)) >> 36)
}
