import ./measures { decibels_of, test_rate }

test "a band of noise keeps its power" {
  var band = Biquad(), noise = Hiss()
  band.pass_band(each(400.0, 3000.0), 200.0, test_rate)
  var samples = List<F64>()
  for _ in 0..32_000 { samples.push(band.next(noise.next())) }
  expect decibels_of(samples).is_near(0.0, 0.5)
}

test "a cut takes 12 dB off its own note, and leaves the one an octave up" {
  (hertz, change) = each((880.0, -12.0), (1760.0, 0.0))
  var cut = Biquad(), samples = List<F64>()
  cut.cut_band(880.0, 12.0, test_rate)
  for i in 0..8000 {
    samples.push(cut.next(1.414 * (tau * hertz * F64(i) / test_rate).sin()))
  }

  expect decibels_of(samples[4000..]).is_near(change, 0.3)
}
