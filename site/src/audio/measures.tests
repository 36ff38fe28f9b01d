// Ways of measuring sound, for the tests.
import math { tau }

pub const test_rate = 16_000.0

pub fn decibels_of(samples: [F64]) -> F64 {
  10.0 * (math.dot(samples, samples) / F64(samples.size)).log10()
}

// How much of one frequency there is in the samples, on the same scale as `decibels_of`.
pub fn decibels_at(samples: [F64], hertz: F64) -> F64 {
  var along = 0.0, across = 0.0
  for i, sample in samples {
    angle = tau * hertz * F64(i) / test_rate
    along += sample * angle.cos()
    across += sample * angle.sin()
  }

  20.0 * (along.hypot(across) * F64(2.0).sqrt() / F64(samples.size)).log10()
}
