// The last thing that every sample passes through on its way to someone's ears.

// Half of what the device can play, which is 6 dB below full scale.
pub const cap: F32 = 0.5

// Below this a sample is left alone. Above it, it's bent toward the cap, which is gentler on the
// ear than chopping it off.
const knee: F32 = 0.35

pub fn limited(sample: F32) -> F32 {
  claim -0.5 < result < 0.5
  claim if -0.35 <= sample <= 0.35 { result == sample }

  if sample.is_nan() { return 0.0 }
  if -knee <= sample <= knee { return sample }
  room = cap - knee - 0.01
  bent = knee + room * ((sample.abs() - knee) / room).tanh()
  size = if knee <= bent < cap { bent } else { knee }
  if sample > 0.0 { size } else { -size }
}

expect limited(F32.nan()) == 0.0 and limited(F32.infinity()).is_near(0.49, 0.001)
expect limited(-1e30).is_near(-0.49, 0.001) and 0.35 < limited(0.4) < limited(0.45) < 0.45
