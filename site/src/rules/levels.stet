// Levels and gains are whole numbers of tenths of a decibel, so that the rules are exact. A gain
// of 0 dB is a factor of one, and adding two gains multiplies their factors.
pub const decibel = 10

// How loud a sound is, where the audience sits.
pub type Level = Int where 0 <= it <= 80 * decibel

// Writes a gain as it's printed on a desk, such as "+4.8" or "−12.0".
pub fn signed_decibels(gain: Int) -> Text {
  sign = if gain > 0 { "+" } else if gain < 0 { "−" } else { "" }
  "{sign}{gain.abs() / decibel}.{gain.abs() % decibel}"
}

expect [48, 0, -5, -120].map(signed_decibels) == ["+4.8", "0.0", "−0.5", "−12.0"]

// Sounds that play together add by their energies, and not by their levels.
pub type Energy = Int where 0 <= it <= 1_000_000_000

table energy_of_units(decibels: Int) -> Int {
  0    => 10
  1    => 13
  2    => 16
  3    => 20
  4    => 25
  5    => 32
  6    => 40
  7    => 50
  8    => 63
  else => 79
}

table energy_of_tens(tens: Int) -> Int {
  0    => 1
  1    => 10
  2    => 100
  3    => 1000
  4    => 10_000
  5    => 100_000
  6    => 1_000_000
  7    => 10_000_000
  else => 100_000_000
}

// The energy of one tick of sound, at this level rounded down to a whole decibel.
pub fn energy(level: Level) -> Energy {
  claim result > 0

  energy_of_units(level / decibel % 10) * energy_of_tens(level / decibel / 10)
}

// A louder sound never counts for less, and 10 dB more is ten times the energy.
pub proof fn energy_follows_level(softer: Level, louder: Level) {
  require softer <= louder

  claim energy(softer) <= energy(louder)
  claim if louder == softer + 100 { energy(louder) == 10 * energy(softer) }
}

// Four times the energy is 6 dB, less what's lost in rounding to whole decibels.
pub proof fn four_times_is_six_decibels(softer: Level, louder: Level) {
  claim if energy(louder) >= 4 * energy(softer) { louder > softer + 50 }
  claim if louder >= softer + 70 { energy(louder) > 4 * energy(softer) }
}

test "energy is ten times as much for each 10 dB" {
  for decibels in 0..=80 {
    exact = 10.0 * F64(10.0).pow(F64(decibels) / 10.0)
    expect F64(energy(decibels * decibel)).is_near(exact, exact * 0.035)
  }
}
