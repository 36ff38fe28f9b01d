// Levels and gains are whole numbers of tenths of a decibel, so that the rules are exact. A gain
// of 0 dB is a factor of one, and adding two gains multiplies their factors.
pub const decibel = 10

// How loud a sound is, where the audience sits.
pub type Level = Int where 0 <= it <= 80 * decibel

// Writes a gain as it's printed on a desk, such as "+4.8" or "−12.0".
pub fn signed_decibels(gain: Int) -> Text {
  sign = if gain > 0 { "+" } else if gain < 0 { "−" } else { "" }
  "{sign}{gain.abs() / decibel}.{gain.abs() % decibel}"
}

expect [48, 0, -5, -120].map(signed_decibels) == ["+4.8", "0.0", "−0.5", "−12.0"]
