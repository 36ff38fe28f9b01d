// The sounds of the hall that don't go through the desk. Each is about unit power, and is a
// function of how many seconds it has been going.
import math { tau }
import ../play/script { Noise }
import ../rules/notes

// The scene-change tune, in which Miss Pym always misses the same note.
const tune: [notes.Note; 14] = [0, 4, 7, 12, 7, 4, 5, 9, 13, 12, 7, 11, 12, 12]
const note_seconds = 0.27

fn wave(hertz: F64, seconds: F64) -> F64 { (tau * hertz * seconds).sin() }

fn struck(hertz: F64, age: F64) -> F64 {
  overtones = wave(hertz, age) + 0.5 * wave(2.0 * hertz, age) + 0.2 * wave(3.0 * hertz, age)
  overtones * (-7.0 * age).exp() * min(age * 300.0, 1.0) * min((note_seconds - age) * 60.0, 1.0)
}

fn piano(seconds: F64) -> F64 {
  beat = (seconds / note_seconds).floor().to_int_clamped(0, tune.size - 1)
  age = min(seconds - F64(beat) * note_seconds, note_seconds)
  bass = notes.hertz(tune[beat / 3 * 3]) / 2.0
  2.1 * struck(notes.hertz(tune[beat]), age) + 1.2 * struck(bass, age)
}

fn baby(seconds: F64) -> F64 {
  age = seconds.floor_mod(0.95)
  if age > 0.75 { return 0.0 }
  cycles = 430.0 * age - 24.0 * (math.pi * age / 0.75).cos() + 0.25 * wave(8.0, age)
  wail =
    0.6 * wave(1.0, cycles) + wave(2.0, cycles) + 0.8 * wave(3.0, cycles) + 0.3 * wave(7.0, cycles)
  1.35 * wail * (math.pi * age / 0.75).sin().abs().sqrt()
}

fn phone(seconds: F64) -> F64 {
  age = seconds.floor_mod(0.11)
  step = (seconds / 0.11).floor().to_int_clamped(0, 1_000_000) % 8
  if step >= 6 { return 0.0 }
  2.3 * wave(notes.hertz([24, 28, 31][step % 3]), age) * (math.pi * age / 0.11).sin()
}

// A run of short bursts of noise, whose loudness is scattered so that no rhythm shows.
fn patter(seconds: F64, per_second: F64, hiss: F64) -> F64 {
  count = seconds * per_second
  loudness = (count.floor().sin() * 43_758.5).floor_mod(1.0)
  hiss * loudness * (-6.0 * count.floor_mod(1.0)).exp()
}

// `hiss` and `rumble` are noise of unit power, one bright and one dull.
pub fn sample_of(noise: Noise, seconds: F64, hiss: F64, rumble: F64) -> F64 {
  match noise {
    :piano => piano(seconds)
    :baby => baby(seconds)
    :phone => phone(seconds)
    :rain => 0.4 * rumble + 3.6 * patter(seconds, 53.0, hiss)
  }
}

pub fn murmur(seconds: F64, rumble: F64) -> F64 {
  rumble * (1.0 + 0.25 * wave(0.37, seconds) + 0.15 * wave(2.3, seconds))
}

// The crowd is from 0 to 1, and the more of it there is, the more hands are clapping.
pub fn applause(seconds: F64, crowd: F64, hiss: F64) -> F64 {
  few = patter(seconds * 9.0, 1.0, hiss)
    * (if (seconds * 9.0).floor_mod(3.0) < 1.0 { 1.0 } else { crowd })
  many = patter(seconds, 23.0, hiss) + patter(seconds, 37.3, hiss) + patter(seconds, 61.7, hiss)
  2.0 * few + 1.5 * crowd * many
}
