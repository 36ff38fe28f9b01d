// The notes that a microphone can ring at. They're counted in semitones from middle C, over three
// octaves.
pub const highest_note = 36

pub type Note = Int where 0 <= it <= highest_note

const middle_c_hertz = 261.626
const sound_centimeters_per_second = 34_300.0
const waves_in_loop = 4.0
const letters: List<Text> = ["C", "C♯", "D", "D♯", "E", "F", "F♯", "G", "G♯", "A", "A♯", "B"]

pub fn name(note: Note) -> Text { "{letters[note % 12]}{4 + note / 12}" }

pub fn is_sharp(note: Note) -> Bool { note % 12 is 1 | 3 | 6 | 8 | 10 }

pub fn hertz(note: Note) -> F64 { middle_c_hertz * (F64(note) / 12.0).exp2() }

// A loop rings where a whole number of waves fits between the loudspeaker and the microphone. In
// this hall that's four waves, rounded to the nearest note, so half the distance is an octave up.
pub fn ringing_at(centimeters: Int) -> Note {
  frequency = waves_in_loop * sound_centimeters_per_second / F64(max(centimeters, 1))
  (12.0 * (frequency / middle_c_hertz).log2()).round().to_int_clamped(0, highest_note)
}
