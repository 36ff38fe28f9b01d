// Small parts that the synthesizer is built from.
import math { tau }
import ../rules/hearing { overload_level }
import ../rules/levels { Level }

// The loudest voice has this root-mean-square amplitude, where 1.0 is all that the device can play.
const loudest_amplitude = 0.16

// The amplitude at which a modeled level is really played.
pub fn amplitude(level: Level) -> F64 {
  loudest_amplitude * F64(10.0).pow(F64(level - overload_level) / 200.0)
}

// Moves a value part of the way to its target, so that a change doesn't click.
pub fn eased(value: F64, target: F64, share: F64) -> F64 { value + (target - value) * share }

// White noise of unit power. The generator is small enough to stay fast in JavaScript's numbers.
pub type Hiss { state: Int = 1 }

pub fn Hiss.new() -> Hiss { Hiss {} }

pub fn Hiss.next(edit self) -> F64 {
  @state = @state * 48_271 % 2_147_483_647
  (F64(@state) / 1_073_741_823.5 - 1.0) * 1.732
}

// A two-pole filter, with the formulas of Robert Bristow-Johnson's Audio EQ Cookbook. It passes
// everything until it's tuned.
pub type Biquad {
  b0: F64 = 1.0,
  b1: F64 = 0.0,
  b2: F64 = 0.0,
  a1: F64 = 0.0,
  a2: F64 = 0.0,
  first: F64 = 0.0,
  second: F64 = 0.0,
}

pub fn Biquad.new() -> Biquad { Biquad {} }

// The angle that a frequency turns through in one sample. A device with a low sample rate can't
// play the highest ones, and a filter that was tuned to one would be unstable.
fn turn_of(hertz: F64, rate: F64) -> F64 { tau * min(hertz / rate, 0.45) }

// Passes one band, scaled so that white noise comes out with the power that it went in with.
pub fn Biquad.pass_band(edit self, hertz: F64, width: F64, rate: F64) {
  turn = turn_of(hertz, rate)
  alpha = turn.sin() * width / (2.0 * hertz)
  @b0 = (alpha / (1.0 + alpha)).sqrt()
  @b1 = 0.0
  @b2 = -@b0
  @a1 = -2.0 * turn.cos() / (1.0 + alpha)
  @a2 = (1.0 - alpha) / (1.0 + alpha)
}

// Cuts a band about three semitones wide.
pub fn Biquad.cut_band(edit self, hertz: F64, decibels: F64, rate: F64) {
  turn = turn_of(hertz, rate)
  alpha = turn.sin() / 12.0
  depth = F64(10.0).pow(-decibels / 40.0)
  scale = 1.0 + alpha / depth
  @b0 = (1.0 + alpha * depth) / scale
  @b1 = -2.0 * turn.cos() / scale
  @b2 = (1.0 - alpha * depth) / scale
  @a1 = @b1
  @a2 = (1.0 - alpha / depth) / scale
}

pub fn Biquad.next(edit self, input: F64) -> F64 {
  output = @b0 * input + @first
  @first = @b1 * input - @a1 * output + @second
  @second = @b2 * input - @a2 * output
  output
}
