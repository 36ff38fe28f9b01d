// One babbling voice. It sings each syllable's vowel as a stack of harmonics, shaped by the two
// resonances of a child's mouth, and starts it with a rough consonant.
import math { tau }
import ../play/lines { syllable_ticks, ticks_per_second }
import ../play/syllables { Syllable, Vowel }
import ../rules/hearing { Delivery, Voice }
import ./signal { Biquad, amplitude, eased }

const harmonic_count = 14

// The worst distortion is judged to be as loud as its voice, so a wave that's cut off all the way
// has to have twice the power.
const clipped_peak = 1.414

const syllable_seconds = F64(syllable_ticks) / F64(ticks_per_second)

// One syllable as it's to be sounded. `start` is its first tick, which tells it from the last one.
pub data Utterance { start: Int, syllable: Syllable, delivery: Delivery, pitch: F64, voice: Voice }

table resonances_of(vowel: Vowel) -> (F64, F64) {
  :ah => (1000.0, 1500.0)
  :eh => (680.0, 2400.0)
  :ee => (380.0, 3000.0)
  :oh => (600.0, 1050.0)
  :oo => (420.0, 1150.0)
}

pub type Throat {
  rate: F64,
  start: Int = -1,
  age: F64 = 0.0,
  phase: F64 = 0.0,
  pitch: F64 = 260.0,
  low: F64 = 500.0,
  high: F64 = 1500.0,
  gain: F64 = 0.0,
  drive: F64 = 1.0,
  shares: Shares = Shares {},
  weights: [F64; harmonic_count] = [0.0; harmonic_count],
  low_band: Biquad = Biquad(),
  high_band: Biquad = Biquad(),
  teeth: Biquad = Biquad(),
}

// How much of each kind of sound a voice is making.
data Shares { tone: F64 = 0.0, breath: F64 = 0.0, consonant: F64 = 0.0 }

pub fn Throat.new(rate: F64) -> Throat { Throat { rate } }

fn shares_of(utterance: Utterance, age: F64) -> Shares {
  match utterance.syllable.onset {
    :hiss if age < 0.05 => return Shares { consonant: 0.45 }
    :click if age < 0.012 => return Shares { consonant: 0.8 }
    :click if age < 0.03 => return Shares {}
    else => {}
  }

  // The swell rises and falls over the syllable, and averages out near unit power.
  swell = 1.4 * (math.pi * min(age / syllable_seconds, 0.97)).sin().sqrt()
  if utterance.delivery == :whisper {
    Shares { breath: swell }
  } else {
    Shares { tone: swell, breath: 0.1 }
  }
}

// Adds the next stretch of this voice to `bus`. `noise` is as long as that, and has unit power.
pub fn Throat.add_to(edit self, edit bus: [F64], noise: [F64], utterance: Utterance?) {
  var wanted = Shares {}, wanted_gain = 0.0
  if utterance is some(it) {
    @shape_mouth(it, F64(bus.size) / @rate)
    wanted = shares_of(it, @age)
    wanted_gain = amplitude(it.voice.level)
  } else if @gain < 1e-6 {
    return
  }

  quickly = 200.0 / @rate
  for i, edit sample in bus {
    @gain = eased(@gain, wanted_gain, quickly)
    @shares.tone = eased(@shares.tone, wanted.tone, quickly)
    @shares.breath = eased(@shares.breath, wanted.breath, quickly)
    @shares.consonant = eased(@shares.consonant, wanted.consonant, quickly)
    sample += @gain * @next(noise[i])
  }
}

fn Throat.shape_mouth(edit self, utterance: Utterance, seconds: F64) {
  @age = if utterance.start == @start { @age + seconds } else { 0.0 }
  @start = utterance.start
  is_humming = utterance.syllable.onset == :hum and @age < 0.05
  (low, high) = if is_humming { (280.0, 1100.0) } else { resonances_of(utterance.syllable.vowel) }
  glide = min(seconds * 45.0, 1.0)
  @low = eased(@low, low, glide)
  @high = eased(@high, high, glide)
  @pitch = eased(@pitch, utterance.pitch * (1.04 - 0.4 * min(@age, syllable_seconds)), glide)
  @drive = if utterance.voice.distortion is some(level) {
    1.0 + 40.0 * amplitude(level)
  } else {
    1.0
  }

  @low_band.pass_band(@low, 160.0, @rate)
  @high_band.pass_band(@high, 260.0, @rate)
  @teeth.pass_band(5200.0, 2200.0, @rate)
  @weigh_harmonics(if utterance.delivery == :shout { 0.9 } else { 0.45 })
}

fn resonance(hertz: F64, center: F64, width: F64) -> F64 {
  off = (hertz - center) / width
  1.0 / (1.0 + off * off)
}

// The weights are scaled to unit power, so that every vowel is as loud as the model says.
fn Throat.weigh_harmonics(edit self, brightness: F64) {
  var power = 0.0
  for i in 0..harmonic_count {
    hertz = F64(i + 1) * @pitch
    shape =
      0.3 / F64(i + 1) + resonance(hertz, @low, 150.0) + brightness * resonance(hertz, @high, 230.0)
    weight = if hertz < @rate / 2.0 { shape } else { 0.0 }
    @weights[i] = weight
    power += weight * weight / 2.0
  }

  for edit weight in @weights { weight /= power.sqrt() }
}

fn Throat.next(edit self, noise: F64) -> F64 {
  @phase = (@phase + @pitch / @rate).floor_mod(1.0)

  // Each harmonic's sine follows from the two below it, which saves calling `sin` for them all.
  twice_cosine = 2.0 * (tau * @phase).cos()
  var below = 0.0, sine = (tau * @phase).sin(), tone = 0.0
  for weight in @weights {
    tone += weight * sine
    above = twice_cosine * sine - below
    below = sine
    sine = above
  }

  breath = 0.6 * @low_band.next(noise) + 0.8 * @high_band.next(noise)
  clean = @shares.tone * tone + @shares.breath * breath + @shares.consonant * @teeth.next(noise)
  if @drive > 1.0 { (clean * @drive).clamp(-clipped_peak, clipped_peak) } else { clean }
}
