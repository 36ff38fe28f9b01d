// Turns a Mix into samples. This runs on the browser's audio thread.
import math { tau }
import ../play/cast { cast_size }
import ../rules/hearing { quiet_hall }
import ../rules/notes
import ./mix { Mix, Tone }
import ./noises
import ./safety
import ./signal { Biquad, Hiss, amplitude, eased }
import ./throat { Throat }
import ../rules/desk { filter_count }
import ../rules/feedback

// If the page stops sending mixes, the sound fades after this long, so that no howl is left on.
const patience_seconds = 0.5

const applause_level = 520

// The sine wave of one microphone's ring.
data Whistle { phase: F64 = 0.0, hertz: F64 = 440.0, gain: F64 = 0.0 }

pub type Synth {
  rate: F64,
  throats: [Throat; cast_size],
  current: Mix = Mix {},
  whistles: [Whistle; cast_size] = [Whistle {}; cast_size],
  cuts: [Biquad; filter_count] = [Biquad(); filter_count],
  hiss: Hiss = Hiss(),
  bright: Biquad = Biquad(),
  dull: Biquad = Biquad(),
  volume: F64 = 0.0,
  seconds: F64 = 0.0,
  noise_began: F64 = 0.0,
  last_told: F64 = 0.0,
  bus: List<F64> = [],
  white: List<F64> = [],
}

pub fn Synth.new(rate: F64) -> Synth {
  var made = Synth { rate, throats: [Throat(rate); cast_size] }
  made.bright.pass_band(1800.0, 2400.0, rate)
  made.dull.pass_band(300.0, 260.0, rate)
  made
}

pub fn Synth.play(edit self, take next: Mix) {
  if next.noise != @current.noise { @noise_began = @seconds }
  for i, filter in next.filters {
    @cuts[i].cut_band(notes.hertz(filter.note), F64(filter.cut_at(filter.note)) / 10.0, @rate)
  }

  @current = next
  @last_told = @seconds
}

pub fn Synth.fill(edit self, edit block: [F32]) {
  // Whatever the mix is, and whatever state the synthesizer is in, no sample reaches the cap.
  claim every sample in block { -0.5 < sample < 0.5 }

  @render(block.size)
  for i, edit sample in block { sample = safety.limited(F32(@bus[i])) }
}

// Leaves the next `count` samples in the bus. Only the voices go through the filters, since a
// ring's level already allows for them.
fn Synth.render(edit self, count: Size) {
  if @bus.size != count {
    @bus = List.filled(count, 0.0)
    @white = List.filled(count, 0.0)
  }

  @bus.fill(0.0)
  for edit sample in @white { sample = @hiss.next() }
  for i in 0..cast_size {
    @throats[i].add_to(edit @bus, @white, @current.utterances[i])
  }

  for edit cut in @cuts {
    for edit sample in @bus { sample = cut.next(sample) }
  }

  for i in 0..cast_size { @whistles[i].add_to(edit @bus, @current.rings[i], @rate) }
  @add_hall()
  wanted = if @seconds - @last_told > patience_seconds { 0.0 } else { @current.volume }
  for edit sample in @bus {
    @volume = eased(@volume, wanted, 60.0 / @rate)
    sample *= @volume
  }
}

fn Whistle.add_to(edit self, edit bus: [F64], tone: Tone, rate: F64) {
  wanted_gain = if tone.level > feedback.resting_ring { 1.414 * amplitude(tone.level) } else { 0.0 }
  wanted_hertz = notes.hertz(tone.note)
  if wanted_gain == 0.0 and @gain < 1e-6 {
    @hertz = wanted_hertz
    return
  }

  for edit sample in bus {
    @gain = eased(@gain, wanted_gain, 50.0 / rate)
    @hertz = eased(@hertz, wanted_hertz, 80.0 / rate)
    @phase = (@phase + @hertz / rate).floor_mod(1.0)
    sample += @gain * (tau * @phase).sin()
  }
}

fn Synth.add_hall(edit self) {
  murmur_gain = amplitude(min(@current.noise_level, quiet_hall))
  noise_gain = amplitude(@current.noise_level)
  applause_gain = amplitude(applause_level)
  for i, edit sample in @bus {
    @seconds += 1.0 / @rate
    (bright, dull) = (@bright.next(@white[i]), @dull.next(@white[i]))
    sample += murmur_gain * noises.murmur(@seconds, dull)
    if @current.noise is some(noise) {
      sample += noise_gain * noises.sample_of(noise, @seconds - @noise_began, bright, dull)
    }

    if @current.applause > 0.0 {
      sample += applause_gain * noises.applause(@seconds, @current.applause, bright)
    }
  }
}
