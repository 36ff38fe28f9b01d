// The page's only connection to the device's speakers.
import browser
import sound
import ../booth
import ./mix { Mix }
import ./synth { Synth }

pub var volume_percent = 70

// This is true if the browser couldn't start the sound. The show can be played by sight.
pub var is_unavailable = false

var context: AudioContext? = none

// A browser allows sound only after a click or a key press, so call this from one.
pub fn wake() {
  if @context is none and window.supports("AudioContext") { @context = AudioContext() }
  @is_unavailable = @is_unavailable or @context is none
  resume()
}

action resume() {
  overlap if running

  audio = @context else return
  await audio.resume() catch _ { @is_unavailable = true }
}

pub fn set_volume(percent: Int) { @volume_percent = percent.clamp(0, 100) }

fn current_mix() -> Mix {
  // Squaring makes the slider feel even to the ear.
  volume = (F64(@volume_percent) / 100.0).powi(2)
  if booth.phase != :playing { return Mix {} }
  mix.of_show(booth.performance, booth.board, volume)
}

task feed {
  run while @context is not none

  audio = @context else return
  rate = F64(audio.sample_rate)
  var (node, kept) = await sound.keep(audio, () => Synth(rate), Synth.fill) else {
    @is_unavailable = true
    return
  }

  node.connect(audio.destination)
  loop {
    next = current_mix()
    is_silent = next.volume == 0.0
    await kept.run((edit it) => it.play(next))
    if is_silent { await until current_mix().volume > 0.0 } else { _ = await Window.next_frame() }
  }
}
