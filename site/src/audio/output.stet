// The page's only connection to the device's speakers.
import browser
import sound
import ../booth
import ./mix { Mix }
import ./synth { Synth }

pub var volume_percent = 85

// This is true if the browser couldn't start the sound. The show can be played by sight.
pub var is_unavailable = false

var context: AudioContext? = none
var clapping = 0.0

// A browser allows sound only after a click or a key press, so call this from one.
pub fn wake() {
  if @context is none and window.supports("AudioContext") { @context = AudioContext() }
  @is_unavailable = @is_unavailable or @context is none
  resume()
}

action resume() {
  overlap if running

  audio = @context else return
  await audio.resume() catch _ { @is_unavailable = true }
}

pub fn set_volume(percent: Int) { @volume_percent = percent.clamp(0, 100) }

fn current_mix() -> Mix {
  // Squaring makes the slider feel even to the ear.
  volume = (F64(@volume_percent) / 100.0).powi(2)
  match booth.phase {
    :playing => mix.of_show(booth.performance, booth.board, volume)
    :reviewed(written) if @clapping > 0.0 => Mix {
      applause: F64(written.stars() + 1) / 6.0,
      volume: volume * min(@clapping, 1.0),
    }
    else => Mix {}
  }
}

// The audience claps for four seconds, and fades over the last two.
task applaud {
  run while booth.phase is :reviewed(_)

  for step in reverse 0..=40 {
    @clapping = F64(step) / 20.0
    await sleep(100ms)
  }
}

task feed {
  run while @context is not none

  audio = @context else return
  rate = F64(audio.sample_rate)
  var (node, kept) = await sound.keep(audio, () => Synth(rate), Synth.fill) else {
    @is_unavailable = true
    return
  }

  node.connect(audio.destination)
  loop {
    next = current_mix()
    is_silent = next.volume == 0.0
    await kept.run((edit it) => it.play(next))
    if is_silent { await until current_mix().volume > 0.0 } else { _ = await Window.next_frame() }
  }
}
