import ../play/cast { Actor }
import ../play/playwright
import ../play/script { Noise }
import ../rules/desk { Channel, Desk, Filter }
import ../rules/show { Show }
import ./measures { decibels_at, decibels_of, test_rate }
import ../rules/levels

// One tick's worth of samples.
fn next_block(edit synth: Synth) -> List<F64> {
  var block = List.filled(320, F32(0.0))
  synth.fill(edit block)
  block.map(sample => F64(sample))
}

fn heard_for(ticks: Int, held: Mix) -> List<F64> {
  var synth = Synth(test_rate), samples = List<F64>()
  for _ in 0..ticks {
    synth.play(held)
    samples += next_block(edit synth)
  }

  samples[3200..].list()
}

fn modeled(level: levels.Level) -> F64 { 20.0 * amplitude(level).log10() }

fn howl() -> Mix {
  var ringing = Mix { volume: 1.0 }
  ringing.rings[2] = Tone { note: 21, level: 550 }
  ringing
}

test "a ring sounds at its note and its level, which the volume scales" {
  expect decibels_at(heard_for(20, howl()), 880.0).is_near(modeled(550), 0.2)
  halved = heard_for(20, Mix { ..howl(), volume: 0.5 })
  expect decibels_at(halved, 880.0).is_near(modeled(490), 0.2)
  expect heard_for(20, Mix { ..howl(), volume: 0.0 }).all(sample => sample == 0.0)
}

test "each of the hall's noises is played within 2 dB of its modeled level" (noise: Noise?) {
  level = noise?.level else quiet_hall
  samples = heard_for(110, Mix { noise, noise_level: level, volume: 1.0 })
  expect decibels_of(samples).is_near(modeled(level), 2.0)
}

test "a howl fades by itself if the page stops sending mixes" {
  var synth = Synth(test_rate)
  synth.play(howl())
  var levels_heard = List<F64>()
  for _ in 0..40 { levels_heard.push(decibels_of(next_block(edit synth))) }
  expect levels_heard[20] > -25.0 and levels_heard[39] < -100.0
}

// Plays the first ticks of a show, and gives the sound from `from` on.
fn show_sound(board: Desk, from: Int, to: Int) -> List<F64> {
  var now = Show(playwright.write(7, :rehearsal)), synth = Synth(test_rate), samples = List<F64>()
  for tick in 0..to {
    synth.play(mix.of_show(now, board, 1.0))
    block = next_block(edit synth)
    if tick >= from { samples += block }
    now.advance(board)
  }

  samples
}

test "muting the actor who's speaking leaves only the sound of the hall" {
  var muted = Desk {}
  muted.channels[Int(Actor.narrator)].is_muted = true
  expect decibels_of(show_sound(Desk {}, 210, 300)).is_near(modeled(490), 2.0)
  expect decibels_of(show_sound(muted, 210, 300)).is_near(modeled(quiet_hall), 2.0)
}

test "a filter takes its band out of the voices" {
  var filtered = Desk {}
  filtered.filters[1] = Filter { note: 14, is_on: true }
  before = decibels_at(show_sound(Desk {}, 210, 300), notes.hertz(14))
  expect decibels_at(show_sound(filtered, 210, 300), notes.hertz(14)).is_near(before - 12.0, 2.0)
}

test "with every fader at the top, the sound presses against the cap and stays under it" {
  samples = show_sound(Desk { channels: [Channel { fader: 12 }; 6] }, 0, 500)
  peak = samples.map(sample => sample.abs()).max() else 0.0
  expect 0.45 < peak < 0.5
}

test "a full house claps louder than a cold one, but never as loud as a howl" {
  [cold, full] = [0.17, 1.0].map(applause => decibels_of(heard_for(100, Mix {
    applause,
    volume: 1.0,
  }))) else panic("there are two")

  expect modeled(quiet_hall) < cold and cold + 3.0 < full and full < modeled(550)
}
