import ./desk { Fader }

fn hall_with(delivery: Delivery, fader: Fader) -> Hall {
  var hall = Hall {}
  hall.voices[Int(Actor.queen)] = voice_through(Channel { fader }, delivery)
  hall
}

fn faders_that_carry(delivery: Delivery) -> (Int?, Int?) {
  var found = List<Int>()
  for fader in -18..=12 {
    if hall_with(delivery, fader).reception_of(:queen).is_heard() { found.push(fader) }
  }

  (found.first(), found.last())
}

test "a whisper needs the fader up, and a shout needs it down" {
  expect faders_that_carry(:whisper) == (5, 12)
  expect faders_that_carry(:speech) == (-6, 12)
  expect faders_that_carry(:shout) == (-17, -3)
}

test "a word needs four times the energy of all the other sounds together" {
  others = Reception { noise: 10, gossip: 20, rings: 30, distortion: 40 }
  expect Reception { ..others, voice: 400 }.is_heard()
  expect not Reception { ..others, voice: 399 }.is_heard()
  expect not Reception {}.is_heard()
}

test "a word is judged over its whole length" {
  clear = Reception { voice: 100, noise: 5 }
  covered = Reception { voice: 100, noise: 5, rings: 50 }
  expect not clear.plus(covered).is_heard()
  expect clear.plus(clear).plus(covered).is_heard()
}

test "each kind of sound can cover a word, and gets the blame" {
  expect hall_with(:speech, 0).reception_of(:queen).is_heard()

  var noisy = hall_with(:speech, 0)
  var gossipy = hall_with(:speech, 0)
  var howling = hall_with(:speech, 0)
  noisy.noise = 440
  gossipy.voices[Int(Actor.tree)] = Voice { level: 430 }
  howling.rings[Int(Actor.tree)] = 430
  receptions = [noisy, gossipy, howling, hall_with(:shout, 0)].map(it => it.reception_of(:queen))
  expect receptions.all(it => not it.is_heard())
  expect receptions.map(it => it.cause()) == [:too_quiet, :gossip, :feedback, :distortion]
}

// Six resting rings have more energy than this gossip, which comes through a closed microphone.
test "faint gossip that tips a word gets the blame, unless something rang during the word" {
  var hall = Hall { ..hall_with(:speech, -6), rings: [resting_ring; cast_size] }
  hall.voices[Int(Actor.tree)] = voice_through(Channel { is_muted: true }, :speech)
  var fainter = copy hall
  fainter.voices[Int(Actor.queen)] = voice_through(Channel { fader: -7 }, :speech)
  var stirring = copy fainter
  stirring.rings[Int(Actor.tree)] += 1

  faint = fainter.reception_of(:queen)
  start = hall.reception_of(:queen).plus(faint)
  quiet = start.plus(faint).plus(faint)
  rung = start.plus(stirring.reception_of(:queen)).plus(faint)
  expect not quiet.is_heard() and quiet.cause() == :gossip
  expect not rung.is_heard() and rung.cause() == :feedback
}

test "the meter's figure is the voice's level above the rest" {
  expect hall_with(:speech, 0).reception_of(:queen).lead().is_near(13.0, 0.1)
}

test "the meter reads 6 dB or more just when the word is heard, and stays near the truth" {
  for voice in 300..500 {
    reception = Reception { voice, noise: 100 }
    shown = reception.lead().to_fixed(1).to_float() else panic("it's a number")
    expect (shown >= 6.0) == reception.is_heard()
    expect shown.is_near(10.0 * (F64(voice) / 100.0).log10(), 0.125)
  }
}
