// These tests play a show through the synthesizer, and compare the sound with what was judged.
import ../play/blocking { Route, mark_of }
import ../play/lines { Word }
import ../play/playwright
import ../play/script { Disturbance, Script }
import ../rules/desk { Channel }
import ../rules/floor { Spot }
import ../rules/operators { attentive_desk, only }
import ./measures { decibels_at, decibels_of, test_rate }
import ./signal { amplitude }
import ./synth { Synth }

// At this volume nothing is loud enough to be bent by the limiter.
const low_volume = 0.25

data Recording { ended: Show, samples: List<F64>, per_tick: Size }

fn recorded(take play: Script, desk_for: fn(Show) -> Desk, rate: F64 = test_rate) -> Recording {
  per_tick = (rate / 50.0).to_int_clamped(1, 10_000)
  var now = Show(play), speakers = Synth(rate), samples = List<F64>()
  var block = List.filled(per_tick, F32(0.0))
  while not now.is_over() {
    board = desk_for(now)
    speakers.play(of_show(now, board, low_volume))
    speakers.fill(edit block)
    for sample in block { samples.push(F64(sample) / low_volume) }
    now.advance(board)
  }

  Recording { ended: now, samples, per_tick }
}

fn Recording.between(self, from: Int, to: Int) -> [F64] {
  @samples[from * @per_tick..to * @per_tick]
}

// Levels here are in decibels on the rules' scale, where a quiet hall is 36.
fn zero_level() -> F64 { 20.0 * amplitude(0).log10() }

fn Recording.level(self, from: Int, to: Int) -> F64 {
  decibels_of(@between(from, to)) - zero_level()
}

// How many decibels louder these words were played than they were judged, with all that competed.
fn Recording.excess(self, words: [Word]) -> F64 {
  var played = 0.0, judged = 0.0
  for word in words {
    played += F64(word.end - word.start) * F64(10.0).pow(@level(word.start, word.end) / 10.0)
    judged += F64(word.reception.voice + word.reception.others()) / 10.0
  }

  10.0 * (played / judged).log10()
}

// Everyone stands well clear of the loudspeakers, and says nothing.
fn bare_stage(length: Int) -> Script {
  Script { title: "Test", night: :opening, routes: [Route(mark_of(:knight)); cast_size], length }
}

// The last two shouts distort.
test "each actor's lines and gossip are played within 2 dB of how they're judged" {
  (actor, is_gossip) = (each(Actor.all), each(false, true))
  (delivery, fader) =
    each((Delivery.whisper, 9), (:speech, 0), (:speech, 9), (:shout, -6), (:shout, -2), (:shout, 9))
  line = Line { ..Line(actor, delivery, "Who has seen my royal teapot today?", 10), is_gossip }
  tape = recorded(Script { ..bare_stage(line.end), lines: [line] }, _ => only(actor, fader))
  expect tape.excess(tape.ended.script.lines[0].words).is_near(0.0, 2.0)
}

test "a shout that's judged to distort is played with its peaks cut off" {
  (fader, distorts) = each((-5, false), (0, true))
  line = Line(:queen, :shout, "Roar", 10)
  tape = recorded(Script { ..bare_stage(line.end), lines: [line] }, _ => only(:queen, fader))
  expect (tape.ended.script.lines[0].words[0].reception.distortion > 0) == distorts

  // A wave that's been cut off has peaks that are hardly above its average.
  middle = tape.between(14, 18)
  peak = middle.map(sample => sample.abs()).max() else 0.0
  expect (20.0 * peak.log10() - decibels_of(middle) < 4.0) == distorts
}

test "the piano, the baby, the phone and the rain are each played while they cover words" {
  noise = each(Noise.all)
  play = Script { ..bare_stage(300), disturbances: [Disturbance { noise, start: 100, end: 195 }] }
  tape = recorded(play, _ => Desk {})
  expect tape.level(100, 195).is_near(F64(noise.level) / 10.0, 2.0)
  expect tape.level(5, 100).is_near(36.0, 2.0) and tape.level(195, 300).is_near(36.0, 2.0)
}

test "a ring is played as it grows, and as it dies away once its microphone is closed" {
  // At 78 cm the note is A6. The ring climbs 0.8 dB a tick from 15 dB, and falls 1.5 from 60.
  actor = each(Actor.all)
  closed = each(Channel { is_muted: true }, Channel { fader: -18 })
  var play = bare_stage(100), after = only(actor, 9)
  play.routes[Int(actor)] = Route(Spot { x: 500, y: 78 })
  after.channels[Int(actor)] = closed
  tape = recorded(play, now => if now.tick < 80 { only(actor, 9) } else { after })
  for tick in 30..96 {
    judged = if tick < 80 { min(15.0 + 0.8 * F64(tick), 60.0) } else { 60.0 - 1.5 * F64(tick - 80) }
    expect (decibels_at(tape.between(tick, tick + 1), 1760.0) - zero_level()).is_near(judged, 2.0)
  }
}

// The filters stay off, since they change a voice's sound without counting against it.
test "all through a play, each line is played within 2 dB of how it's judged" {
  set_time_limit(120s)
  (play_number, rate) = each((7, test_rate), (116, 48_000.0))
  is_attentive = each(false, true)
  tape = recorded(
    playwright.write(play_number, :closing),
    now => if is_attentive { Desk { channels: attentive_desk(now).channels } } else { Desk {} },
    rate: rate,
  )

  for line in tape.ended.script.lines { expect tape.excess(line.words).is_near(0.0, 2.0) }
}
