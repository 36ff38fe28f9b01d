// What the synthesizer should be playing at one moment. It's taken from the same Hall that the
// words are judged in, so what someone hears is what the audience hears.
import ../play/cast { Actor, cast_size }
import ../play/lines { Line, syllable_ticks }
import ../play/script { Noise }
import ../rules/desk { Desk, Filter }
import ../rules/hearing { Delivery, Voice }
import ../rules/levels { Level }
import ../rules/notes { Note }
import ../rules/show { Show }
import ./throat { Utterance }

pub data Tone { note: Note, level: Level }

// The default is silence. `volume` and `applause` run from 0 to 1.
pub data Mix {
  utterances: [Utterance?; cast_size] = [none; cast_size],
  rings: [Tone; cast_size] = [Tone { note: 0, level: 0 }; cast_size],
  filters: List<Filter> = [],
  noise: Noise? = none,
  noise_level: Level = 0,
  applause: F64 = 0.0,
  volume: F64 = 0.0,
}

table pitch_of(actor: Actor) -> F64 {
  :narrator => 270.0
  :queen    => 345.0
  :knight   => 235.0
  :wizard   => 195.0
  :dragon   => 390.0
  :tree     => 165.0
}

// A line starts high and sinks, unless it's a question, and each syllable hops a little.
fn intonation(line: Line, start: Int) -> F64 {
  through = F64(start - line.start) / F64(max(line.end - line.start, 1))
  is_question = line.words.last()?.text.ends_with("?") else false
  slope = if is_question { 7.0 * through * through - 1.0 } else { 2.0 - 4.0 * through }
  lift = if line.delivery == :shout { 5.0 } else { 0.0 }
  ((slope + lift + F64(start * 7 % 5 - 2) * 0.7) / 12.0).exp2()
}

fn utterance_of(now: Show, actor: Actor, voice: Voice) -> Utterance? {
  line = try now.script.line_of(actor, now.tick)
  word = try line.word_at(now.tick)
  index = (now.tick - word.start) / syllable_ticks
  start = word.start + index * syllable_ticks
  pitch = pitch_of(actor) * intonation(line, start)
  Utterance { start, syllable: word.syllables[index], delivery: line.delivery, pitch, voice }
}

pub fn of_show(now: Show, board: Desk, volume: F64) -> Mix {
  spec judged = now.hall(board)

  // Just the voices that are judged are played, gossip too, at the same levels and distortion.
  claim every actor: Actor {
    result.utterances[Int(actor)]?.voice == judged.voices[Int(actor)]
  }

  // Each ring is played at its level, even while it dies away behind a closed microphone.
  claim every actor: Actor {
    result.rings[Int(actor)] == Tone { note: now.note_of(actor), level: judged.rings[Int(actor)] }
  }

  // Whatever makes the hall louder than a quiet one is played, and nothing else is.
  claim result.noise == now.script.noise_at(now.tick) and result.applause == 0.0
  claim result.noise_level == judged.noise and (result.noise?.level else 360) == judged.noise
  claim result.filters == board.filters and identical(result.volume, volume)

  hall = now.hall(board)
  noise = now.script.noise_at(now.tick)
  var made = Mix { filters: board.filters.list(), noise, noise_level: hall.noise, volume }
  for actor in Actor.all {
    i = Int(actor)
    if hall.voices[i] is some(voice) { made.utterances[i] = utterance_of(now, actor, voice) }
    made.rings[i] = Tone { note: now.note_of(actor), level: hall.rings[i] }
  }

  made
}
