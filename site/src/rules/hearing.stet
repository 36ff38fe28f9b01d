// What the audience hears. A word is heard if, over its whole length, it stands at least 6 dB
// above all the other sounds together.
import ../play/cast { Actor, cast_size }
import ./desk { Channel }
import ./feedback { resting_ring }
import ./levels { Energy, Level, decibel, energy }

// Four times the energy is 6 dB.
pub const clear_ratio = 4

// Even a hall full of parents on their best behavior makes this much noise.
pub const quiet_hall = 36 * decibel

// The desk can't pass a voice any louder than this, and turns the excess into distortion.
pub const overload_level = 62 * decibel

// A child's own voice reaches the seats this much more faintly than through a fader at 0 dB.
const unaided_loss = 28 * decibel

// The levels are those with the fader at 0 dB.
pub table Delivery | level: Level | manner: Str {
  whisper          | 380          | "whispering"
  speech           | 490          | ""
  shout            | 670          | "shouting"
}

// One voice as it reaches the audience, with any distortion that it causes.
pub data Voice { level: Level, distortion: Level? = none }

pub fn voice_through(channel: Channel, delivery: Delivery) -> Voice {
  if not channel.is_open() { return Voice { level: delivery.level - unaided_loss } }
  amplified = delivery.level + channel.fader * decibel
  if amplified <= overload_level { return Voice { level: amplified } }
  distortion = min(50 * decibel + 2 * (amplified - overload_level), overload_level)
  Voice { level: overload_level, distortion }
}

// Everything that sounds in the hall at one moment. The lists have a place for each actor.
pub data Hall {
  voices: [Voice?; cast_size] = [none; cast_size],
  rings: [Level; cast_size] = [0; cast_size],
  noise: Level = quiet_hall,
} where noise >= quiet_hall

// The energy of a word, and of each kind of sound that competed with it.
pub data Reception {
  voice: Int = 0,
  noise: Int = 0,
  chatter: Int = 0,
  howl: Int = 0,
  distortion: Int = 0,
}

fn voice_energy(voice: Voice?) -> Energy {
  if voice is some(it) { energy(it.level) } else { 0 }
}

fn distortion_energy(voice: Voice?) -> Energy {
  if voice?.distortion is some(level) { energy(level) } else { 0 }
}

// How one actor comes across during one tick.
pub fn Hall.reception_of(self, actor: Actor) -> Reception {
  voice = voice_energy(@voices[Int(actor)])
  Reception {
    voice,
    noise: energy(@noise),
    chatter: @voices.sum(other => Int(voice_energy(other))) - voice,
    howl: @rings.sum(ring => Int(energy(ring))),
    distortion: @voices.sum(other => Int(distortion_energy(other))),
  }
}

pub fn Reception.plus(self, more: Reception) -> Reception {
  Reception {
    voice: @voice + more.voice,
    noise: @noise + more.noise,
    chatter: @chatter + more.chatter,
    howl: @howl + more.howl,
    distortion: @distortion + more.distortion,
  }
}

pub fn Reception.others(self) -> Int { @noise + @chatter + @howl + @distortion }

pub fn Reception.is_heard(self) -> Bool {
  claim result == (@voice > 0 and @voice >= 4 * (@noise + @chatter + @howl + @distortion))

  @voice > 0 and @voice >= clear_ratio * @others()
}

// How many decibels the voice stands above the rest. This is for the meter, and decides nothing.
pub fn Reception.lead(self) -> F64 {
  10.0 * (F64(max(@voice, 1)) / F64(max(@others(), 1))).log10()
}

pub table Cause | label: Str {
  too_quiet     | "too quiet"
  chatter       | "under gossip"
  howl          | "under feedback"
  distortion    | "distorted"
}

// What to blame for a lost word. If the hall alone would have covered it, it was too quiet.
// Otherwise it's the loudest of the other sounds.
pub fn Reception.cause(self) -> Cause {
  if @voice < clear_ratio * @noise or @voice == 0 { return :too_quiet }
  if @howl >= max(@chatter, @distortion) { return :howl }
  if @chatter >= @distortion { :chatter } else { :distortion }
}

// Two people who talk at once are never both heard.
pub proof fn one_voice_at_a_time(hall: Hall, first: Actor, second: Actor) {
  require first != second

  claim not (hall.reception_of(first).is_heard() and hall.reception_of(second).is_heard())
}

// Nothing gets across while its microphone is closed, not even a shout.
pub proof fn closed_is_unheard(hall: Hall, actor: Actor, channel: Channel, delivery: Delivery) {
  require not channel.is_open(), hall.voices[Int(actor)] == voice_through(channel, delivery)

  claim not hall.reception_of(actor).is_heard()
}

// How a word comes across, given the hall in each of its ticks.
spec fn over_word(halls: [Hall], actor: Actor) -> Reception {
  last = halls.last() else return Reception {}
  over_word(halls[..halls.size - 1], actor).plus(last.reception_of(actor))
}

// No word is blamed on feedback if nothing rang while it was said.
pub proof fn no_ring_no_blame(halls: [Hall], actor: Actor) {
  require every hall in halls {
    every ring in hall.rings { ring <= resting_ring }
  }

  claim over_word(halls, actor).cause() != :howl
}

// The same voice in the same hall, with nobody else talking, no distortion and nothing ringing.
spec fn undisturbed(hall: Hall, actor: Actor) -> Hall {
  var alone = Hall { noise: hall.noise, rings: [resting_ring; cast_size] }
  if hall.voices[Int(actor)] is some(voice) {
    alone.voices[Int(actor)] = Voice { level: voice.level }
  }

  alone
}

// A word is too quiet exactly if it would have been lost even undisturbed.
pub proof fn too_quiet_if_lost_anyway(halls: [Hall], actor: Actor) {
  require every hall in halls {
    every ring in hall.rings { ring >= resting_ring }
  }

  claim (over_word(halls, actor).cause() == :too_quiet)
    == not over_word(halls.map(hall => undisturbed(hall, actor)), actor).is_heard()
}
