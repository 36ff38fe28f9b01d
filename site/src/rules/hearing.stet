// What the audience hears. A word is heard if, over its whole length, it stands at least 6 dB
// above all the other sounds together.
import ../play/cast { Actor, cast_size }
import ./desk { Channel }
import ./feedback { resting_ring }
import ./levels { Energy, Level, decibel, energy }

// A word needs this many times the energy of the other sounds, which the page shows in decibels.
pub const clear_ratio = 4
pub const clear_lead = 6.0

expect (10.0 * F64(clear_ratio).log10()).round() == clear_lead

// Even a hall full of parents on their best behavior makes this much noise.
pub const quiet_hall = 36 * decibel

// The desk can't pass a voice any louder than this, and turns the excess into distortion.
pub const overload_level = 62 * decibel

// A child's own voice reaches the seats this much more faintly than through a fader at 0 dB.
const unaided_loss = 28 * decibel

// The levels are those with the fader at 0 dB.
pub table Delivery | level: Level | manner: Str {
  whisper          | 380          | "whispering"
  speech           | 490          | ""
  shout            | 670          | "shouting"
}

// One voice as it reaches the audience, with any distortion that it causes.
pub data Voice { level: Level, distortion: Level? = none }

pub fn voice_through(channel: Channel, delivery: Delivery) -> Voice {
  // A voice follows its fader up to 62 dB, and only one that's pushed past that distorts.
  spec gain = if channel.is_muted or channel.fader == -18 { -280 } else { channel.fader * 10 }
  claim result.level == min(delivery.level + gain, 620)
  claim (result.distortion is not none) == (delivery.level + gain > 620)

  if not channel.is_open() { return Voice { level: delivery.level - unaided_loss } }
  amplified = delivery.level + channel.fader * decibel
  if amplified <= overload_level { return Voice { level: amplified } }
  distortion = min(50 * decibel + 2 * (amplified - overload_level), overload_level)
  Voice { level: overload_level, distortion }
}

// Everything that sounds in the hall at one moment. The lists have a place for each actor.
pub data Hall {
  voices: [Voice?; cast_size] = [none; cast_size],
  rings: [Level; cast_size] = [0; cast_size],
  noise: Level = quiet_hall,
} where noise >= quiet_hall

// The energy of a word, and of each kind of sound that competed with it.
pub data Reception {
  voice: Int = 0,
  noise: Int = 0,
  // The other voices. Only gossip ever overlaps a line of the script.
  gossip: Int = 0,
  // All six rings, however faint.
  rings: Int = 0,
  distortion: Int = 0,
  // The part of `rings` that's there even when nothing rings.
  resting_rings: Int = 0,
  // Whether any ring was above its resting level.
  has_rung: Bool = false,
}

fn voice_energy(voice: Voice?) -> Energy {
  if voice is some(it) { energy(it.level) } else { 0 }
}

fn distortion_energy(voice: Voice?) -> Energy {
  if voice?.distortion is some(level) { energy(level) } else { 0 }
}

// How one actor comes across during one tick.
pub fn Hall.reception_of(self, actor: Actor) -> Reception {
  // Every sound in the hall counts once: the actor's own voice for them, and the rest against.
  spec own = @voices[Int(actor)]
  claim result.voice == if own is some(it) { energy(it.level) } else { 0 }
  claim result.voice + result.gossip
    == @voices.sum(other => if other is some(it) { Int(energy(it.level)) } else { 0 })
  claim result.distortion
    == @voices.sum(other => if other?.distortion is some(level) { Int(energy(level)) } else { 0 })
  claim result.rings == @rings.sum(ring => Int(energy(ring))) and result.noise == energy(@noise)
  claim result.gossip >= 0 and result.rings >= 0 and result.distortion >= 0

  voice = voice_energy(@voices[Int(actor)])
  Reception {
    voice,
    noise: energy(@noise),
    gossip: @voices.sum(other => Int(voice_energy(other))) - voice,
    rings: @rings.sum(ring => Int(energy(ring))),
    distortion: @voices.sum(other => Int(distortion_energy(other))),
    resting_rings: @rings.sum(ring => Int(energy(min(ring, resting_ring)))),
    has_rung: @rings.any(ring => ring > resting_ring),
  }
}

pub fn Reception.plus(self, more: Reception) -> Reception {
  Reception {
    voice: @voice + more.voice,
    noise: @noise + more.noise,
    gossip: @gossip + more.gossip,
    rings: @rings + more.rings,
    distortion: @distortion + more.distortion,
    resting_rings: @resting_rings + more.resting_rings,
    has_rung: @has_rung or more.has_rung,
  }
}

pub fn Reception.others(self) -> Int { @noise + @gossip + @rings + @distortion }

pub fn Reception.is_heard(self) -> Bool {
  claim result == (@voice > 0 and @voice >= 4 * (@noise + @gossip + @rings + @distortion))

  @voice > 0 and @voice >= clear_ratio * @others()
}

// How many decibels the voice stands above the rest. This is for the meter, and decides nothing.
pub fn Reception.lead(self) -> F64 {
  claim @is_heard() or result <= 5.9

  exact = 10.0 * (F64(max(@voice, 1)) / F64(max(@others(), 1))).log10()

  // A word that just misses mustn't round up to the 6 dB that it needed.
  if @is_heard() or exact <= 5.9 { exact } else { 5.9 }
}

pub table Cause | label: Str {
  too_quiet     | "too quiet"
  gossip        | "under gossip"
  feedback      | "under feedback"
  distortion    | "distorted"
}

// What to blame for a lost word. If the hall and the resting rings would have covered it, it was
// too quiet. Otherwise it's the loudest of the other sounds, but never feedback unless something
// rang.
pub fn Reception.cause(self) -> Cause {
  if @voice < clear_ratio * (@noise + @resting_rings) or @voice == 0 { return :too_quiet }
  if @has_rung and @rings >= max(@gossip, @distortion) { return :feedback }
  if @gossip >= @distortion { :gossip } else { :distortion }
}

// Two people who talk at once are never both heard.
pub proof fn one_voice_at_a_time(hall: Hall, first: Actor, second: Actor) {
  require first != second

  claim not (hall.reception_of(first).is_heard() and hall.reception_of(second).is_heard())
}

// No voice is heard unless it's over 5 dB above each of the other sounds.
pub proof fn covered_is_unheard(hall: Hall, actor: Actor, other: Actor) {
  require hall.reception_of(actor).is_heard()

  spec level = hall.voices[Int(actor)]?.level else 0
  claim level > hall.noise + 50 and level > hall.rings[Int(other)] + 50
  claim if hall.voices[Int(other)] is some(voice) {
    (other == actor or level > voice.level + 50) and level > (voice.distortion else 0) + 50
  }

  levels.four_times_is_six_decibels(hall.noise, level)
  levels.four_times_is_six_decibels(hall.rings[Int(other)], level)
  voice = hall.voices[Int(other)] else return
  levels.four_times_is_six_decibels(voice.level, level)
  levels.four_times_is_six_decibels(voice.distortion else 0, level)
}

// Nothing gets across while its microphone is closed, not even a shout.
pub proof fn closed_is_unheard(hall: Hall, actor: Actor, channel: Channel, delivery: Delivery) {
  require not channel.is_open(), hall.voices[Int(actor)] == voice_through(channel, delivery)

  claim not hall.reception_of(actor).is_heard()
}

// A voice is faint if it's no louder than a shout without a microphone.
pub spec fn is_faint(hall: Hall, actor: Actor) -> Bool {
  (hall.voices[Int(actor)]?.level else 0) <= 39 * decibel
}

// Whether `word` is what an actor's voice comes to, if `halls` has the hall in each of its ticks.
pub spec fn adds_up(word: Reception, halls: [Hall], actor: Actor) -> Bool {
  word.voice == halls.sum(hall => hall.reception_of(actor).voice)
    and word.noise == halls.sum(hall => hall.reception_of(actor).noise)
    and word.gossip == halls.sum(hall => hall.reception_of(actor).gossip)
    and word.rings == halls.sum(hall => hall.reception_of(actor).rings)
    and word.distortion == halls.sum(hall => hall.reception_of(actor).distortion)
    and word.resting_rings == halls.sum(hall => hall.reception_of(actor).resting_rings)
    and word.has_rung == halls.any(hall => hall.reception_of(actor).has_rung)
}

// A word is lost if its voice was faint from start to end.
pub proof fn faint_word_is_lost(word: Reception, halls: [Hall], actor: Actor) {
  require adds_up(word, halls, actor)
  require every hall in halls { is_faint(hall, actor) }

  claim not word.is_heard()

  prove every hall in halls {
    hall.reception_of(actor).voice <= 80_000 and hall.reception_of(actor).noise >= 40_000
  } by {
    levels.energy_follows_level(hall.voices[Int(actor)]?.level else 0, 39 * decibel)
    levels.energy_follows_level(quiet_hall, hall.noise)
  }

  prove word.voice <= 80_000 * halls.size and word.noise >= 40_000 * halls.size
  prove word.gossip >= 0 and word.rings >= 0 and word.distortion >= 0
}

// No word is blamed on feedback if nothing rang while it was said.
pub proof fn no_ring_no_blame(word: Reception, halls: [Hall], actor: Actor) {
  require adds_up(word, halls, actor)
  require every hall in halls {
    every ring in hall.rings { ring <= resting_ring }
  }

  claim word.cause() != :feedback and not word.has_rung
}

// How the same voice would come across in the same hall, with nobody else talking, no distortion
// and nothing ringing.
spec fn undisturbed(hall: Hall, actor: Actor) -> Reception {
  var alone = Hall { noise: hall.noise, rings: [resting_ring; cast_size] }
  if hall.voices[Int(actor)] is some(voice) {
    alone.voices[Int(actor)] = Voice { level: voice.level }
  }

  alone.reception_of(actor)
}

// Whether a word that was said in these halls would have been lost even undisturbed.
pub spec fn is_lost_anyway(halls: [Hall], actor: Actor) -> Bool {
  voice = halls.sum(hall => undisturbed(hall, actor).voice)
  voice == 0 or voice < 4 * halls.sum(hall => undisturbed(hall, actor).others())
}

// A word is too quiet exactly if it would have been lost even undisturbed.
pub proof fn too_quiet_if_lost_anyway(word: Reception, halls: [Hall], actor: Actor) {
  require adds_up(word, halls, actor)
  require every hall in halls {
    every ring in hall.rings { ring >= resting_ring }
  }

  claim (word.cause() == :too_quiet) == is_lost_anyway(halls, actor)

  ticks_undisturbed(halls, actor)
}

proof fn ticks_undisturbed(halls: [Hall], actor: Actor) {
  require every hall in halls {
    every ring in hall.rings { ring >= resting_ring }
  }

  claim halls.sum(hall => undisturbed(hall, actor).voice)
    == halls.sum(hall => hall.reception_of(actor).voice)
  claim halls.sum(hall => undisturbed(hall, actor).others())
    == halls.sum(hall => hall.reception_of(actor).noise)
      + halls.sum(hall => hall.reception_of(actor).resting_rings)

  last = halls.last() else return
  earlier = halls[..halls.size - 1]
  ticks_undisturbed(earlier, actor)
  tick_undisturbed(last, actor)
  prove halls == earlier + [last]
}

proof fn tick_undisturbed(hall: Hall, actor: Actor) {
  require every ring in hall.rings { ring >= resting_ring }

  spec tick = hall.reception_of(actor)
  spec alone = undisturbed(hall, actor)
  claim alone.voice == tick.voice and alone.others() == tick.noise + tick.resting_rings
}
