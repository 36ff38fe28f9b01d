// Feedback. Each open microphone closes a loop that runs through the desk, out of the nearest
// loudspeaker, across the air and back in.
import ../play/cast { Actor }
import ./desk { Desk, Filter }
import ./levels { Level, decibel }
import ./notes

// A ring rests far below the sound of the hall, and the amplifier can't drive it past the top.
pub const resting_ring = 15 * decibel
pub const loudest_ring = 60 * decibel

pub type Ring = Level where resting_ring <= it <= loudest_ring

// The most that a ring's level changes in one tick.
const fastest_rise = 8
const fastest_fall = 15

// Even at a gain of exactly one a ring falls this much, as it does just below one.
const slowest_fall = 1

// Sound falls by 6 dB with each doubling of the distance. At one meter, a lone microphone whose
// fader is at 0 dB has a loop gain of exactly one.
fn air_gain(centimeters: Int) -> Int {
  (-200.0 * (F64(centimeters) / 100.0).log10()).round().to_int_clamped(-400, 400)
}

// Each doubling of the number of open microphones costs 3 dB.
pub table crowding(open_count: Int) -> Int {
  0 or 1 => 0
  2      => 30
  3      => 48
  4      => 60
  5      => 70
  else   => 78
}

// The gain around an actor's loop, apart from their own fader.
pub fn path_gain(desk: Desk, centimeters: Int, open_count: Int) -> Int {
  air_gain(centimeters) + crowding(open_count) - desk.cut_at(notes.ringing_at(centimeters))
}

// The gain around the loop of an actor who is this far from a loudspeaker. Above 0 dB it's more
// than one. A closed microphone makes no loop.
pub fn loop_gain(desk: Desk, actor: Actor, centimeters: Int) -> Int? {
  spec own = desk.channels[Int(actor)]
  spec open_count = desk.channels.count(it => not it.is_muted and it.fader > -18)
  spec cut = desk.filters.sum(it => filter_cut(it, notes.ringing_at(centimeters)))
  claim (result is not none) == (not own.is_muted and own.fader > -18)
  claim if result is some(gain) {
    gain == own.fader * 10 + air_gain(centimeters) + crowding(open_count) - cut
  }

  channel = desk.channel(actor)
  if not channel.is_open() { return none }
  channel.fader * decibel + path_gain(desk, centimeters, desk.open_count())
}

// A filter that's on takes 12 dB off its own note, 9 dB a semitone away, and 4 dB two away.
spec fn filter_cut(filter: Filter, note: Int) -> Int {
  away = (filter.note - note).abs()
  if filter.is_on and away <= 2 { [120, 90, 40][away] } else { 0 }
}

pub fn exceeds_one(gain: Int?) -> Bool { gain is some(tenths) and tenths > 0 }

// A ring's level one tick later. It's slower than real feedback, to give people time to react.
pub fn next_ring(ring: Ring, gain: Int?) -> Ring {
  claim (result > ring) == (gain is some(tenths) and tenths > 0 and ring < loudest_ring)
  claim if (gain else 0) <= 0 and ring > resting_ring { result < ring }

  change = match gain {
    some(tenths) if tenths > 0 => min(tenths.ceil_div(10), fastest_rise)
    some(tenths) => tenths.floor_div(4).clamp(-fastest_fall, -slowest_fall)
    none => -fastest_fall
  }

  (ring + change).clamp(resting_ring, loudest_ring)
}

// Opening one more microphone, however low its fader, leaves every other loop less margin.
pub proof fn extra_microphone_costs_margin(
  before: Desk,
  after: Desk,
  extra: Actor,
  actor: Actor,
  centimeters: Int,
) {
  require not before.channel(extra).is_open(), after.channel(extra).is_open()
  require after.filters == before.filters
  require every other: Actor {
    other == extra or after.channel(other) == before.channel(other)
  }

  claim if loop_gain(before, actor, centimeters) is some(old_gain) {
    loop_gain(after, actor, centimeters) is some(new_gain) and new_gain > old_gain
  }
}

// No filter, wherever it's put, makes a loop more likely to ring than it is with all of them off.
pub proof fn filters_never_hurt(bare: Desk, filtered: Desk, actor: Actor, centimeters: Int) {
  require filtered.channels == bare.channels
  require every filter in bare.filters { not filter.is_on }

  claim if loop_gain(filtered, actor, centimeters) is some(gain) {
    loop_gain(bare, actor, centimeters) is some(bare_gain) and gain <= bare_gain
  }
}
