// What the desk tells its operator: who's on, and how near each microphone is to ringing.
import ../play/cast { Actor }
import ../play/lines { Line, Word }
import ./desk { Channel, Desk, Fader, Filter, FilterId, fader_bottom }
import ./feedback
import ./hearing { Reception }
import ./levels { decibel }
import ./notes { Note }
import ./review { Count }
import ./show { Show }

// The next few scripted lines that haven't finished, starting with any that's being said.
pub fn lines_to_come(now: Show, most: Size) -> List<Line> {
  claim result.is_empty() == (most == 0 or not has_lines_to_come(now))

  var found = List<Line>()
  for line in now.script.lines {
    if found.size < most and not line.is_gossip and line.end > now.tick { found.push(line) }
  }

  found
}

pub spec fn has_lines_to_come(now: Show) -> Bool {
  any line in now.script.lines { not line.is_gossip and line.end > now.tick }
}

pub table Duty | label: Str {
  speaking     | "Speaking"
  next         | "Next"
  gossiping    | "Gossiping"
  onstage      | "On stage"
  offstage     | "Offstage"
}

pub fn duty_of(now: Show, actor: Actor) -> Duty {
  if now.script.line_of(actor, now.tick) is some(line) {
    return if line.is_gossip { :gossiping } else { :speaking }
  }

  if now.script.lines.first_where(line => not line.is_gossip and line.start > now.tick)
      is some(line) {
    if line.actor == actor { return :next }
  }

  if now.script.setting_at(now.tick).cast.has(actor) { :onstage } else { :offstage }
}

// The highest that an actor's fader can go without ringing, supposing that their microphone is
// open. It may be beyond either end of the fader's travel.
pub fn highest_safe_fader(board: Desk, actor: Actor, centimeters: Int) -> Int {
  open_count = board.open_count() + (if board.channel(actor).is_open() { 0 } else { 1 })
  (-feedback.path_gain(board, centimeters, open_count)).floor_div(decibel)
}

// The red part of a fader's track is exactly where moving it would make its loop's gain exceed one.
pub proof fn red_zone_is_true(board: Desk, actor: Actor, centimeters: Int, fader: Fader) {
  require fader > fader_bottom

  claim feedback.exceeds_one(feedback.loop_gain(opened_at(board, actor, fader), actor, centimeters))
    == (fader > highest_safe_fader(board, actor, centimeters))
}

// Anywhere outside the red part, a ring gets softer in each tick until it's at rest.
pub proof fn outside_the_red_is_safe(now: Show, board: Desk, actor: Actor) {
  require board.channel(actor).fader <= highest_safe_fader(board, actor, now.loop_length(actor))

  spec ring = now.ring_of(actor)
  spec next = feedback.next_ring(ring, now.loop_gain(board, actor))
  claim next < ring or next == feedback.resting_ring
}

spec fn opened_at(board: Desk, actor: Actor, fader: Fader) -> Desk {
  var moved = board
  moved.channels[Int(actor)] = Channel { fader }
  moved
}

pub type Risk = closed | safe | close | ringing

// What a microphone's strip, its pin and its loop on the stage all show.
pub fn risk_of(now: Show, board: Desk, actor: Actor) -> Risk {
  // It's shown as ringing just if its gain exceeds one.
  claim (result == :ringing) == ((now.loop_gain(board, actor) else 0) > 0)

  tenths = now.loop_gain(board, actor) else return :closed
  if now.is_ringing(board, actor) { return :ringing }
  if tenths > -3 * decibel { :close } else { :safe }
}

// The ringing microphone with the highest loop gain, or the lowest number on a tie.
pub fn worst_ring(now: Show, board: Desk) -> Actor? {
  claim (result is none) == every actor: Actor { (now.loop_gain(board, actor) else 0) <= 0 }
  claim if result is some(worst) {
    now.loop_gain(board, worst) is some(highest) and highest > 0 and every other: Actor {
      gain = now.loop_gain(board, other) else 0
      gain < highest or (gain == highest and Int(other) >= Int(worst))
    }
  }

  var worst: Actor? = none, highest = 0
  for actor in Actor.all {
    if now.loop_gain(board, actor) is some(gain) and gain > highest {
      (worst, highest) = (actor, gain)
    }
  }

  worst
}

// Which filter to move when someone points at a note. It's one that's already there or beside it,
// or else one that's off, or else the one whose microphones are furthest from ringing without it.
pub fn filter_for(now: Show, board: Desk, note: Note) -> FilterId {
  handiest(FilterId.all, now, board, note) else panic("there are filters")
}

fn handiest(choices: [FilterId], now: Show, board: Desk, note: Note) -> FilterId? {
  choices.min_by(id => {
    filter = board.filter(id)
    offset = if filter.is_on { min((filter.note - note).abs(), 2) } else { 2 }
    (offset, filter.is_on, worst_gain_without(now, board, id) else Int.min_value())
  })
}

// Which filter goes to an actor's note when their pin is pressed. A pin that's ringing needs more
// cut than it has, so it gets a filter that's off, or else one from another note.
pub fn filter_for_pin(now: Show, board: Desk, actor: Actor) -> FilterId {
  spec is_ringing = (now.loop_gain(board, actor) else 0) > 0
  spec pitch = now.note_of(actor)

  // The cut at a ringing pin's note deepens, unless all three filters are there already.
  claim if is_ringing {
    if board.filters.all(filter => filter.is_on and filter.note == pitch) {
      tuned(board, result, pitch) == board
    } else {
      tuned(board, result, pitch).cut_at(pitch) > board.cut_at(pitch)
    }
  }

  claim if is_ringing and board.filters.any(filter => not filter.is_on) {
    not board.filter(result).is_on
  }

  note = now.note_of(actor)
  if now.is_ringing(board, actor) {
    if FilterId.all.first_where(id => not board.filter(id).is_on) is some(id) { return id }
    elsewhere = FilterId.all.filter(id => board.filter(id).note != note)
    if handiest(elsewhere, now, board, note) is some(id) { return id }
  }

  filter_for(now, board, note)
}

pub spec fn tuned(board: Desk, id: FilterId, note: Note) -> Desk {
  var moved = board
  moved.filters[Int(id)] = Filter { note, is_on: true }
  moved
}

// The highest loop gain there would be among the microphones that a filter covers, if it were off.
fn worst_gain_without(now: Show, board: Desk, id: FilterId) -> Int? {
  var without = board
  without.filters[Int(id)].is_on = false
  covered = Actor.all.filter(actor => board.filter(id).cut_at(now.note_of(actor)) > 0)
  covered.filter_map(actor => now.loop_gain(without, actor)).max()
}

pub type Fate = unsaid | sounding | heard | lost

pub fn fate_of(word: Word, tick: Int) -> Fate {
  if tick < word.start { return :unsaid }
  if tick < word.end { return :sounding }
  if word.reception.is_heard() { :heard } else { :lost }
}

// Whether a finished word of the line that an actor is saying was heard. One that's still sounding
// doesn't count, since it may yet be lost.
pub fn has_got_across(now: Show, actor: Actor) -> Bool {
  line = now.script.line_of(actor, now.tick) else return false
  line.words.any(word => fate_of(word, now.tick) == :heard)
}

// How the scripted words that are finished have fared.
pub fn count_so_far(now: Show) -> Count {
  var count = Count { heard: 0, total: 0 }
  for line in now.script.lines {
    if line.is_gossip { continue }
    count.heard += line.words.count(word => fate_of(word, now.tick) == :heard)
    count.total += line.words.count(word => word.end <= now.tick)
  }

  count
}

// How the latest word of the line that's being said is coming across.
pub fn latest_reception(now: Show) -> Reception? {
  line = try now.script.lines.first_where(it => not it.is_gossip and it.is_under_way(now.tick))
  word = try line.words.last_where(it => it.start < now.tick)
  word.reception
}
