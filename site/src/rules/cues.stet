// What the desk tells its operator: who's on, and how near each microphone is to ringing.
import ../play/cast { Actor }
import ../play/lines { Line }
import ./desk { Channel, Desk, Fader, FilterId, fader_bottom }
import ./feedback
import ./levels { decibel }
import ./notes { Note }
import ./show { Show }

// The scripted lines that haven't finished yet, starting with the one that's being said.
pub fn lines_to_come(now: Show) -> List<Line> {
  now.script.lines.filter(line => not line.is_gossip and line.end > now.tick)
}

pub table Duty | label: Str {
  speaking     | "Speaking"
  next         | "Next"
  gossiping    | "Gossiping"
  onstage      | "On stage"
  offstage     | "Offstage"
}

pub fn duty_of(now: Show, actor: Actor) -> Duty {
  if now.script.line_of(actor, now.tick) is some(line) {
    return if line.is_gossip { :gossiping } else { :speaking }
  }

  if now.script.lines.first_where(line => not line.is_gossip and line.start > now.tick)
      is some(line) {
    if line.actor == actor { return :next }
  }

  if now.script.setting_at(now.tick).cast.has(actor) { :onstage } else { :offstage }
}

// The highest that an actor's fader can go without ringing, supposing that their microphone is
// open. It may be beyond either end of the fader's travel.
pub fn highest_safe_fader(board: Desk, actor: Actor, centimeters: Int) -> Int {
  open_count = board.open_count() + (if board.channel(actor).is_open() { 0 } else { 1 })
  (-feedback.path_gain(board, centimeters, open_count)).floor_div(decibel)
}

// The red part of a fader's track is exactly where moving it would make its loop's gain exceed one.
pub proof fn red_zone_is_true(board: Desk, actor: Actor, centimeters: Int, fader: Fader) {
  require fader > fader_bottom

  claim feedback.exceeds_one(feedback.loop_gain(opened_at(board, actor, fader), actor, centimeters))
    == (fader > highest_safe_fader(board, actor, centimeters))
}

spec fn opened_at(board: Desk, actor: Actor, fader: Fader) -> Desk {
  var moved = board
  moved.channels[Int(actor)] = Channel { fader }
  moved
}

pub type Risk = closed | safe | close | ringing

pub fn risk_of(gain: Int?) -> Risk {
  tenths = gain else return :closed
  if tenths > 0 { :ringing } else if tenths > -3 * decibel { :close } else { :safe }
}

expect [none, some(-30), some(-29), some(0), some(1)].map(risk_of)
  == [:closed, :safe, :close, :close, :ringing]

// Which filter to move when someone points at a note. It's one that's already there or beside it,
// or else one that's off, or else the one whose microphones are furthest from ringing without it.
pub fn filter_for(now: Show, board: Desk, note: Note) -> FilterId {
  FilterId.all.min_by(id => {
    filter = board.filter(id)
    offset = if filter.is_on { min((filter.note - note).abs(), 2) } else { 2 }
    (offset, filter.is_on, worst_gain_without(now, board, id) else Int.min_value())
  }) else panic("there are filters")
}

// The highest loop gain there would be among the microphones that a filter covers, if it were off.
fn worst_gain_without(now: Show, board: Desk, id: FilterId) -> Int? {
  var without = board
  without.filters[Int(id)].is_on = false
  covered = Actor.all.filter(actor => board.filter(id).cut_at(now.note_of(actor)) > 0)
  covered.filter_map(actor => now.loop_gain(without, actor)).max()
}
