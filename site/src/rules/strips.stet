// What each actor's strip shows: their duty, and how near their microphone is to ringing.
import ../play/cast { Actor }
import ./desk { Channel, Desk, Fader, fader_bottom }
import ./feedback
import ./levels { decibel }
import ./show { Show }

pub table Duty | label: Str {
  speaking     | "Speaking"
  next         | "Next"
  gossiping    | "Gossiping"
  onstage      | "On stage"
  offstage     | "Offstage"
}

pub fn duty_of(now: Show, actor: Actor) -> Duty {
  if now.script.line_of(actor, now.tick) is some(line) {
    return if line.is_gossip { :gossiping } else { :speaking }
  }

  if now.script.lines.first_where(line => not line.is_gossip and line.start > now.tick)
      is some(line) {
    if line.actor == actor { return :next }
  }

  if now.script.setting_at(now.tick).cast.has(actor) { :onstage } else { :offstage }
}

// The highest that an actor's fader can go without ringing, supposing that their microphone is
// open. It may be beyond either end of the fader's travel.
pub fn highest_safe_fader(board: Desk, actor: Actor, centimeters: Int) -> Int {
  open_count = board.open_count() + (if board.channel(actor).is_open() { 0 } else { 1 })
  (-feedback.path_gain(board, centimeters, open_count)).floor_div(decibel)
}

// The red part of a fader's track is exactly where moving it would make its loop's gain exceed one.
pub proof fn red_zone_is_true(board: Desk, actor: Actor, centimeters: Int, fader: Fader) {
  require fader > fader_bottom

  claim feedback.exceeds_one(feedback.loop_gain(opened_at(board, actor, fader), actor, centimeters))
    == (fader > highest_safe_fader(board, actor, centimeters))
}

// Anywhere outside the red part, a ring gets softer in each tick until it's at rest.
pub proof fn outside_the_red_is_safe(now: Show, board: Desk, actor: Actor) {
  require board.channel(actor).fader <= highest_safe_fader(board, actor, now.loop_length(actor))

  spec ring = now.ring_of(actor)
  spec next = feedback.next_ring(ring, now.loop_gain(board, actor))
  claim next < ring or next == feedback.resting_ring
}

spec fn opened_at(board: Desk, actor: Actor, fader: Fader) -> Desk {
  var moved = board
  moved.channels[Int(actor)] = Channel { fader }
  moved
}

pub type Risk = closed | safe | close | ringing

// What a microphone's strip, its pin and its loop on the stage all show.
pub fn risk_of(now: Show, board: Desk, actor: Actor) -> Risk {
  // It's shown as ringing just if its gain exceeds one.
  claim (result == :ringing) == ((now.loop_gain(board, actor) else 0) > 0)

  tenths = now.loop_gain(board, actor) else return :closed
  if now.is_ringing(board, actor) { return :ringing }
  if tenths > -3 * decibel { :close } else { :safe }
}
