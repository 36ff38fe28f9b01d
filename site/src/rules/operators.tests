// Ways of working the desk, for tests that play a whole show.
import ../play/cast { Actor }
import ./desk { Channel, Desk, Fader, Filter }
import ./hearing { Delivery }
import ./show { Show }

pub const all_muted = Desk { channels: [Channel { is_muted: true }; 6] }

// One microphone is on at this level, and the other five are muted at 0.
pub fn only(actor: Actor, fader: Fader) -> Desk {
  var board = all_muted
  board.channels[Int(actor)] = Channel { fader }
  board
}

table fader_for(delivery: Delivery) -> Fader {
  :whisper => 7
  :speech  => 4
  :shout   => -6
}

// Opens only the microphone of whoever has the line, and keeps a filter on its note.
pub fn attentive_desk(now: Show) -> Desk {
  var board = all_muted
  for line in now.script.lines {
    if line.is_gossip or not line.is_under_way(now.tick) { continue }
    board.channels[Int(line.actor)] = Channel { fader: fader_for(line.delivery) }
    board.filters[0] = Filter { note: now.note_of(line.actor), is_on: true }
  }

  board
}

pub fn played(take start: Show, desk_for: fn(Show) -> Desk) -> Show {
  var now = start
  while not now.is_over() { now.advance(desk_for(now)) }
  now
}
