// What a press on the filter chart does: which filter it takes, and which pin B presses.
import ../play/cast { Actor }
import ./desk { Desk, Filter, FilterId, Tuning }
import ./notes { Note }
import ./show { Show }

// The ringing microphone with the highest loop gain, or the lowest number on a tie.
pub fn worst_ring(now: Show, board: Desk) -> Actor? {
  claim (result is none) == every actor: Actor { (now.loop_gain(board, actor) else 0) <= 0 }
  claim if result is some(worst) {
    now.loop_gain(board, worst) is some(highest) and highest > 0 and every other: Actor {
      gain = now.loop_gain(board, other) else 0
      gain < highest or (gain == highest and Int(other) >= Int(worst))
    }
  }

  var worst: Actor? = none, highest = 0
  for actor in Actor.all {
    if now.loop_gain(board, actor) is some(gain) and gain > highest {
      (worst, highest) = (actor, gain)
    }
  }

  worst
}

// Which filter to move when someone points at a note. It's one that's already there or beside it,
// or else one that's off, or else the one whose microphones are furthest from ringing without it.
pub fn filter_for(now: Show, board: Desk, note: Note) -> FilterId {
  handiest(FilterId.all, now, board, note) else panic("there are filters")
}

fn handiest(choices: [FilterId], now: Show, board: Desk, note: Note) -> FilterId? {
  choices.min_by(id => {
    filter = board.filter(id)
    offset = if filter.is_on { min((filter.note - note).abs(), 2) } else { 2 }
    (offset, filter.is_on, worst_gain_without(now, board, id) else Int.min_value())
  })
}

// What pressing an actor's pin does. The chart, the B key and the stage manager all go by this.
pub fn press(now: Show, board: Desk, actor: Actor) -> Tuning {
  Tuning { id: filter_for_pin(now, board, actor), note: now.note_of(actor) }
}

// Which filter goes to an actor's note when their pin is pressed. A pin that's ringing needs more
// cut than it has, so it gets a filter that's off, or else one from another note.
pub fn filter_for_pin(now: Show, board: Desk, actor: Actor) -> FilterId {
  spec is_ringing = (now.loop_gain(board, actor) else 0) > 0
  spec pitch = now.note_of(actor)

  // The cut at a ringing pin's note deepens, unless all three filters are there already.
  claim if is_ringing {
    if board.filters.all(filter => filter.is_on and filter.note == pitch) {
      tuned(board, result, pitch) == board
    } else {
      tuned(board, result, pitch).cut_at(pitch) > board.cut_at(pitch)
    }
  }

  claim if is_ringing and board.filters.any(filter => not filter.is_on) {
    not board.filter(result).is_on
  }

  note = now.note_of(actor)
  if now.is_ringing(board, actor) {
    if FilterId.all.first_where(id => not board.filter(id).is_on) is some(id) { return id }
    elsewhere = FilterId.all.filter(id => board.filter(id).note != note)
    if handiest(elsewhere, now, board, note) is some(id) { return id }
  }

  filter_for(now, board, note)
}

pub spec fn tuned(board: Desk, id: FilterId, note: Note) -> Desk {
  var moved = board
  moved.filters[Int(id)] = Filter { note, is_on: true }
  moved
}

// The highest loop gain there would be among the microphones that a filter covers, if it were off.
fn worst_gain_without(now: Show, board: Desk, id: FilterId) -> Int? {
  var without = board
  without.filters[Int(id)].is_on = false
  covered = Actor.all.filter(actor => board.filter(id).cut_at(now.note_of(actor)) > 0)
  covered.filter_map(actor => now.loop_gain(without, actor)).max()
}
