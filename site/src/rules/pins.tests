import ../play/blocking { Route, mark_of }
import ../play/script { Script }
import ./desk { Fader }
import ./floor { Spot }

// The Queen is 78 cm from a loudspeaker, where her note is 33. The Tree's is 21, and the rest are
// at 7.
pub fn on_stage(queen_away: Int = 78) -> Show {
  var routes = [Route(mark_of(:queen)); 6]
  routes[Int(Actor.queen)] = Route(Spot { x: 500, y: queen_away })
  routes[Int(Actor.tree)] = Route(Spot { x: 500, y: 156 })
  Show(Script { title: "Test", night: :opening, routes })
}

// Each filter is on the note that's given, or else off.
pub fn desk_with(queens_fader: Fader, notes_on: [Note?]) -> Desk {
  var board = Desk {}
  board.channels[Int(Actor.queen)].fader = queens_fader
  for i, wanted in notes_on {
    if wanted is some(note) { board.filters[i] = Filter { note, is_on: true } }
  }

  board
}

fn taken_by_pin(queens_fader: Fader, notes_on: [Note?]) -> FilterId {
  filter_for_pin(on_stage(), desk_with(queens_fader, notes_on), :queen)
}

test "a ringing pin takes a filter that's off, even if another is beside its note" {
  expect taken_by_pin(12, [33, none, none]) == :x
  expect taken_by_pin(12, [32, 7, none]) == :c
}

test "if none is off, it takes one from beside its note, or else the one that's least needed" {
  expect taken_by_pin(12, [33, 21, 7]) == :c and taken_by_pin(12, [33, 7, 21]) == :x
  expect taken_by_pin(12, [0, 7, 34]) == :c
}

test "a pin that isn't ringing keeps the filter that it has, and so does the bare chart" {
  // With one filter on her note, the Queen's loop gain is exactly 0 dB at +2.
  expect taken_by_pin(2, [none, 33, none]) == :x and taken_by_pin(3, [none, 33, none]) == :z
  expect filter_for(on_stage(), desk_with(12, [none, 33, none]), 33) == :x
}

test "a press puts the filter that it takes on the pin's own note, and switches it on" {
  var board = desk_with(12, [32, none, none])
  board.tune(press(on_stage(), board, :queen))
  expect board == desk_with(12, [32, 33, none])
}

test "the worst ring has the highest gain, and a gain of exactly one isn't a ring" {
  // The Queen's gain is her fader less 2 dB. The Tree's is 3.9 dB more than his fader.
  var board = desk_with(2, [33])
  board.channels[Int(Actor.tree)].fader = -4
  expect worst_ring(on_stage(), board) is none
  board.channels[Int(Actor.queen)].fader = 5
  board.channels[Int(Actor.tree)].fader = -1
  expect worst_ring(on_stage(), board) == Actor.queen
  board.channels[Int(Actor.tree)].fader = 0
  expect worst_ring(on_stage(), board) == Actor.tree
}

test "of two rings with the same gain, the worst is the one with the lower number" {
  var board = desk_with(-18, [])
  board.channels[Int(Actor.knight)].fader = 12
  board.channels[Int(Actor.dragon)].fader = 12
  expect worst_ring(on_stage(), board) == Actor.knight
}
