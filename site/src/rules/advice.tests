import random
import ../play/blocking { Route, mark_of }
import ../play/playwright
import ../play/script { PlayNumber, Script }
import ./cue_sheet { Cue, Sheet }
import ./desk { Filter }
import ./floor { Spot }
import ./hearing { Delivery }
import ./operators { all_muted, only, played }

const no_cues = CueRun(Sheet {})

// When she offers a choice, a player takes her first suggestion, or her second, or each in turn.
type Habit = presses_pins | eases_faders | alternates

// A fader is eased by one press of its key.
fn ease(edit board: Desk, actor: Actor) {
  board.channels[Int(actor)].fader = max(board.channel(actor).fader - 3, -18)
}

// The figure that her sentence ends with, as in "Pull the fader down to −3."
fn named_level(advice: Advice) -> Int {
  figure = advice.sentence().cut_last(' ').1 else ""
  figure.replace("−", "-").replace(".", "").to_int() else panic("she names a level")
}

// Does one thing that the stage manager asks.
fn obey(edit board: Desk, now: Show, prefers_easing: Bool = false) {
  advice = most_pressing(now, board, no_cues) else return
  match advice {
    :stop_ring(actor, _, true) if prefers_easing => ease(edit board, actor)
    :filter_in_use(actor, _, _) => ease(edit board, actor)
    :stop_ring(actor, note, _) => board.filters[
      Int(pins.filter_for_pin(now, board, actor))
    ] = Filter { note, is_on: true }
    :out_of_filters(_, _, _) => panic("no actor in these plays gets so near a loudspeaker")
    :mute_gossip(actor, _) | :mute_idler(actor) => board.channels[Int(actor)].is_muted = true
    :go(_) => panic("there are no cues to call")
    :unmute(actor) => board.channels[Int(actor)].is_muted = false
    :push_up(actor, _) | :pull_down(actor) => board.channels[Int(actor)].fader = named_level(advice)
  }
}

// Plays a rehearsal, and does what she says twice a second.
fn followed(play_number: Int, habit: Habit) -> Review {
  var now = Show(playwright.write(play_number, :rehearsal)), board = Desk {}
  while not now.is_over() {
    if now.tick % 25 == 0 {
      prefers_easing = habit == :eases_faders or (habit == :alternates and now.tick % 50 == 0)
      obey(edit board, now, prefers_easing: prefers_easing)
    }

    now.advance(board)
  }

  Review(now)
}

test "doing what the stage manager says, twice a second, gets a rehearsal across" {
  set_time_limit(240s)

  // In plays 30 and 85, one filter isn't enough for a whisper beside a loudspeaker. In play 192,
  // one filter brings a howl's gain down to exactly one. In play 59, easing alone can't save a
  // line.
  play_number = each(1..=200)
  expect followed(play_number, each(Habit.all)).stars() >= 4
}

test "following her also works in plays that are drawn from all of the page's" (
  play_number: PlayNumber,
  habit: Habit,
) {
  set_time_limit(240s)
  expect followed(play_number, habit).stars() >= 4
}

fn rehearsal_at(play_number: Int, tick: Int, board: Desk) -> Show {
  var now = Show(playwright.write(play_number, :rehearsal))
  for _ in 0..tick { now.advance(board) }
  now
}

// Does all that she asks during a pause, which must never bring the desk back to where it has been.
fn expect_no_circle(now: Show, start: Desk, prefers_easing: Bool = false) -> Desk {
  var board = start, tried = List<Desk>()
  while most_pressing(now, board, no_cues) is some(advice)
      and advice is not :out_of_filters(_, _, _) {
    expect not tried.has(board)
    tried.push(board)
    obey(edit board, now, prefers_easing: prefers_easing)
  }

  board
}

test "three rings that need four filters don't pass one back and forth" {
  // At 27 seconds the Narrator is beside a loudspeaker, where +9 takes two filters.
  var board = Desk {}
  for actor in [Actor.narrator, :queen, :knight] { board.channels[Int(actor)].fader = 9 }
  now = rehearsal_at(7, 1350, board)
  settled = expect_no_circle(now, board)
  expect Actor.all.all(actor => not now.is_ringing(settled, actor))
}

// The desk is drawn from a seed, so that high faders and busy filters are common.
fn cluttered_desk(seed: u32) -> Desk {
  var rng = random.new(seed), board = Desk {}
  for edit channel in board.channels {
    channel.fader = max(rng.between(-18, 12), rng.between(-18, 12))
    channel.is_muted = rng.below(5) == 0
  }

  for edit filter in board.filters {
    filter = Filter { note: rng.between(0, 36), is_on: rng.below(3) > 0 }
  }

  board
}

test "her advice never goes in a circle, from any desk at any moment" (
  play_number: PlayNumber,
  seed: u32,
) {
  set_time_limit(240s)
  board = cluttered_desk(seed)
  var now = Show(playwright.write(play_number, :rehearsal))
  while not now.is_over() {
    if now.tick % 250 == seed % 250 {
      for prefers_easing in [false, true] {
        _ = expect_no_circle(now, board, prefers_easing: prefers_easing)
      }
    }

    now.advance(board)
  }
}

test "she says that we can all hear just the gossip that has a finished word in the paper" (
  play_number: PlayNumber,
  seed: u32,
) {
  set_time_limit(240s)
  var now = Show(playwright.write(play_number, :rehearsal)), rng = random.new(seed), board = Desk {}
  var warnings = List<(Int, Text)>()
  while not now.is_over() {
    // The faders keep moving, so that a word can start out clear and end up lost.
    if rng.below(10) == 0 {
      for edit channel in board.channels { channel.fader = rng.between(-18, 0) }
    }

    said = most_pressing(now, board, no_cues)?.sentence() else ""
    if said.contains("gossiping") { warnings.push((now.tick, said)) }
    now.advance(board)
  }

  written = Review(now)
  for (tick, said) in warnings {
    at = now.script.lines.find_where(line => {
      line.is_gossip and line.is_under_way(tick) and said.contains(line.actor.role)
    }) else panic("whoever she names is gossiping")

    finished = now.script.lines[at].words.count(word => word.end <= tick)
    expect said.starts_with("We can all hear")
      == written.lines[at].words[..finished].any(word => word is :word(_))
  }
}

// The Queen stands this far from a loudspeaker, and everyone else is well clear.
fn queen_at(centimeters: Int, dialogue: [Line]) -> Show {
  var routes = [Route(mark_of(:knight)); 6]
  routes[Int(Actor.queen)] = Route(Spot { x: 500, y: centimeters })
  Show(Script { title: "Test", night: :rehearsal, lines: dialogue, routes, length: 500 })
}

test "she names a pin only while there's a filter left to put on its note" {
  now = queen_at(2, [Line(:queen, :speech, "Hello", 0)])
  var board = Desk { filters: [Filter { note: 36, is_on: true }; 3] }
  expect most_pressing(now, board, no_cues)?.sentence()
    == "The Queen is ringing at C7 through all three filters! Mute anyone you can spare, or ease that fader down."

  board.filters[2] = each(Filter { note: 36 }, Filter { note: 0, is_on: true })
  expect most_pressing(now, board, no_cues)?.sentence()
    == "The Queen is ringing at C7! Press pin 2 on the filter chart, or ease that fader down."
}

test "only a line that needs its level is told to take a filter from another ring" {
  // The Queen rings at C7 through one filter. The Knight is at E4, and needs both of the others.
  (direction, said) = each(
    (
      Delivery.speech,
      "The Queen is ringing at C7, but the Knight needs that filter! Ease fader 2 down.",
    ),
    (:whisper, "The Queen is ringing at C7! Press pin 2 on the filter chart."),
  )

  var board = Desk { filters: [Filter { note: 2, is_on: true }; 3] }
  board.filters[0].note = 36
  board.channels[Int(Actor.knight)].fader = 12
  expect most_pressing(queen_at(50, [Line(:queen, direction, "Hello", 0)]), board, no_cues)
      ?.sentence()
    == said
}

test "a howl at a gain of exactly one is left to die away, and its pin takes no second filter" {
  // At 78 cm the note is A6. With one filter there, the Queen's loop gain is exactly 0 dB at +2.
  var now = queen_at(78, [Line(:queen, :speech, "Hello", 600)]), board = Desk {}
  board.channels[Int(Actor.queen)].fader = 2
  for _ in 0..60 { now.advance(board) }
  expect now.ring_of(:queen) == 600
  expect most_pressing(now, board, no_cues) is some(:stop_ring(:queen, 33, _))

  obey(edit board, now)
  expect now.loop_gain(board, :queen) == 0 and board.filter(:z).is_on
  for _ in 0..450 {
    expect most_pressing(now, board, no_cues) is not some(:stop_ring(_, _, _))
    expect pins.filter_for_pin(now, board, :queen) == :z
    now.advance(board)
  }

  expect now.ring_of(:queen) == 150
}

test "for a spoken line that's too quiet, she gives the level that speech needs" {
  var board = Desk {}
  board.channels[Int(Actor.narrator)].fader = -7
  expect most_pressing(rehearsal_at(7, 0, board), board, no_cues)?.sentence()
    == "They won’t hear the Narrator. Push the fader up. Speech needs −6."
}

test "the level that she names is the nearest one at which the line gets across" {
  line = Line(:queen, each(Delivery.all), "Hello", 0)
  start = queen_at(410, [line])
  working = List.filled_by(31, i => i - 18).filter(fader => {
    Review(played(start, _ => only(:queen, fader))).dialogue().heard == 1
  })

  for fader in -18..=12 {
    named = most_pressing(start, only(:queen, fader), no_cues).map(named_level)
    nearest = working.min_by(other => (other - fader).abs())
    expect named == if nearest == fader { none } else { nearest }
  }
}

// The first line runs from tick 10 to 21, and the second from 50. The Tree gossips in between.
test "she suggests easing a ringing fader, unless the line at hand is that actor's whisper" {
  (first_actor, second_actor) = (each(Actor.queen, :knight), each(Actor.queen, :knight))
  (first, second) = (each(Delivery.all), each(Delivery.all))
  var now = queen_at(2, [
    Line { ..Line(first_actor, first, "Hi", 10), delivery: :speech },
    Line { ..Line(:tree, :speech, "Psst", 25), is_gossip: true },
    Line { ..Line(second_actor, second, "Hi", 50), delivery: :whisper },
  ])

  out_of_filters = Desk { filters: [Filter { note: 36, is_on: true }; 3] }
  while now.tick < 61 {
    (actor, marked) = if now.tick < 21 { (first_actor, first) } else { (second_actor, second) }
    for board in [Desk {}, out_of_filters] {
      said = most_pressing(now, board, no_cues)?.sentence() else ""
      expect said.starts_with("The Queen is ringing")
      expect said.contains("fader") == not (actor == :queen and marked == :whisper)
    }

    now.advance(Desk {})
  }
}

test "she doesn't suggest easing a fader if one press of its key would lose the line" {
  (direction, lowest) = each((Delivery.speech, -3), (:shout, -14))
  now = queen_at(2, [Line(:queen, direction, "Hello", 0)])
  var board = Desk {}
  for fader in -17..=12 {
    board.channels[Int(Actor.queen)].fader = fader
    expect most_pressing(now, board, no_cues) == Advice.stop_ring(:queen, 36, fader >= lowest)
  }
}

test "she calls a cue ahead of the line's own needs, but after gossip, and not after the last line" {
  var sheet = Sheet {}, board = all_muted
  sheet.put(5, Cue.of(Desk {}))
  run = CueRun(sheet)

  // In play 116, line 4 ends at tick 917, the Dragon gossips from 927, and line 24 ends at 5797.
  expect most_pressing(rehearsal_at(116, 916, board), board, run) == Advice.unmute(:queen)
  for tick in [917, 930, 5796] {
    expect most_pressing(rehearsal_at(116, tick, board), board, run) == Advice.go(5)
  }

  expect most_pressing(rehearsal_at(116, 5797, board), board, run) is none
  board.channels[Int(Actor.dragon)].is_muted = false
  expect most_pressing(rehearsal_at(116, 930, board), board, run) is some(:mute_gossip(:dragon, _))
}
