import ../play/blocking { Route, mark_of }
import ../play/playwright
import ../play/script { Night, Scene, Script }
import ./desk { Desk }
import ./operators { all_muted, only, played }

// Each word takes 11 ticks, and they start 14 apart.
fn short_play() -> Show {
  dialogue = [
    Line(:queen, :speech, "Who stole my hat", 0),
    Line { ..Line(:tree, :speech, "I did it", 72), is_gossip: true },
    Line(:knight, :speech, "Not me", 100),
    Line(:knight, :shout, "Roar", 200),
  ]

  scenes = [Scene { setting: :palace, start: 0 }, Scene { setting: :cave, start: 150 }]
  routes = [Route(mark_of(:queen)); 6]
  Show(Script { title: "Hat", night: :opening, scenes, lines: dialogue, routes, length: 250 })
}

// The Queen is muted for her second word, and everything else is left open.
fn careless_desk(now: Show) -> Desk {
  var board = Desk {}
  board.channels[Int(Actor.queen)].is_muted = 14 <= now.tick < 28
  board
}

test "the lost words are blanked, each with its cause" {
  written = Review(played(short_play(), careless_desk))
  expect written.lines.map(line => line.words) == [
    [:word("Who"), :blank(5, :too_quiet), :word("my"), :word("hat")],
    [:word("I"), :word("did"), :blank(2, :gossip)],
    [:blank(3, :gossip), :word("me")],
    [:blank(4, :distortion)],
  ]

  expect Setting.all.map(setting => written.scene(setting).size) == [3, 0, 1, 0]
}

test "the figures count the script's words, and gossip separately" {
  written = Review(played(short_play(), careless_desk))
  expect written.dialogue() == Count { heard: 4, total: 7 } and written.dialogue().percent() == 57
  expect written.part(:knight) == Count { heard: 1, total: 3 }
  expect written.part(:tree).percent() == 0
  expect written.overheard() == 2 and written.stars() == 2
  expect Cause.all.map(cause => written.lost_to(cause)) == [1, 1, 0, 1]
}

test "gossip that nobody heard isn't printed, but a line that nobody heard is" {
  written = Review(played(short_play(), _ => all_muted))
  expect written.scene(:palace).map(line => line.actor) == [:queen, :knight]
  expect written.stars() == 0
}

test "the scenes, one after another, print a whole play once and in order" (
  play_number: u32,
  night: Night,
) {
  play = playwright.write(play_number, night)
  written = Review(Show(play))
  printed = Setting.all.flat_map(setting => written.scene(setting))
  expect printed.map(line => (line.actor, line.words.size))
    == play.lines.filter(line => not line.is_gossip).map(line => (line.actor, line.words.size))
  for setting in Setting.all {
    expect written.scene(setting).map(line => line.actor) == setting.beats().map(beat => beat.actor)
  }
}

fn stars_with(heard: Size, overheard: Size) -> Stars {
  words =
    List.filled(heard, Printed.word("yes")) + List.filled(100 - heard, Printed.blank(2, :feedback))
  line = PrintedLine { actor: :tree, delivery: :speech, setting: :cave, is_gossip: false, words }
  aside = PrintedLine {
    ..line,
    is_gossip: true,
    words: List.filled(overheard, Printed.word("psst")),
  }

  Review { title: "", night: :opening, lines: [line, aside], howl_ticks: 0 }.stars()
}

test "the stars follow the share of words heard, less one for a scandal" {
  shares: List<Size> = [100, 95, 94, 85, 84, 70, 69, 50, 49, 1, 0]
  expect shares.map(heard => stars_with(heard, 5)) == [5, 5, 4, 4, 3, 3, 2, 2, 1, 1, 0]
  expect shares.map(heard => stars_with(heard, 6)) == [4, 4, 3, 3, 2, 2, 1, 1, 0, 0, 0]
}

// How many words of play 116's rehearsal are lost to each cause, if the desk never moves.
fn losses_with(board: Desk) -> List<Int> {
  written = Review(played(Show(playwright.write(116, :rehearsal)), _ => board))
  Cause.all.map(cause => written.lost_to(cause))
}

test "a Narrator who is one decibel short is too quiet, and isn't under feedback" {
  expect losses_with(only(:narrator, -7)) == [166, 0, 0, 0]
}

test "a desk that nobody touches loses words to every cause" {
  expect losses_with(Desk {}) == [34, 2, 53, 17]
  written = Review(played(Show(playwright.write(116, :rehearsal)), _ => Desk {}))
  expect written.howl_seconds().to_fixed(1) == "46.6"
}
