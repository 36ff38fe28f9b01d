import ../rules/desk { Channel, Desk }
import ../rules/operators { played }
import ../rules/review { Printed, PrintedLine }
import ../rules/show { Show }
import ./playwright

fn review_with(trees_words: List<Printed>) -> Review {
  var printed = List<PrintedLine>()
  for actor in Actor.all {
    words: List<Printed> = if actor == :tree { trees_words } else { [:word("Hello")] }
    printed.push(PrintedLine { actor, delivery: :speech, setting: :cave, is_gossip: false, words })
  }

  Review { title: "Test", night: :opening, lines: printed, howl_ticks: 0 }
}

test "a flawless show gets only praise" {
  written = review_with([:word("Rustle")])
  expect headline(written) == "A Triumph, and We Heard It"
  expect remarks(written).size == 1 and remarks(written)[0].starts_with("Every word reached")
}

test "the critic blames the commonest cause, and names the child who suffered most" {
  written =
    review_with([:word("I"), :blank(2, :feedback), :blank(1, :distortion), :blank(4, :distortion)])
  expect headline(written) == "Plot Remains a Mystery"
  expect remarks(written) == [
    "The shouting arrived as a sort of gravel.",
    "Colin, as the Tree, learned 4 words, of which we heard 1.",
  ]
}

fn with_gossip(take written: Review, words: List<Printed>) -> Review {
  aside = PrintedLine { actor: :queen, delivery: :speech, setting: :cave, is_gossip: true, words }
  Review { ..written, lines: written.lines + [aside] }
}

test "the sound doesn't go unnoticed if it howled, or carried the gossip" {
  clean = review_with([:word("Rustle")])
  expect remarks(Review { ..clean, howl_ticks: 139 })
    == ["Every word reached the back row. So did the howling."]
  expect remarks(with_gossip(clean, List.filled(12, :word("Psst")))) == [
    "Every word reached the back row. So did some from the wings.",
    "What came from the wings is now before the school board. A scandal costs a star.",
  ]
}

// Each of `lost` is a word of the Tree's, and each of `leaks` says whether one of gossip got out.
test "every remark agrees with the figures beside it" (lost: List<Cause>, leaks: List<Bool>) {
  howl_ticks = each(0, 1, 500)
  var words: List<Printed> = [:word("Rustle")]
  for cause in lost { words.push(:blank(3, cause)) }
  gossip: List<Printed> =
    leaks.map(leak => if leak { :word("Psst") } else { :blank(4, :too_quiet) })
  said = remarks(with_gossip(Review { ..review_with(words), howl_ticks }, gossip)).join(" ")

  overheard = leaks.count(leak => leak)
  expect said.contains("Every word") == lost.is_empty()
  expect said.contains("Nobody noticed") == (lost.is_empty() and howl_ticks == 0 and overheard == 0)
  expect said.contains("scandal") == (overheard >= 6)
  expect howl_ticks > 0 or not said.contains("howling")
  expect overheard > 0 or not said.contains("from the wings")
  for cause in Cause.all {
    if said.contains(complaint_about(cause)) {
      expect lost.has(cause)
      expect Cause.all.all(other => lost.count(it => it == other) <= lost.count(it => it == cause))
    }
  }
}

test "a scandal takes a star from a show that lost no words, and leaves its headline" {
  written = with_gossip(review_with([:word("Rustle")]), List.filled(6, :word("Psst")))
  expect written.stars() == 4 and headline(written) == "A Triumph, and We Heard It"
}

test "each headline has its share of the words, however much gossip got out" (overheard: u8) {
  (least, most, expected) = each(
    (0, 1, "Bold Experiment in Mime"),
    (2, 99, "Lovely Costumes, Say Parents"),
    (100, 139, "Plot Remains a Mystery"),
    (140, 169, "Parents Get the Gist"),
    (170, 189, "Play Almost Entirely Audible"),
    (190, 200, "A Triumph, and We Heard It"),
  )

  for heard in [least, most] {
    words: List<Printed> =
      List.filled_by(200, i => if i < heard { :word("Yes") } else { :blank(2, :feedback) })
    line = PrintedLine { actor: :tree, delivery: :speech, setting: :cave, is_gossip: false, words }
    written = Review { title: "Test", night: :opening, lines: [line], howl_ticks: 0 }
    expect headline(with_gossip(written, List.filled(overheard, :word("Psst")))) == expected
  }
}

test "the headlines of three rehearsals whose desks never move" {
  (play, channel, figures, expected) = each(
    (116, Channel {}, (36, 10, 0), "Lovely Costumes, Say Parents"),
    (116, Channel { is_muted: true }, (0, 0, 0), "Bold Experiment in Mime"),
    (4, Channel { fader: -6 }, (75, 14, 2), "Parents Get the Gist"),
  )

  board = Desk { channels: [channel; 6] }
  written = Review(played(Show(playwright.write(play, :rehearsal)), _ => board))
  expect (written.dialogue().percent(), written.overheard(), Int(written.stars())) == figures
  expect headline(written) == expected
}
