import ./lines { ticks_per_second }

fn text_of(line: Line) -> Text { line.words.map(word => word.text).join(" ") }

fn dialogue_of(play: Script) -> List<Line> { play.lines.filter(line => not line.is_gossip) }

test "a play has the same dialogue on every night, and another play has other dialogue" {
  expect write(7, :opening) == write(7, :opening)
  rehearsed = dialogue_of(write(7, :rehearsal)).map(text_of)
  expect dialogue_of(write(7, :closing)).map(text_of) == rehearsed
  expect dialogue_of(write(8, :rehearsal)).map(text_of) != rehearsed
}

test "a play lasts about two minutes, and has no blanks left to fill" (
  play_number: u32,
  night: Night,
) {
  play = write(play_number, night)
  expect 80 <= play.length / ticks_per_second <= 150
  expect dialogue_of(play).size == 24
  for line in play.lines {
    expect line.end < play.length
    for blank in ["TREASURE", "KINGDOM", "SNACK"] { expect not text_of(line).contains(blank) }
  }
}

test "lines are said on the stage, and gossip in the wings" (play_number: u32, night: Night) {
  play = write(play_number, night)
  for line in play.lines {
    for word in line.words {
      expect play.spot_of(line.actor, word.start).is_offstage() == line.is_gossip
    }
  }
}

test "only gossip overlaps a line, and nobody says two things at once" (
  play_number: u32,
  night: Night,
) {
  play = write(play_number, night)
  for i, earlier in play.lines {
    for later in play.lines[i + 1..] {
      expect earlier.start <= later.start
      if later.start < earlier.end {
        expect earlier.is_gossip != later.is_gossip and earlier.actor != later.actor
      }
    }
  }
}

test "more goes wrong on later nights" (play_number: u32) {
  (night, gossip, surprises) = each((Night.rehearsal, 4, 0), (:opening, 8, 4), (:closing, 12, 8))
  play = write(play_number, night)
  expect play.lines.count(line => line.is_gossip) == gossip
  expect play.lines.count(line => line.delivery != line.direction) == surprises
  expect dialogue_of(play).any(line => play.spot_of(line.actor, line.end - 1).loop_length() < 200)
}

test "the lines are numbered from 1 to 24, and gossip has no number" (
  play_number: u32,
  night: Night,
) {
  play = write(play_number, night)
  for i, line in dialogue_of(play) { expect play.number_of(line) == i + 1 }
  expect play.lines.all(line => not line.is_gossip or play.number_of(line) is none)
}

test "a title that's found by itself is the script's" (play_number: u16, night: Night) {
  expect title_of(play_number) == write(play_number, night).title
}
