import ../play/blocking { Route, mark_of }
import ../play/playwright
import ../play/script { Disturbance, Night }
import ./desk { Channel, Filter }
import ./floor { Spot }
import ./operators { all_muted, attentive_desk, only, played }
import ./notes

// The Queen says one long line from her mark, while the Tree stands 78 cm from a loudspeaker.
fn tree_by_a_loudspeaker() -> Show {
  var routes = [Route(mark_of(:queen)); 6]
  routes[Int(Actor.tree)] = Route(Spot { x: 500, y: 78 })
  line = Line(:queen, :speech, "one two three four five six nine ten", 0)
  Show(Script { title: "Test", night: :opening, lines: [line], routes, length: 150 })
}

fn verdicts(after: Show) -> List<Bool> {
  after.script.lines
    .filter(line => not line.is_gossip)
    .flat_map(line => line.words)
    .map(word => word.reception.is_heard())
}

test "a microphone by a loudspeaker howls, and covers the words from then on" {
  // The Tree's loop gain is 2.2 + 7.8 dB, so its ring climbs 0.8 dB a tick from 15 dB, and passes
  // the hall's 36 dB in tick 27. It averages 41.7 dB under the third word, which just gets across.
  after = played(tree_by_a_loudspeaker(), _ => Desk {})
  expect notes.name(after.note_of(:tree)) == "A6"
  expect after.rings == [150, 150, 150, 150, 150, 600]
  expect after.howl_ticks == 150 - 26
  expect verdicts(after) == [true, true, true, false, false, false, false, false]
}

test "a filter on its note stops the howl, and so does muting it" {
  var filtered = Desk {}, muted = Desk {}
  filtered.filters[1] = Filter { note: 33, is_on: true }
  muted.channels[Int(Actor.tree)].is_muted = true
  board = each(filtered, muted)
  after = played(tree_by_a_loudspeaker(), _ => board)
  expect after.howl_ticks == 0 and verdicts(after).all(is_heard => is_heard)
}

test "a howl that's eased to exactly 0 dB falls by 5 dB a second, and lets the next lines across" {
  var now = Show(playwright.write(116, :rehearsal)), board = Desk {}
  board.channels[Int(Actor.wizard)].fader = 4
  for _ in 0..200 { now.advance(board) }
  board.channels[Int(Actor.wizard)].fader = 1
  for second in 0..=9 {
    expect now.loop_gain(board, :wizard) == 0 and now.ring_of(:wizard) == 600 - 50 * second
    for _ in 0..50 { now.advance(board) }
  }

  line = played(now, _ => board).script.lines.first_where(it => it.actor == :knight)
    else panic("the Knight has lines")
  expect line.words.map(word => word.text).join(" ") == "Fear not, for I am quite brave."
  expect line.words.count(word => word.reception.is_heard()) == 7
}

test "a crying baby covers the words that it's under, unless the fader is pushed up" {
  (fader, is_heard) = each((0, false), (2, true))
  crying = Disturbance { noise: :baby, start: 14, end: 40 }
  noisy = Show(Script { ..tree_by_a_loudspeaker().script, disturbances: [crying] })
  expect verdicts(played(noisy, _ => only(:queen, fader)))[..4] == [true, is_heard, is_heard, true]
}

test "every word of a play can be got across, without a howl" {
  (play_number, night) = (each(0..12), each(Night.rehearsal, :opening, :closing))
  after = played(Show(playwright.write(play_number, night)), attentive_desk)
  expect verdicts(after).all(is_heard => is_heard) and after.howl_ticks == 0
}

test "no one setting of all the faders gets a play across" {
  fader = each(-12, -6, -3, 0, 6)
  board = Desk { channels: [Channel { fader }; 6] }
  heard = verdicts(played(Show(playwright.write(each(1, 2), :opening)), _ => board))
  expect heard.count(is_heard => is_heard) * 100 / heard.size < 60
}

test "a show starts with nothing heard, even from a script that has been performed" {
  first = played(tree_by_a_loudspeaker(), attentive_desk)
  expect verdicts(first).all(is_heard => is_heard)
  expect verdicts(played(Show(first.script), _ => all_muted)).all(is_heard => not is_heard)
  expect Show(first.script).script == tree_by_a_loudspeaker().script
}
