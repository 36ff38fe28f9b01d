import ../play/playwright
import ./desk { Filter }
import ./review { Review }

// Does one thing that the stage manager asks.
fn obey(edit board: Desk, now: Show) {
  match most_pressing(now, board) else return {
    :stop_ring(actor, note) => board.filters[Int(cues.filter_for_pin(now, board, actor))] = Filter {
      note,
      is_on: true,
    }
    :mute_gossip(actor) | :mute_idler(actor) => board.channels[Int(actor)].is_muted = true
    :unmute(actor) => board.channels[Int(actor)].is_muted = false
    :push_up(actor) => board.channels[Int(actor)].fader = 5
    :pull_down(actor) => board.channels[Int(actor)].fader = -3
  }
}

test "doing what the stage manager says, twice a second, gets a rehearsal across" {
  // In plays 30 and 85, one filter isn't enough for a whisper beside a loudspeaker.
  play = each(List.filled_by(20, i => i + 1) + [30, 85])
  var now = Show(playwright.write(play, :rehearsal)), board = Desk {}
  while not now.is_over() {
    if now.tick % 25 == 0 { obey(edit board, now) }
    now.advance(board)
  }

  expect Review(now).stars() >= 4
}
