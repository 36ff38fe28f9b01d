import random { Rng }
import ../play/lines { Line }
import ../play/playwright
import ../play/script { Night }
import ./desk { Channel, Filter }

// A slow, plain model of the rules, which goes by each line's own start and end.
data Model { dialogue: List<Line>, cues: Map<Int, [Channel; 6]>, fired: Set<Int> = Set() }

fn Model.current(self, tick: Int) -> Int? {
  said = @dialogue.find_where(line => line.start <= tick < line.end)
  (said else try @dialogue.find_where(line => line.start > tick)) + 1
}

fn Model.is_current_or_over(self, number: Int, tick: Int) -> Bool {
  @current(tick) == number or @dialogue[number - 1].end <= tick
}

fn Model.standby(self, tick: Int) -> Int? {
  @cues.keys().sorted().first_where(number => {
    is_passed = @cues.keys().any(later => later > number and @is_current_or_over(later, tick))
    not @fired.has(number) and not is_passed
  })
}

fn Model.ready(self, tick: Int) -> Int? {
  number = try @standby(tick)
  if tick >= @dialogue[23].end { return none }
  if number == 1 or @dialogue[number - 2].start <= tick { number } else { none }
}

fn random_desk(edit rng: Rng) -> Desk {
  var board = Desk {}
  for edit channel in board.channels {
    channel = Channel { fader: rng.between(-18, 12), is_muted: rng.below(3) == 0 }
  }

  for edit filter in board.filters {
    filter = Filter { note: rng.between(0, 36), is_on: rng.below(2) == 0 }
  }

  board
}

test "cues follow the model, and Go sounds just as the same moves by hand do" (
  seed: u32,
  night: Night,
) {
  set_time_limit(240s)
  var rng = random.new(seed), now = Show(playwright.write(seed, night)), sheet = Sheet {}
  var model = Model { dialogue: now.script.lines.filter(line => not line.is_gossip), cues: Map() }
  sparseness = rng.between(1, 6)
  for number in 1..=24 {
    if rng.below(sparseness) > 0 { continue }
    channels = random_desk(edit rng).channels
    sheet.put(number, Cue { channels })
    model.cues[number] = channels
  }

  var run = CueRun(sheet), board = Desk {}, by_hand = copy now, hands = Desk {}
  while not now.is_over() {
    // The rules turn on the tick in which a line starts or ends, so those get most of the presses.
    tick = now.tick
    is_edge = now.script.lines.any(line => line.start - tick is 0 | 1 or line.end - tick is 0 | 1)
    while rng.below(if is_edge { 3 } else { 200 }) == 0 {
      expect run.standby(now) == model.standby(tick) and run.ready(now) == model.ready(tick)
      match rng.below(6) {
        0 => {
          board = random_desk(edit rng)
          hands = copy board
        }
        1 => {
          expect run.save(now, board) == model.current(tick)
          number = model.current(tick) else continue
          model.cues[number] = hands.channels
          model.fired.add(number)
        }
        else => {
          warned = run.would_ring(now, board)
          run.go(now, edit board)
          number = model.ready(tick) else continue
          expect warned == Actor.all.filter(actor => now.is_ringing(board, actor))
          hands.channels = model.cues.get(number) else panic("it's on standby")
          model.fired.add(number)
        }
      }
    }

    expect board == hands and now.hall(board) == by_hand.hall(hands)
    now.advance(board)
    by_hand.advance(hands)
  }

  expect now.script == by_hand.script
  for number in 1..=24 {
    expect run.sheet.cue(number)?.channels == model.cues.get(number)
  }
}
