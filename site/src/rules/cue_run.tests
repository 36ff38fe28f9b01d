import random { Rng }
import ../play/lines { Line }
import ../play/playwright
import ../play/script { Night }
import ./desk { Channel, Filter }
import ./operators { only }
import ./review { Count, Review }

// A slow, plain model of the rules, which goes by each line's own start and end.
data Model {
  dialogue: List<Line>,
  cues: Map<Int, [Channel; 6]>,
  // The tick in which each cue was fired, or none if it was saved.
  fired: Map<Int, Int?> = Map(),
}

fn Model.current(self, tick: Int) -> Int? {
  said = @dialogue.find_where(line => line.start <= tick < line.end)
  (said else try @dialogue.find_where(line => line.start > tick)) + 1
}

fn Model.is_current_or_over(self, number: Int, tick: Int) -> Bool {
  @current(tick) == number or @dialogue[number - 1].end <= tick
}

fn Model.standby(self, tick: Int) -> Int? {
  @cues.keys().sorted().first_where(number => {
    is_passed = @cues.keys().any(later => later > number and @is_current_or_over(later, tick))
    not @fired.has(number) and not is_passed
  })
}

fn Model.ready(self, tick: Int) -> Int? {
  number = try @standby(tick)
  if tick >= @dialogue[23].end { return none }
  if number == 1 or @dialogue[number - 2].start <= tick { number } else { none }
}

fn Model.verdict(self, number: Int) -> Timing? {
  if not @cues.has(number) { return none }
  tick = try (@fired.get(number) else return Timing.missed)
  if number > 1 and @dialogue[number - 2].is_under_way(tick) { return Timing.early }
  if tick >= @dialogue[number - 1].start { Timing.late } else { Timing.on_time }
}

fn random_desk(edit rng: Rng) -> Desk {
  var board = Desk {}
  for edit channel in board.channels {
    channel = Channel { fader: rng.between(-18, 12), is_muted: rng.below(3) == 0 }
  }

  for edit filter in board.filters {
    filter = Filter { note: rng.between(0, 36), is_on: rng.below(2) == 0 }
  }

  board
}

test "cues follow the model, and Go sounds just as the same moves by hand do" (
  play_number: u32,
  night: Night,
) {
  set_time_limit(240s)
  var rng = random.new(play_number)
  var now = Show(playwright.write(play_number, night))
  var sheet = Sheet {}
  var model = Model { dialogue: now.script.lines.filter(line => not line.is_gossip), cues: Map() }
  sparseness = rng.between(1, 6)
  for number in 1..=24 {
    if rng.below(sparseness) > 0 { continue }
    channels = random_desk(edit rng).channels
    sheet.put(number, Cue { channels })
    model.cues[number] = channels
  }

  var run = CueRun(sheet), board = Desk {}, by_hand = copy now, hands = Desk {}
  while not now.is_over() {
    // The rules turn on the tick in which a line starts or ends, so those get most of the presses.
    tick = now.tick
    is_edge = now.script.lines.any(line => line.start - tick is 0 | 1 or line.end - tick is 0 | 1)
    while rng.below(if is_edge { 3 } else { 200 }) == 0 {
      expect run.standby(now) == model.standby(tick) and run.ready(now) == model.ready(tick)
      match rng.below(6) {
        0 => {
          board = random_desk(edit rng)
          hands = copy board
        }
        1 => {
          expect run.save(now, board) == model.current(tick)
          number = model.current(tick) else continue
          model.cues[number] = hands.channels
          model.fired[number] = none
        }
        else => {
          warned = run.would_ring(now, board)
          run.go(now, edit board)
          number = model.ready(tick) else continue
          expect warned == Actor.all.filter(actor => now.is_ringing(board, actor))
          hands.channels = model.cues.get(number) else panic("it's on standby")
          model.fired[number] = tick
        }
      }
    }

    expect board == hands and now.hall(board) == by_hand.hall(hands)
    now.advance(board)
    by_hand.advance(hands)
  }

  expect now.script == by_hand.script
  for number in 1..=24 {
    expect run.sheet.cue(number)?.channels == model.cues.get(number)
  }
}

test "one sheet that's fired on time earns five stars in rehearsal, and three on opening night" {
  (night, heard, stars) = each((Night.rehearsal, 160, 5), (:opening, 126, 3))
  var now = Show(playwright.write(116, night)), sheet = Sheet {}, presses: List<Int> = [50]
  for i, line in now.script.lines.filter(line => not line.is_gossip) {
    sheet.put(i + 1, Cue.of(only(line.actor, [6, 0, -3][Int(line.direction)])))
    if i < 23 { presses.push(line.end + 20) }
  }

  var run = CueRun(sheet), board = Desk {}
  while not now.is_over() {
    if presses.has(now.tick) { run.go(now, edit board) }
    now.advance(board)
  }

  written = Review(now)
  expect run.verdicts() == List.filled(24, Timing.on_time) and written.overheard() == 0
  expect written.dialogue() == Count { heard, total: 166 } and written.stars() == stars
}
