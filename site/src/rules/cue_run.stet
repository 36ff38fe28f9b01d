// The cues of one show: which is on standby, when Go may fire it, and what has become of each.
import ../play/cast { Actor }
import ../play/script { LineNumber, line_count }
import ./cue_sheet { Cue, Sheet }
import ./desk { Desk }
import ./show { Show }

pub table Timing | label: Str {
  on_time        | "on time"
  early          | "early"
  late           | "late"
  missed         | "missed"
}

// A cue that's saved during the show counts as fired.
pub type Status = waiting | fired(Timing) | saved

// Other files can't write these fields, so only `go` fires a cue and only `save` changes one.
pub type CueRun {
  pub readonly sheet: Sheet,
  pub readonly statuses: [Status; line_count] = [Status.waiting; line_count],
}

pub fn CueRun.new(sheet: Sheet) -> CueRun {
  claim result.sheet == sheet and every number: LineNumber { result.status(number) == :waiting }

  CueRun { sheet }
}

pub fn CueRun.status(self, number: LineNumber) -> Status { @statuses[number - 1] }

// The line that's being said, or else the next. There's none once the last has ended.
pub fn current_line(now: Show) -> LineNumber? { LineNumber.of(now.script.lines_over(now.tick) + 1) }

pub spec fn has_begun(now: Show, number: Int) -> Bool {
  now.script.lines.count(line => not line.is_gossip and line.start <= now.tick) >= number
}

pub spec fn is_over(now: Show, number: Int) -> Bool {
  now.script.lines.count(line => not line.is_gossip and line.end <= now.tick) >= number
}

// Counting the lines gives the same answer as looking at a line's own start and end, so long as
// they're in order.
pub proof fn counts_follow_the_lines(now: Show, number: LineNumber) {
  spec dialogue = now.script.lines.filter(line => not line.is_gossip)

  require number <= dialogue.size
  require every later in 0..dialogue.size {
    every earlier in 0..later {
      dialogue[earlier].start <= dialogue[later].start
        and dialogue[earlier].end <= dialogue[later].end
    }
  }

  claim has_begun(now, number) == (dialogue[number - 1].start <= now.tick)
  claim is_over(now, number) == (dialogue[number - 1].end <= now.tick)

  count_in_order(dialogue.map(line => line.start), now.tick, number)
  count_in_order(dialogue.map(line => line.end), now.tick, number)
}

proof fn count_in_order(times: [Int], tick: Int, number: Size) {
  require 1 <= number <= times.size
  require every later in 0..times.size {
    every earlier in 0..later { times[earlier] <= times[later] }
  }

  claim (times.count(time => time <= tick) >= number) == (times[number - 1] <= tick)
}

// A cue is pending until it's fired, or a later cue's line is current or over.
pub spec fn CueRun.is_pending(self, now: Show, number: LineNumber) -> Bool {
  @sheet.cue(number) is not none and @status(number) == :waiting and every later: LineNumber {
    later <= number or @sheet.cue(later) is none or not is_over(now, later - 1)
  }
}

pub fn CueRun.standby(self, now: Show) -> LineNumber? {
  claim if result is some(number) { @is_pending(now, number) }
  claim every number: LineNumber {
    if @is_pending(now, number) { result is some(first) and first <= number }
  }

  // The cues before the latest that the play has reached have all been passed.
  reached = min(now.script.lines_over(now.tick) + 1, line_count)
  latest = @sheet.cues[..reached].find_last_where(cue => cue is not none) else 0
  for number in latest + 1..=line_count {
    if @sheet.cue(number) is not none and @status(number) == :waiting { return number }
  }

  none
}

// The cue that Go would fire now. If there's none, Go is disabled.
pub fn CueRun.ready(self, now: Show) -> LineNumber? {
  claim result == match @standby(now) {
    some(number) if (number == 1 or has_begun(now, number - 1)) and not is_over(now, 24) => number
    else => none
  }

  _ = try current_line(now)
  number = try @standby(now)
  if now.script.lines_begun(now.tick) >= number - 1 { number } else { none }
}

// The standby cue, once its line is current or over and until the last line ends.
pub fn CueRun.due(self, now: Show) -> LineNumber? {
  claim result == match @standby(now) {
    some(number) if is_over(now, number - 1) and not is_over(now, 24) => number
    else => none
  }

  (number, current) = (try @standby(now), try current_line(now))
  if number <= current { number } else { none }
}

fn CueRun.ready_cue(self, number: LineNumber) -> Cue {
  @sheet.cue(number) else panic("a line that's on standby has a cue")
}

pub fn CueRun.go(edit self, now: Show, edit board: Desk) {
  // It moves the faders and switches to where the cue has them, and fires no other cue.
  claim @sheet == old @sheet and board.filters == old board.filters
  claim match old @ready(now) {
    some(number) => @sheet.cue(number)?.channels == board.channels
      and @status(number) == :fired(timing_at(now, number))
      and every other: LineNumber { other == number or @status(other) == old @status(other) }
    none => board == old board and identical(self, old self)
  }

  number = @ready(now) else return
  board = @ready_cue(number).loaded_on(board)
  @statuses[number - 1] = :fired(timing_at(now, number))
}

// How a cue is judged if it's fired now.
fn timing_at(now: Show, number: LineNumber) -> Timing {
  claim result != :missed and (result == :late) == has_begun(now, number)
  claim (result == :early) == (not has_begun(now, number) and not is_over(now, number - 1))

  if now.script.lines_begun(now.tick) >= number { return :late }
  if now.script.lines_over(now.tick) < number - 1 { :early } else { :on_time }
}

// The microphones that would be ringing just after Go, in desk order.
pub fn CueRun.would_ring(self, now: Show, board: Desk) -> List<Actor> {
  claim if @ready(now) is none { result.is_empty() }
  claim every i in 1..result.size { Int(result[i - 1]) < Int(result[i]) }

  number = @ready(now) else return []
  after = @ready_cue(number).loaded_on(board)
  Actor.all.filter(actor => now.is_ringing(after, actor))
}

// The warning names a microphone just if pressing Go then leaves its loop's gain over one.
pub proof fn warning_is_true(run: CueRun, now: Show, board: Desk, actor: Actor) {
  require run.ready(now) is not none

  claim run.would_ring(now, board).has(actor)
    == ((now.loop_gain(desk_after_go(run, now, board), actor) else 0) > 0)
}

spec fn desk_after_go(run: CueRun, now: Show, board: Desk) -> Desk {
  var (fired, moved) = (run, board)
  fired.go(now, edit moved)
  moved
}

// Saves the desk as the current line's cue, and returns that line's number.
pub fn CueRun.save(edit self, now: Show, board: Desk) -> LineNumber? {
  claim (result is none) == is_over(now, 24)
  claim if result is some(number) { is_over(now, number - 1) and not is_over(now, number) }
  claim every number: LineNumber {
    if result == number {
      @sheet.cue(number)?.channels == board.channels and @status(number) == :saved
    } else {
      @sheet.cue(number) == old @sheet.cue(number) and @status(number) == old @status(number)
    }
  }

  number = try current_line(now)
  @sheet.put(number, Cue.of(board))
  @statuses[number - 1] = :saved
  number
}

// What the review says of a line's cue. One that was saved during the show is left out.
pub fn CueRun.verdict(self, number: LineNumber) -> Timing? {
  claim (result is none) == (@sheet.cue(number) is none or @status(number) == :saved)
  claim if result is some(timing) {
    @status(number) == :fired(timing) or (@status(number) == :waiting and timing == :missed)
  }

  _ = try @sheet.cue(number)
  match @status(number) {
    :waiting => Timing.missed
    :fired(timing) => timing
    :saved => none
  }
}

pub fn CueRun.verdicts(self) -> List<Timing> {
  List.filled_by(line_count, i => i + 1).filter_map(number => @verdict(number))
}
