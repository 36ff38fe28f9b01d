// What the stage manager says during the dress rehearsal, which is the most pressing thing to do.
import ../play/cast { Actor }
import ../play/lines { Line }
import ../play/script { LineNumber }
import ./cue_run { CueRun }
import ./desk { Desk, fader_bottom, key_step }
import ./hearing { Delivery, Hall }
import ./notes { Note }
import ./pins
import ./progress
import ./review { Review }
import ./show { Show }
import ./strips

pub type Advice =
  | stop_ring(actor: Actor, note: Note, may_ease: Bool)
  | out_of_filters(actor: Actor, note: Note, may_ease: Bool)
  | filter_in_use(actor: Actor, note: Note, holder: Actor)
  | mute_gossip(actor: Actor, is_overheard: Bool)
  | go(LineNumber)
  | unmute(Actor)
  | push_up(actor: Actor, direction: Delivery)
  | pull_down(Actor)
  | mute_idler(Actor)

pub fn most_pressing(now: Show, board: Desk, run: CueRun) -> Advice? {
  // While there's a line to come, she never ignores a loop whose gain exceeds one.
  claim if progress.has_lines_to_come(now)
      and any actor: Actor { (now.loop_gain(board, actor) else 0) > 0 } {
    result is some(:stop_ring(_, _, _) | :out_of_filters(_, _, _) | :filter_in_use(_, _, _))
  }

  // She only says that someone is ringing if their loop's gain exceeds one.
  claim if result is some(
    :stop_ring(actor, _, _) | :out_of_filters(actor, _, _) | :filter_in_use(actor, _, _)
  ) {
    (now.loop_gain(board, actor) else 0) > 0
  }

  // She calls just the cue that's due, and only a ring or gossip on an open microphone comes first.
  spec is_busy = any actor: Actor {
    (now.loop_gain(board, actor) else 0) > 0
      or (board.channel(actor).is_open() and strips.duty_of(now, actor) == :gossiping)
  }

  claim every number: LineNumber {
    (result == Advice.go(number))
      == (run.due(now) == number and progress.has_lines_to_come(now) and not is_busy)
  }

  line = try progress.lines_to_come(now, 1).first()
  if first_ringing(now, board) is some(actor) {
    note = now.note_of(actor)
    may_ease = line.actor != actor or can_be_eased(board, line)
    if not board.can_cut_more(note) { return :out_of_filters(actor, note, may_ease) }

    // Only a line that needs its level may take a filter from another ring. If both could, they'd
    // pass it back and forth.
    if may_ease and robbed_by_pin(now, board, actor) is some(holder) {
      return :filter_in_use(actor, note, holder)
    }

    return :stop_ring(actor, note, may_ease)
  }

  open = Actor.all.filter(actor => board.channel(actor).is_open())
  if open.first_where(actor => strips.duty_of(now, actor) == :gossiping) is some(actor) {
    return :mute_gossip(actor, progress.has_got_across(now, actor))
  }

  if run.due(now) is some(number) { return :go(number) }
  if for_line(board, line) is some(advice) { return advice }
  :mute_idler(try open.first_where(actor => strips.duty_of(now, actor) == :offstage))
}

fn first_ringing(now: Show, board: Desk) -> Actor? {
  claim if result is some(actor) {
    now.is_ringing(board, actor)
  } else {
    every actor: Actor { (now.loop_gain(board, actor) else 0) <= 0 }
  }

  Actor.all.first_where(actor => now.is_ringing(board, actor))
}

// Someone who'd be left ringing, with less cut than they have now, if this actor's pin were
// pressed.
fn robbed_by_pin(now: Show, board: Desk, actor: Actor) -> Actor? {
  claim if result is none and pins.filter_for_pin(now, board, actor) returns id {
    every other: Actor {
      not is_robbed(now, board, pins.tuned(board, id, now.note_of(actor)), other)
    }
  }

  var pressed = board
  pressed.tune(pins.press(now, board, actor))
  Actor.all.first_where(other => is_robbed(now, board, pressed, other))
}

fn is_robbed(now: Show, before: Desk, after: Desk, actor: Actor) -> Bool {
  note = now.note_of(actor)
  now.is_ringing(after, actor) and after.cut_at(note) < before.cut_at(note)
}

// Whenever the stage manager says to press a pin, pressing it lowers that microphone's loop gain.
pub proof fn advised_pin_helps(now: Show, board: Desk, run: CueRun, actor: Actor) {
  require most_pressing(now, board, run) is some(:stop_ring(ringing, _, _)) and ringing == actor

  claim if pins.filter_for_pin(now, board, actor) returns id {
    now.loop_gain(board, actor) is some(before)
      and now.loop_gain(pins.tuned(board, id, now.note_of(actor)), actor) is some(after)
      and after < before
  }
}

// A pin that she names never leaves another microphone ringing at a higher gain, unless its own
// actor has the line at hand and can't be eased.
pub proof fn advised_pin_robs_nobody(
  now: Show,
  board: Desk,
  run: CueRun,
  actor: Actor,
  other: Actor,
) {
  require most_pressing(now, board, run) is some(:stop_ring(ringing, _, _)) and ringing == actor

  claim if most_pressing(now, board, run) is some(:stop_ring(_, _, false)) {
    progress.lines_to_come(now, 1).first()?.actor == actor
  } else if pins.filter_for_pin(now, board, actor) returns id {
    after = now.loop_gain(pins.tuned(board, id, now.note_of(actor)), other) else 0
    after <= 0 or after <= (now.loop_gain(board, other) else 0)
  }
}

// If she says that we can all hear some gossip, the paper prints a word of that line, however the
// desk is worked from then on.
pub proof fn overheard_gossip_is_printed(
  now: Show,
  board: Desk,
  run: CueRun,
  actor: Actor,
  ended: Show,
  written: Review,
) {
  require most_pressing(now, board, run) is some(:mute_gossip(named, true)) and named == actor
  require ended.continues(now), written == Review(ended)

  claim any i, line in now.script.lines {
    line.actor == actor
      and line.is_gossip
      and line.start <= now.tick < line.end
      and written.lines[i].words.any(word => word is :word(_))
  }

  line_at = now.script.lines.find_where(line => line.actor == actor and line.is_under_way(now.tick))
    else return
  word_at = now.script.lines[line_at].words.find_where(
    word => progress.fate_of(word, now.tick) == :heard
  ) else return
  show.finished_word_is_settled(now, ended, line_at, word_at)
  prove written.lines[line_at].words[word_at] is :word(_)
}

// When she calls a cue, Go is enabled and fires that one.
pub proof fn called_cue_is_ready(now: Show, board: Desk, run: CueRun, number: LineNumber) {
  require most_pressing(now, board, run) == Advice.go(number)
  require every line in now.script.lines { line.start <= line.end }

  claim run.ready(now) == number
}

// A whisperer's fader would only have to go up again, and so would any that's nearly too low.
fn can_be_eased(board: Desk, line: Line) -> Bool {
  line.direction != :whisper
    and for_line(eased(board, line.actor, key_step), line) is not some(:push_up(_, _))
}

fn eased(board: Desk, actor: Actor, decibels: Size) -> Desk {
  var moved = board
  moved.channels[Int(actor)].fader = max(board.channel(actor).fader - decibels, fader_bottom)
  moved
}

// Whoever eases a fader as she suggests, by up to 3 dB, isn't then told to push it back up.
pub proof fn easing_is_not_taken_back(
  now: Show,
  before: Desk,
  after: Desk,
  run: CueRun,
  actor: Actor,
) {
  require most_pressing(now, before, run) is some(
    :stop_ring(ringing, _, true) | :out_of_filters(ringing, _, true) | :filter_in_use(ringing, _, _)
  ) and ringing == actor
  require after.channel(actor).is_muted == before.channel(actor).is_muted
  require after.channel(actor).fader >= before.channel(actor).fader - 3

  claim if most_pressing(now, after, run) is some(:push_up(pushed, _)) { pushed != actor }

  line = progress.lines_to_come(now, 1).first() else return
  if line.actor == actor {
    push_up_is_for_low_faders(eased(before, actor, key_step), line)
    push_up_is_for_low_faders(after, line)
  }
}

proof fn push_up_is_for_low_faders(board: Desk, line: Line) {
  spec channel = board.channel(line.actor)
  spec lowest = match line.direction {
    :whisper => 5
    :speech => -6
    :shout => -17
  }

  claim (for_line(board, line) is some(:push_up(_, _)))
    == (not channel.is_muted and channel.fader < lowest)
}

// What stops a line from getting across even in a quiet hall.
fn for_line(board: Desk, line: Line) -> Advice? {
  channel = board.channel(line.actor)
  if channel.is_muted { return :unmute(line.actor) }
  var alone = Hall {}
  alone.voices[Int(line.actor)] = hearing.voice_through(channel, line.direction)
  reception = alone.reception_of(line.actor)
  if reception.is_heard() { return none }
  if reception.cause() == :distortion { return :pull_down(line.actor) }
  :push_up(line.actor, line.direction)
}

pub fn Advice.sentence(self) -> Text {
  match self {
    :stop_ring(actor, note, may_ease) => "The {actor.role} is ringing at {notes.name(note)}! Press pin {actor.microphone_number()} on the filter chart{or_ease(may_ease)}."
    :out_of_filters(actor, note, may_ease) => "The {actor.role} is ringing at {notes.name(note)} through all three filters! Mute anyone you can spare{or_ease(may_ease)}."
    :filter_in_use(actor, note, holder) => "The {actor.role} is ringing at {notes.name(note)}, but the {holder.role} needs that filter! Ease fader {actor.microphone_number()} down."
    :mute_gossip(actor, true) =>
      "We can all hear the {actor.role} gossiping. Mute {actor.microphone_number()}!"
    :mute_gossip(actor, false) =>
      "The {actor.role} is gossiping with the microphone on. Mute {actor.microphone_number()}!"
    :go(number) => "Cue {number}, go! Press V."
    :unmute(actor) => "This line is the {actor.role}’s, and that microphone is muted."
    :push_up(actor, direction) =>
      "They won’t hear the {actor.role}. Push the fader up. {level_needed(direction)}"
    :pull_down(actor) => "The {actor.role}’s shout will distort. Pull the fader down to −3."
    :mute_idler(actor) =>
      "The {actor.role} is offstage. Mute {actor.microphone_number()} to give everyone more margin."
  }
}

table level_needed(direction: Delivery) -> Str {
  :whisper => "A whisper needs +5."
  :speech  => "Speech needs −6."
  :shout   => "A shout needs −17."
}

fn or_ease(may_ease: Bool) -> Str {
  if may_ease { ", or ease that fader down" } else { "" }
}
