// Which show is on, how far it has got, and how the desk is set.
import ./address
import ./cue_store
import ./play/cast { Actor }
import ./play/lines { ticks_per_second }
import ./play/playwright
import ./play/script { LineNumber, Night, PlayNumber, last_play_number }
import ./records
import ./rules/cue_run { CueRun }
import ./rules/cue_sheet { Cue, Sheet }
import ./rules/desk { Desk, FilterId, Tuning, fader_bottom, fader_top }
import ./rules/notes { highest_note }
import ./rules/pins
import ./rules/review { Review }
import ./rules/show { Show }

const tick_ms = 1000.0 / F64(ticks_per_second)

// After a stall the show carries on from where it was, and doesn't skip what nobody could mix.
const longest_frame_ms = 250.0

pub type Phase = lobby | playing | paused | reviewed(Review)

pub var phase = Phase.lobby

pub var play_number: PlayNumber =
  address.requested_play() else cue_store.last_play() else random_play()

pub var night = Night.rehearsal
pub var board = Desk {}
pub var performance = Show(playwright.write(@play_number, @night))

// The cues that the show began with or has saved since, and what has become of each.
pub var run = CueRun(Sheet {})

// A show is on from the curtain's rise until its review, even during a pause.
pub live is_show_on = @phase is :playing | :paused

pub live hall = @performance.hall(@board)

fn random_play() -> PlayNumber { 1 + Random.below(last_play_number) }

pub fn another_play() -> PlayNumber {
  (@play_number + Random.below(last_play_number - 1)) % last_play_number + 1
}

// Starts a show with this sheet's cues, or ends a pause and keeps the cues that the show has.
pub fn carry_on(sheet: Sheet) {
  if @phase == :lobby { @run = CueRun(sheet) }
  if @phase is :lobby | :paused { @phase = :playing }
}

pub fn pause() {
  if @phase == :playing { @phase = :paused }
}

// Nobody can mix a show that they can't see.
task pause_when_hidden {
  loop {
    await Window.wait_for(["visibilitychange"])
    if not Window.is_visible() { pause() }
  }
}

// Goes back to before the curtain, with the desk as the last person left it: everything on.
pub fn reset(chosen_play: PlayNumber, chosen_night: Night) {
  @phase = :lobby
  @play_number = chosen_play
  @board = Desk {}
  choose_night(chosen_night)
}

pub fn choose_night(chosen: Night) {
  @night = chosen
  @performance = Show(playwright.write(@play_number, chosen))
}

task perform {
  run while @phase == :playing

  var last_frame = await Window.next_frame(), owed_ms = 0.0
  while not @performance.is_over() {
    now = await Window.next_frame()
    owed_ms += min(now - last_frame, longest_frame_ms)
    last_frame = now
    while owed_ms >= tick_ms and not @performance.is_over() {
      @performance.advance(@board)
      owed_ms -= tick_ms
    }
  }

  written = Review(@performance)
  records.enter(@night, records.Best {
    stars: written.stars(),
    percent: written.dialogue().percent(),
  })

  @phase = :reviewed(written)
}

pub fn set_fader(actor: Actor, gain: Int) {
  @board.channels[Int(actor)].fader = gain.clamp(fader_bottom, fader_top)
}

pub fn toggle_mute(actor: Actor) {
  @board.channels[Int(actor)].is_muted = not @board.channel(actor).is_muted
}

pub fn tune_filter(id: FilterId, note: Int) {
  @board.tune(Tuning { id, note: note.clamp(0, highest_note) })
}

pub fn toggle_filter(id: FilterId) { @board.filters[Int(id)].is_on = not @board.filter(id).is_on }

pub fn press_worst_pin() {
  actor = pins.worst_ring(@performance, @board) else return
  @board.tune(pins.press(@performance, @board, actor))
}

pub fn load_cue(cue: Cue) { @board = cue.loaded_on(@board) }

pub fn go() {
  if @is_show_on { @run.go(@performance, edit @board) }
}

// Makes the desk this show's cue for the current line, and returns that line's number.
pub fn save_in_run() -> LineNumber? {
  if @is_show_on { @run.save(@performance, @board) } else { none }
}
