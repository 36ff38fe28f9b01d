// The page's state: which show is on, how far it has got, and how the desk is set.
import storage
import ./address
import ./cue_store
import ./play/cast { Actor }
import ./play/lines { ticks_per_second }
import ./play/playwright
import ./play/script { LineNumber, Night, PlayNumber, last_play_number }
import ./records
import ./rules/cue_link
import ./rules/cue_run { CueRun }
import ./rules/cue_sheet { Cue, Sheet }
import ./rules/cues
import ./rules/desk { Desk, Filter, FilterId, fader_bottom, fader_top }
import ./rules/notes { highest_note }
import ./rules/review { Review }
import ./rules/show { Show }
import ./screen

const tick_ms = 1000.0 / F64(ticks_per_second)

// After a stall the show carries on from where it was, and doesn't skip what nobody could mix.
const longest_frame_ms = 250.0

pub type Phase = lobby | playing | paused | reviewed(Review)

// What came with a link, and the lines for which the sheet had a different cue when it was opened.
pub type Received = damaged | cues(sent: Sheet, clashed: List<LineNumber>)

pub data CuedPlay { key number: PlayNumber, cue_count: Size }

pub var phase = Phase.lobby

pub var play_number: PlayNumber =
  address.requested_play() else cue_store.last_play() else random_play()

pub var night = Night.rehearsal
pub var board = Desk {}
pub var performance = Show(playwright.write(@play_number, @night))

pub var sheet = cue_store.sheet_of(@play_number)
pub var run = CueRun(@sheet)
pub var received: Received? = none

pub var has_any_cue = is_any_play_cued()

// What "My plays" lists, while it's open.
pub var my_plays: List<CuedPlay> = []

// The lines that the sheet names, where it's still keeping its own cue in place of the link's.
pub live kept_lines: List<LineNumber> = if @received is some(:cues(sent, clashed)) {
  @sheet.still_clashing(sent, clashed)
} else {
  []
}

pub live hall = @performance.hall(@board)
live other_tabs = storage.watch(cue_store.key_prefix, on.outside_change: read_sheet())

fn random_play() -> PlayNumber { 1 + Random.below(last_play_number) }

pub fn another_play() -> PlayNumber {
  (@play_number + Random.below(last_play_number - 1)) % last_play_number + 1
}

task start { open_link() }

pub fn open_link() {
  if address.requested_play() is none { return }
  text = address.cue_text() else return
  screen.open(:cue_sheet)
  sent = cue_link.decode(@play_number, text) else {
    @received = :damaged
    return
  }

  cue_store.add(@play_number, sent)
  read_sheet()
  @received = :cues(sent, @sheet.clashes(sent))
}

pub fn use_links_cues() {
  some(:cues(sent, _)) = @received else return
  cue_store.replace_with(@play_number, sent, @kept_lines)
  read_sheet()
}

// Raises the curtain, or ends a pause.
pub fn carry_on() {
  if @phase == :lobby { @run = CueRun(@sheet) }
  if @phase is :lobby | :paused { @phase = :playing }
  screen.close(:cue_sheet)
}

pub fn pause() {
  if @phase == :playing { @phase = :paused }
}

// Nobody can mix a show that they can't see.
task pause_when_hidden {
  loop {
    await Window.wait_for(["visibilitychange"])
    if not Window.is_visible() { pause() }
  }
}

// Goes back to before the curtain, with the desk as the last person left it: everything on.
pub fn set_up(number: PlayNumber, chosen: Night) {
  if number != @play_number and @received is not none {
    @received = none
    address.drop_cues(@play_number)
  }

  @phase = :lobby
  @play_number = number
  @board = Desk {}
  choose_night(chosen)
  read_sheet()
}

pub fn choose_night(chosen: Night) {
  @night = chosen
  @performance = Show(playwright.write(@play_number, chosen))
}

task perform {
  run while @phase == :playing

  var last_frame = await Window.next_frame(), owed_ms = 0.0
  while not @performance.is_over() {
    now = await Window.next_frame()
    owed_ms += min(now - last_frame, longest_frame_ms)
    last_frame = now
    while owed_ms >= tick_ms and not @performance.is_over() {
      @performance.advance(@board)
      owed_ms -= tick_ms
    }
  }

  written = Review(@performance)
  records.enter(@night, records.Best {
    stars: written.stars(),
    percent: written.dialogue().percent(),
  })

  @phase = :reviewed(written)
}

pub fn set_fader(actor: Actor, gain: Int) {
  @board.channels[Int(actor)].fader = gain.clamp(fader_bottom, fader_top)
}

pub fn toggle_mute(actor: Actor) {
  @board.channels[Int(actor)].is_muted = not @board.channel(actor).is_muted
}

// Moving a filter switches it on, since that's what anyone who reaches for it wants.
pub fn tune_filter(id: FilterId, note: Int) {
  @board.filters[Int(id)] = Filter { note: note.clamp(0, highest_note), is_on: true }
}

pub fn toggle_filter(id: FilterId) { @board.filters[Int(id)].is_on = not @board.filter(id).is_on }

pub fn press_worst_pin() {
  actor = cues.worst_ring(@performance, @board) else return
  tune_filter(cues.filter_for_pin(@performance, @board, actor), @performance.note_of(actor))
}

fn as_cued_play(number: PlayNumber) -> CuedPlay? {
  cue_count = cue_store.sheet_of(number).count()
  if cue_count > 0 { CuedPlay { number, cue_count } } else { none }
}

fn is_any_play_cued() -> Bool {
  cue_store.plays().any(number => as_cued_play(number) is not none)
}

pub fn list_my_plays() {
  screen.open(:my_plays)
  @my_plays = cue_store.plays().filter_map(number => as_cued_play(number))
}

pub fn open_play(number: PlayNumber) {
  screen.close(:my_plays)
  set_up(number, @night)
  screen.open(:cue_sheet)
  address.set_play(number)
}

fn read_sheet() {
  @sheet = cue_store.sheet_of(@play_number)
  @has_any_cue = @sheet.count() > 0 or is_any_play_cued()
  if screen.is_open(:my_plays) { list_my_plays() }

  // Otherwise a reload would bring back a cue that was deleted, here or in another tab.
  if @received is some(:cues(sent, _)) and not @sheet.covers(sent) {
    address.drop_cues(@play_number)
  }
}

pub fn save_cue(number: LineNumber) {
  cue_store.put(@play_number, number, Cue.of(@board))
  read_sheet()
}

pub fn load_cue(number: LineNumber) {
  if @sheet.cue(number) is some(cue) { @board = cue.loaded_on(@board) }
}

pub fn delete_cue(number: LineNumber) {
  cue_store.put(@play_number, number, none)
  read_sheet()
}

pub fn save_current_cue() {
  if @phase is not :playing | :paused { return }
  if @run.save(@performance, @board) is some(number) { save_cue(number) }
}

pub fn go() {
  if @phase is :playing | :paused { @run.go(@performance, edit @board) }
}
