// The moves from one screen to another that change several parts of the page's state.
import ./address
import ./audio/output
import ./booth
import ./opened_link
import ./play/script { Night, PlayNumber }
import ./saved_cues
import ./screen

// Raises the curtain, or ends a pause.
pub fn begin() {
  output.wake()
  booth.carry_on(saved_cues.sheet)
  screen.close(:cue_sheet)
}

// Goes back to before the curtain, for this play or another.
pub fn set_up(play_number: PlayNumber, night: Night) {
  if play_number != booth.play_number { opened_link.forget() }
  booth.reset(play_number, night)
  saved_cues.read_again()
}

pub fn choose_from_my_plays(play_number: PlayNumber) {
  screen.close(:my_plays)
  set_up(play_number, booth.night)
  screen.open(:cue_sheet)
  address.set_play(play_number)
}

pub fn open_help() {
  booth.pause()
  screen.open(:help)
}
