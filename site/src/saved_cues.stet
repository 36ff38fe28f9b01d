// The open play's sheet of cues, as it's kept in the browser.
import storage
import ./booth
import ./cue_store
import ./play/script { LineNumber }
import ./rules/cue_sheet { Cue }

pub var sheet = cue_store.sheet_of(booth.play_number)

// This goes up whenever the cues of any play may have changed. A task that has to follow them
// restarts on it.
pub var revision = 0

live other_tabs = storage.watch(cue_store.key_prefix, on.outside_change: read_again())

pub fn read_again() {
  @sheet = cue_store.sheet_of(booth.play_number)
  @revision += 1
}

pub fn save(number: LineNumber) {
  cue_store.put(booth.play_number, number, Cue.of(booth.board))
  read_again()
}

pub fn save_for_current_line() {
  if booth.save_in_run() is some(number) { save(number) }
}

pub fn load(number: LineNumber) {
  if @sheet.cue(number) is some(cue) { booth.load_cue(cue) }
}

pub fn delete(number: LineNumber) {
  cue_store.put(booth.play_number, number, none)
  read_again()
}
