// The link that the page was opened by, and what has become of its cues.
import ./address
import ./booth
import ./cue_store
import ./play/script { LineNumber }
import ./rules/cue_link
import ./rules/cue_sheet { Sheet }
import ./saved_cues
import ./screen

// What came with a link, and the lines for which the sheet had a different cue when it was opened.
pub type Received = damaged | cues(sent: Sheet, clashed: List<LineNumber>)

pub var received: Received? = none

// The lines that the sheet names, where it's still keeping its own cue in place of the link's.
pub live kept_lines: List<LineNumber> = if @received is some(:cues(sent, clashed)) {
  saved_cues.sheet.still_clashing(sent, clashed)
} else {
  []
}

task start { receive() }

pub fn receive() {
  if address.requested_play() is none { return }
  text = address.cue_text() else return
  screen.open(:cue_sheet)
  sent = cue_link.decode(booth.play_number, text) else {
    @received = :damaged
    return
  }

  cue_store.add(booth.play_number, sent)
  saved_cues.read_again()
  @received = :cues(sent, saved_cues.sheet.clashes(sent))
}

pub fn use_its_cues() {
  some(:cues(sent, _)) = @received else return
  cue_store.replace_with(booth.play_number, sent, @kept_lines)
  saved_cues.read_again()
}

// Otherwise a reload would bring back a cue that was deleted, here or in another tab.
task drop_from_address_once_a_cue_is_deleted {
  restart on saved_cues.revision

  if @received is some(:cues(sent, _)) and not saved_cues.sheet.covers(sent) {
    address.drop_cues(booth.play_number)
  }
}

// The address is left with the number of the play that's open, so call this before changing that.
pub fn forget() {
  if @received is none { return }
  @received = none
  address.drop_cues(booth.play_number)
}
