// The page's address, which is read and written only here. "?play=12" asks for a play, and a link
// adds its cues after "&q=", since Q is how a prompt book writes "cue".
import router
import ./play/script { PlayNumber }
import ./rules/cue_link
import ./rules/cue_sheet { Sheet }

pub fn link_to(play_number: PlayNumber, sheet: Sheet) -> Href {
  if sheet.count() == 0 { return "?play={play_number}" }
  "?play={play_number}&q={cue_link.encode(play_number, sheet)}"
}

pub fn requested_play() -> PlayNumber? { PlayNumber.of(try router.query("play")?.to_int()) }

// The text of the cues that the address carries, which may be damaged.
pub fn cue_text() -> Text? { router.query("q") }

// Leaves just this play's number in the address bar.
pub fn set_play(play_number: PlayNumber) { router.replace(link_to(play_number, Sheet {})) }

pub fn drop_cues(play_number: PlayNumber) {
  if cue_text() is not none { set_play(play_number) }
}
