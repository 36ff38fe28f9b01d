// The plays that have cues, which "My plays" offers.
import ./cue_store
import ./play/script { PlayNumber }
import ./saved_cues
import ./screen

pub data CuedPlay { key play_number: PlayNumber, cue_count: Size }

pub var has_any = false

// Making this reads every play's cues, so it's up to date only while "My plays" is open.
pub var listed: List<CuedPlay> = []

task look_for_any {
  restart on saved_cues.revision

  @has_any = saved_cues.sheet.count() > 0
    or cue_store.plays().any(play_number => as_cued_play(play_number) is not none)
}

task list_all {
  run while screen.is_open(:my_plays)
  restart on saved_cues.revision

  @listed = cue_store.plays().filter_map(play_number => as_cued_play(play_number))
}

fn as_cued_play(play_number: PlayNumber) -> CuedPlay? {
  cue_count = cue_store.sheet_of(play_number).count()
  if cue_count > 0 { CuedPlay { play_number, cue_count } } else { none }
}
