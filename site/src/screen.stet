// What's open on the screen. The cue sheet takes the stage's place, and the other two are dialogs.
pub type Pane = cue_sheet | my_plays | help

// Any of them can be open together, since two fingers can press both dialogs' buttons at once.
pub var open_panes = Set<Pane>()

pub fn is_open(pane: Pane) -> Bool { @open_panes.has(pane) }

pub fn open(pane: Pane) { @open_panes.add(pane) }

pub fn close(pane: Pane) { @open_panes.swap_remove(pane) }

pub fn toggle(pane: Pane) {
  if is_open(pane) { close(pane) } else { open(pane) }
}
