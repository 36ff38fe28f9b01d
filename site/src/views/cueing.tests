// Steps that the tests of cues share.
import test_tabs { BrowserTab, css, open_tab }
import ../play/cast { Actor }

// Leaves one actor on at this level, and the other five muted at 0.
pub fn set_only(tab: BrowserTab, chosen: Actor, fader: Int) {
  for actor in Actor.all {
    tab.type("{actor.role}’s fader", "{if actor == chosen { fader } else { 0 }}")
    is_on = tab.attribute("{actor.role}’s microphone", "aria-pressed") == "true"
    if is_on != (actor == chosen) { tab.press("{Int(actor) + 1}") }
  }
}

// Saves these cues on play 116's sheet, and opens the page again with all six on at 0.
pub fn with_cues(cues: [(Int, Actor, Int)]) -> BrowserTab {
  tab = open_tab("/?play=116")
  tab.click("Cue sheet")
  for (number, actor, fader) in cues {
    set_only(tab, actor, fader)
    tab.click("Save cue {number}")
  }

  tab.reload()
  tab
}

pub fn four_cues() -> BrowserTab {
  with_cues([(1, :narrator, 0), (2, :queen, -3), (3, :knight, 0), (4, :queen, 6)])
}

pub const four_cues_address = "/?play=116&q=41iNNNNN2NfNNNN3NNiNNN4NoNNNN1712757816"

pub const the_four: List<Text> = ["1: Narrator 0", "2: Queen −3", "3: Knight 0", "4: Queen +6"]

// Each cue on the open sheet, as in "2: Queen −3".
pub fn levels_on_sheet(tab: BrowserTab) -> List<Text> {
  levels = tab.texts(css(".levels"))
  numbers = tab.texts(css("tr:has(.levels) .line-number"))
  List.filled_by(levels.size, i => "{numbers[i]}: {levels[i]}")
}

pub fn raise_curtain(tab: BrowserTab) {
  tab.set_frame_rate(10)
  tab.click("Raise the curtain")
}
