// Steps that the tests of cues share.
import test_tabs { BrowserTab, css, open_tab }
import ../play/cast { Actor }
import ./steps { set_only }

// How the sheet shows a cue that was saved from the untouched desk.
pub const all_on = "Narrator 0, Queen 0, Knight 0, Wizard 0, Dragon 0, Tree 0"

// A cue with only the Queen on, at +4, as people's browsers already have it.
pub const stored_cue = `{"faders":[0,4,0,0,0,0],"muted":[true,false,true,true,true,true]}`

pub fn open_sheet(address: Str) -> BrowserTab {
  tab = open_tab(address)
  tab.click("Cue sheet")
  tab
}

pub fn link_of(tab: BrowserTab) -> Text {
  "/" + (tab.attribute(css(".permalink"), "href") else panic("a link has an address"))
}

// Saves these cues on play 116's sheet, and opens the page again with all six on at 0.
pub fn with_cues(cues: [(Int, Actor, Int)]) -> BrowserTab {
  tab = open_sheet("/?play=116")
  for (number, actor, fader) in cues {
    set_only(tab, actor, fader)
    tab.click("Save cue {number}")
  }

  tab.reload()
  tab
}

pub fn four_cues() -> BrowserTab {
  with_cues([(1, :narrator, 0), (2, :queen, -3), (3, :knight, 0), (4, :queen, 6)])
}

pub const four_cues_address = "/?play=116&q=41iNNNNN2NfNNNN3NNiNNN4NoNNNN1712757816"

pub const the_four: List<Text> = ["1: Narrator 0", "2: Queen −3", "3: Knight 0", "4: Queen +6"]

// Each cue on the open sheet, as in "2: Queen −3".
pub fn levels_on_sheet(tab: BrowserTab) -> List<Text> {
  levels = tab.texts(css(".levels"))
  numbers = tab.texts(css("tr:has(.levels) .line-number"))
  List.filled_by(levels.size, i => "{numbers[i]}: {levels[i]}")
}
