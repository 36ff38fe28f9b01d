import test_tabs { BrowserTab, css, open_tab, wait }
import ../play/cast { Actor }
import ./cueing { four_cues, set_only }

with test_tabs

fn link_of(tab: BrowserTab) -> Text {
  "/" + (tab.attribute(css(".permalink"), "href") else panic("a link has an address"))
}

test "the sheet's link follows each save and deletion" {
  tab = open_tab("/?play=116")
  tab.click("Cue sheet")
  expect tab.is_visible("A link to this script, for a friend") and link_of(tab) == "/?play=116"
  tab.click("Save cue 1")
  expect tab.is_visible("A link to this script and its 1 cue, for a friend")
  first = link_of(tab)
  set_only(tab, :narrator, 0)
  tab.click("Save cue 1")
  expect link_of(tab) != first and link_of(tab).starts_with("/?play=116&")

  for number in 2..=4 { tab.click("Save cue {number}") }
  expect tab.is_visible("A link to this script and its 4 cues, for a friend")
  tab.click("Delete cue 3")
  expect tab.is_visible("A link to this script and its 3 cues, for a friend")
}

test "the link is the same whatever the night, the desk and the filters are" {
  tab = four_cues()
  tab.click("Cue sheet")
  before = link_of(tab)
  tab.click("Closing night")
  tab.click("Filter X")
  set_only(tab, :tree, 5)
  expect link_of(tab) == before
}

fn expect_in_sight(tab: BrowserTab, width: Int, height: Int) {
  for control in Actor.all.map(actor => "{actor.role}’s fader") + [css(".permalink")] {
    box = tab.bounding_box(control)
    expect box.x >= 0.0 and box.x + box.width <= F64(width)
    expect box.y >= 0.0 and box.y + box.height <= F64(height)
  }
}

test "the sheet's link and all six faders are in sight together" {
  (width, height) = each((390, 844), (1280, 800))
  tab = four_cues()
  tab.resize(width, height)
  tab.click("Cue sheet")
  wait(1s)
  expect_in_sight(tab, width, height)
}
