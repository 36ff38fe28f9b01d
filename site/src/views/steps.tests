// Steps and questions that any test of the page can use.
import test_tabs { BrowserTab, open_tab }
import ../play/cast { Actor }

pub const play_116 = "The Enormous Sausage of Snoring"

// Fewer frames make a long show quicker to test. Under four a second, the show slows down.
pub fn raise_curtain(tab: BrowserTab, frame_rate: Int = 10) {
  tab.set_frame_rate(frame_rate)
  tab.click("Raise the curtain")
}

pub fn started(address: Str, frame_rate: Int = 10) -> BrowserTab {
  tab = open_tab(address)
  raise_curtain(tab, frame_rate: frame_rate)
  tab
}

// Leaves one actor on at this level, and the other five muted at 0.
pub fn set_only(tab: BrowserTab, chosen: Actor, fader: Int) {
  for actor in Actor.all {
    tab.type("{actor.role}’s fader", "{if actor == chosen { fader } else { 0 }}")
    is_on = tab.attribute("{actor.role}’s microphone", "aria-pressed") == "true"
    if is_on != (actor == chosen) { tab.press("{Int(actor) + 1}") }
  }
}

pub fn is_in_window(tab: BrowserTab, target: Str, width: Int, height: Int) -> Bool {
  box = tab.bounding_box(target)
  box.x >= 0.0
    and box.x + box.width <= F64(width)
    and box.y >= 0.0
    and box.y + box.height <= F64(height)
}

pub fn expect_in_sight_with_faders(tab: BrowserTab, target: Str, width: Int, height: Int) {
  expect is_in_window(tab, target, width, height)
  for actor in Actor.all {
    expect is_in_window(tab, "{actor.role}’s fader", width, height)
  }
}
