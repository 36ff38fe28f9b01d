// Steps that the tests of a touch screen share.
import test_tabs { BrowserTab, open_blank_tab, wait }

pub fn open_on_touch_screen(address: Str, browser: Str = "tab") -> BrowserTab {
  tab = open_blank_tab(browser: browser)
  tab.add_touch_screen()
  tab.resize(390, 844)
  tab.visit(address)
  tab.set_frame_rate(10)
  tab
}

pub fn started_by_tap(address: Str) -> BrowserTab {
  tab = open_on_touch_screen(address)
  tab.tap("Raise the curtain")
  wait(600ms)
  tab
}

// Where the middle of one element is, from another's top left corner.
pub fn middle_of(tab: BrowserTab, part: Str, whole: Str) -> (F64, F64) {
  (inner, outer) = (tab.bounding_box(part), tab.bounding_box(whole))
  (inner.x + inner.width / 2.0 - outer.x, inner.y + inner.height / 2.0 - outer.y)
}
