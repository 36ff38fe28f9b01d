import test_tabs { BrowserTab, css }
import ./touching { middle_of, open_on_touch_screen }

with test_tabs

const narrator = "Narrator’s fader"

fn caps(tab: BrowserTab) -> List<Text> { tab.texts(css(".cap")) }

test "a tap just inside the top or the bottom of a cap leaves it where it is" {
  tab = open_on_touch_screen("/?play=116")
  (x, y) = middle_of(tab, css(".actor-narrator .cap"), narrator)
  for edge in [-11.0, 11.0] {
    tab.finger_down(narrator, x, y + edge)
    tab.finger_up()
    expect caps(tab) == List.filled(6, "0")
  }
}

test "a cap follows a drag that begins sideways, and nothing else moves" {
  tab = open_on_touch_screen("/?play=116")
  (x, y) = middle_of(tab, css(".actor-narrator .cap"), narrator)
  page = tab.bounding_box(css("main"))
  tab.finger_down(narrator, x, y)
  tab.finger_move(narrator, x + 18.0, y + 14.0)
  tab.finger_move(narrator, x + 18.0, y + 74.0)
  tab.finger_up()
  expect caps(tab) == ["off", "0", "0", "0", "0", "0"] and tab.bounding_box(css("main")) == page
}

test "two fingers ride two faders at once" {
  tab = open_on_touch_screen("/?play=116")
  (x, y) = middle_of(tab, css(".actor-narrator .cap"), narrator)
  tab.finger_down(narrator, x, y, finger: 1)
  tab.finger_down("Tree’s fader", x, y, finger: 2)
  tab.finger_move(narrator, x, y + 19.0, finger: 1)
  tab.finger_move("Tree’s fader", x, y - 19.0, finger: 2)
  expect caps(tab) == ["−6", "0", "0", "0", "0", "+6"]
  tab.finger_up(finger: 1)
  tab.finger_move("Tree’s fader", x, y - 28.0, finger: 2)
  expect caps(tab) == ["−6", "0", "0", "0", "0", "+9"]
}
