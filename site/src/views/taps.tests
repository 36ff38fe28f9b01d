import test_tabs { BrowserTab, css, wait }
import ./cueing { four_cues_address, levels_on_sheet, the_four }
import ./touching { middle_of, open_on_touch_screen, started_by_tap }

with test_tabs

const narrator = "Narrator’s fader"

fn switches(tab: BrowserTab) -> List<Text> { tab.texts(css(".strip small")).map(text => text[2..]) }

fn tap_with(tab: BrowserTab, finger: Int, target: Str) {
  tab.finger_down(target, 12.0, 10.0, finger: finger)
  tab.finger_up(finger: finger)
}

test "a second finger works the switches, Go and Pause while the first rides a fader" {
  tab = started_by_tap(four_cues_address)
  (x, y) = middle_of(tab, css(".actor-narrator .cap"), narrator)
  tab.finger_down(narrator, x, y)
  tab.finger_move(narrator, x, y + 19.0)
  expect tab.value(narrator) == "-6"

  tap_with(tab, 2, "Dragon’s microphone")
  expect switches(tab) == ["On", "On", "On", "On", "Muted", "On"]
  tap_with(tab, 2, "Filter Z")
  expect tab.attribute("Filter Z", "aria-pressed") == "true"
  tap_with(tab, 2, "Go 1")
  expect switches(tab) == ["On", "Muted", "Muted", "Muted", "Muted", "Muted"]
  expect tab.texts(css(".cap")) == List.filled(6, "0") and tab.texts(css(".go")) == ["Go 2"]
  tap_with(tab, 2, "Pause")
  expect tab.is_visible("Carry on")

  held = tab.screen()
  tab.finger_up()
  expect tab.screen() == held and tab.value(narrator) == "0"
}

test "two switches that are tapped together both flip, and one tap, click or key flips one once" {
  tab = started_by_tap("/?play=116")
  tab.finger_down("Wizard’s microphone", 20.0, 10.0, finger: 1)
  tab.finger_down("Tree’s microphone", 20.0, 10.0, finger: 2)
  tab.finger_up(finger: 1)
  tab.finger_up(finger: 2)
  expect switches(tab)[3..] == ["Muted", "On", "Muted"]
  tab.tap("Tree’s microphone")
  expect switches(tab)[3..] == ["Muted", "On", "On"]
  tab.click("Tree’s microphone")
  expect switches(tab)[3..] == ["Muted", "On", "Muted"]
  tab.press_in("Tree’s microphone", "enter")
  expect switches(tab)[3..] == ["Muted", "On", "On"]
  tab.press_in("Tree’s microphone", "space")
  expect switches(tab)[3..] == ["Muted", "On", "Muted"]
}

test "quick taps all count, on one switch or just either side of the gap between two" {
  tab = started_by_tap("/?play=116")
  tab.finger_down(css(".crowding"), 5.0, 5.0, finger: 2)
  width = tab.bounding_box("Dragon’s microphone").width
  for (role, x) in [("Dragon", width - 3.0), ("Tree", 3.0), ("Tree", 3.0), ("Tree", 3.0)] {
    tab.finger_down("{role}’s microphone", x, 15.0)
    tab.finger_up()
  }

  expect switches(tab)[3..] == ["On", "Muted", "Muted"]
}

test "a swipe that starts on a switch and scrolls the page flips nothing" {
  tab = started_by_tap("/?play=116")
  tab.finger_down("Tree’s microphone", 20.0, 10.0)
  tab.finger_move("Tree’s microphone", 20.0, -30.0)
  tab.finger_up()
  expect tab.bounding_box(css("main")).y < 0.0 and switches(tab) == List.filled(6, "On")
}

// What the rest of the hand does during a tap.
type Company = nothing | rests | two_rest | comes_and_goes | leaves | wanders | has_scrolled

fn tap_in_company(tab: BrowserTab, target: Str, company: Company) {
  bare = if tab.count(css("dialog")) == 0 {
    css(".crowding")
  } else {
    css("dialog dt:nth-of-type(4)")
  }

  if company is not :nothing | :comes_and_goes { tab.finger_down(bare, 5.0, 5.0, finger: 2) }
  if company == :two_rest { tab.finger_down(bare, 30.0, 5.0, finger: 3) }
  if company == :has_scrolled { tab.finger_move(bare, 5.0, -15.0, finger: 2) }

  tab.finger_down(target, 8.0, 8.0)
  if company == :comes_and_goes { tab.finger_down(bare, 5.0, 5.0, finger: 2) }
  if company == :wanders { tab.finger_move(bare, -4.0, -60.0, finger: 2) }
  if company is :comes_and_goes | :leaves { tab.finger_up(finger: 2) }
  tab.finger_move(target, 10.0, 11.0)
  tab.finger_up()

  if company is :rests | :two_rest | :wanders | :has_scrolled { tab.finger_up(finger: 2) }
  if company == :two_rest { tab.finger_up(finger: 3) }
}

fn state_of(tab: BrowserTab) -> (Text, List<Text>) {
  (tab.screen(), tab.texts(css("label:has(:checked)")))
}

test "a tap does just what a click does, whatever the other fingers are doing" {
  set_time_limit(240s)
  company = each(Company.all)
  touched = open_on_touch_screen(four_cues_address)
  clicked = open_on_touch_screen(four_cues_address, browser: "twin")
  for i, target in [
    "Load cue 1", "Delete cue 2", "Opening night", "Raise the curtain", "Queen’s microphone",
    "Filter Z", "Go 1", "Save cue 1", "Pause", "Carry on", "How to play", "Got it",
    "Abandon this show",
  ] {
    // Before the curtain, a finger that wanders is pinching, which has a test of its own.
    tap_in_company(touched, target, if company == :wanders and i < 4 { :rests } else { company })
    clicked.click(target)
    expect state_of(touched) == state_of(clicked)
    wait(600ms)
  }
}

test "a pinch that holds one finger still on Delete deletes nothing" {
  tab = open_on_touch_screen(four_cues_address)
  tab.finger_down("Delete cue 1", 20.0, 10.0)
  tab.finger_down(css(".crowding"), 5.0, 5.0, finger: 2)
  tab.finger_move(css(".crowding"), 5.0, 120.0, finger: 2)
  tab.finger_up(finger: 2)
  tab.finger_up()
  expect levels_on_sheet(tab) == the_four
}

test "a second finger presses nothing if it swipes, comes back from a swipe, or is interrupted" {
  tab = started_by_tap("/?play=116")
  tab.finger_down(css(".crowding"), 5.0, 5.0, finger: 2)
  for path in [[-10.0, -30.0], [-30.0, 10.0]] {
    tab.finger_down("Tree’s microphone", 20.0, 10.0)
    for y in path { tab.finger_move("Tree’s microphone", 20.0, y) }
    tab.finger_up()
    expect switches(tab) == List.filled(6, "On")
  }

  tab.finger_down("Tree’s microphone", 20.0, 10.0)
  tab.cancel_touch()
  tab.tap("Queen’s microphone")
  expect switches(tab) == ["On", "Muted", "On", "On", "On", "On"]
}

test "Go takes a second finger's tap on a warning that goes before the finger lifts" {
  tab = open_on_touch_screen("/?play=116")
  tab.click("Cue sheet")
  tab.type("Tree’s fader", "4")
  tab.click("Save cue 1")
  tab.click("Raise the curtain")
  wait(600ms)
  (x, y) = middle_of(tab, css(".go small"), "Go 1")
  tab.finger_down(css(".crowding"), 5.0, 5.0, finger: 2)
  tab.finger_down("Go 1", x, y)
  tab.press("b")
  expect tab.texts(css(".go")) == ["Go 1"]
  tab.finger_up()
  expect tab.texts(css(".cue-mark")) == ["Cue 1 ✓"]
}
