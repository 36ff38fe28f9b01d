import test_tabs { BrowserTab, css, open_tab, wait }
import ./cueing { four_cues_address, levels_on_sheet, open_sheet, the_four }
import ./steps { set_only, started }
import ./touching { middle_of, open_on_touch_screen }

with test_tabs

// Presses whatever is under the pointer, without moving it.
fn press_here(tab: BrowserTab) {
  tab.pointer_down()
  tab.pointer_up()
}

test "pressing Pause twice, quickly or slowly, leaves the show paused and opens nothing" {
  tab = started("/?play=7", frame_rate: 4)
  tab.resize(each(1280, 390), 800)
  tab.hover("Pause")
  press_here(tab)
  wait(each(100ms, 2s))
  press_here(tab)
  expect tab.count(css("dialog")) == 0 and tab.is_visible("Carry on")

  tab.press("p")
  expect not tab.is_visible("Carry on")
  tab.click("How to play")
  expect tab.count(css("dialog")) == 1
}

// Presses a button twice, and expects nothing of the second press, whatever it now lands on.
fn expect_second_press_is_idle(tab: BrowserTab, button: Str) {
  first = tab.screen()
  tab.hover(button)
  press_here(tab)
  wait(200ms)
  second = tab.screen()
  press_here(tab)
  expect second != first and tab.screen() == second
}

test "a double click on a button that changes the screen does what one click does" {
  set_time_limit(240s)
  (width, height) = each((1280, 800), (390, 844), (320, 568), (844, 390))
  tab = open_tab("/?play=7")
  tab.set_frame_rate(4)
  tab.resize(width, height)
  for button in [
    "How to play", "Got it", "Raise the curtain", "Pause", "Carry on", "How to play", "Got it",
    "Abandon this show", "Cue sheet", "Cue sheet",
  ] {
    expect_second_press_is_idle(tab, button)
    wait(1s)
  }
}

test "a double click that leaves the review doesn't touch the desk that takes its place" {
  set_time_limit(240s)
  tab = started("/?play=7", frame_rate: 4)
  wait(135s)
  expect_second_press_is_idle(tab, each("Try it again", "On to opening night", "New script"))
}

test "a double click on My plays, or on a play, does what one click does" {
  (width, height) = each((1280, 800), (390, 844))
  tab = open_tab(four_cues_address)
  tab.resize(width, height)
  tab.double_click("My plays")
  wait(1s)
  tab.double_click(css(".plays li button"))
  expect tab.count(css("dialog")) == 0 and levels_on_sheet(tab) == the_four
  expect tab.texts(css(".cap")) == List.filled(6, "0") and tab.count(css(".tuner.on")) == 0
}

test "a double click on Save or Delete spares the cue that slides under the pointer" {
  (button, left) = each<(Text, List<Text>)>(
    ("Save cue 21", ["20: Queen 0", "21: Tree 0"]),
    ("Delete cue 21", ["20: Queen 0"]),
  )

  tab = open_sheet("/?play=116")
  tab.resize(1280, 800)
  wait(1s)
  tab.click("Save cue 21")
  set_only(tab, :queen, 0)
  tab.click("Save cue 20")
  set_only(tab, :tree, 0)
  tab.scroll_by(css(".lines"), 0, 2000)
  wait(1s)
  tab.point_at(button, 20, 1)
  tab.double_click(button)
  expect levels_on_sheet(tab) == left
}

test "a second finger's double tap on a button that changes the screen does what one tap does" {
  tab = open_on_touch_screen(four_cues_address)
  tab.finger_down(css("h1"), 5.0, 5.0, finger: 2)
  (x, y) = middle_of(tab, "Raise the curtain", css("main"))
  for _ in 0..2 {
    tab.finger_down(css("main"), x, y)
    tab.finger_up()
    wait(150ms)
  }

  expect tab.texts(css(".go")) == ["Go 1"] and tab.texts(css(".cap")) == List.filled(6, "0")
  expect (tab.bounding_box(css(".shield")).y + 20.0 - y).abs() < 1.0
}

test "a double tap on the link's button spares the cue whose Save slides under it" {
  tab = open_on_touch_screen("/?play=116")
  for button in ["Cue sheet", "Save cue 1"] {
    tab.click(button)
    wait(1s)
  }

  tab.visit(four_cues_address)
  if each(false, true) { tab.finger_down(css("h1"), 5.0, 5.0, finger: 2) }
  (sheet, button) = (tab.bounding_box(css(".sheet")), tab.bounding_box("Use the link’s cues"))
  (x, y) = (button.x + 8.0, button.y + 20.0)
  for _ in 0..2 {
    tab.finger_down(css(".sheet"), x - sheet.x, y - sheet.y)
    tab.finger_up()
    wait(150ms)
  }

  save = tab.bounding_box("Save cue 1")
  expect save.x < x < save.x + save.width and save.y < y < save.y + save.height
  expect levels_on_sheet(tab) == the_four
}
