import test_tabs { BrowserTab, css, open_tab, wait }
import ./steps { raise_curtain }

with test_tabs

fn filter_states(tab: BrowserTab) -> List<Text> {
  notes_shown = FilterId.all.map(id => tab.attribute("Filter {id.letter}’s note", "aria-valuetext"))
  FilterId.all.map(id => if tab.attribute("Filter {id.letter}", "aria-pressed") == "true" {
    notes_shown[Int(id)] else "?"
  } else {
    "off"
  })
}

fn point_at_note(tab: BrowserTab, note: Int) {
  width = tab.bounding_box(css(".chart")).width
  tab.point_at(css(".chart"), width * (F64(note) + 0.5) / 37.0, 20.0)
}

fn press_note(tab: BrowserTab, note: Int) {
  point_at_note(tab, note)
  tab.pointer_down()
  tab.pointer_up()
}

test "a filter on a microphone's note takes 12 dB off its loop, until it's switched off" {
  tab = open_tab("/?play=7")
  tab.type("Filter X’s note", "7")
  expect filter_states(tab) == ["off", "G4", "off"]
  expect tab.texts(css(".actor-queen .margin")) == ["G4 −15.1"]
  expect tab.attribute(css(".on .knob"), "style")?.contains("left: 20.3%") == true
  outline = tab.attribute(css(".cut"), "points") else ""
  expect outline.contains(" 4.5,-1 5.5,4 6.5,9 7.5,12 8.5,9 9.5,4 10.5,-1 ")

  tab.click("Filter X")
  expect tab.texts(css(".actor-queen .margin")) == ["G4 −3.1"]
}

test "a pin stands at its microphone's note, as high as its loop gain" {
  tab = open_tab("/?play=7")

  // G4 is the eighth of 37 notes, and −3.1 dB is 56.3% of the way from −20 to +10.
  style = tab.attribute(css(".pin.actor-queen"), "style") else ""
  expect style.contains("left: 20.3%") and style.contains("height: 56.3%")
  expect tab.count(css(".pin")) == 6
  tab.click("Queen’s microphone")
  expect tab.count(css(".pin")) == 5 and tab.count(css(".pin.actor-queen")) == 0
}

test "pressing the chart takes a spare filter, and leaves one that's at work" {
  tab = open_tab("/?play=7")
  for note in [7, 21, 33] { press_note(tab, note) }
  expect filter_states(tab) == ["G4", "A5", "A6"]

  press_note(tab, 32)
  expect filter_states(tab) == ["G4", "A5", "G♯6"]

  // Only Z covers anyone, so it's X that moves.
  press_note(tab, 26)
  expect filter_states(tab) == ["G4", "D6", "G♯6"]
}

test "a filter follows a drag to the end of the chart, and stays once it's let go" {
  tab = open_tab("/?play=7")
  point_at_note(tab, 20)
  tab.pointer_down()
  point_at_note(tab, -4)
  expect filter_states(tab) == ["C4", "off", "off"]
  tab.pointer_up()
  point_at_note(tab, 12)
  expect filter_states(tab) == ["C4", "off", "off"]
}

test "two fingers move two filters, and an interrupted touch lets go of both" {
  tab = open_tab("/?play=7")
  key_width = tab.bounding_box(css(".chart")).width / 37.0
  tab.finger_down(css(".chart"), key_width * 12.5, 20.0, finger: 1)
  tab.finger_down(css(".chart"), key_width * 24.5, 20.0, finger: 2)
  tab.finger_move(css(".chart"), key_width * 14.5, 20.0, finger: 1)
  tab.cancel_touch()
  point_at_note(tab, 3)
  expect filter_states(tab) == ["D5", "C6", "off"]
}

test "pressing a pin cuts its own note, even if it has stepped aside and the hand shakes" {
  tab = open_tab("/?play=7")
  tab.resize(390, 900)
  tab.point_at(css(".pin.actor-tree b"), 9.0, 9.0)
  tab.pointer_down()
  tab.point_at(css(".pin.actor-tree b"), 7.0, 10.0)
  tab.pointer_up()
  expect filter_states(tab) == ["B4", "off", "off"]
}

test "on a phone, the Narrator's pin can be pressed between its neighbors" {
  tab = open_tab("/?play=7")
  tab.resize(390, 900)
  for role in ["Narrator", "Queen"] { tab.type("{role}’s fader", "3") }
  expect tab.texts(css(".actor-narrator .margin")) == ["G♯4 rings"]
  wait(1s)
  tab.point_at(css(".pin.actor-narrator b"), 9.0, 9.0)
  tab.pointer_down()
  tab.pointer_up()
  expect filter_states(tab) == ["G♯4", "off", "off"]
}

fn expect_heads_apart(tab: BrowserTab) {
  chart = tab.bounding_box(css(".chart"))
  heads = tab.bounding_boxes(css(".pin b"))
  expect heads.size == 6
  for i, head in heads {
    expect chart.x <= head.x and head.x + head.width <= chart.x + chart.width
    expect not heads[..i].any(other => other.overlaps(head))
  }
}

test "no pin covers another or leaves the chart, wherever the actors go and at any width" {
  set_time_limit(240s)
  tab = open_tab("/?play=7")
  tab.click("Closing night")
  raise_curtain(tab, frame_rate: 2)
  for _ in 0..6 {
    for width in [1280, 390, 900, 320, 1920] {
      wait(3s)
      tab.press("p")
      tab.resize(width, 900)
      wait(500ms)
      expect_heads_apart(tab)
      tab.press("p")
    }
  }
}

// In play 116 the Queen whispers beside a loudspeaker at 17 seconds, where she rings at A♯6.
fn paused_at_whisper(filters_on: [FilterId]) -> BrowserTab {
  tab = open_tab("/?play=116")
  for offstage in ["Wizard", "Dragon", "Tree"] { tab.click("{offstage}’s microphone") }
  for id in filters_on { tab.click("Filter {id.letter}") }
  raise_curtain(tab, frame_rate: 4)
  wait(17s)
  tab.click("Pause")
  tab
}

fn press_queens_pin(tab: BrowserTab) {
  tab.point_at(css(".pin.actor-queen b"), 9.0, 9.0)
  tab.pointer_down()
  tab.pointer_up()
}

test "pressing a pin again adds a spare filter, but only if it's ringing" {
  set_time_limit(120s)
  tab = paused_at_whisper([])
  for _ in 0..2 {
    press_queens_pin(tab)
    expect filter_states(tab) == ["A♯6", "off", "off"]
    expect tab.texts(css(".actor-queen .margin")) == ["A♯6 −4.6"]
  }

  tab.type("Queen’s fader", "5")
  expect tab.texts(css(".actor-queen .margin")) == ["A♯6 rings"]
  expect tab.texts(css(".advice"))
    == ["Stage manager: The Queen is ringing at A♯6! Press pin 2 on the filter chart."]
  press_queens_pin(tab)
  expect filter_states(tab) == ["A♯6", "A♯6", "off"]
  expect tab.texts(css(".actor-queen .margin")) == ["A♯6 −11.6"]
}

test "with no filter to spare, a ringing pin takes one from another note" {
  set_time_limit(120s)
  tab = paused_at_whisper(FilterId.all)
  press_queens_pin(tab)
  tab.type("Queen’s fader", "5")
  press_queens_pin(tab)
  expect filter_states(tab) == ["F♯4", "A♯6", "A♯6"]
  expect tab.texts(css(".actor-queen .margin")) == ["A♯6 −11.6"]
}

test "a ringing pin's stem is part of the pin, but the bare chart above it isn't" {
  tab = open_tab("/?play=7")
  tab.type("Narrator’s fader", "12")
  tab.type("Filter Z’s note", "9")
  expect tab.texts(css(".actor-narrator .margin")) == ["G♯4 rings"]
  if each(true, false) {
    stem = tab.bounding_box(css(".pin.actor-narrator"))
    tab.point_at(css(".pin.actor-narrator"), stem.width / 2.0, stem.height - 5.0)
    tab.pointer_down()
    expect filter_states(tab) == ["A4", "G♯4", "off"]
  } else {
    press_note(tab, 8)
    expect filter_states(tab) == ["G♯4", "off", "off"]
  }
}
