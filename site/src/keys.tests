import test_tabs { BrowserTab, css, open_tab }

with test_tabs

test "each actor's keys move their own fader, as far as its ends" {
  tab = open_tab("/?play=7")
  for key in "q w w e e e e e f g g h h h h h h h".words() { tab.press(key) }
  expect tab.texts(css(".cap")) == ["+3", "+6", "+12", "−3", "−6", "off"]
  for key in "a s d r t y".words() { tab.press(key) }
  expect tab.texts(css(".cap")) == ["0", "+3", "+9", "0", "−3", "−15"]
}

test "a number mutes its actor once, however long it's held" {
  tab = open_tab("/?play=7")
  tab.key_down("2")
  tab.key_repeat("2")
  tab.key_up("2")
  tab.press("6")
  expect tab.texts(css(".strip small")) == ["On", "Muted", "On", "On", "On", "Muted"]
}

test "a filter's key switches it on and hands it to the arrows, and the other keys still work" {
  tab = open_tab("/?play=7")
  tab.press("z")
  tab.press("right")
  expect tab.texts(css(".actor-queen .margin")) == ["G4 −15.1"]
  tab.press("w")
  expect tab.texts(css(".actor-queen .margin")) == ["G4 −12.1"]
}

test "P pauses and carries on, and so does opening the help, which keeps the keys to itself" {
  tab = open_tab("/?play=7")
  tab.press("p")
  tab.click("Raise the curtain")
  tab.press("p")
  expect tab.is_visible("Carry on")
  tab.press("p")
  expect not tab.is_visible("Carry on")

  tab.click("How to play")
  tab.press("p")
  tab.click("Got it")
  expect tab.is_visible("Carry on")
}

fn notes_being_cut(tab: BrowserTab) -> List<Text> { tab.texts(css(".tuner.on .knob")) }

test "B presses the pin of the worst ring, and does nothing once none is left" {
  tab = open_tab("/?play=116")
  tab.type("Narrator’s fader", "6")
  tab.type("Wizard’s fader", "4")
  tab.press("b")
  expect notes_being_cut(tab) == ["G♯4"] and tab.attribute("Filter Z", "aria-pressed") == "true"
  tab.press("b")
  expect notes_being_cut(tab) == ["G♯4", "B4"]
  expect tab.attribute("Filter X", "aria-pressed") == "true"
  settled = tab.screen()
  tab.press("b")
  expect tab.screen() == settled
}

test "B goes by the gain and not the number, and presses once however long it's held" {
  tab = open_tab("/?play=116")
  tab.type("Narrator’s fader", "6")
  tab.type("Tree’s fader", "9")
  tab.key_down("b")
  tab.key_repeat("b")
  tab.key_up("b")
  expect notes_being_cut(tab) == ["B4"]
}

test "the help explains cues, and the keys that go with them" {
  tab = open_tab("/?play=7")
  tab.click("How to play")
  expect tab.has_text(css("dialog"), "A cue holds the faders and switches")
  expect tab.has_text(css("dialog"), "The link on the cue sheet, or in the review")
  expect tab.texts(css("dialog p:last-of-type kbd kbd")) == ["V", "M", "B"]
  for words in [
    "is Go.",
    "saves a cue for the current line.",
    "presses the pin of the worst ring.",
  ] {
    expect tab.has_text(css("dialog p:last-of-type"), words)
  }
}
