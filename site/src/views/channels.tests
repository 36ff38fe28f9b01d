import test_tabs { becomes_true, css, open_tab, wait }
import ./steps { raise_curtain, started }

with test_tabs

// The Queen's mark is 3.49 m from a loudspeaker, where the note is G4 and the air takes 10.9 dB.
test "each microphone that's closed gives the others more margin" {
  tab = open_tab("/?play=7")
  expect tab.texts(css(".crowding")) == ["6 open, which costs 7.8 dB of margin"]
  expect tab.texts(css(".actor-queen .margin")) == ["G4 −3.1"]

  for role in ["Wizard", "Dragon", "Tree"] { tab.click("{role}’s microphone") }
  tab.type("Knight’s fader", "-18")
  expect tab.texts(css(".crowding")) == ["2 open, which costs 3.0 dB of margin"]
  expect tab.texts(css(".margin"))[1..] == ["G4 −7.9", "closed", "closed", "closed", "closed"]
  expect tab.texts(css(".cap")) == ["0", "0", "off", "0", "0", "0"]

  tab.click("Narrator’s microphone")
  expect tab.texts(css(".crowding")) == ["1 open"]
  tab.click("Narrator’s microphone")
  expect tab.texts(css(".actor-queen .margin")) == ["G4 −7.9"]
}

test "a fader rings once it's pushed into its red zone" {
  tab = open_tab("/?play=7")

  // It's safe up to +3, and from +3.5 to +12 is 28% of its 30 dB of travel.
  expect tab.attribute(css(".actor-queen .red-zone"), "style")?.contains("height: 28%") == true
  tab.type("Queen’s fader", "3")
  expect tab.texts(css(".actor-queen .margin")) == ["G4 −0.1"]
  expect tab.attribute(css(".actor-queen .cap"), "style")?.contains("bottom: 70%") == true
  tab.type("Queen’s fader", "4")
  expect tab.texts(css(".actor-queen .margin")) == ["G4 rings"]
}

test "a howl dies away once its fader is just outside the red, and isn't shown as ringing" {
  tab = open_tab("/?play=116")
  tab.type("Wizard’s fader", "4")
  raise_curtain(tab)
  wait(4s)
  expect tab.texts(css(".strip.risk-ringing .margin")) == ["B4 rings"]
  expect tab.texts(css(".pin.risk-ringing")) == ["4"]
  expect tab.texts(css(".loop text")) == ["2.8 m · B4"]
  expect tab.has_text(css(".advice"), "The Wizard is ringing")

  tab.type("Wizard’s fader", "1")
  expect tab.texts(css(".actor-wizard .margin")) == ["B4 0.0"]
  expect tab.count(css(".risk-ringing")) == 0 and not tab.has_text(css(".advice"), "ringing")
  expect tab.count(css(".waves")) == 1

  wait(9.2s)
  expect tab.count(css(".waves")) == 0
  expect tab.texts(css(".entry .words"))[0] == "Fear not, for I am quite brave."
  expect tab.texts(css(".entry .heard")) == ["Fear"]
}

test "the strips say who's speaking, who's next and who's offstage" {
  tab = open_tab("/?play=7")
  expect tab.texts(css(".duty"))
    == ["Next", "On stage", "On stage", "Offstage", "Offstage", "Offstage"]
  tab.click("Raise the curtain")
  wait(5s)
  expect tab.texts(css(".duty"))[..3] == ["Speaking", "Next", "On stage"]
}

test "a fader's cap stays under the pointer as it's dragged" {
  tab = open_tab("/?play=7")
  track = tab.bounding_box("Wizard’s fader")
  cap = tab.bounding_box(css(".actor-wizard .cap"))
  tab.point_at("Wizard’s fader", track.width / 2.0, cap.y + cap.height / 2.0 - track.y)
  tab.pointer_down()
  expect tab.value("Wizard’s fader") == "0"
  tab.point_at("Wizard’s fader", track.width / 2.0, 13.0 + (track.height - 26.0) * 0.2)
  expect tab.texts(css(".actor-wizard .cap")) == ["+6"]
  tab.point_at("Wizard’s fader", track.width * 2.0, track.height + 30.0)
  tab.pointer_up()
  expect tab.texts(css(".cap")) == ["0", "0", "0", "off", "0", "0"]
}

test "only the meter of whoever is speaking moves, and it follows their fader" {
  tab = started("/?play=7")
  wait(9s)
  tab.type("Queen’s fader", "6")

  // Her 55 dB is 81% of the way from 25 dB to the 62 dB at which the desk overloads.
  expect becomes_true(2s, () => tab.count(css(".actor-queen .meter [style*='height: 81%']")) == 1)
  expect tab.count(css(".meter [style*='height: 0%']")) == 5
}
