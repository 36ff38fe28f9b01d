import test_tabs { BrowserTab, css, open_blank_tab, open_tab, role, wait }
import ./views/steps { is_in_window, play_116, raise_curtain, started }

with test_tabs

test "the first show in README.md goes as it says" {
  set_time_limit(240s)
  tab = open_tab("/?play=116")
  expect tab.is_visible(play_116) and tab.is_checked("Dress rehearsal")
  for key in "a s d f g h z end left left c left left".words() { tab.press(key) }
  expect tab.texts(css(".cap")) == List.filled(6, "−3")
  expect tab.texts(css(".tuner.on .knob")) == ["A♯6", "E6"]
  raise_curtain(tab, frame_rate: 4)
  wait(2m)
  expect tab.is_visible("Parents Get the Gist") and tab.is_visible(role(:img, "2 of 5 stars"))
  expect tab.texts(css(".figures dd")) == ["77%", "0.0 s", "19"]
  expect tab.texts(css(".figures dt"))
    == ["128 of 166 words heard", "Time spent howling", "Gossip words overheard"]
}

test "a pause holds the show while the desk still works" {
  tab = started("/?play=7", frame_rate: 4)
  wait(8s)
  tab.click("Pause")
  wait(20s)
  tab.click("Queen’s microphone")
  expect tab.texts(css(".count")) == ["8 of 8 heard"]
  tab.click("Carry on")
  wait(5s)
  expect tab.texts(css(".count")) == ["8 of 19 heard"]
}

test "hiding the tab pauses the show" {
  tab = started("/?play=7", frame_rate: 4)
  wait(8s)
  tab.hide()
  wait(1m)
  tab.show()
  wait(5s)
  expect tab.is_visible("Carry on") and tab.texts(css(".count")) == ["8 of 8 heard"]
}

test "at two frames a second, a show runs at half speed and skips nothing" {
  tab = started("/?play=116", frame_rate: 2)
  wait(16s)
  expect tab.texts(css(".count")) == ["8 of 8 heard"] and tab.is_visible("Save cue 2")
  wait(8s)
  expect tab.texts(css(".count")) == ["8 of 13 heard"] and tab.is_visible("Save cue 3")
}

test "an abandoned show starts again from the top, and isn't recorded" {
  tab = started("/?play=7", frame_rate: 4)
  tab.type("Filter Z’s note", "12")
  wait(8s)
  tab.click("Pause")
  tab.click("Abandon this show")
  expect tab.count(css(".best")) == 0 and tab.attribute("Filter Z", "aria-pressed") == "false"
  tab.click("Raise the curtain")
  expect tab.texts(css(".count")) == ["0 of 0 heard"]
}

test "a later night keeps the script and the desk, and the stage manager stays quiet" {
  tab = open_tab("/?play=7")
  tab.type("Tree’s fader", "12")
  tab.click("Closing night")
  expect tab.is_visible("The Enormous Teapot of Snoring") and tab.value("Tree’s fader") == "12"
  tab.click("Raise the curtain")
  wait(1s)
  expect tab.texts(css(".actor-tree .margin")) == ["B4 rings"]
    and tab.count(css(".advice span")) == 0
}

test "New script changes the play, and an address that makes no sense still gets one" {
  tab = open_tab(each("/?play=7", "/?play=-3", "/?play=soup", "/?play=99999999999999999999"))
  before = tab.texts(css(".title"))
  tab.click("New script")
  expect tab.texts(css(".title")) != before and before.size == 1
}

test "records that can't be read are ignored" {
  tab = open_blank_tab()
  tab.store(:local, "records", `{"best":{"opening":{"stars":9,"percent":1}}}`)
  tab.visit("/")
  expect tab.count(css(".best")) == 0 and tab.is_visible("Raise the curtain")
}

test "the page fits a phone, with the faders and the chart in reach during a show" {
  tab = open_tab("/?play=7")
  tab.resize(390, 780)
  expect not tab.overflows_horizontally(css("html"))
  tab.click("Raise the curtain")
  expect not tab.overflows_horizontally(css("html"))
  chart = tab.bounding_box(css(".chart"))
  expect chart.y + chart.height <= 780.0
}

const turn_the_phone = "Turn your phone upright, or make the window taller, to reach the desk."

fn sees_turn_the_phone(tab: BrowserTab, width: Int, height: Int) -> Bool {
  tab.is_visible(turn_the_phone)
    and is_in_window(tab, css("p", text: turn_the_phone), width, height)
}

test "a phone that's held sideways is told to turn, until the review, and the show runs on" {
  set_time_limit(240s)
  tab = open_blank_tab()
  tab.resize(844, 390)
  tab.visit("/?play=7")
  expect sees_turn_the_phone(tab, 844, 390)
  raise_curtain(tab, frame_rate: 4)
  wait(5s)
  expect sees_turn_the_phone(tab, 844, 390)
  wait(3s)
  expect tab.texts(css(".count")) == ["8 of 8 heard"]
  wait(127s)
  expect tab.is_visible("The School Bugle") and not tab.is_visible(turn_the_phone)
}

test "just the short, wide windows are told to turn, wherever they're scrolled to" {
  set_time_limit(240s)
  tab = open_tab("/?play=7")
  tab.set_frame_rate(4)
  for step in ["Raise the curtain", "Pause", "Abandon this show"] {
    tab.click(step)
    for (width, height) in [
      (844, 390), (568, 320), (932, 430), (1920, 499), (451, 450),
      (1920, 500), (450, 450), (320, 480), (390, 844), (1280, 800),
    ] {
      tab.resize(width, height)
      is_short_and_wide = width > height and height < 500
      expect tab.is_visible(turn_the_phone) == is_short_and_wide
      if not is_short_and_wide { continue }
      for control in ["Your volume", "Filter C"] {
        tab.hover(control)
        expect sees_turn_the_phone(tab, width, height)
      }
    }
  }
}

test "nothing that someone does at random breaks the page" {
  set_time_limit(120s)
  tab = open_tab("/?play=7")
  tab.set_frame_rate(4)
  tab.run_random_steps(60)
}
