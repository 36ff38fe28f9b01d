import test_tabs { BrowserTab, css, open_tab, wait }
import ../play/cast { Actor }
import ./cueing { all_on, four_cues, levels_on_sheet, with_cues }
import ./steps { expect_in_sight_with_faders, raise_curtain, started }

with test_tabs

// In play 116's rehearsal, lines 1 to 4 run from 4.2 to 7.24 seconds, 9.14 to 10.92, 12.82 to 14.82
// and 16.72 to 18.34. The last ends at 115.94.

fn open_strips(tab: BrowserTab) -> List<Text> {
  tab.texts(css(".strip:not(.risk-closed) .switch b"))
}

test "Go fires each cue in turn, waits for the line before, and leaves the filters alone" {
  tab = four_cues()
  tab.click("Filter X")
  raise_curtain(tab)
  wait(1s)
  expect open_strips(tab).size == 6 and not tab.is_disabled("Go 1")
  tab.press("v")
  expect open_strips(tab) == ["1 Narrator"] and tab.texts(css(".tuner.on .knob")) == ["F♯5"]
  wait(1s)
  expect tab.is_disabled("Go 2")
  tab.press("v")
  expect open_strips(tab) == ["1 Narrator"]
  wait(6s)
  tab.press("v")
  expect tab.texts(css(".cap")) == ["0", "−3", "0", "0", "0", "0"]
  wait(4s)
  tab.press("v")
  wait(3s)
  expect tab.texts(css(".count")) == ["20 of 20 heard"]
}

// Fires the first three of the four cues, and stops at 15 seconds.
fn fire_three(tab: BrowserTab) {
  raise_curtain(tab)
  for gap in [1s, 7s, 4s] {
    wait(gap)
    tab.press("v")
  }

  wait(3s)
}

test "Go warns of a ring as the Queen nears a loudspeaker, and still fires" {
  tab = four_cues()
  tab.click("Filter X")
  fire_three(tab)
  expect tab.texts(css(".go")) == ["Go 4"] and tab.count(css(".will-ring")) == 0
  wait(2s)
  expect tab.texts(css(".go.will-ring")) == ["Go 4 Will ring: Queen at A♯6"]
  tab.press("v")
  expect tab.texts(css(".actor-queen .margin")) == ["A♯6 rings"]
  expect tab.texts(css(".go")) == ["Go"] and tab.count(css(".will-ring")) == 0
  tab.press("b")
  expect tab.value("Filter Z’s note") == "34"
    and tab.attribute("Filter Z", "aria-pressed") == "true"
  expect tab.texts(css(".actor-queen .margin")) == ["A♯6 −3.4"]
}

test "there's no warning if a filter is on that note already" {
  tab = four_cues()
  tab.type("Filter Z’s note", "34")
  fire_three(tab)
  wait(2s)
  expect tab.texts(css(".go")) == ["Go 4"] and tab.count(css(".will-ring")) == 0
}

test "a disabled Go has no warning, and one that names all six fits it and leaves the desk in place" {
  set_time_limit(120s)
  (width, height) = each((390, 844), (1280, 800), (320, 568), (900, 700))
  tab = open_tab("/?play=116")
  tab.resize(width, height)
  tab.click("Cue sheet")
  for actor in Actor.all { tab.type("{actor.role}’s fader", "12") }
  tab.click("Save cue 2")
  tab.reload()
  raise_curtain(tab)
  wait(4s)
  expect tab.texts(css(".go")) == ["Go 2"] and tab.count(css(".will-ring")) == 0
  strips = tab.bounding_box(css(".strips"))
  wait(1s)
  expect tab.texts(css(".go small")) == [
    "Will ring: Narrator at G♯4, Queen at G4, Knight at E4, Wizard at B4, Dragon at E4, Tree at B4",
  ]

  expect tab.bounding_box(css(".strips")) == strips
  expect tab.bounding_box(css(".go small")).height <= tab.bounding_box(css(".go")).height
}

test "the Go button works in a pause, and the desk and its keys go on working after it" {
  tab = four_cues()
  raise_curtain(tab)
  tab.press("p")
  tab.click("Go 1")
  expect tab.is_disabled("Go 2")
  tab.press("q")
  tab.press("2")
  expect open_strips(tab) == ["1 Narrator", "2 Queen"] and tab.value("Narrator’s fader") == "3"
}

test "a held key fires once, even if the next cue is ready" {
  key = each("v", "enter")
  tab = four_cues()
  raise_curtain(tab)
  wait(5s)
  tab.focus("Go 1")
  tab.key_down(key)
  tab.key_repeat(key)
  tab.key_up(key)
  expect open_strips(tab) == ["1 Narrator"] and not tab.is_disabled("Go 2")
}

test "V and M do nothing before the curtain" {
  tab = with_cues([(1, :tree, 3)])
  tab.click("Cue sheet")
  before = tab.screen()
  tab.press("v")
  tab.press("m")
  expect tab.screen() == before and levels_on_sheet(tab) == ["1: Tree +3"]
}

test "the prompt book marks the lines that have cues, and ticks those that are fired" {
  tab = with_cues([(2, :queen, -3), (5, :knight, 0)])
  raise_curtain(tab)
  expect tab.texts(css(".cue-mark")) == ["Cue 2", "Cue 5"]
  expect tab.texts(css(".entry:has(.cue-mark) .words"))
    == ["Guards! My sausage has gone!", "Oh. Is it too late to be the Tree?"]
  tab.click("Save cue 1")
  expect tab.texts(css(".cue-mark")) == ["Cue 1 ✓", "Cue 2", "Cue 5"]
}

test "saving replaces the standby cue, and an abandoned show keeps it but starts again unfired" {
  tab = four_cues()
  raise_curtain(tab)
  tab.press("q")
  tab.click("Save cue 1")
  expect tab.is_disabled("Go 2")
  tab.press("p")
  tab.click("Abandon this show")
  wait(1s)
  raise_curtain(tab)
  tab.click("Go 1")
  expect tab.texts(css(".cap")) == ["+3", "0", "0", "0", "0", "0"] and open_strips(tab).size == 6
}

test "a show keeps the cues that it began with, and doesn't undo another tab's changes" {
  tab = with_cues([(1, :tree, 3), (3, :queen, 0)])
  raise_curtain(tab)
  tab.press("p")
  other = open_tab("/")
  other.click("Cue sheet")
  other.click("Delete cue 1")
  other.click("Delete cue 3")
  tab.press("v")
  expect open_strips(tab) == ["6 Tree"]
  tab.press("y")
  tab.press("m")
  expect levels_on_sheet(other) == ["1: Tree +6"]
}

test "M saves for the current line, in a show or a pause, until the last line ends" {
  set_time_limit(240s)
  tab = started("/?play=116")
  wait(10s)
  expect not tab.is_disabled("Save cue 2")
  tab.press("m")
  wait(1.5s)
  tab.press("p")
  tab.press("m")
  expect tab.is_disabled("Go")
  tab.press("p")
  tab.set_frame_rate(4)
  wait(105s)
  expect tab.is_disabled("Save cue") and tab.is_disabled("Go")
  tab.press("m")
  wait(3s)

  expect tab.texts(css(".figures dd")) == ["36%", "46.6 s", "10"]
  expect tab.is_visible("2 under gossip")
  (before, after) = tab.screen().cut_text("A link to this script and its 2 cues, for a friend")
  expect after is some(rest) and not (before + rest).lower_ascii().contains("cue")
  tab.click("On to opening night")
  wait(1s)
  tab.click("Cue sheet")
  expect levels_on_sheet(tab) == ["2: {all_on}", "3: {all_on}"]
}

test "the stage manager calls a cue until it's passed, and no cue fires by itself" {
  set_time_limit(240s)
  tab = with_cues([(2, :queen, -3), (7, :knight, 6)])
  raise_curtain(tab)
  for gap in [8s, 5s] {
    wait(gap)
    expect tab.texts(css(".advice")) == ["Stage manager: Cue 2, go! Press V."]
  }

  wait(5s)
  expect tab.has_text(css(".advice"), "The Queen is ringing at A♯6!")
  wait(8s)
  expect tab.texts(css(".go b")) == ["Go 2"]
  wait(2s)
  expect tab.texts(css(".go b")) == ["Go 7"]
  tab.set_frame_rate(4)
  wait(88.5s)
  expect tab.texts(css(".cap")) == List.filled(6, "0") and open_strips(tab).size == 6
  expect tab.is_disabled("Go 7") and tab.count(css(".advice span")) == 0
  wait(1s)

  // These are the figures for a desk that never moves.
  expect tab.texts(css(".figures dd")) == ["36%", "46.6 s", "10"]
  expect tab.texts(css(".cue-count")) == ["Cues: 0 on time, 0 early, 0 late, 2 missed"]

  // Overheard gossip is printed between these two lines, and takes no number.
  expect tab.texts(css(".line:has(.cue-mark) b")) == ["Queen", "Knight"]
  expect tab.texts(css(".scenes section:nth-child(2) .line:first-of-type .cue-mark"))
    == ["cue missed"]
}

const first_scene = ".scenes section:first-child"

test "the review counts the cues and marks their lines, and the next show starts afresh" {
  set_time_limit(240s)
  tab = four_cues()
  raise_curtain(tab)
  tab.set_frame_rate(50)
  for gap in [1s, 5.2s, 7.2s] {
    wait(gap)
    tab.press("v")
  }

  tab.set_frame_rate(4)
  wait(106s)
  expect tab.texts(css(".cue-count")) == ["Cues: 1 on time, 1 early, 1 late, 1 missed"]
  expect tab.count(css(".cue-mark")) == 3
  for i, mark in ["", "cue early", "cue late", "cue missed"] {
    expect tab.texts(css("{first_scene} .line:nth-of-type({i + 1}) .cue-mark")).join("") == mark
  }

  expect tab.texts(css("{first_scene} .line:nth-of-type(1) .word"))
    == ["Long", "ago,", "in", "Snoring,", "it", "", "", ""]
  expect tab.texts(css("{first_scene} .line:nth-of-type(3) .word"))
    == ["", "", "for", "I", "am", "quite", "brave."]
  expect tab.count(css("{first_scene} .line:nth-of-type(-n + 3) .lost-too_quiet")) == 5

  tab.click("Try it again")
  wait(1s)
  raise_curtain(tab)
  expect not tab.is_disabled("Go 1")
}

test "Go and all six faders are in sight together" {
  (width, height) = each((390, 844), (1280, 800))
  tab = four_cues()
  tab.resize(width, height)
  tab.click("Cue sheet")
  wait(1s)
  raise_curtain(tab)
  expect_in_sight_with_faders(tab, "Go 1", width, height)
}
