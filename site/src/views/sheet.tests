import test_tabs { css, open_blank_tab, open_tab, wait }
import ./cueing { four_cues, levels_on_sheet, open_sheet, stored_cue, the_four }
import ./steps { play_116, set_only }

with test_tabs

test "the sheet lists the 24 lines as they're written, and gives away no surprise" {
  tab = open_sheet("/?play=116")
  expect tab.texts(css(".line-number")) == List.filled_by(24, i => "{i + 1}")
  expect tab.texts(css(".speaker"))[..6]
    == ["Narrator", "Queen (shouting)", "Knight", "Queen (whispering)", "Knight", "Narrator"]

  // The Dragon gossips between these two.
  expect tab.texts(css(".sheet .words"))[3..5]
    == ["They say the thief has wings.", "Oh. Is it too late to be the Tree?"]
  expect tab.texts(css(".sheet tbody button")) == List.filled(24, "Save")

  // On opening night, line 6 will be whispered.
  rehearsed = tab.texts(css(".sheet"))
  tab.click(each("Opening night", "Closing night"))
  expect tab.texts(css(".sheet")) == rehearsed
}

test "cues are kept for all three nights of their play, until they're replaced or deleted" {
  tab = four_cues()
  tab.visit("/")
  expect tab.is_visible(play_116)
  expect tab.texts(css(".cap")) == List.filled(6, "0")
    and tab.texts(css(".strip small")) == List.filled(6, "On")
  tab.click("Cue sheet")
  for night in ["Dress rehearsal", "Closing night", "Opening night"] {
    tab.click(night)
    expect levels_on_sheet(tab) == the_four
  }

  tab.type("Filter X’s note", "12")
  tab.click("Load cue 2")
  expect tab.texts(css(".cap")) == ["0", "−3", "0", "0", "0", "0"]
  expect tab.texts(css(".strip small")) == ["Muted", "On", "Muted", "Muted", "Muted", "Muted"]
  expect tab.texts(css(".tuner.on .knob")) == ["C5"]
  tab.type("Queen’s fader", "9")
  expect levels_on_sheet(tab) == the_four

  tab.click("Delete cue 3")
  tab.reload()
  tab.click("Cue sheet")
  expect levels_on_sheet(tab) == ["1: Narrator 0", "2: Queen −3", "4: Queen +6"]
  expect levels_on_sheet(open_sheet("/?play=7")).is_empty()

  set_only(tab, :tree, 2)
  tab.click("Save cue 2")
  expect levels_on_sheet(tab) == ["1: Narrator 0", "2: Tree +2", "4: Queen +6"]
  tab.click("New script")
  expect levels_on_sheet(tab).is_empty()
}

test "a cue lists only its open microphones, but holds the closed ones' faders too" {
  tab = open_sheet("/?play=116")
  tab.type("Queen’s fader", "-18")
  tab.type("Knight’s fader", "5")
  tab.press("3")
  tab.click("Save cue 24")
  set_only(tab, :tree, -18)
  tab.click("Save cue 1")
  expect levels_on_sheet(tab) == ["1: All closed", "24: Narrator 0, Wizard 0, Dragon 0, Tree 0"]
  tab.click("Load cue 24")
  expect tab.texts(css(".cap")) == ["0", "off", "+5", "0", "0", "0"]
  expect tab.texts(css(".strip small")) == ["On", "On", "Muted", "On", "On", "On"]
}

test "an address with no number follows the last save, and not a visit or a deletion" {
  first = open_sheet("/?play=116")
  first.click("Save cue 1")
  open_sheet("/?play=7").click("Save cue 1")
  first.reload()
  first.click("Cue sheet")
  first.click("Delete cue 1")
  expect open_tab(each("/", "/?play=soup")).is_visible("The Enormous Teapot of Snoring")
}

test "two tabs share a sheet, and neither undoes the other's cues" {
  (one, other) = (open_sheet("/?play=116"), open_sheet("/?play=116"))
  set_only(one, :queen, 1)
  set_only(other, :tree, 2)
  one.click("Save cue 1")
  other.click("Save cue 2")
  one.click("Save cue 3")
  other.click("Delete cue 1")
  for tab in [one, other] { expect levels_on_sheet(tab) == ["2: Tree +2", "3: Queen +1"] }
}

test "if the browser refuses to keep cues, they last until the page is left" {
  tab = open_sheet("/?play=116")
  set_only(tab, :queen, 1)
  tab.click("Save cue 1")
  expect tab.count(css(".refused")) == 0
  tab.set_storage_full(true)
  set_only(tab, :tree, -12)
  for button in ["Save cue 1", "Save cue 2", "Save cue 3", "Delete cue 3"] { tab.click(button) }
  expect tab.texts(css(".refused")) == ["This browser won’t keep cues once you leave."]

  for button in ["Raise the curtain", "Pause", "Abandon this show", "Cue sheet"] {
    tab.click(button)
    wait(1s)
  }

  expect levels_on_sheet(tab) == ["1: Tree −12", "2: Tree −12"]
  tab.reload()
  tab.click("Cue sheet")
  expect levels_on_sheet(tab) == ["1: Queen +1"]
}

test "a damaged cue is ignored, and costs no other cue and no best review" {
  tab = open_blank_tab()
  tab.store(:local, "records", `{"best":{"opening":{"stars":4,"percent":88}}}`)
  tab.store(:local, "cue/116/1", stored_cue)
  for i, damaged in [
    "",
    "null",
    "\{}",
    stored_cue[..30],
    stored_cue.replace("4", "13"),
    stored_cue.replace("4,", ""),
    `{"faders":[0,0,0,0,0,0]}`,
  ] {
    tab.store(:local, "cue/116/{i + 2}", damaged)
  }

  tab.store(:local, "last-cued-play", each("soup", "0", "100000"))
  tab.visit("/")
  expect tab.is_visible("Raise the curtain")
  tab.visit("/?play=116")
  tab.click("Cue sheet")
  expect levels_on_sheet(tab) == ["1: Queen +4"]
  set_only(tab, :tree, 0)
  tab.click("Save cue 2")
  tab.reload()
  tab.click("Cue sheet")
  expect levels_on_sheet(tab) == ["1: Queen +4", "2: Tree 0"]
  expect tab.texts(css(".best small")) == ["Best 88%"]
}

test "the sheet fits the window, with each of its buttons in reach" {
  (width, height) = each((1280, 800), (900, 700), (390, 844), (320, 568))
  tab = open_sheet("/?play=116")
  tab.resize(width, height)
  wait(1s)
  for button in ["Save cue 24", "Load cue 24", "Delete cue 24"] {
    tab.click(button)
    expect not tab.overflows_horizontally(css("html"))
      and not tab.overflows_horizontally(css(".lines"))
  }
}
