import random
import test_tabs { BrowserTab, css, open_blank_tab, open_tab, wait }
import ../play/playwright
import ./cueing { all_on, four_cues_address, levels_on_sheet, link_of, stored_cue, the_four }
import ./steps { play_116 }
import ./touching { open_on_touch_screen }

with test_tabs

// Opens "My plays", and gives each row's title, number and count of cues.
fn open_list(tab: BrowserTab) -> List<Text> {
  tab.click("My plays")
  wait(1s)
  tab.texts(css(".plays li button"))
}

fn choose(tab: BrowserTab, number: Int) {
  tab.click(css(".plays .number", text: "Play {number}"))
  wait(1s)
}

fn title_of(tab: BrowserTab) -> Text { tab.texts(css(".title"))[0] }

fn number_of(tab: BrowserTab) -> Int {
  link_of(tab)["/?play=".size..].cut('&').0.to_int() else panic("a link has a play's number")
}

test "cues that were saved with no number in the address can be found again after a friend's link" {
  tab = open_tab("/")
  expect not tab.is_visible("My plays")
  tab.click("Cue sheet")
  tab.click("Save cue 1")
  (title, number) = (title_of(tab), number_of(tab))
  tab.visit(four_cues_address)
  tab.visit("/")
  expect title_of(tab) == play_116 and number > 116

  friends = "{play_116} Play 116 · 4 cues"
  expect open_list(tab) == [friends, "{title} Play {number} · 1 cue"]
  choose(tab, number)
  expect title_of(tab) == title and levels_on_sheet(tab) == ["1: {all_on}"]
  tab.reload()
  expect title_of(tab) == title and tab.address() == "/?play={number}"

  tab.click("Cue sheet")
  tab.click("Delete cue 1")
  expect open_list(tab) == [friends]
}

fn with_keys(tab: BrowserTab, keys: [Text]) -> BrowserTab {
  for key in keys { tab.store(:local, key, stored_cue) }
  tab.visit("/?play=5")
  tab
}

test "plays are listed by number, and not if their only cue is damaged or is for no play or line" {
  tab = open_blank_tab()
  tab.store(:local, "cue/9/1", stored_cue[..30])
  tab.store(:local, "cue/12/3", "null")
  strays: List<Text> = [
    "cue/0/1", "cue/100000/1", "cue/8/25", "cue/08/1", "cue/soup/1", "cue/", "cue/10",
  ]
  expect not with_keys(tab, strays).is_visible("My plays")

  expect open_list(with_keys(tab, ["cue/116/1", "cue/12/2", "cue/12/24", "cue/7/1"])) == [
    "The Enormous Teapot of Snoring Play 7 · 1 cue",
    "{playwright.write(12, :rehearsal).title} Play 12 · 2 cues",
    "{play_116} Play 116 · 1 cue",
  ]
}

test "a play that's chosen opens with the desk untouched, and without another play's link" {
  tab = with_keys(open_blank_tab(), ["cue/7/2"])
  tab.visit(four_cues_address)
  for button in ["Load cue 2", "Filter X", "Opening night", "Cue sheet"] { tab.click(button) }
  _ = open_list(tab)
  choose(tab, 7)
  expect tab.is_visible("Raise the curtain") and tab.is_checked("Opening night")
  expect tab.texts(css(".cap")) == List.filled(6, "0")
    and tab.texts(css(".strip small")) == List.filled(6, "On")
    and tab.count(css(".tuner.on")) == 0
  expect levels_on_sheet(tab) == ["2: Queen +4"] and tab.count(css(".receipt")) == 0
  expect tab.address() == "/?play=7" and tab.count(css("dialog")) == 0
}

test "each of 30 plays can be reached by finger on a phone, and by keyboard" {
  set_time_limit(240s)
  tab = with_keys(open_on_touch_screen("/"), List.filled_by(30, i => "cue/{i + 101}/1"))
  tab.tap("My plays")
  wait(1s)
  expect tab.count(css(".plays li")) == 30 and not tab.overflows_horizontally(css("dialog"))
  for _ in 0..3 {
    tab.finger_down(css("dialog"), 150.0, 700.0)
    tab.finger_move(css("dialog"), 150.0, 100.0)
    tab.finger_up()
  }

  last = tab.bounding_box(css(".plays li:last-child"))
  expect last.y + last.height <= 844.0 and tab.address() == "/?play=5"
  tab.tap(css(".plays li:last-child button"))
  expect tab.address() == "/?play=130"

  wait(1s)
  tab.press_in("My plays", "enter")
  tab.press("tab")
  expect tab.is_focused("Close")
  for row in 1..=30 {
    tab.press("tab")
    expect tab.is_focused(css(".plays li:nth-child({row}) button"))
  }

  tab.press("shift+tab")
  tab.press("enter")
  expect tab.address() == "/?play=129" and levels_on_sheet(tab) == ["1: Queen +4"]
}

test "a play is listed even if the browser refused to keep its cue" {
  tab = open_blank_tab()
  tab.set_storage_full(true)
  tab.visit("/?play=116")
  for button in ["Cue sheet", "Save cue 3", "New script"] { tab.click(button) }
  expect open_list(tab) == ["{play_116} Play 116 · 1 cue"]
  choose(tab, 116)
  expect levels_on_sheet(tab) == ["3: {all_on}"]
  tab.click("Delete cue 3")
  expect not tab.is_visible("My plays")
}

test "the open list follows another tab, and closing it changes nothing" {
  (tab, other) = (open_tab("/?play=7"), open_tab("/?play=116"))
  for button in ["Cue sheet", "Save cue 1"] { other.click(button) }
  tab.type("Tree’s fader", "5")
  expect open_list(tab) == ["{play_116} Play 116 · 1 cue"]
  other.click("Delete cue 1")
  expect tab.is_visible("No play has a cue now.")
  if each(true, false) { tab.click("Close") } else { tab.press("escape") }
  expect tab.count(css("dialog")) == 0 and not tab.is_visible("My plays")
  expect tab.address() == "/?play=7" and tab.value("Tree’s fader") == "5"
}

test "the open list keeps the keys from the desk, and Escape goes back to the sheet" {
  tab = open_tab(four_cues_address)
  tab.type("Tree’s fader", "5")
  expect open_list(tab).size == 1
  for key in ["1", "q", "z", "escape"] { tab.press(key) }
  expect tab.count(css("dialog")) == 0 and levels_on_sheet(tab) == the_four
  expect tab.texts(css(".strip small")) == List.filled(6, "On")
  expect tab.texts(css(".cap")) == ["0", "0", "0", "0", "0", "+5"]
  expect tab.count(css(".tuner.on")) == 0
}

test "if two fingers open the list and the help together, the help comes first and the list waits" {
  tab = open_on_touch_screen(four_cues_address)
  tab.finger_down("My plays", 8.0, 8.0, finger: 1)
  tab.finger_down("How to play", 8.0, 8.0, finger: 2)
  for finger in each([1, 2], [2, 1]) { tab.finger_up(finger: finger) }
  expect tab.texts(css("dialog h2")) == ["How to play"]
  wait(1s)
  tab.click("Got it")
  expect tab.texts(css("dialog h2")) == ["My plays"] and tab.count(css(".plays li")) == 1
}

test "the offer fits the playbill, and moves nothing as it appears" {
  (width, height) = each((1280, 800), (900, 700), (390, 844), (320, 568))
  tab = open_tab("/?play=116")
  tab.resize(width, height)
  tab.click("Cue sheet")
  wait(1s)
  before = tab.bounding_box(css(".playbill")).height
  tab.click("Save cue 1")
  expect tab.is_visible("My plays") and tab.bounding_box(css(".playbill")).height == before
  expect not tab.overflows_horizontally(css(".playbill"))
}

type Step = save | delete | new_script | friends_link | no_number | save_in_other_tab

fn lines_on_sheet(tab: BrowserTab) -> List<Int> {
  tab.texts(css("tr:has(.levels) .line-number")).filter_map(text => text.to_int())
}

test "however cues come and go, each that's kept can be reached without knowing its play's number" {
  set_time_limit(240s)
  var rng = random.new(each(1..=3))
  (tab, other) = (open_tab("/"), open_tab("/?play=12"))
  other.click("Cue sheet")

  // The plays and lines that have a cue.
  var kept = Set<(Int, Int)>()
  for _ in 0..20 {
    if tab.count(css(".sheet")) == 0 { tab.click("Cue sheet") }
    wait(1s)
    (play, line) = (number_of(tab), 1 + rng.below(2))
    match Step.all[rng.below(Step.all.size)] {
      :delete if kept.has((play, line)) => {
        tab.click("Delete cue {line}")
        _ = kept.swap_remove((play, line))
      }
      :save | :delete => {
        tab.click("Save cue {line}")
        _ = kept.add((play, line))
      }
      :new_script => tab.click("New script")
      :friends_link => {
        tab.visit(four_cues_address)
        for it in 1..=4 { _ = kept.add((116, it)) }
      }
      :no_number => tab.visit("/")
      :save_in_other_tab => {
        other.click("Save cue {line}")
        _ = kept.add((12, line))
      }
    }

    expect tab.is_visible("My plays") == (kept.size > 0)
  }

  var lines_of = Map<Int, List<Int>>()
  for (play, line) in kept { lines_of.get_or_insert(play, []).push(line) }
  rows = lines_of.keys().sorted().map(play => {
    cues = (lines_of.get(play)?.size else 0).with_noun("cue", "cues")
    "{playwright.write(play, :rehearsal).title} Play {play} · {cues}"
  })

  for play, lines in lines_of {
    expect open_list(tab) == rows
    choose(tab, play)
    expect lines_on_sheet(tab) == lines.sorted() and tab.address() == "/?play={play}"
  }
}
