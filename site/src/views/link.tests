import random
import test_tabs { BrowserTab, css, open_blank_tab, open_tab, wait }
import ../play/cast { Actor }
import ../play/playwright
import ./cueing {
  all_on, four_cues, four_cues_address, levels_on_sheet, link_of, open_sheet, the_four, with_cues,
}
import ./steps { expect_in_sight_with_faders, play_116, raise_curtain, set_only, started }

with test_tabs

fn four_cues_link() -> Text {
  tab = four_cues()
  tab.click("Cue sheet")
  link_of(tab)
}

// Opens an address in a second browser, which starts with nothing in it.
fn open_on_phone(address: Str) -> BrowserTab { open_tab(address, browser: "phone") }

fn receipt(tab: BrowserTab) -> List<Text> { tab.texts(css(".receipt p")) }

test "the sheet's link follows each save and deletion" {
  tab = open_sheet("/?play=116")
  expect tab.is_visible("A link to this script, for a friend") and link_of(tab) == "/?play=116"
  plain = open_on_phone(link_of(tab))
  expect plain.is_visible("You’re on sound tonight.") and plain.count(css(".sheet")) == 0
  plain.click("Cue sheet")
  expect receipt(plain).is_empty()

  tab.click("Save cue 1")
  expect tab.is_visible("A link to this script and its 1 cue, for a friend")
  first = link_of(tab)
  set_only(tab, :narrator, 0)
  tab.click("Save cue 1")
  expect link_of(tab) != first and link_of(tab).starts_with("/?play=116&")

  for (number, actor, fader) in [(2, Actor.queen, -3), (3, :knight, 0), (4, :queen, 6)] {
    set_only(tab, actor, fader)
    tab.click("Save cue {number}")
  }

  expect tab.is_visible("A link to this script and its 4 cues, for a friend")
  tab.click("Delete cue 3")
  expect tab.is_visible("A link to this script and its 3 cues, for a friend")
  expect levels_on_sheet(open_on_phone(link_of(tab)))
    == ["1: Narrator 0", "2: Queen −3", "4: Queen +6"]
}

test "the link is the same whatever the night, the desk and the filters are" {
  tab = four_cues()
  tab.click("Cue sheet")
  before = link_of(tab)
  tab.click("Closing night")
  tab.click("Filter X")
  set_only(tab, :tree, 5)
  expect link_of(tab) == before
}

test "the sheet's link and all six faders are in sight together" {
  set_time_limit(120s)
  (width, height) = each((390, 844), (1280, 800))
  tab = four_cues()
  tab.resize(width, height)
  tab.click("Cue sheet")
  wait(1s)
  expect_in_sight_with_faders(tab, css(".permalink"), width, height)

  // This sheet has everything to say at once.
  phone = open_on_phone("/?play=116")
  phone.resize(width, height)
  phone.click("Cue sheet")
  for number in 1..=3 { phone.click("Save cue {number}") }
  phone.set_storage_full(true)
  phone.visit(link_of(tab))
  expect receipt(phone).size == 2 and phone.count(css(".refused")) == 1
  expect_in_sight_with_faders(phone, css(".permalink"), width, height)
}

test "a link opens its play with its cues, which are kept and serve all three nights" {
  set_time_limit(240s)
  tab = open_on_phone(four_cues_link())
  expect tab.is_visible(play_116) and tab.is_checked("Dress rehearsal")
  expect tab.texts(css(".cap")) == List.filled(6, "0")
    and tab.texts(css(".strip small")) == List.filled(6, "On")
  expect tab.count(css(".tuner")) == 3 and tab.count(css(".tuner.on")) == 0
  for night in ["Opening night", "Closing night", "Dress rehearsal"] {
    expect levels_on_sheet(tab) == the_four and receipt(tab) == ["4 cues came with this link"]
    tab.click(night)
  }

  raise_curtain(tab)
  tab.set_frame_rate(50)
  for gap in [1s, 5.2s, 7.2s] {
    wait(gap)
    tab.press("v")
  }

  tab.set_frame_rate(4)
  wait(106s)
  expect tab.texts(css(".cue-count")) == ["Cues: 1 on time, 1 early, 1 late, 1 missed"]
  tab.visit("/")
  tab.click("Cue sheet")
  expect tab.is_visible(play_116) and levels_on_sheet(tab) == the_four and receipt(tab).is_empty()
}

test "a link carries the faders and switches of closed microphones too" {
  tab = open_sheet("/?play=116")
  for i, fader in [12, 7, -18, -17, -18, 0] { tab.type("{Actor.all[i].role}’s fader", "{fader}") }
  for key in ["2", "5"] { tab.press(key) }
  tab.click("Save cue 24")

  phone = open_on_phone(link_of(tab))
  expect receipt(phone) == ["1 cue came with this link"]
  expect levels_on_sheet(phone) == ["24: Narrator +12, Wizard −17, Tree 0"]
  phone.click("Load cue 24")
  expect phone.texts(css(".cap")) == ["+12", "+7", "off", "−17", "off", "0"]
  expect phone.texts(css(".strip small")) == ["On", "Muted", "On", "On", "Muted", "On"]
}

test "a link's cues never replace or delete one that's saved, and the sheet says which stayed" {
  tab = open_on_phone(four_cues_link())
  laptop = with_cues([(2, :tree, 5), (3, :tree, 6), (9, :wizard, 1)])
  laptop.click("Cue sheet")
  laptop.click("Delete cue 4")
  link = link_of(laptop)
  tab.visit(link)
  expect levels_on_sheet(tab) == the_four + ["9: Wizard +1"]
  expect receipt(tab) == ["4 cues came with this link", "Your own cues 2, 3 were kept."]

  tab.click("Delete cue 3")
  tab.visit(link)
  expect levels_on_sheet(tab)[1..3] == ["2: Queen −3", "3: Tree +6"]
  expect receipt(tab)[1].starts_with("Your own cue 2 was kept.")
}

const use_links = "Use the link’s cues"

// Saves these cues from the untouched desk, and then opens the four cues' link.
fn clashing(numbers: [Int]) -> BrowserTab {
  tab = open_sheet("/?play=116")
  for number in numbers { tab.click("Save cue {number}") }
  tab.visit(four_cues_address)
  tab
}

test "the sheet stops saying that it kept a cue once that's deleted" {
  tab = clashing([2])
  expect receipt(tab)[1].starts_with("Your own cue 2 was kept.")
  tab.click("Delete cue 2")
  expect receipt(tab) == ["4 cues came with this link"] and not tab.is_visible(use_links)
}

test "a button takes the link's cue in place of the one that was kept" {
  tab = clashing([2])
  expect receipt(tab) == ["4 cues came with this link", "Your own cue 2 was kept."]
  tab.click(use_links)
  expect levels_on_sheet(tab) == the_four
  expect receipt(tab) == ["4 cues came with this link"] and not tab.is_visible(use_links)
  tab.reload()
  expect levels_on_sheet(tab) == the_four and receipt(tab) == ["4 cues came with this link"]
}

test "the button takes the link's cues for just the lines that are still named" {
  tab = clashing([2, 4, 9])
  expect receipt(tab)[1] == "Your own cues 2, 4 were kept."
  for button in ["Delete cue 2", "Save cue 1"] {
    tab.click(button)
    expect receipt(tab)[1] == "Your own cue 4 was kept."
  }

  tab.click(use_links)
  wanted = ["1: {all_on}", "3: Knight 0", "4: Queen +6", "9: {all_on}"]
  expect levels_on_sheet(tab) == wanted
  tab.reload()
  tab.click("Cue sheet")
  expect levels_on_sheet(tab) == wanted
}

test "the button works in a browser that has stopped keeping cues" {
  tab = clashing([2])
  tab.set_storage_full(true)
  tab.click(use_links)
  expect levels_on_sheet(tab) == the_four and receipt(tab).size == 1
  expect tab.is_visible("This browser won’t keep cues once you leave.")
}

test "the message outlasts an abandoned show, and choosing its own play from My plays" {
  said: List<Text> = ["4 cues came with this link", "Your own cue 2 was kept."]
  tab = clashing([2])
  for button in ["Raise the curtain", "Pause", "Abandon this show", "Cue sheet"] {
    tab.click(button)
    wait(1s)
  }

  expect tab.address() == four_cues_address and receipt(tab) == said
  tab.type("Tree’s fader", "5")
  tab.click("My plays")
  wait(1s)
  tab.click(css(".plays .number", text: "Play 116"))
  expect tab.address() == "/?play=116" and tab.value("Tree’s fader") == "0"
  expect receipt(tab) == said
}

test "a line is named again once its cue differs again, even if only in a muted fader" {
  tab = clashing([2])
  tab.click("Load cue 1")
  for key in ["1", "2", "s"] { tab.press(key) }
  tab.click("Save cue 2")
  expect receipt(tab) == ["4 cues came with this link"] and not tab.is_visible(use_links)

  wait(1s)
  tab.press("h")
  tab.click("Save cue 2")
  expect levels_on_sheet(tab)[1] == "2: Queen −3"
  expect receipt(tab)[1..] == ["Your own cue 2 was kept."] and tab.is_visible(use_links)
}

// What a line has, in a plain model of the sheet.
type Held = nothing | own | links

fn levels_in(model: [Held]) -> List<Text> {
  var levels = List<Text>()
  for i, held in model {
    if held == :own { levels.push("{i + 1}: {all_on}") }
    if held == :links { levels.push(the_four[i]) }
  }

  levels
}

test "whatever two tabs do to the sheet, it names the lines that clashed and still differ" {
  set_time_limit(240s)
  var rng = random.new(each(2..=5))
  var model = List.filled_by(4, _ => if rng.below(3) == 0 { Held.links } else { :own }) + [:own]
  clashed = [1, 2, 3, 4].filter(number => model[number - 1] == :own)
  tabs = [clashing(clashed + [5]), open_tab("/?play=116")]
  tabs[1].click("Cue sheet")

  for _ in 0..16 {
    named = clashed.filter(number => model[number - 1] == :own)
    said = receipt(tabs[0])[1..]
      .flat_map(text => text.replace(",", "").words().list().filter_map(word => word.to_int()))
    expect said == named and levels_on_sheet(tabs[0]) == levels_in(model)

    (tab, number) = (tabs[rng.below(2)], 1 + rng.below(5))
    if not named.is_empty() and rng.below(5) == 0 {
      tabs[0].click(use_links)
      for it in named { model[it - 1] = :links }
    } else if model[number - 1] != :nothing and rng.below(2) == 0 {
      tab.click("Delete cue {number}")
      model[number - 1] = :nothing
    } else {
      tab.click("Save cue {number}")
      model[number - 1] = :own
    }

    wait(1s)
  }
}

test "an address with no number follows a link, even one that brings nothing new" {
  link = four_cues_link()
  tab = open_sheet("/?play=7")
  tab.click("Save cue 1")
  tab.visit(link)
  expect receipt(tab) == ["4 cues came with this link"]
  expect open_tab("/").is_visible(play_116)
}

test "New script takes neither the cues nor the message along" {
  tab = open_on_phone(four_cues_link() + each("", "x"))
  expect receipt(tab).size == 1
  tab.click("New script")
  expect tab.is_visible("A link to this script, for a friend") and not link_of(tab).has('&')
  expect levels_on_sheet(tab).is_empty() and receipt(tab).is_empty()
  tab.reload()
  expect tab.is_visible(play_116) and tab.count(css(".sheet")) == 0
}

test "the address keeps its cues, but a reload undoes no save and no deletion" {
  link = four_cues_link()
  (tab, other) = (open_on_phone(link), open_on_phone(link))
  set_only(tab, :tree, 2)
  tab.click("Save cue 2")
  tab.reload()
  expect tab.address() == link and levels_on_sheet(tab)[1] == "2: Tree +2"

  tab.click("Delete cue 3")
  for it in [tab, other] {
    expect it.address() == "/?play=116"
    it.reload()
    it.click("Cue sheet")
    expect levels_on_sheet(it) == ["1: Narrator 0", "2: Tree +2", "4: Queen +6"]
  }
}

test "none of a damaged link's cues is taken, but its play opens" {
  link = four_cues_link()
  cues_start = "/?play=116&q=".size
  for damaged in [
    link[..link.size - 1],
    link[..(cues_start + link.size) / 2],
    link[..cues_start],
    link[..cues_start - 1],
    link.lower_ascii(),
  ] {
    tab = open_on_phone(damaged)
    expect tab.is_visible(play_116) and levels_on_sheet(tab).is_empty()
    expect receipt(tab) == ["The cues in this link are damaged"]
    expect tab.stored_keys(:local).is_empty()
  }

  expect receipt(open_on_phone(link.replace("=116", "=117")))
    == ["The cues in this link are damaged"]
}

test "cues are ignored in an address with no valid play number" {
  set_time_limit(120s)
  link = four_cues_link().replace("play=116", each("play=soup", "play=0", "play=100000", ""))
  fresh = open_on_phone(link)
  fresh.click("Cue sheet")
  expect fresh.is_visible("A link to this script, for a friend") and receipt(fresh).is_empty()

  // In the browser that made the link, the play that opens is the link's own.
  tab = open_sheet("/")
  tab.click("Delete cue 1")
  tab.visit(link)
  tab.click("Cue sheet")
  expect levels_on_sheet(tab) == the_four[1..] and receipt(tab).is_empty()
}

test "play numbers end at 99999, and may be written with zeros in front" {
  tab = open_sheet("/?play=99999")
  tab.click("Save cue 24")
  expect link_of(tab) == "/?play=99999&q=1oiiiiii1299341895"

  tab.visit("/?play=007")
  tab.click("Cue sheet")
  expect tab.is_visible("The Enormous Teapot of Snoring") and link_of(tab) == "/?play=7"

  tab.visit("/?play=100000")
  tab.click("Cue sheet")
  expect tab.is_visible("The Singing Sausage of Snoring")
  expect link_of(tab) == "/?play=99999&q=1oiiiiii1299341895"
}

test "a garbled address still opens a play" {
  set_time_limit(120s)
  tab = open_blank_tab()
  for junk in ["%", "%E0%A4%A", "%00", "%ED%A0%80", "é🎭", "&q=&q", "=?=", "#%", "z".repeat(8000)] {
    for address in ["/?play=116&q={junk}", "/?play={junk}&q={junk}", "/?{junk}"] {
      tab.visit(address)
      tab.click("New script")
      expect tab.is_visible("Raise the curtain") and tab.stored_keys(:local).is_empty()
    }
  }
}

test "a browser that keeps nothing still has the link's cues, and says both things" {
  link = four_cues_link()
  tab = open_blank_tab(browser: "phone")
  tab.set_storage_full(true)
  tab.visit(link)
  expect levels_on_sheet(tab) == the_four and receipt(tab) == ["4 cues came with this link"]
  expect tab.is_visible("This browser won’t keep cues once you leave.")
  raise_curtain(tab)
  wait(1s)
  tab.press("v")
  expect tab.texts(css(".strip:not(.risk-closed) .switch b")) == ["1 Narrator"]
}

test "the review's link carries the cues that were saved during the show, and no review" {
  set_time_limit(240s)
  tab = started("/?play=116")
  for gap in [10s, 1.5s] {
    wait(gap)
    tab.press("m")
  }

  tab.set_frame_rate(4)
  wait(110s)
  expect tab.is_visible("A link to this script and its 2 cues, for a friend")
  phone = open_on_phone(link_of(tab))
  expect levels_on_sheet(phone) == ["2: {all_on}", "3: {all_on}"]
  expect phone.count(css(".best")) == 0 and open_tab("/").count(css(".best")) == 1
}

test "a full sheet fits in a link, and runs closing night in another browser" {
  set_time_limit(240s)
  lines = playwright.write(116, :closing).lines.filter(line => not line.is_gossip)
  laptop =
    with_cues(List.filled_by(24, i => (i + 1, lines[i].actor, [6, 0, -3][Int(lines[i].direction)])))
  laptop.click("Cue sheet")
  link = link_of(laptop)
  expect link.size - "/?".size <= 300

  tab = open_on_phone(link)
  expect receipt(tab) == ["24 cues came with this link"]
  tab.click("Closing night")
  raise_curtain(tab)
  tab.set_frame_rate(50)
  var now = 0
  for tick in [50] + lines[..23].map(line => line.end + 20) {
    wait(20ms * (tick - now))
    now = tick
    tab.press("v")
  }

  tab.set_frame_rate(4)
  wait(10s)
  expect tab.texts(css(".cue-count")) == ["Cues: 24 on time, 0 early, 0 late, 0 missed"]
  expect tab.is_visible("83 of 166 words heard") and tab.texts(css(".figures dd"))[1] == "9.1 s"
}
