import random
import test_tabs { BrowserTab, css, open_blank_tab, open_tab, wait }
import ../play/playwright
import ./cueing { four_cues_address, levels_on_sheet }

with test_tabs

const play_116 = "The Enormous Sausage of Snoring"
const all_on = "Narrator 0, Queen 0, Knight 0, Wizard 0, Dragon 0, Tree 0"

// Opens "My plays", and gives each row's title, number and count of cues.
fn open_list(tab: BrowserTab) -> List<Text> {
  tab.click("My plays")
  wait(1s)
  tab.texts(css(".plays li button"))
}

fn choose(tab: BrowserTab, number: Int) {
  tab.click(css(".plays .number", text: "Play {number}"))
  wait(1s)
}

fn title_of(tab: BrowserTab) -> Text { tab.texts(css(".title"))[0] }

fn number_of(tab: BrowserTab) -> Int {
  link = tab.attribute(css(".permalink"), "href") else panic("a link has an address")
  link["?play=".size..].cut('&').0.to_int() else panic("a link has a play's number")
}

test "cues that were saved with no number in the address can be found again after a friend's link" {
  tab = open_tab("/")
  expect not tab.is_visible("My plays")
  tab.click("Cue sheet")
  tab.click("Save cue 1")
  (title, number) = (title_of(tab), number_of(tab))
  tab.visit(four_cues_address)
  tab.visit("/")
  expect title_of(tab) == play_116 and number > 116

  friends = "{play_116} Play 116 · 4 cues"
  expect open_list(tab) == [friends, "{title} Play {number} · 1 cue"]
  choose(tab, number)
  expect title_of(tab) == title and levels_on_sheet(tab) == ["1: {all_on}"]
  tab.reload()
  expect title_of(tab) == title and tab.address() == "/?play={number}"

  tab.click("Cue sheet")
  tab.click("Delete cue 1")
  expect open_list(tab) == [friends]
}

type Step = save | delete | new_script | friends_link | no_number | save_in_other_tab

fn lines_on_sheet(tab: BrowserTab) -> List<Int> {
  tab.texts(css("tr:has(.levels) .line-number")).filter_map(text => text.to_int())
}

test "however cues come and go, each that's kept can be reached without knowing its play's number" {
  set_time_limit(240s)
  var rng = random.new(each(1..=3))
  (tab, other) = (open_tab("/"), open_tab("/?play=12"))
  other.click("Cue sheet")

  // The plays and lines that have a cue.
  var kept = Set<(Int, Int)>()
  for _ in 0..20 {
    if tab.count(css(".sheet")) == 0 { tab.click("Cue sheet") }
    wait(1s)
    (play, line) = (number_of(tab), 1 + rng.below(2))
    match Step.all[rng.below(Step.all.size)] {
      :delete if kept.has((play, line)) => {
        tab.click("Delete cue {line}")
        _ = kept.swap_remove((play, line))
      }
      :save | :delete => {
        tab.click("Save cue {line}")
        _ = kept.add((play, line))
      }
      :new_script => tab.click("New script")
      :friends_link => {
        tab.visit(four_cues_address)
        for it in 1..=4 { _ = kept.add((116, it)) }
      }
      :no_number => tab.visit("/")
      :save_in_other_tab => {
        other.click("Save cue {line}")
        _ = kept.add((12, line))
      }
    }

    expect tab.is_visible("My plays") == (kept.size > 0)
  }

  var lines_of = Map<Int, List<Int>>()
  for (play, line) in kept { lines_of.get_or_insert(play, []).push(line) }
  rows = lines_of.keys().sorted().map(play => {
    cues = (lines_of.get(play)?.size else 0).with_noun("cue", "cues")
    "{playwright.write(play, :rehearsal).title} Play {play} · {cues}"
  })

  for play, lines in lines_of {
    expect open_list(tab) == rows
    choose(tab, play)
    expect lines_on_sheet(tab) == lines.sorted() and tab.address() == "/?play={play}"
  }
}
