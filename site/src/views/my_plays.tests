import test_tabs { BrowserTab, css, open_blank_tab, open_tab, wait }
import ./cueing { four_cues_address, levels_on_sheet }

with test_tabs

const play_116 = "The Enormous Sausage of Snoring"
const all_on = "Narrator 0, Queen 0, Knight 0, Wizard 0, Dragon 0, Tree 0"

// Opens "My plays", and gives each row's title, number and count of cues.
fn open_list(tab: BrowserTab) -> List<Text> {
  tab.click("My plays")
  wait(1s)
  tab.texts(css(".plays li button"))
}

fn choose(tab: BrowserTab, number: Int) {
  tab.click(css(".plays .number", text: "Play {number}"))
  wait(1s)
}

fn title_of(tab: BrowserTab) -> Text { tab.texts(css(".title"))[0] }

fn number_of(tab: BrowserTab) -> Int {
  link = tab.attribute(css(".permalink"), "href") else panic("a link has an address")
  link["?play=".size..].cut('&').0.to_int() else panic("a link has a play's number")
}

test "cues that were saved with no number in the address can be found again after a friend's link" {
  tab = open_tab("/")
  expect not tab.is_visible("My plays")
  tab.click("Cue sheet")
  tab.click("Save cue 1")
  (title, number) = (title_of(tab), number_of(tab))
  tab.visit(four_cues_address)
  tab.visit("/")
  expect title_of(tab) == play_116 and number > 116

  friends = "{play_116} Play 116 · 4 cues"
  expect open_list(tab) == [friends, "{title} Play {number} · 1 cue"]
  choose(tab, number)
  expect title_of(tab) == title and levels_on_sheet(tab) == ["1: {all_on}"]
  tab.reload()
  expect title_of(tab) == title and tab.address() == "/?play={number}"

  tab.click("Cue sheet")
  tab.click("Delete cue 1")
  expect open_list(tab) == [friends]
}
