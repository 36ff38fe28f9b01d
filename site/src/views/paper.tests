import test_tabs { BrowserTab, becomes_true, css, open_tab, role, wait }
import ../play/playwright
import ../rules/desk { Desk }
import ../rules/show { Show }
import ./steps { raise_curtain, set_only, started }

with test_tabs

fn finish(tab: BrowserTab) {
  wait(115s)
  expect becomes_true(20s, () => tab.is_visible("The School Bugle"))
  expect tab.is_disabled("Try it again")
  wait(1s)
}

test "the paper blanks just the lines that were lost" {
  set_time_limit(240s)
  tab = started("/?play=7", frame_rate: 4)

  // Only the Queen is on, at a level that carries speech but neither a whisper nor any feedback.
  set_only(tab, :queen, -4)
  finish(tab)

  var expected = List<Text>(), heard = 0, queens = 0
  for line in playwright.write(7, :rehearsal).lines {
    if line.is_gossip { continue }
    is_heard = line.actor == :queen and line.delivery != :whisper
    if line.actor == :queen { queens += line.words.size }
    if is_heard { heard += line.words.size }
    for word in line.words {
      expected.push(if is_heard { word.text } else { "" })
    }
  }

  expect tab.texts(css(".line:not(.gossip) .word")) == expected
  expect tab.count(css(".line:not(.gossip) .blank")) == expected.size - heard
  expect tab.texts(css(".figures dt"))[0] == "{heard} of {expected.size} words heard"
  expect tab.texts(css(".figures dd"))[0] == "{heard * 100 / expected.size}%"
  expect tab.texts(css(".parts .actor-queen")) == ["Queen {heard} of {queens}"]
  bar = tab.attribute(css(".parts .actor-queen .bar span"), "style") else ""
  expect bar.contains("width: {heard * 100 / queens}%")
  expect tab.texts(css(".legend li"))
    == ["{expected.size - heard} too quiet", "0 under gossip", "0 under feedback", "0 distorted"]
  expect not tab.has_text(css(".script"), "thief")
  expect tab.is_visible("The Enormous Teapot of Snoring")
    and tab.is_visible(role(:img, "1 of 5 stars"))

  tab.click("Try it again")
  expect tab.is_checked("Dress rehearsal") and tab.value("Queen’s fader") == "0"
}

// Reads back each scene's heading, speakers and words, with any gossip that was overheard in its
// place.
fn expect_whole_script(tab: BrowserTab, ended: Show) {
  for i, scene in ended.script.scenes {
    var speakers = List<Text>(), words = List<Text>()
    next_start = ended.script.scenes.get(i + 1)?.start else ended.script.length
    for line in ended.script.lines {
      if line.start < scene.start or line.start >= next_start { continue }
      said: List<Text> =
        line.words.map(word => if word.reception.is_heard() { word.text } else { "" })
      if line.is_gossip and said.all(text => text.is_empty()) { continue }
      speakers.push(line.actor.role)
      words += said
    }

    section = ".scenes section:nth-child({i + 1})"
    expect tab.texts(css("{section} h3")) == ["Scene {i + 1}: {scene.setting.title}"]
    expect tab.texts(css("{section} .line b")) == speakers
    expect tab.texts(css("{section} .word")) == words
  }
}

test "a desk that nobody touches howls, broadcasts the gossip, and goes on the record" {
  set_time_limit(240s)
  tab = started("/?play=7", frame_rate: 4)
  finish(tab)

  var untouched = Show(playwright.write(7, :rehearsal))
  while not untouched.is_over() { untouched.advance(Desk {}) }
  overheard = tab.count(css(".gossip .word:not(.blank)"))
  expect overheard >= 6 and untouched.howl_ticks > 500
  expect tab.texts(css(".figures dd"))[1..]
    == ["{(F64(untouched.howl_ticks) / 50.0).to_fixed(1)} s", "{overheard}"]
  expect tab.texts(css(".gossip .said"))[0] == "(overheard) That’s not apple juice in"
  expect_whole_script(tab, untouched)
  expect tab.has_text(css(".remarks"), "A scandal costs a star.")

  percent = tab.texts(css(".figures dd"))[0]
  expect tab.attribute(css(".permalink"), "href") == "?play=7"
  tab.click("On to opening night")
  expect tab.is_checked("Opening night") and tab.is_visible("The Enormous Teapot of Snoring")
  tab.reload()
  expect tab.texts(css(".best small")) == ["Best {percent}"]
}

test "a show that's too quiet and never rings isn't blamed on the loudspeakers" {
  set_time_limit(240s)
  tab = open_tab("/?play=116")
  for actor in Actor.all { tab.type("{actor.role}’s fader", "-7") }
  tab.type("Filter Z’s note", "34")
  tab.type("Filter X’s note", "28")
  raise_curtain(tab, frame_rate: 4)
  finish(tab)

  expect tab.texts(css(".figures dt"))[0] == "30 of 166 words heard"
  expect tab.texts(css(".legend li"))
    == ["136 too quiet", "0 under gossip", "0 under feedback", "0 distorted"]
  expect tab.count(css(".line:not(.gossip) .blank.lost-too_quiet")) == 136
  expect tab.has_text(css(".remarks"), "Much of what we missed was simply too quiet")
  expect not tab.has_text(css(".remarks"), "singing part")
}

test "a scandal costs a star in the paper and on the record, but the headline follows the words" {
  set_time_limit(240s)
  tab = open_tab("/?play=4")
  for actor in Actor.all { tab.type("{actor.role}’s fader", "-6") }
  raise_curtain(tab, frame_rate: 4)
  finish(tab)

  figures = tab.texts(css(".figures dd"))
  expect figures[0] == "75%" and figures[2] == "14" and tab.is_visible(role(:img, "2 of 5 stars"))
  expect tab.has_text(css(".remarks"), "A scandal costs a star.")
  expect tab.texts(css(".notice h2")) == ["Parents Get the Gist"]

  tab.click("Try it again")
  expect tab.attribute(css(".best .stars"), "aria-label") == "2 of 5 stars"
}

test "the legend's colors are on just the blanks that it counts, and those in gossip are gray" {
  set_time_limit(240s)
  tab = started("/?play=116", frame_rate: 4)
  finish(tab)

  expect tab.texts(css(".legend li"))
    == ["34 too quiet", "2 under gossip", "53 under feedback", "17 distorted"]
  expect Cause.all.map(cause => tab.count(css(".blank.lost-{cause.name}"))) == [34, 2, 53, 17]
  expect tab.count(css(".gossip .blank")) == 2 and tab.count(css(".gossip .lost-uncounted")) == 2
}

test "closing night's review ignores the keys, and New script keeps the night, best and volume" {
  set_time_limit(240s)
  tab = open_tab("/?play=116")
  tab.type("Your volume", "40")
  tab.click("Closing night")
  raise_curtain(tab, frame_rate: 4)
  wait(115s)
  expect tab.is_visible(role(:img, "1 of 5 stars")) and tab.is_visible("15 of 166 words heard")
  expect tab.texts(css(".figures dd")) == ["9%", "71.8 s", "2"]
  expect tab.texts(css(".paper button")) == ["Try it again", "New script"]
  printed = tab.screen()
  for key in ["p", "m", "v", "1"] { tab.press(key) }
  expect tab.screen() == printed and tab.stored_keys(:local) == ["records"]

  tab.click("Try it again")
  wait(1s)
  for key in "1 2 3 4 5 6".words() { tab.press(key) }
  tab.click("Raise the curtain")
  wait(115s)
  expect tab.is_visible("0 of 166 words heard")
  tab.click("New script")
  expect tab.is_checked("Closing night") and tab.texts(css(".best small")) == ["Best 9%"]
  expect tab.value("Your volume") == "40"
}
