import test_tabs { css, open_tab, wait }
import ../play/playwright
import ./steps { raise_curtain, set_only, started }

with test_tabs

// In play 7 the Narrator speaks from 4.2 to 7.4 seconds, and the Queen from 9.3 to 12.6.

test "the prompt book lists the coming lines with their directions, and leaves out the gossip" {
  tab = started("/?play=7")
  expect tab.texts(css(".entry .who b"))
    == ["1 Narrator", "2 Queen", "3 Knight", "2 Queen", "3 Knight", "1 Narrator"]
  expect tab.texts(css(".entry:nth-child(4) em")) == ["whispering"]
    and tab.count(css(".entry em")) == 1
  wait(8s)
  expect tab.texts(css(".entry .words"))[0] == "I do not wish to fuss, but where is my teapot?"
}

test "the meter gives the voice's level above the rest, and the count follows the words" {
  tab = started("/?play=7")
  expect tab.texts(css(".count")) == ["0 of 0 heard"]
  wait(5s)

  // Speech is 49 dB with the fader at 0. The hall is 36 dB, and six resting rings add 0.2 dB to it.
  expect tab.texts(css(".verdict b")) == ["Heard"]
  expect tab.texts(css(".verdict span")) == ["12.8 dB above the rest"]
  expect tab.attribute(css(".gauge div"), "style")?.contains("width: 63%") == true

  wait(3s)
  tab.type("Queen’s fader", "-9")
  wait(2s)
  expect tab.texts(css(".verdict b")) == ["Lost: too quiet"]
  expect tab.texts(css(".verdict span")) == ["3.8 dB above the rest"]
  expect tab.texts(css(".entry .lost"))[..2] == ["I", "do"] and tab.count(css(".entry .heard")) == 0

  wait(3s)
  expect tab.texts(css(".count")) == ["8 of 19 heard"]
}

test "the gauge starts empty, and its mark is at the 6 dB that a word needs" {
  tab = started("/?play=7")
  expect tab.texts(css(".verdict span")) == ["Words need 6 dB over the other sounds"]
  expect tab.attribute(css(".gauge div"), "style")?.contains("width: 0%") == true

  // The gauge runs from 6 dB below the other sounds to 24 dB above them.
  expect tab.attribute(css(".gauge"), "style")?.contains("--clear-mark: 40%") == true
}

test "an actor who ignores their direction is flagged only once they've begun" {
  set_time_limit(120s)
  line = playwright.write(7, :closing).lines.first_where(it => it.delivery != it.direction)
    else panic("closing night has surprises")
  tab = open_tab("/?play=7")
  tab.click("Closing night")
  raise_curtain(tab, frame_rate: 5)
  wait(20ms * (line.start - 20))
  expect tab.count(css(".entry:first-child.actor-{line.actor.name}")) == 1
  expect tab.count(css(".surprise")) == 0
  wait(1s)
  expect tab.count(css(".surprise")) == 1
  expect tab.count(css(".bubble.{line.delivery.name}:not(.gossip)")) == 1
}

test "speech that's one decibel short in a quiet hall is too quiet" {
  set_time_limit(120s)
  (fader, verdict) = each((-7, "Lost: too quiet"), (-6, "Heard"))
  tab = open_tab("/?play=116")
  set_only(tab, :narrator, fader)
  raise_curtain(tab, frame_rate: 4)
  wait(6s)
  expect tab.texts(css(".verdict b")) == [verdict]
}

test "speech that's one decibel short under the baby is too quiet, and reads under 6 dB" {
  set_time_limit(120s)
  (fader, verdict, lead) = each((1, "Lost: too quiet", "5.9"), (2, "Heard", "7.1"))
  tab = open_tab("/?play=4")
  tab.click("Opening night")
  set_only(tab, :knight, fader)
  raise_curtain(tab, frame_rate: 4)
  wait(21s)
  expect tab.texts(css(".caption")) == ["[A baby is crying in row two]"]
  expect tab.texts(css(".verdict b")) == [verdict]
  expect tab.texts(css(".verdict span")) == ["{lead} dB above the rest"]
}
