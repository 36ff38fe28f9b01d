import test_tabs { css, open_tab, role, wait }
import ../views/steps { raise_curtain, started }

with test_tabs

test "the cast change places when the scene changes" {
  tab = open_tab("/?play=7")
  tab.set_frame_rate(4)
  expect tab.is_visible(role(:img, "The stage, set as The Palace"))
  expect tab.attribute(css(".player.actor-knight"), "transform") == "translate(510 464.2)"
  expect tab.count(css(".offstage")) == 3 and tab.count(css(".offstage.actor-tree")) == 1

  tab.click("Raise the curtain")
  wait(40s)
  expect tab.is_visible(role(:img, "The stage, set as The Gloomy Forest"))
  expect tab.count(css(".offstage.actor-tree")) == 0
    and tab.count(css(".offstage.actor-queen")) == 1
}

test "a ringing loop is drawn with its length and note, and its waves die away once it's cut" {
  tab = started("/?play=7", frame_rate: 4)
  wait(22s)
  expect tab.count(css(".loop text")) == 0 and tab.count(css(".waves")) == 0

  // The Narrator has wandered to 99 cm from a loudspeaker, where four waves make 1386 Hz.
  wait(5s)
  expect tab.texts(css(".loop text")) == ["1.0 m · F6"]
  expect tab.count(css(".waves")) == 1 and tab.count(css(".wincing")) == 1
  expect tab.has_text(css(".advice"), "The Narrator is ringing at F6! Press pin 1")

  tab.type("Filter Z’s note", "29")
  wait(1s)
  expect tab.count(css(".loop text")) == 0 and tab.count(css(".wincing")) == 0
}

test "gossip shows in a bubble, which goes gray when its microphone is muted" {
  tab = started("/?play=7", frame_rate: 4)
  wait(1s)
  expect tab.texts(css(".caption")) == ["[Miss Pym plays the scene change]"]
  wait(12.5s)
  expect tab.texts(css(".bubble.gossip:not(.private)")) == ["That’s not apple juice in his flask."]
  expect tab.has_text(css(".advice"), "We can all hear the Dragon gossiping. Mute 5!")
  tab.click("Dragon’s microphone")
  expect tab.count(css(".bubble.gossip.private")) == 1
}

// In play 7 the Dragon's first word of gossip runs from 12.8 to 13.02 seconds.
test "she says that we can all hear the gossip only once a word of it has been overheard" {
  (fader, later) = each(
    (-17, "The Dragon is gossiping with the microphone on. Mute 5!"),
    (0, "We can all hear the Dragon gossiping. Mute 5!"),
  )

  tab = open_tab("/?play=7")
  tab.type("Dragon’s fader", "{fader}")
  raise_curtain(tab, frame_rate: 20)
  wait(12.9s)
  expect tab.texts(css(".advice"))
    == ["Stage manager: The Dragon is gossiping with the microphone on. Mute 5!"]
  wait(600ms)
  expect tab.texts(css(".advice")) == ["Stage manager: {later}"]
}

test "she asks for what the line at hand needs, and otherwise for an idle microphone to be muted" {
  idle = "Stage manager: The Wizard is offstage. Mute 4 to give everyone more margin."
  tab = started("/?play=116")
  wait(1s)
  expect tab.texts(css(".advice")) == [idle]
  tab.press("1")
  expect tab.texts(css(".advice"))
    == ["Stage manager: This line is the Narrator’s, and that microphone is muted."]
  tab.press("1")
  wait(7s)
  expect tab.texts(css(".advice"))
    == ["Stage manager: The Queen’s shout will distort. Pull the fader down to −3."]
  tab.press("s")
  expect tab.texts(css(".advice")) == [idle]
}
