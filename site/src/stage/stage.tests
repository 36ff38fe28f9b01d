import test_tabs { BrowserTab, css, open_tab, role, wait }

with test_tabs

test "the cast change places when the scene changes" {
  tab = open_tab("/?play=7")
  tab.set_frame_rate(4)
  expect tab.is_visible(role(:img, "The stage, set as The Palace"))
  expect tab.attribute(css(".player.actor-knight"), "transform") == "translate(510 464.2)"
  expect tab.count(css(".offstage")) == 3 and tab.count(css(".offstage.actor-tree")) == 1

  tab.click("Raise the curtain")
  wait(40s)
  expect tab.is_visible(role(:img, "The stage, set as The Gloomy Forest"))
  expect tab.count(css(".offstage.actor-tree")) == 0
    and tab.count(css(".offstage.actor-queen")) == 1
}
