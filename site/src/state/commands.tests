import test_tabs { css, open_tab, role, wait }
import ../results/made_up { word_of }
import ../views/driving { choose, stored, window_at }

with test_tabs

test "a vowel can be measured with the keyboard alone" {
  tab = open_tab("/")
  tab.press("p")
  tab.press("n")
  midpoint = window_at(tab)
  tab.press("right")
  tab.press("right")
  tab.press("left")
  expect window_at(tab) == midpoint + 160
  tab.press("a")
  expect tab.texts(css(".label.measured")) == ["ɪ"]
  tab.press("ctrl+z")
  expect tab.count(css(".dot")) == 0
  tab.press("ctrl+shift+z")
  expect tab.count(css(".dot")) == 1
}

test "the keys that change the view leave the notebook alone" {
  set_time_limit(120s)
  tab = open_tab("/")
  tab.press("a")
  before = stored(tab)
  tab.press("shift+right")
  expect tab.texts(css(".words .label")) == ["", "head", "had", "hod"]  // A sliver has no text.
  tab.press("shift+left")
  tab.press("i")
  expect tab.texts(css(".words .label")) == ["heed", "hid"]
  tab.press("s")
  expect tab.attribute("Sharp frequency", "aria-pressed") == "true"
  tab.press("0")
  expect tab.is_disabled("Zoom out") and tab.is_visible("Zoom in to see the tracks")
  expect before is not none and stored(tab) == before
}

test "the keys for flags, sound and help each do their job, and save nothing" {
  tab = open_tab("/")
  tab.set_frame_rate(10)
  wait(500ms)
  tab.press("f")
  expect tab.is_visible("“head”")
  tab.press("h")
  expect tab.is_visible("Stop")
  tab.press("space")
  expect tab.is_visible("Play")
  tab.press("?")
  expect tab.count(role(:dialog)) == 1 and stored(tab) is none
}

test "a zoom stays where the student has scrolled to, and moving the window brings it back" {
  tab = open_tab("/")
  tab.press("shift+right")
  tab.press("i")
  expect tab.texts(css(".words .label")) == ["head", "had"] and tab.count(css(".window")) == 0
  tab.press("right")
  expect tab.texts(css(".words .label"))[0] == "heed" and tab.count(css(".window")) == 1
}

test "a key can't accept a vowel that's refused, and typing a search runs no command" {
  tab = open_tab("/")
  choose(tab, word_of(:tom, "sit"))
  tab.press("a")
  tab.press("right")
  expect stored(tab) is none
  tab.type(css("input[type=search]"), "nap")
  expect stored(tab) is none and tab.is_visible("“sit”")
}

test "a control that has the focus keeps its own keys" {
  tab = open_tab("/")
  tab.press_in("Accept", "space")
  expect tab.count(css(".dot")) == 1 and tab.is_visible("Play")
  tab.click(role(:tab, "Ines"))
  midpoint = window_at(tab)
  tab.click(role(:tab, "Tom"))
  tab.press("right")
  expect window_at(tab) == midpoint
}
