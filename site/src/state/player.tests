import test_tabs { css, open_tab, wait }
import ../results/made_up { word_of }
import ../views/driving { edges, opening_x }

with test_tabs

test "the playhead keeps time, turns the page, and stops when it's told to" {
  set_time_limit(120s)
  tab = open_tab("/")
  tab.set_frame_rate(10)
  tab.click("Play")
  wait(1500ms)
  expect opening_x(tab, 20_000) < edges(tab, css(".playhead")).0 <= opening_x(tab, 24_500)
  wait(2s)
  expect tab.texts(css(".words .label"))[0] == "had"
  tab.click("Stop")
  expect tab.count(css(".playhead")) == 0 and tab.is_visible("Play")
}

test "hearing a word takes over from the recording, and ends with the word" {
  tab = open_tab("/")
  tab.set_frame_rate(10)
  tab.click("Play")
  tab.click("Next word")
  tab.double_click("Hear this word")
  hid = word_of(:tom, "hid")
  expect opening_x(tab, hid.span.start) - 1.0
    < edges(tab, css(".playhead")).0
    < opening_x(tab, hid.span.end)
  wait(800ms)
  expect tab.count(css(".playhead")) == 0 and tab.is_visible("Play")
}
