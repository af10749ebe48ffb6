import test_tabs { css, open_tab, wait }
import ../results/made_up { word_of }
import ../views/driving { click_at, edges, number, number_in, opening_x }

with test_tabs

test "the playhead keeps time, turns the page, and stops when it's told to" {
  set_time_limit(120s)
  tab = open_tab("/")
  tab.set_frame_rate(10)
  tab.click("Play")
  wait(1500ms)
  expect opening_x(tab, 20_000) < edges(tab, css(".playhead")).0 <= opening_x(tab, 24_500)
  wait(2s)
  expect tab.texts(css(".words .label"))[0] == "had"
  tab.click("Stop")
  expect tab.count(css(".playhead")) == 0 and tab.is_visible("Play")
}

test "hearing a word takes over from the recording, and ends with the word" {
  tab = open_tab("/")
  tab.set_frame_rate(10)
  tab.click("Play")
  tab.click("Next word")
  tab.double_click("Hear this word")
  hid = word_of(:tom, "hid")
  expect opening_x(tab, hid.span.start) - 1.0
    < edges(tab, css(".playhead")).0
    < opening_x(tab, hid.span.end)
  wait(800ms)
  expect tab.count(css(".playhead")) == 0 and tab.is_visible("Play")
}

test "a click on the bare chart sings the vowel at that place, and measures nothing" {
  tab = open_tab("/")
  tab.click("Play")
  x = number_in(tab, css(".f2-tick", text: "1500"), "x")
  y = number_in(tab, css(".f1-tick", text: "400"), "y")
  click_at(tab, css(".chart"), x, y)
  [_, f1, _, f2] =
    tab.texts(css(".sung text"))[0].replace(",", "").words().list() else panic("it gives F1 and F2")
  expect number(f1).is_near(400.0, 4.0) and number(f2).is_near(1500.0, 15.0)
  expect tab.count(css(".dot")) == 0 and tab.is_visible("Play")
}
