import test_tabs { css, open_tab }
import ./driving { opening_x }

with test_tabs

test "the ruler gives the frequency and the time under the pointer, until it leaves" {
  tab = open_tab("/")
  height = tab.bounding_box(css("canvas")).height
  tab.point_at(css(".spectrogram"), opening_x(tab, 16_000), height * 0.6)
  expect tab.texts(css(".ruler")) == ["2000 Hz at 1.00 s"]
  tab.hover("Accept")
  expect tab.count(css(".ruler")) == 0
}

test "the arrow keys move the ruler over the spectrogram" {
  tab = open_tab("/")
  for key in ["up", "up", "up", "down"] { tab.press_in(css("canvas"), key) }
  expect tab.texts(css(".ruler")) == ["1100 Hz at 0.49 s"]
  frame = tab.bounding_box(css("canvas"))
  expect tab.bounding_box(css(".ruler")).y.is_near(frame.y + frame.height * 0.78, 1.0)
  tab.press("right")
  expect tab.texts(css(".ruler")) == ["1100 Hz at 0.50 s"]
  tab.focus("Accept")
  expect tab.count(css(".ruler")) == 0
}
