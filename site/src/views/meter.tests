import test_tabs { BrowserTab, css, open_tab, wait }
import ../results/made_up { word_of }
import ../speech/poses
import ../speech/synthesis
import ./driving {
  choose, click_moment, doubted, edges, fit, hertz, opening_x, readings, stored, window_at,
}

with test_tabs

fn advice(tab: BrowserTab) -> Text { tab.texts(css(".advice"))[0] }

test "a click on a vowel measures it there" {
  tab = open_tab("/")
  hid = word_of(:tom, "hid")
  click_moment(tab, 24_000)
  expect window_at(tab) == 24_000 and advice(tab).starts_with("The window is at 1.50 s.")
  expect tab.texts(css(".subject")) == ["ɪ “hid” Tom, {hid.nucleus.size() / 16} ms"]
  (left, right) = edges(tab, css(".window"))
  expect left.is_near(opening_x(tab, 23_680), 1.0) and right.is_near(opening_x(tab, 24_320), 1.0)

  given = poses.target(hid)
  shown = readings(tab).map(text => hertz(text))
  expect shown[0].is_near(given.f1, 30.0) and shown[1].is_near(given.f2, 30.0)
  expect shown[2].is_near(given.f3, 30.0) and shown[3].is_near(synthesis.pitch_at(hid, 24_000), 2.0)
}

test "the window stays in its vowel, whether it's dragged out or a consonant is clicked" {
  tab = open_tab("/")
  heed = word_of(:tom, "heed")
  tab.hover(css(".window"))
  tab.pointer_down()
  tab.point_at(css(".scope"), opening_x(tab, word_of(:tom, "head").nucleus.middle()), 30.0)
  tab.pointer_up()
  expect heed.nucleus.end - 480 < window_at(tab) <= heed.nucleus.end - 320

  click_moment(tab, heed.span.start + 100)
  expect heed.nucleus.start + 320 <= window_at(tab) < heed.nucleus.start + 480
}

test "a drag of the window that's interrupted ends there" {
  tab = open_tab("/")
  x = opening_x(tab, window_at(tab))
  tab.finger_down(css(".scope"), x, 30.0)
  tab.finger_move(css(".scope"), x + 25.0, 30.0)
  tab.cancel_touch()
  left_at = window_at(tab)
  expect opening_x(tab, left_at) > x + 15.0
  tab.point_at(css(".scope"), 10.0, 30.0)
  expect window_at(tab) == left_at
}

test "a vowel that's too short is refused" {
  tab = open_tab("/")
  sit = word_of(:tom, "sit")
  choose(tab, sit)
  expect advice(tab)
    == "Too short to measure. This vowel lasts {sit.nucleus.size() / 16} ms, and a measurement needs 50."
  expect tab.is_disabled("Accept") and readings(tab) == ["none", "none", "none", "none"]
}

test "a whispered vowel is measured with no pitch" {
  tab = open_tab("/")
  choose(tab, word_of(:tom, "shoot"))
  expect readings(tab)[3] == "none" and advice(tab).starts_with("This word is whispered")
  tab.click("Accept")
  expect tab.is_disabled("Accepted")
}

test "a window on a squeak gets a warning, which goes when it's moved clear" {
  tab = open_tab("/")
  head = word_of(:tom, "head")
  click_moment(tab, head.nucleus.middle())
  expect advice(tab).starts_with("A sudden jump in F1 is")
    and tab.texts(css(".doubted dt")) == ["F1"]
  click_moment(tab, head.nucleus.start + 1400)
  expect advice(tab).starts_with("The window is at") and tab.count(css(".doubted")) == 0
}

test "a measurement is accepted, replaced and removed, and each step can be undone" {
  tab = open_tab("/")
  tab.double_click("Accept")
  first = (stored(tab), advice(tab))
  expect advice(tab).starts_with("On the chart: F1 {readings(tab)[0]}, F2 {readings(tab)[1]}, ")
  expect tab.texts(css(".label.measured")) == ["i"]

  click_moment(tab, word_of(:tom, "heed").nucleus.end)
  expect (stored(tab), advice(tab)) == first
  tab.click("Replace")
  second = stored(tab)
  expect second != first.0
  tab.click("Remove")
  expect tab.count(css(".label.measured")) == 0

  tab.click("Undo")
  expect stored(tab) == second
  tab.click("Undo")
  expect stored(tab) == first.0
  tab.click("Undo")
  expect tab.count(css(".label.measured")) == 0 and tab.is_disabled("Undo")
  tab.click("Redo")
  expect stored(tab) == first.0
}

test "a measurement comes back with its moment and its number of formants, even after a reload" {
  tab = open_tab("/")
  click_moment(tab, 6400)
  usual = readings(tab)
  for _ in 0..2 { tab.click("Fewer formants") }
  chosen = readings(tab)
  expect chosen != usual
  tab.click("Accept")
  tab.click("Next word")
  expect tab.is_visible("“hid”") and tab.texts(css("output")) == ["8"]
  tab.click("Previous word")
  expect window_at(tab) == 6400 and tab.texts(css("output")) == ["6"]
  tab.reload()
  expect window_at(tab) == 6400 and readings(tab) == chosen and tab.is_disabled("Accepted")
}

test "zoom and sharpness change neither a saved measurement nor the one in hand" {
  set_time_limit(120s)
  tab = open_tab("/")
  tab.click("Accept")
  before = (stored(tab), readings(tab), window_at(tab))
  for control in ["Sharp frequency", "Zoom in", "Zoom in", "Sharp timing", "Zoom out"] {
    tab.click(control)
    expect (stored(tab), readings(tab), window_at(tab)) == before and tab.is_disabled("Accepted")
  }
}

test "too few formants to fit is refused, and the stepper stops at its limit" {
  tab = open_tab("/")
  choose(tab, word_of(:tom, "hawed"))
  for _ in 0..5 { tab.click("Fewer formants") }
  expect tab.is_disabled("Fewer formants") and tab.is_disabled("Accept")
  expect advice(tab).starts_with("The tracker can't find three formants here.")
}

test "when most of a vowel is mistracked, the warning is still on the wrong readings" {
  tab = open_tab("/")
  turn = word_of(:tom, "turn")
  choose(tab, turn)
  for _ in 0..2 { tab.click("Fewer formants") }
  expect hertz(readings(tab)[2]) > 2.0 * poses.target(turn).f3
  expect tab.texts(css(".doubted dt")) == ["F3"] and advice(tab).ends_with("or fit 8 formants.")
  tab.press("left")
  expect hertz(readings(tab)[2]).is_near(poses.target(turn).f3, 80.0)
  expect tab.count(css(".doubted")) == 0
}

test "a vowel that's mistracked throughout gets a warning but no flag, and can still be accepted" {
  tab = open_tab("/")
  fit(tab, 4)
  expect window_at(tab) == 7840 and readings(tab) == ["2513 Hz", "3224 Hz", "4635 Hz", "114 Hz"]
  expect doubted(tab) == ["F1", "F2", "F3"]
  expect advice(tab)
    == "F1, F2 and F3 are far from what’s usual in this word, and probably mistracked. To check, fit 8 formants."

  // The only flags are the two on the squeak in "head".
  wait(200ms)
  expect tab.count(css(".flag")) == 2
  tab.click("Accept")
  expect tab.is_disabled("Accepted") and doubted(tab) == ["F1", "F2", "F3"]
}

test "a good reading gets no warning, whichever number of formants gave it" {
  set_time_limit(120s)
  tab = open_tab("/")
  for count in [8, 7, 12] {
    fit(tab, count)
    expect doubted(tab).is_empty() and advice(tab).starts_with("The window is at 0.49 s.")
  }

  choose(tab, word_of(:tom, "hawed"))
  fit(tab, 6)
  expect readings(tab)[..3] == ["632 Hz", "869 Hz", "2584 Hz"]
  expect doubted(tab).is_empty() and advice(tab).starts_with("The window is at 5.80 s.")
}

test "only the formant that's mistracked is doubted, and the advice offers that speaker's number" {
  tab = open_tab("/")
  choose(tab, word_of(:ines, "heard"))
  fit(tab, 5)
  expect window_at(tab) == 1_198_240 and readings(tab)[..3] == ["693 Hz", "1764 Hz", "4430 Hz"]
  expect doubted(tab) == ["F3"]
  expect advice(tab)
    == "F3 is far from what’s usual in this word, and probably mistracked. To check, fit 7 formants."
}

test "where only some of the doubted tracks jump, the advice says that of just those" {
  tab = open_tab("/")
  choose(tab, word_of(:tom, "fish"))
  fit(tab, 5)
  tab.press("left")
  expect doubted(tab) == ["F1", "F3", "Pitch"]
  expect advice(tab)
    == "A sudden jump in Pitch is probably a tracking mistake. F1 and F3 are far from what’s usual in this word, and probably mistracked. To check, fit 8 formants."
}

test "a click on a measured word brings back its number of formants, but not its moment" {
  tab = open_tab("/")
  click_moment(tab, 24_000)
  fit(tab, 7)
  tab.click("Accept")
  expect readings(tab)[..2] == ["394 Hz", "2016 Hz"]
  tab.click("Previous word")
  expect tab.texts(css("output")) == ["8"]
  click_moment(tab, 23_360)
  expect tab.texts(css("output")) == ["7"] and readings(tab)[..2] == ["395 Hz", "2002 Hz"]
  expect tab.is_enabled("Replace")
  expect advice(tab) == "On the chart: F1 394 Hz, F2 2016 Hz, measured at 1.50 s."
}
