import test_tabs { becomes_true, css, open_tab, role, wait }
import ./results/made_up { made_up, word_of }
import ./views/driving { choose, open_full, open_with, stored, window_at }

with test_tabs

test "a vowel can be measured with the keyboard alone" {
  tab = open_tab("/")
  tab.press("p")
  tab.press("n")
  midpoint = window_at(tab)
  tab.press("right")
  tab.press("right")
  tab.press("left")
  expect window_at(tab) == midpoint + 160
  tab.press("a")
  expect tab.texts(css(".label.measured")) == ["ɪ"]
  tab.press("ctrl+z")
  expect tab.count(css(".dot")) == 0
  tab.press("ctrl+shift+z")
  expect tab.count(css(".dot")) == 1
}

test "the keys that change the view leave the notebook alone" {
  set_time_limit(120s)
  tab = open_tab("/")
  tab.press("a")
  before = stored(tab)
  tab.press("shift+right")
  expect tab.texts(css(".words .label")) == ["", "head", "had", "hod"]  // A sliver has no text.
  tab.press("shift+left")
  tab.press("i")
  expect tab.texts(css(".words .label")) == ["heed", "hid"]
  tab.press("s")
  expect tab.attribute("Sharp frequency", "aria-pressed") == "true"
  tab.press("0")
  expect tab.is_disabled("Zoom out") and tab.is_visible("Zoom in to see the tracks")
  expect before is not none and stored(tab) == before
}

test "the keys for flags, sound and help each do their job, and save nothing" {
  tab = open_tab("/")
  tab.set_frame_rate(10)
  wait(500ms)
  tab.press("f")
  expect tab.is_visible("“head”")
  tab.press("h")
  expect tab.is_visible("Stop")
  tab.press("space")
  expect tab.is_visible("Play")
  tab.press("?")
  expect tab.count(role(:dialog)) == 1 and stored(tab) is none
}

test "a zoom stays where the student has scrolled to, and moving the window brings it back" {
  tab = open_tab("/")
  tab.press("shift+right")
  tab.press("i")
  expect tab.texts(css(".words .label")) == ["head", "had"] and tab.count(css(".window")) == 0
  tab.press("right")
  expect tab.texts(css(".words .label"))[0] == "heed" and tab.count(css(".window")) == 1
}

test "a key can't accept a vowel that's refused, and typing a search runs no command" {
  tab = open_tab("/")
  choose(tab, word_of(:tom, "sit"))
  tab.press("a")
  tab.press("right")
  expect stored(tab) is none
  tab.type(css("input[type=search]"), "nap")
  expect stored(tab) is none and tab.is_visible("“sit”")
}

test "a control that has the focus keeps its own keys" {
  tab = open_tab("/")
  tab.press_in("Accept", "space")
  expect tab.count(css(".dot")) == 1 and tab.is_visible("Play")
  tab.click(role(:tab, "Ines"))
  midpoint = window_at(tab)
  tab.click(role(:tab, "Tom"))
  tab.press("right")
  expect window_at(tab) == midpoint
}

test "after a click on Undo or Next word, Space plays and stops" {
  set_time_limit(120s)
  tab = open_full()
  tab.set_frame_rate(4)
  for control in ["Remove", "Undo"] { tab.click(control) }
  tab.press("space")
  expect tab.texts(css(".play, .tally b")) == ["Stop", "174 of 174"]
  tab.press("space")
  expect tab.texts(css(".play, .tally b")) == ["Play", "174 of 174"]
  tab.click("Next word")
  tab.press("space")
  expect tab.texts(css(".play, .subject h2")) == ["Stop", "“hid”"]
}

test "Space still presses what Tab has reached, types in a field, and answers a question" {
  set_time_limit(120s)
  tab = open_tab("/")
  tab.click("Accept")
  tab.click("Play")
  tab.click("Stop")
  while not tab.is_focused(role(:button, "Undo")) { tab.press("shift+tab") }
  tab.press("space")
  expect tab.texts(css(".play, .tally b")) == ["Play", "0 of 58"]

  tab.click("Redo")
  tab.click(css("input[type=search]"))
  tab.press("space")
  expect tab.value(css("input[type=search]")) == " " and tab.is_visible("Play")

  tab.click("Start over")
  expect tab.is_focused("Cancel")
  tab.press("space")
  expect not tab.is_visible("Remove all")
    and tab.texts(css(".play, .tally b")) == ["Play", "1 of 58"]
}

test "the help opens, lists the keys, and holds them back until it's closed" {
  tab = open_tab("/")
  tab.click("Help")
  expect tab.has_text(role(:dialog), "Accept the measurement")
  for topic in [
    "The summary",
    "Normalized",
    "An ellipse",
    "Download chart",
    "F2 at 10% and at 90%",
    "They’re unchecked",
  ] {
    expect tab.has_text(role(:dialog), topic)
  }

  tab.press("a")
  tab.press("escape")
  expect tab.count(role(:dialog)) == 0 and stored(tab) is none
}

test "the page fits a phone and a tablet" {
  tab = open_tab("/")
  tab.click("Accept")
  tab.resize(390, 800)
  tab.reload()
  expect tab.texts(css(".words .label")) == ["heed"]
  for width in [360, 760, 1060] {
    tab.resize(width, 800)
    expect not tab.overflows_horizontally(css("html"))
      and not tab.overflows_horizontally(css(".meter"))
  }
}

test "a session of random clicks and keys never breaks the page" {
  set_time_limit(180s)
  tab = open_tab("/")
  tab.set_frame_rate(4)
  tab.run_random_steps(60)
}

test "the keyboard can read a flag, and what the number of formants means" {
  tab = open_tab("/")
  wait(200ms)
  tab.focus(css(".flag:first-child"))
  expect becomes_true(1s, () => tab.count(role(:tooltip), showing: "F1 jumps from 538 to 912") == 1)
  tab.focus(css(".stepper [data-tip]:first-child"))
  expect becomes_true(1s, () => tab.count(role(:tooltip), showing: "Tom has 8.") == 1)
}

test "Space presses an outlier, as it does any button" {
  stray = made_up(:tom, "turn", 1500, 3000)
  tab = open_with([stray])
  tab.press_in(css(".outlier .dot"), "space")
  expect window_at(tab) == stray.at() and tab.is_visible("Play")
}

test "the arrow keys move the ruler over the spectrogram" {
  tab = open_tab("/")
  for key in ["up", "up", "up", "down"] { tab.press_in(css("canvas"), key) }
  expect tab.texts(css(".ruler")) == ["1100 Hz at 0.49 s"]
  frame = tab.bounding_box(css("canvas"))
  expect tab.bounding_box(css(".ruler")).y.is_near(frame.y + frame.height * 0.78, 1.0)
  tab.press("right")
  expect tab.texts(css(".ruler")) == ["1100 Hz at 0.50 s"]
  tab.focus("Accept")
  expect tab.count(css(".ruler")) == 0
}

test "the arrow keys sing their way about the chart, and stop at its edge" {
  tab = open_tab("/")
  midpoint = window_at(tab)
  tab.press_in(css(".plot"), "space")
  expect tab.texts(css(".sung text")) == ["F1 442, F2 1342"]
  for key in ["right", "right", "left", "up"] { tab.press(key) }
  expect tab.texts(css(".sung text")) == ["F1 414, F2 1249"]
  for _ in 0..12 { tab.press("up") }
  expect tab.texts(css(".sung text")) == ["F1 223, F2 1249"]
  expect window_at(tab) == midpoint and tab.is_visible("Play")
}

test "Tab reaches everything that has a tooltip, except the dots that the table lists" {
  tab = open_with([made_up(:tom, "heed", 270, 2300), made_up(:tom, "turn", 1500, 3000)])
  wait(200ms)
  expect tab.count(css(".flag[data-tip]")) == 2
  expect tab.count(css(`[data-tip]:not(button, [tabindex="0"], .dot, .target)`)) == 0
}

test "once an arrow has moved among the tabs Space is theirs, until the next click" {
  tab = open_tab("/")
  tab.click(role(:tab, "Tom"))
  for key in ["right", "space"] { tab.press(key) }
  expect tab.texts(css(".play, [role=tab][aria-selected=true]")) == ["Play", "Ines"]
  tab.click(role(:tab, "Pip"))
  tab.press("space")
  expect tab.texts(css(".play, [role=tab][aria-selected=true]")) == ["Stop", "Pip"]
}
