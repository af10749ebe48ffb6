import test_tabs { css, open_tab, role }
import ../views/driving { open_full }

with test_tabs

test "after a click on Undo or Next word, Space plays and stops" {
  set_time_limit(120s)
  tab = open_full()
  tab.set_frame_rate(4)
  for control in ["Remove", "Undo"] { tab.click(control) }
  tab.press("space")
  expect tab.texts(css(".play, .tally b")) == ["Stop", "174 of 174"]
  tab.press("space")
  expect tab.texts(css(".play, .tally b")) == ["Play", "174 of 174"]
  tab.click("Next word")
  tab.press("space")
  expect tab.texts(css(".play, .subject h2")) == ["Stop", "“hid”"]
}

test "Space still presses what Tab has reached, types in a field, and answers a question" {
  set_time_limit(120s)
  tab = open_tab("/")
  tab.click("Accept")
  tab.click("Play")
  tab.click("Stop")
  while not tab.is_focused(role(:button, "Undo")) { tab.press("shift+tab") }
  tab.press("space")
  expect tab.texts(css(".play, .tally b")) == ["Play", "0 of 58"]

  tab.click("Redo")
  tab.click(css("input[type=search]"))
  tab.press("space")
  expect tab.value(css("input[type=search]")) == " " and tab.is_visible("Play")

  tab.click("Start over")
  expect tab.is_focused("Cancel")
  tab.press("space")
  expect not tab.is_visible("Remove all")
    and tab.texts(css(".play, .tally b")) == ["Play", "1 of 58"]
}

test "once an arrow has moved among the tabs Space is theirs, until the next click" {
  tab = open_tab("/")
  tab.click(role(:tab, "Tom"))
  for key in ["right", "space"] { tab.press(key) }
  expect tab.texts(css(".play, [role=tab][aria-selected=true]")) == ["Play", "Ines"]
  tab.click(role(:tab, "Pip"))
  tab.press("space")
  expect tab.texts(css(".play, [role=tab][aria-selected=true]")) == ["Stop", "Pip"]
}
