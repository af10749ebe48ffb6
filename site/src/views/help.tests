import test_tabs { open_tab, role }
import ./driving { stored }

with test_tabs

test "the help opens, lists the keys, and holds them back until it's closed" {
  tab = open_tab("/")
  tab.click("Help")
  expect tab.has_text(role(:dialog), "Accept the measurement")
  for topic in [
    "The summary",
    "Normalized",
    "An ellipse",
    "Download chart",
    "F2 at 10% and at 90%",
    "They’re unchecked",
  ] {
    expect tab.has_text(role(:dialog), topic)
  }

  tab.press("a")
  tab.press("escape")
  expect tab.count(role(:dialog)) == 0 and stored(tab) is none
}
