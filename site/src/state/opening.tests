import test_tabs { BrowserTab, css, open_blank_tab, open_tab, role, wait }
import ../results/made_up { made_up, word_of }
import ../views/driving { listed, open_with_text, stored }

with test_tabs

test "the page still works if what was saved can't be read" {
  tab = open_with_text(`{"entries":[[900,{"word":900}]]}`)
  tab.click("Accept")
  expect tab.count(css(".dot")) == 1
}

test "a measurement that's been given to a clipped or a whispered word isn't shown" {
  set_time_limit(120s)
  index = word_of(:tom, each("sit", "shoot")).index
  tab = open_tab("/")
  tab.click("Accept")
  expect tab.count(css(".dot")) == 1 and not tab.has_text(css(".outliers"), "damaged")
  edited = (stored(tab) else "").replace(`[0,{"word":0,`, "[{index},\{\"word\":{index},")
  tab.store(:unsent, "vowel-lab-notebook", edited)
  wait(100ms)
  expect listed(tab) == ["heed"] and not tab.has_text(css(".outliers"), "damaged")
  tab.reload()
  expect tab.count(css(".dot")) == 0 and tab.has_text(css(".results"), "There are none yet.")
  expect tab.has_text(css(".outliers"), "damaged")

  // The student can go on, and the text isn't thrown away.
  tab.click("Accept")
  expect tab.count(css(".dot")) == 1 and not tab.has_text(css(".outliers"), "damaged")
  expect tab.stored(:unsent, "vowel-lab-notebook.unread") == edited
}

test "one damaged measurement doesn't take the others with it" {
  set_time_limit(120s)
  tab = open_tab("/")
  for key in ["a", "n", "a", "n", "a"] { tab.press(key) }
  damaged = (stored(tab) else "").replace(`"word":1,`, `"word":"one",`)
  tab.store(:unsent, "vowel-lab-notebook", damaged)
  tab.reload()
  expect listed(tab) == ["heed", "head"] and tab.has_text(css(".outliers"), "damaged")

  for key in ["n", "n", "n", "a"] { tab.press(key) }
  tab.reload()
  expect listed(tab) == ["heed", "head", "had"] and not tab.has_text(css(".outliers"), "damaged")
  expect tab.stored(:unsent, "vowel-lab-notebook.unread") == damaged
}

// Opens the page in a browser where a version that saved in `:local` has been used.
fn open_after_old_version(text: Str) -> BrowserTab {
  tab = open_blank_tab()
  tab.store(:local, "vowel-lab-notebook", text)
  tab.visit("/")
  tab
}

fn old_text() -> Text {
  var old_notebook = Notebook()
  old_notebook.fill_in([made_up(:tom, "hid", 390, 1990), made_up(:tom, "had", 660, 1720)])
  json.encode(old_notebook)
}

test "a notebook from the old area is carried on, and doesn't come back once it's emptied" {
  set_time_limit(120s)
  tab = open_after_old_version(old_text())
  expect listed(tab) == ["hid", "had"] and tab.count(role(:alert)) == 0
  for key in ["a", "ctrl+z", "ctrl+shift+z"] { tab.press(key) }
  tab.reload()
  expect listed(tab) == ["heed", "hid", "had"]
  tab.click("Start over")
  tab.click("Remove all")
  tab.reload()
  expect tab.count(css(".dot")) == 0 and tab.stored(:local, "vowel-lab-notebook") == old_text()
}

test "a damaged notebook in the old area is salvaged too" {
  tab = open_after_old_version(old_text().replace(`"f1":660`, `"f1":0`))
  expect listed(tab) == ["hid"] and tab.has_text(role(:alert), "damaged")
  tab.press("a")
  expect listed(tab) == ["heed", "hid"] and tab.count(role(:alert)) == 0
}
