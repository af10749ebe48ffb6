import json
import random
import test_tabs { BrowserTab, css, open_blank_tab, open_tab, role, wait }
import ../results/columns { lines_of }
import ../results/made_up { made_up }
import ../views/driving { download_csv, listed, stored }
import ../speech/script

with test_tabs

// Another tab saves Tom's "had", and this one hasn't heard of it yet.
fn save_elsewhere(tab: BrowserTab) {
  var theirs = json.try_decode<Notebook>(stored(tab) else "") else panic("nothing is saved")
  theirs.accept(made_up(:tom, "had", 660, 1720))
  tab.store(:unsent, "vowel-lab-notebook", json.encode(theirs), is_heard: false)
}

test "neither Undo nor Redo erases another tab's work, even before this one has heard of it" {
  set_time_limit(120s)
  tab = open_tab("/")
  for key in ["a", "n", "a", "ctrl+z"] { tab.press(key) }
  save_elsewhere(tab)
  tab.click(each("Undo", "Redo"))
  expect listed(tab) == ["heed", "had"] and tab.is_disabled("Undo") and tab.is_disabled("Redo")
}

test "undoing a change that followed another tab's takes back just that change" {
  tab = open_tab("/")
  tab.press("a")
  save_elsewhere(tab)
  tab.press("n")
  tab.press("a")
  expect listed(tab) == ["heed", "hid", "had"]
  tab.click("Undo")
  expect listed(tab) == ["heed", "had"] and tab.is_disabled("Undo")
}

test "when storage is full the student is told, and keeps their work until it can be saved" {
  tab = open_tab("/")
  tab.press("a")
  tab.set_storage_full(true)
  for key in ["n", "a", "n", "a", "ctrl+z"] { tab.press(key) }
  expect listed(tab) == ["heed", "hid"] and tab.has_text(role(:alert), "couldn't be saved")
  tab.set_storage_full(false)
  tab.press("a")
  tab.reload()
  expect listed(tab) == ["heed", "hid", "head"]
}

fn is_warning(tab: BrowserTab) -> Bool {
  tab.texts(role(:alert)).any(text => text.contains("couldn't be saved"))
}

fn dismiss_everything(tab: BrowserTab) {
  while tab.is_visible(role(:button, "Dismiss")) { tab.click(role(:button, "Dismiss")) }
  tab.press("escape")
}

test "the warning of a failed save can't be dismissed, and goes once a save succeeds" {
  set_time_limit(120s)
  tab = open_tab("/")
  tab.resize(1366, 680)
  tab.set_frame_rate(4)
  tab.press("a")
  tab.set_storage_full(true)
  for key in ["n", "a"] { tab.press(key) }
  dismiss_everything(tab)
  for key in ["n", "a"] { tab.press(key) }
  wait(35s)
  expect is_warning(tab) and tab.has_text(role(:alert), "Download CSV")
  for box in [role(:alert), css(".verdict .primary")].map(target => tab.bounding_box(target)) {
    expect box.y >= 0.0 and box.y + box.height <= 680.0
  }

  expect lines_of(download_csv(tab)).size == 3
  tab.set_storage_full(false)
  for key in ["n", "a"] { tab.press(key) }
  expect not is_warning(tab)
  tab.reload()
  expect listed(tab) == ["heed", "hid", "head", "had"]
}

type Step = accept | remove | undo | redo | dismiss | linger | fill_storage | free_storage

fn stored_words(tab: BrowserTab) -> List<Text> {
  kept = json.try_decode<Notebook>(stored(tab) else "") else Notebook()
  kept.in_order().map(entry => script.words[entry.word].syllable.spelling)
}

test "whatever the student does, the page warns just while it shows work that isn't saved" {
  set_time_limit(120s)
  tab = open_tab("/")
  tab.set_frame_rate(4)
  var rng = random.new(each(1, 2)), steps = Step.all.flat_map(step => List.filled(3, step))
  rng.shuffle(edit steps)
  for step in [Step.accept, Step.fill_storage, Step.accept] + steps {
    match step {
      :accept => for key in ["n", "a"] { tab.press(key) }
      :remove => if tab.is_visible("Remove") { tab.click("Remove") }
      :undo => tab.press("ctrl+z")
      :redo => tab.press("ctrl+shift+z")
      :dismiss => dismiss_everything(tab)
      :linger => wait(11s)
      :fill_storage => tab.set_storage_full(true)
      :free_storage => tab.set_storage_full(false)
    }

    expect is_warning(tab) == (listed(tab) != stored_words(tab))
  }
}

test "after a save has failed, neither Undo nor Redo erases what another tab saves" {
  set_time_limit(120s)
  tab = open_tab("/")
  tab.press("a")
  tab.set_storage_full(true)
  for key in ["n", "a", "n", "a", "ctrl+z"] { tab.press(key) }
  tab.set_storage_full(false)
  save_elsewhere(tab)
  theirs = stored(tab)
  step = each("Undo", "Redo")
  tab.click(step)
  expect stored(tab) == theirs

  // Undo leaves this tab with nothing unsaved, so it takes in the other's work.
  if step == "Undo" {
    expect listed(tab) == ["heed", "had"] and tab.count(role(:alert)) == 0
  } else {
    expect listed(tab) == ["heed", "hid", "head"]
      and tab.has_text(role(:alert), "couldn't be saved")
  }
}

// Opens the page in a browser where a version that saved in `:local` has been used.
fn open_after_old_version(text: Str) -> BrowserTab {
  tab = open_blank_tab()
  tab.store(:local, "vowel-lab-notebook", text)
  tab.visit("/")
  tab
}

fn old_text() -> Text {
  var old_notebook = Notebook()
  old_notebook.fill_in([made_up(:tom, "hid", 390, 1990), made_up(:tom, "had", 660, 1720)])
  json.encode(old_notebook)
}

test "a notebook from the old area is carried on, and doesn't come back once it's emptied" {
  set_time_limit(120s)
  tab = open_after_old_version(old_text())
  expect listed(tab) == ["hid", "had"] and tab.count(role(:alert)) == 0
  for key in ["a", "ctrl+z", "ctrl+shift+z"] { tab.press(key) }
  tab.reload()
  expect listed(tab) == ["heed", "hid", "had"]
  tab.click("Start over")
  tab.click("Remove all")
  tab.reload()
  expect tab.count(css(".dot")) == 0 and tab.stored(:local, "vowel-lab-notebook") == old_text()
}

test "a damaged notebook in the old area is salvaged too" {
  tab = open_after_old_version(old_text().replace(`"f1":660`, `"f1":0`))
  expect listed(tab) == ["hid"] and tab.has_text(role(:alert), "damaged")
  tab.press("a")
  expect listed(tab) == ["heed", "hid"] and tab.count(role(:alert)) == 0
}

test "Measure the rest is one step to undo, and a reload ends Undo and Redo" {
  set_time_limit(120s)
  tab = open_tab("/")
  for control in ["Measure the rest", "Remove", "Measure the rest"] { tab.click(control) }
  expect tab.count(css(".toast"), showing: "Measured 1 vowel at the midpoint") == 1
  tab.click("Undo")
  expect tab.texts(css(".tally b")) == ["57 of 58"]
  expect tab.is_enabled("Undo") and tab.is_enabled("Redo")
  tab.reload()
  expect tab.texts(css(".tally b")) == ["57 of 58"]
  expect tab.is_disabled("Undo") and tab.is_disabled("Redo")
}
