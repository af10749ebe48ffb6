import json
import random
import test_tabs { BrowserTab, css, open_tab, role, wait }
import ../results/columns { lines_of }
import ../views/driving { download_csv, listed, stored }
import ../speech/script

with test_tabs

test "when storage is full the student is told, and keeps their work until it can be saved" {
  tab = open_tab("/")
  tab.press("a")
  tab.set_storage_full(true)
  for key in ["n", "a", "n", "a", "ctrl+z"] { tab.press(key) }
  expect listed(tab) == ["heed", "hid"] and tab.has_text(role(:alert), "couldn't be saved")
  tab.set_storage_full(false)
  tab.press("a")
  tab.reload()
  expect listed(tab) == ["heed", "hid", "head"]
}

fn is_warning(tab: BrowserTab) -> Bool {
  tab.texts(role(:alert)).any(text => text.contains("couldn't be saved"))
}

fn dismiss_everything(tab: BrowserTab) {
  while tab.is_visible(role(:button, "Dismiss")) { tab.click(role(:button, "Dismiss")) }
  tab.press("escape")
}

test "the warning of a failed save can't be dismissed, and goes once a save succeeds" {
  set_time_limit(120s)
  tab = open_tab("/")
  tab.resize(1366, 680)
  tab.set_frame_rate(4)
  tab.press("a")
  tab.set_storage_full(true)
  for key in ["n", "a"] { tab.press(key) }
  dismiss_everything(tab)
  for key in ["n", "a"] { tab.press(key) }
  wait(35s)
  expect is_warning(tab) and tab.has_text(role(:alert), "Download CSV")
  for box in [role(:alert), css(".verdict .primary")].map(target => tab.bounding_box(target)) {
    expect box.y >= 0.0 and box.y + box.height <= 680.0
  }

  expect lines_of(download_csv(tab)).size == 3
  tab.set_storage_full(false)
  for key in ["n", "a"] { tab.press(key) }
  expect not is_warning(tab)
  tab.reload()
  expect listed(tab) == ["heed", "hid", "head", "had"]
}

type Step = accept | remove | undo | redo | dismiss | linger | fill_storage | free_storage

fn stored_words(tab: BrowserTab) -> List<Text> {
  kept = json.try_decode<Notebook>(stored(tab) else "") else Notebook()
  kept.in_order().map(entry => script.words[entry.word].syllable.spelling)
}

test "whatever the student does, the page warns just while it shows work that isn't saved" {
  set_time_limit(120s)
  tab = open_tab("/")
  tab.set_frame_rate(4)
  var rng = random.new(each(1, 2)), steps = Step.all.flat_map(step => List.filled(3, step))
  rng.shuffle(edit steps)
  for step in [Step.accept, Step.fill_storage, Step.accept] + steps {
    match step {
      :accept => for key in ["n", "a"] { tab.press(key) }
      :remove => if tab.is_visible("Remove") { tab.click("Remove") }
      :undo => tab.press("ctrl+z")
      :redo => tab.press("ctrl+shift+z")
      :dismiss => dismiss_everything(tab)
      :linger => wait(11s)
      :fill_storage => tab.set_storage_full(true)
      :free_storage => tab.set_storage_full(false)
    }

    expect is_warning(tab) == (listed(tab) != stored_words(tab))
  }
}
