import json
import test_tabs { BrowserTab, css, open_tab, role, wait }
import ../results/made_up { made_up, word_of }
import ../speech/script
import ../speech/synthesis
import ../views/driving { listed, open_with, stored, window_at }

with test_tabs

test "the page saves just what measuring the recording gives, for all three speakers" {
  set_time_limit(120s)
  samples = synthesis.recording()
  tab = open_tab("/")
  tab.set_frame_rate(4)
  tab.click("Ines")
  tab.press_in(css(".window"), "right")
  tab.click("Fewer formants")
  tab.click("Accept")
  by_hand = measurement.measure(samples, word_of(:ines, "heed"), window_at(tab), 6)
  tab.click("Everyone")
  tab.click("Measure the rest")

  notebook = json.try_decode<Notebook>(stored(tab) else "") else panic("nothing is saved")
  for word in script.words {
    found = notebook.entries.get(word.index)
    if word.index == by_hand.word {
      expect found == by_hand
    } else if word.delivery == :clipped {
      expect found is none
    } else {
      expect found
        == measurement.measure(samples, word, word.nucleus.middle(), word.speaker.formant_count)
    }
  }
}

test "starting over asks first, and can be undone" {
  tab = open_with([made_up(:tom, "heed", 280, 2250)])
  tab.click("Start over")
  tab.press("escape")
  expect tab.count(css(".dot")) == 1
  tab.click("Start over")
  tab.click("Remove all")
  expect tab.count(css(".dot")) == 0 and tab.is_disabled("Download CSV")
  expect tab.has_text(css(".results"), "There are none yet.")
  tab.click("Undo")
  expect tab.count(css(".dot")) == 1
}

test "Measure the rest is one step to undo, and a reload ends Undo and Redo" {
  set_time_limit(120s)
  tab = open_tab("/")
  for control in ["Measure the rest", "Remove", "Measure the rest"] { tab.click(control) }
  expect tab.count(css(".toast"), showing: "Measured 1 vowel at the midpoint") == 1
  tab.click("Undo")
  expect tab.texts(css(".tally b")) == ["57 of 58"]
  expect tab.is_enabled("Undo") and tab.is_enabled("Redo")
  tab.reload()
  expect tab.texts(css(".tally b")) == ["57 of 58"]
  expect tab.is_disabled("Undo") and tab.is_disabled("Redo")
}

// Another tab saves Tom's "had", and this one hasn't heard of it yet.
fn save_elsewhere(tab: BrowserTab) {
  var theirs = json.try_decode<Notebook>(stored(tab) else "") else panic("nothing is saved")
  theirs.accept(made_up(:tom, "had", 660, 1720))
  tab.store(:unsent, "vowel-lab-notebook", json.encode(theirs), is_heard: false)
}

test "neither Undo nor Redo erases another tab's work, even before this one has heard of it" {
  set_time_limit(120s)
  tab = open_tab("/")
  for key in ["a", "n", "a", "ctrl+z"] { tab.press(key) }
  save_elsewhere(tab)
  tab.click(each("Undo", "Redo"))
  expect listed(tab) == ["heed", "had"] and tab.is_disabled("Undo") and tab.is_disabled("Redo")
}

test "undoing a change that followed another tab's takes back just that change" {
  tab = open_tab("/")
  tab.press("a")
  save_elsewhere(tab)
  tab.press("n")
  tab.press("a")
  expect listed(tab) == ["heed", "hid", "had"]
  tab.click("Undo")
  expect listed(tab) == ["heed", "had"] and tab.is_disabled("Undo")
}

test "two tabs add to one notebook, and Undo in one can't erase the other's work" {
  set_time_limit(120s)
  (one, other) = (open_tab("/"), open_tab("/"))
  one.click("Accept")
  other.click("Next word")
  other.click("Accept")
  wait(100ms)
  expect one.texts(css(".label.measured")) == ["i", "ɪ"] and one.is_disabled("Undo")
}

test "after a save has failed, neither Undo nor Redo erases what another tab saves" {
  set_time_limit(120s)
  tab = open_tab("/")
  tab.press("a")
  tab.set_storage_full(true)
  for key in ["n", "a", "n", "a", "ctrl+z"] { tab.press(key) }
  tab.set_storage_full(false)
  save_elsewhere(tab)
  theirs = stored(tab)
  step = each("Undo", "Redo")
  tab.click(step)
  expect stored(tab) == theirs

  // Undo leaves this tab with nothing unsaved, so it takes in the other's work.
  if step == "Undo" {
    expect listed(tab) == ["heed", "had"] and tab.count(role(:alert)) == 0
  } else {
    expect listed(tab) == ["heed", "hid", "head"]
      and tab.has_text(role(:alert), "couldn't be saved")
  }
}
