import test_tabs { BrowserTab, css, open_tab, role, wait }
import ../results/made_up { word_of }
import ./driving { click_moment, summary_rows }

with test_tabs

test "a student measures the rest, and then mends one outlier and removes another" {
  set_time_limit(120s)
  tab = open_tab("/")
  click_moment(tab, 6400)
  tab.click("Accept")
  tab.click("Measure the rest")
  expect tab.has_text(css(".toast"), "Measured 57 vowels") and tab.is_disabled("Measure the rest")
  expect tab.is_disabled("Accepted") and tab.count(css(".dot")) == 58
  expect tab.texts(css(".outliers button")) == ["Tom’s “head”", "Tom’s “bed”", "Tom’s “fish”"]

  tab.click(role(:button, "Tom’s “head”"))
  click_moment(tab, word_of(:tom, "head").nucleus.start + 1400)
  tab.click("Replace")
  tab.click(role(:button, "Tom’s “bed”"))
  expect tab.has_text(css(".advice"), "An outlier: Tom’s ɛ usually has F1 near 5")
  tab.click("Remove")
  expect tab.texts(css(".outliers button")) == ["Tom’s “fish”"] and tab.count(css(".ring")) == 1
  expect tab.texts(css(".tally b")) == ["57 of 58"]

  for _ in 0..3 { tab.click("Undo") }
  expect tab.count(css(".dot")) == 1
}

// The meter's word, moment and number of formants, then the chosen chart and its tally.
fn whereabouts(tab: BrowserTab) -> List<Text> {
  [
    tab.texts(css(".subject h2"))[0],
    tab.attribute(css(".window"), "aria-valuetext") else "",
    tab.texts(css("output"))[0],
    tab.texts(css("[role=tab][aria-selected=true]"))[0],
    tab.texts(css(".tally b"))[0],
  ]
}

test "choosing a speaker moves the meter to them, and the report follows the meter back" {
  set_time_limit(120s)
  tab = open_tab("/")
  for control in ["Measure the rest", "Ines"] { tab.click(control) }
  wait(300ms)
  expect whereabouts(tab) == ["“heed”", "66.00 s", "7", "Ines", "0 of 58"]
  expect summary_rows(tab).is_empty()
  tab.click("Previous word")
  expect whereabouts(tab) == ["“moose”", "64.11 s", "8", "Tom", "58 of 58"]
  expect summary_rows(tab).size == 10 and summary_rows(tab).all(row => row.starts_with("Tom,"))
}
