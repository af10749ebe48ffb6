import test_tabs { css, open_tab, wait }
import ../results/made_up { made_up }
import ./driving { choose, open_with, window_at, word_of }

with test_tabs

test "the table and the CSV list each measurement, in the recording's order" {
  (heed, hid) = (made_up(:tom, "heed", 280, 2250), made_up(:ines, "hid", 900, 2300))
  tab = open_with([hid, heed])
  heed_time = (F64(heed.at()) / 16_000.0).to_fixed(2)
  hid_time = (F64(hid.at()) / 16_000.0).to_fixed(2)
  (heed_ms, hid_ms) = (heed.vowel.size() / 16, hid.vowel.size() / 16)
  expect tab.texts(css("tbody tr")) == [
    "heed Tom i 280 2250 4000 120 {heed_ms} {heed_time}",
    "hid outlier Ines ɪ 900 2300 4000 120 {hid_ms} {hid_time}",
  ]

  tab.click("Download CSV")
  expect tab.downloads()[0].body.starts_with("\u{feff}")
  expect tab.downloads()[0].text().lines() == [
    "speaker,word,vowel,time_s,length_ms,pitch_hz,f1_hz,f2_hz,f3_hz,outlier",
    "Tom,heed,i,{heed_time},{heed_ms},120,280,2250,4000,no",
    "Ines,hid,ɪ,{hid_time},{hid_ms},120,900,2300,4000,yes",
  ]

  tab.click("Go to Ines’s hid")
  expect window_at(tab) == hid.at() and tab.bounding_box(css(".scope")).y >= 0.0
}

test "a whisper has no pitch in the table or the CSV" {
  tab = open_tab("/")
  choose(tab, word_of(:tom, "shoot"))
  tab.click("Accept")
  expect tab.texts(css("tbody td:nth-child(7)")) == ["none"]
  tab.click("Download CSV")
  expect tab.downloads()[0].text().lines()[1].split(',').list()[5] == ""
}

test "a pitch that was measured in a creak is marked" {
  tab = open_tab("/")
  tab.click("Accept")
  choose(tab, word_of(:tom, "hod"))
  tab.click("Accept")
  wait(200ms)
  expect tab.texts(css("tbody td:nth-child(7)")) == ["114", "jump 60"]
}

test "starting over asks first, and can be undone" {
  tab = open_with([made_up(:tom, "heed", 280, 2250)])
  tab.click("Start over")
  tab.press("escape")
  expect tab.count(css(".dot")) == 1
  tab.click("Start over")
  tab.click("Remove all")
  expect tab.count(css(".dot")) == 0 and tab.is_disabled("Download CSV")
  expect tab.has_text(css(".results"), "There are none yet.")
  tab.click("Undo")
  expect tab.count(css(".dot")) == 1
}
