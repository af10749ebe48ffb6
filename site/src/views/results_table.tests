import test_tabs { BrowserTab, css, open_tab, wait }
import ../results/columns { Cells, lines_of, named, pick, rows_of }
import ../results/made_up { made_up, word_of }
import ../speech/script
import ../speech/synthesis
import ./driving { choose, doubted, download_csv, fit, open_full, open_with, stored, window_at }
import ../analysis/measurement

with test_tabs

fn table_rows(tab: BrowserTab) -> List<Cells> {
  headings = tab.texts(css(".results th"))
  tab.texts(css(".results tbody td")).chunks(headings.size).map(row => named(headings, row))
}

fn table_column(tab: BrowserTab, heading: Str) -> List<Text> {
  table_rows(tab).map(row => row[heading])
}

fn figures(row: Cells) -> List<Text> {
  pick(row, ["F1 (Hz)", "F2 (Hz)", "F3 (Hz)", "F2 at 10%", "F2 at 90%", "Pitch (Hz)"])
}

fn ends_in(row: Cells) -> Text { pick(row, ["F2 at 10%", "F2 at 90%"]).join(" ") }

fn table_ends(tab: BrowserTab) -> List<Text> { table_rows(tab).map(row => ends_in(row)) }

// The same from the CSV, as the table would show them.
fn csv_ends(tab: BrowserTab) -> List<Text> {
  rows_of(download_csv(tab)).map(row => {
    pick(row, ["f2_10_hz", "f2_90_hz"])
      .map(cell => if cell == "" { "none" } else { cell })
      .join(" ")
  })
}

test "the table and the CSV list each measurement, in the recording's order" {
  (heed, hid) = (made_up(:tom, "heed", 280, 2250), made_up(:ines, "hid", 900, 2300))
  tab = open_with([hid, heed])
  heed_time = (F64(heed.at()) / 16_000.0).to_fixed(2)
  hid_time = (F64(hid.at()) / 16_000.0).to_fixed(2)
  (heed_ms, hid_ms) = (heed.vowel.size() / 16, hid.vowel.size() / 16)
  expect tab.texts(css(".results tbody tr")) == [
    "heed Tom i 280 2250 4000 2222 2158 120 {heed_ms} {heed_time}",
    "hid outlier Ines ɪ 900 2300 4000 2295 2277 120 {hid_ms} {hid_time}",
  ]

  tab.click("Download CSV")
  expect tab.downloads()[0].name == "vowels.csv" and tab.downloads()[0].body.starts_with("\u{feff}")
  expect tab.downloads()[0].text().lines() == [
    "speaker,word,vowel,time_s,length_ms,pitch_hz,f1_hz,f2_hz,f3_hz,outlier,formants_fitted,doubted,counted,f1_z,f2_z,f2_10_hz,f2_90_hz",
    "Tom,heed,i,{heed_time},{heed_ms},120,280,2250,4000,no,8,,yes,,,2222,2158",
    "Ines,hid,ɪ,{hid_time},{hid_ms},120,900,2300,4000,yes,8,,no,,,2295,2277",
  ]

  tab.click("Go to Ines’s hid")
  expect window_at(tab) == hid.at() and tab.bounding_box(css(".scope")).y >= 0.0
}

test "a whisper has no pitch in the table or the CSV" {
  tab = open_tab("/")
  choose(tab, word_of(:tom, "shoot"))
  tab.click("Accept")
  expect table_column(tab, "Pitch (Hz)") == ["none"]
  expect rows_of(download_csv(tab))[0]["pitch_hz"] == ""
}

test "a pitch that was measured in a creak is marked" {
  tab = open_tab("/")
  tab.click("Accept")
  choose(tab, word_of(:tom, "hod"))
  tab.click("Accept")
  expect table_column(tab, "Pitch (Hz)") == ["114", "doubted 60"]
  expect lines_of(download_csv(tab))[1]
    == "Tom,hod,ɑ,4.69,392,60,749,1076,2457,no,8,pitch,yes,,,1089,1135"
}

test "doubted formants are marked until their measurement is replaced, and keep their values" {
  tab = open_tab("/")
  fit(tab, 4)
  tab.click("Accept")
  fit(tab, 8)
  expect figures(table_rows(tab)[0])
    == ["doubted 2513", "doubted 3224", "doubted 4635", "none", "none", "114"]
  expect lines_of(download_csv(tab))
    == ["Tom,heed,i,0.49,294,114,2513,3224,4635,yes,4,f1 f2 f3,no,,,,"]
  expect tab.count(css(".outlier .dot")) == 1

  tab.click("Replace")
  fit(tab, 4)
  expect figures(table_rows(tab)[0]) == ["305", "2209", "2959", "2222", "2158", "114"]
  expect lines_of(download_csv(tab))
    == ["Tom,heed,i,0.49,294,114,305,2209,2959,no,8,,yes,,,2222,2158"]
}

test "of everyone's midpoints just eleven are doubted, even in a CSV from the moment of opening" {
  set_time_limit(120s)
  tab = open_tab("/")
  tab.click("Everyone")
  tab.click("Measure the rest")
  records = rows_of(download_csv(tab))
  expect records.size == 174 and records.all(row => row.size == 17)
  marked = records.filter(row => row["doubted"] != "")
  expect marked.map(row => "{row["speaker"]} {row["word"]}: {row["doubted"]}") == [
    "Tom head: f1", "Tom hod: pitch", "Tom bird: pitch", "Tom fish: pitch f1", "Ines hid: f1",
    "Ines hawed: pitch", "Ines knob: pitch", "Ines net: f2", "Pip set: f2 f3", "Pip bob: pitch",
    "Pip kid: f2 f3",
  ]
  expect records.all(
    row => ["Tom 8", "Ines 7", "Pip 6"].has("{row["speaker"]} {row["formants_fitted"]}")
  )
  expect records.any(row => {
    pick(row, ["speaker", "word", "outlier", "formants_fitted", "doubted", "counted"])
      == ["Tom", "bed", "yes", "8", "", "no"]
  })

  expect records.count(row => row["counted"] == "yes") == 165

  // By now every word has been tracked in the background, and just after a reload few have.
  wait(4s)
  settled = download_csv(tab)
  tab.reload()
  expect download_csv(tab) == settled and rows_of(download_csv(tab)) == records
}

// The figures that each row of the table marks, as the CSV would list them.
fn table_marks(tab: BrowserTab) -> List<Text> {
  columns = [("pitch", "Pitch (Hz)"), ("f1", "F1 (Hz)"), ("f2", "F2 (Hz)"), ("f3", "F3 (Hz)")]
  table_rows(tab).map(row => {
    marked = columns.filter(((_, heading)) => row[heading].starts_with("doubted "))
    marked.map(((name, _)) => name).join(" ")
  })
}

fn meter_marks(tab: BrowserTab) -> Text {
  marked = doubted(tab).map(label => label.lower_ascii())
  ["pitch", "f1", "f2", "f3"].filter(name => marked.has(name)).join(" ")
}

test "the doubts and the F2s near the ends agree everywhere, whatever is being looked at" {
  set_time_limit(180s)

  // These were saved on an earlier visit, with every number of formants and at several windows.
  samples = synthesis.recording()
  words = script.words.filter(word => word.delivery is :creaky | :squeak or word.index % 12 == 0)
  entries = words.filter_map(word => {
    at = word.nucleus.middle() + 160 * (word.index % 3 - 1)
    measurement.measure(samples, word, at, 3 + (word.index + word.index / 12) % 10) catch _ {
      return none
    }
  })

  tab = open_with(entries)
  tab.set_frame_rate(4)
  before = (stored(tab), download_csv(tab))
  listed = rows_of(download_csv(tab))
  expect listed.map(row => row["formants_fitted"]) == entries.map(entry => "{entry.count}")
  marks = listed.map(row => row["doubted"])
  expect table_marks(tab) == marks and marks.has("")
  near_ends = csv_ends(tab)
  for name in ["pitch", "f1", "f2", "f3"] { expect marks.any(mark => mark.contains(name)) }

  for i, row in listed {
    tab.click("Go to {row["speaker"]}’s {row["word"]}")
    expect meter_marks(tab) == marks[i] and tab.is_disabled("Accepted")
    fit(tab, if entries[i].count < 8 { entries[i].count + 1 } else { entries[i].count - 1 })
    tab.press(["i", "right", "o"][i % 3])
    expect table_marks(tab) == marks and (stored(tab), download_csv(tab)) == before
    expect table_ends(tab) == near_ends

    // The browser drops any download after the tenth in a second, by the test's clock.
    wait(250ms)
  }
}

test "a mark stays with its figure as the table is paged and sorted" {
  set_time_limit(120s)
  tab = open_tab("/")
  tab.click("Measure the rest")
  listed = rows_of(download_csv(tab))
  tab.click("Page 2")
  expect table_marks(tab) == listed[25..50].map(row => row["doubted"])
    and table_marks(tab).has("pitch f1")
  tab.click("Page 1")
  tab.click("Pitch (Hz)")
  expect table_marks(tab)[..4] == ["pitch", "pitch", "pitch f1", ""]
}

test "a full notebook has F2 near each end, in the table and in a CSV from the moment of opening" {
  set_time_limit(120s)
  tab = open_full()
  tab.reload()
  lines = lines_of(download_csv(tab))
  for line in [
    "Tom,heed,i,0.49,294,114,305,2209,2959,no,8,,yes,-1.37,1.55,2222,2158",
    "Tom,suit,u,18.49,260,119,343,857,2219,no,8,,yes,-1.11,-1.11,987,992",
    "Ines,suit,u,85.01,258,191,381,966,2619,no,7,,yes,-1.29,-1.17,1133,1127",
    "Pip,suit,u,145.92,252,254,434,1245,3013,no,6,,yes,-1.25,-0.97,1323,1389",
  ] {
    expect lines.has(line)
  }

  var shown = table_rows(tab)
  for _ in 2..=7 {
    tab.click("Next page")
    shown.append(table_rows(tab))
  }

  expect shown.map(row => ends_in(row)) == csv_ends(tab)
  f2s = shown.map(row => {
    "{row["Speaker"]} {row["Word"]}: {pick(row, ["F2 (Hz)", "F2 at 10%", "F2 at 90%"]).join(", ")}"
  })

  for line in [
    "Ines net outlier: doubted 1458, 2155, 2171",
    "Tom shoot: 898, 1022, 1029",
    "Tom pot: 1085, 1073, 1169",
    // This vowel is short. Windows that took in its consonants would give 1121 and 1132.
    "Tom soot: 984, 1097, 1085",
  ] {
    expect f2s.has(line)
  }
}

test "F2 near each end goes by the measurement's own number of formants, until it's replaced" {
  tab = open_tab("/")
  tab.click("Accept")
  expect tab.texts(css(".results th")).join(",")
    == "Word,Speaker,Vowel,F1 (Hz),F2 (Hz),F3 (Hz),"
      + "F2 at 10%,F2 at 90%,Pitch (Hz),Length (ms),Time (s)"
  expect table_ends(tab) == ["2222 2158"]
  fit(tab, 7)
  for _ in 0..4 { tab.press("left") }
  expect window_at(tab) == 7200 and table_ends(tab) == ["2222 2158"]
  tab.click("Replace")
  expect lines_of(download_csv(tab))
    == ["Tom,heed,i,0.45,294,117,302,2211,2947,no,7,,yes,,,2215,2156"]
  expect table_ends(tab) == ["2215 2156"]
  tab.click("Undo")
  expect table_ends(tab) == ["2222 2158"] and csv_ends(tab) == ["2222 2158"]
}

test "an end that has no reading is none in the table and blank in the CSV" {
  tab = open_tab("/")
  choose(tab, word_of(:tom, "who'd"))
  fit(tab, 5)
  tab.click("Accept")
  expect table_ends(tab) == ["2216 none"]
  expect lines_of(download_csv(tab))
    == ["Tom,who'd,u,7.72,327,118,693,2232,3924,yes,5,f1 f2 f3,no,,,2216,"]
}

test "F2 near each end sorts as a number" {
  set_time_limit(120s)
  tab = open_tab("/")
  choose(tab, word_of(:tom, "who'd"))
  fit(tab, 5)
  for button in ["Accept", "Measure the rest"] { tab.click(button) }
  for (header, name) in [("F2 at 10%", "f2_10_hz"), ("F2 at 90%", "f2_90_hz")] {
    rising = rows_of(download_csv(tab)).filter_map(row => row[name].to_int()).sorted()
    expect rising[0] < 1000 < rising[24]
    for order in [rising, rising.reversed()] {
      tab.click(header)
      expect table_column(tab, header) == order[..25].map(figure => "{figure}")
    }
  }
}

test "a search and a sort change the table, but neither the CSV nor what Start over removes" {
  set_time_limit(120s)
  tab = open_full()
  before = download_csv(tab)
  tab.type(css("input[type=search]"), "heed")
  wait(500ms)
  for _ in 0..2 { tab.click("F1 (Hz)") }
  expect table_rows(tab).map(row => "{row["Speaker"]} {row["F1 (Hz)"]}")
    == ["Pip 399", "Ines 355", "Tom 305"]
  expect download_csv(tab) == before and lines_of(download_csv(tab)).size == 174
  tab.click("Start over")
  expect tab.is_visible("Remove all 174 measurements?")
}
