import test_tabs { css, open_tab, wait }
import ../results/columns { lines_of }
import ../results/made_up { word_of }
import ./driving { choose, choose_chart, download, open_full, summary_rows }

with test_tabs

test "the table has the chosen speakers' rows, and the file has everyone's" {
  set_time_limit(120s)
  tab = open_full()
  file = download(tab, "Download summary")
  lines = lines_of(file.text())
  expect file.name == "vowel-summary.csv" and lines.size == 30
  expect summary_rows(tab) == lines
  expect summary_rows(tab)[1] == "Tom,ɪ,4,1,397,15,2016,13,2534,40,4,120,5"
  expect tab.texts(css(".summary th")).join(",")
    == "Speaker,Vowel,Counted,Left out,"
      + "F1 mean,F1 SD,F2 mean,F2 SD,F3 mean,F3 SD,Pitches,Pitch mean,Pitch SD"
  expect tab.bounding_box(css(".summary")).y < tab.bounding_box(css(".results")).y

  choose_chart(tab, "Pip")
  expect summary_rows(tab) == lines[20..]
  expect download(tab, "Download summary") == file
}

test "as the page opens, the summary is missing or whole, and the files are whole" {
  set_time_limit(120s)
  tab = open_full()
  files = ["Download summary", "Download CSV"].map(button => download(tab, button))
  tab.reload()
  expect ["Download summary", "Download CSV"].map(button => download(tab, button)) == files
  expect summary_rows(tab).is_empty() and not tab.has_text(css(".summary"), "gets a row here")

  tab.set_frame_rate(10)
  toms = lines_of(files[0].text())[..10]
  for _ in 0..30 {
    wait(100ms)
    expect summary_rows(tab).is_empty() or summary_rows(tab) == toms
  }

  expect summary_rows(tab) == toms
}

test "the summary follows each accept, remove, undo and redo at once" {
  tab = open_tab("/")
  expect tab.is_disabled("Download summary") and tab.has_text(css(".summary"), "gets a row here")
  heed = "Tom,i,1,0,305,,2209,,2959,,1,114,"
  tab.press("a")
  expect summary_rows(tab) == [heed]

  // The background hasn't tracked this word yet.
  choose(tab, word_of(:tom, "fish"))
  tab.press("a")
  both: List<Text> = [heed, "Tom,ɪ,0,1,,,,,,,0,,"]
  expect summary_rows(tab) == both
  tab.click("Remove")
  expect summary_rows(tab) == [heed]
  tab.press("ctrl+z")
  expect summary_rows(tab) == both
  tab.press("ctrl+shift+z")
  expect summary_rows(tab) == [heed]
}
