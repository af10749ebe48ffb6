import json
import test_tabs { BrowserTab, css, open_tab, role, wait }
import ../results/columns { lines_of }
import ../results/made_up { made_up, word_of }
import ../results/notebook { Notebook }
import ../speech/synthesis
import ./driving {
  click_moment, download, fit, listed, number, number_in, open_full, open_with, open_with_text,
  readings, stored, summary_rows, window_at,
}

with test_tabs

// Where the chart's own scales put these formants, both of which have to be at a tick.
fn by_the_scales(tab: BrowserTab, f1: Int, f2: Int) -> (F64, F64) {
  (
    number_in(tab, css(".f2-tick", text: "{f2}"), "x"),
    number_in(tab, css(".f1-tick", text: "{f1}"), "y"),
  )
}

fn center(tab: BrowserTab, selector: Str) -> (F64, F64) {
  (number_in(tab, css(selector), "cx"), number_in(tab, css(selector), "cy"))
}

test "an accepted measurement lands on the chart, under the crosshair" {
  tab = open_tab("/")
  expect tab.count(css(".dot")) == 0 and tab.texts(css(".tally b")) == ["0 of 58"]
  tab.click("Accept")
  shown = readings(tab)
  expect tab.name_of(css(".dot")) == "Tom’s “heed”: F1 {shown[0]}, F2 {shown[1]}"
  (x, y) = center(tab, ".dot")
  expect tab.attribute(css(".sight"), "transform") == "translate({x} {y})"
  expect tab.texts(css(".tally b")) == ["1 of 58"]
    and tab.has_text(css(".outliers"), "No outliers.")
}

test "the dots, the medians and the outline are where the scales say" {
  tab = open_with([
    made_up(:tom, "heed", 300, 2000),
    made_up(:tom, "hod", 800, 900),
    made_up(:tom, "pot", 700, 1000),
    made_up(:tom, "sock", 820, 1100),
    made_up(:tom, "food", 400, 800),
    made_up(:ines, "heed", 300, 2500),
  ])

  (fleece, lot, goose) =
    (by_the_scales(tab, 300, 2000), by_the_scales(tab, 800, 1000), by_the_scales(tab, 400, 800))

  expect tab.count(css(".dot")) == 5
  expect center(tab, ".vowel-fleece .dot") == fleece and center(tab, ".vowel-goose .dot") == goose
  expect center(tab, ".usual.vowel-lot") == lot
  spoke = css(".vowel-lot.token:nth-child(1 of .vowel-lot) line")
  expect (number_in(tab, spoke, "x2"), number_in(tab, spoke, "y2")) == lot
  expect tab.attribute(css(".rim"), "points")
    == "{fleece.0},{fleece.1} {lot.0},{lot.1} {goose.0},{goose.1}"
  expect tab.texts(css(".outliers button")) == ["Tom’s “food”"]

  tab.click("Ines")
  expect tab.count(css(".dot")) == 1 and center(tab, ".dot") == by_the_scales(tab, 300, 2500)
  expect tab.has_text(css(".subject"), "Ines")
  tab.click("Everyone")
  expect tab.count(css(".dot")) == 6 and tab.texts(css(".tally b")) == ["6 of 174"]
}

test "an ellipse reaches two SDs from the mean of the counted dots, by the chart's own scales" {
  tab = open_with([
    made_up(:tom, "hood", 450, 1000), made_up(:tom, "soot", 500, 1100),
    made_up(:tom, "book", 550, 1200), made_up(:tom, "should", 500, 2000),
    made_up(:tom, "heed", 270, 2300), made_up(:tom, "seat", 280, 2250),
  ])

  points = (tab.attribute(css(".ellipse"), "points") else "").words().list()
  ys = points.map(point => number(point.cut(',').1 else ""))
  expect ys.min() == by_the_scales(tab, 400, 1000).1 and ys.max() == by_the_scales(tab, 600, 1000).1
  expect tab.count(css(".ellipse.vowel-foot")) == 1 and tab.count(css(".hollow")) == 1
}

test "clicking an outlier returns to its moment, even from far out" {
  set_time_limit(120s)
  stray = made_up(:tom, "turn", 1500, 3000)
  tab = open_with([stray])
  for _ in 0..3 { tab.click("Zoom out") }
  tab.click(css(".outlier .dot"))
  expect window_at(tab) == stray.at() and tab.is_visible("“turn”")
  expect tab.count(css(".words .label")) <= 3
    and tab.is_visible(css(".sounds .measured", text: "ɝ"))
}

test "a student measures the rest, and then mends one outlier and removes another" {
  set_time_limit(120s)
  tab = open_tab("/")
  click_moment(tab, 6400)
  tab.click("Accept")
  tab.click("Measure the rest")
  expect tab.has_text(css(".toast"), "Measured 57 vowels") and tab.is_disabled("Measure the rest")
  expect tab.is_disabled("Accepted") and tab.count(css(".dot")) == 58
  expect tab.texts(css(".outliers button")) == ["Tom’s “head”", "Tom’s “bed”", "Tom’s “fish”"]

  tab.click(role(:button, "Tom’s “head”"))
  click_moment(tab, word_of(:tom, "head").nucleus.start + 1400)
  tab.click("Replace")
  tab.click(role(:button, "Tom’s “bed”"))
  expect tab.has_text(css(".advice"), "An outlier: Tom’s ɛ usually has F1 near 5")
  tab.click("Remove")
  expect tab.texts(css(".outliers button")) == ["Tom’s “fish”"] and tab.count(css(".ring")) == 1
  expect tab.texts(css(".tally b")) == ["57 of 58"]

  for _ in 0..3 { tab.click("Undo") }
  expect tab.count(css(".dot")) == 1
}

test "the page still works if what was saved can't be read" {
  tab = open_with_text(`{"entries":[[900,{"word":900}]]}`)
  tab.click("Accept")
  expect tab.count(css(".dot")) == 1
}

test "a measurement that's been given to a clipped or a whispered word isn't shown" {
  set_time_limit(120s)
  index = word_of(:tom, each("sit", "shoot")).index
  tab = open_tab("/")
  tab.click("Accept")
  expect tab.count(css(".dot")) == 1 and not tab.has_text(css(".outliers"), "damaged")
  edited = (stored(tab) else "").replace(`[0,{"word":0,`, "[{index},\{\"word\":{index},")
  tab.store(:unsent, "vowel-lab-notebook", edited)
  wait(100ms)
  expect listed(tab) == ["heed"] and not tab.has_text(css(".outliers"), "damaged")
  tab.reload()
  expect tab.count(css(".dot")) == 0 and tab.has_text(css(".results"), "There are none yet.")
  expect tab.has_text(css(".outliers"), "damaged")

  // The student can go on, and the text isn't thrown away.
  tab.click("Accept")
  expect tab.count(css(".dot")) == 1 and not tab.has_text(css(".outliers"), "damaged")
  expect tab.stored(:unsent, "vowel-lab-notebook.unread") == edited
}

test "the page saves just what measuring the recording gives, for all three speakers" {
  set_time_limit(120s)
  samples = synthesis.recording()
  tab = open_tab("/")
  tab.set_frame_rate(4)
  tab.click("Ines")
  tab.press_in(css(".window"), "right")
  tab.click("Fewer formants")
  tab.click("Accept")
  by_hand = measurement.measure(samples, word_of(:ines, "heed"), window_at(tab), 6)
  tab.click("Everyone")
  tab.click("Measure the rest")

  notebook = json.try_decode<Notebook>(stored(tab) else "") else panic("nothing is saved")
  for word in script.words {
    found = notebook.entries.get(word.index)
    if word.index == by_hand.word {
      expect found == by_hand
    } else if word.delivery == :clipped {
      expect found is none
    } else {
      expect found
        == measurement.measure(samples, word, word.nucleus.middle(), word.speaker.formant_count)
    }
  }
}

test "Enter on an outlier returns to its moment, and the advice names the formant that strays" {
  stray =
    measurement.at_midpoint(synthesis.recording(), word_of(:tom, "feed")) else panic("it's long")
  tab = open_with([stray, made_up(:tom, "heed", 290, 1500), made_up(:tom, "seat", 290, 1600)])
  tab.press_in(css(".outlier .dot"), "enter")
  expect window_at(tab) == stray.at() and tab.is_visible("“feed”")
  expect tab.has_text(css(".advice"), "An outlier: Tom’s i usually has F2 near 1600 Hz.")
}

test "one damaged measurement doesn't take the others with it" {
  set_time_limit(120s)
  tab = open_tab("/")
  for key in ["a", "n", "a", "n", "a"] { tab.press(key) }
  damaged = (stored(tab) else "").replace(`"word":1,`, `"word":"one",`)
  tab.store(:unsent, "vowel-lab-notebook", damaged)
  tab.reload()
  expect listed(tab) == ["heed", "head"] and tab.has_text(css(".outliers"), "damaged")

  for key in ["n", "n", "n", "a"] { tab.press(key) }
  tab.reload()
  expect listed(tab) == ["heed", "head", "had"] and not tab.has_text(css(".outliers"), "damaged")
  expect tab.stored(:unsent, "vowel-lab-notebook.unread") == damaged
}

test "a measurement whose F3 is doubted is hollow and left out, and changes no other speaker" {
  set_time_limit(120s)
  tab = open_full()
  before =
    ["Download summary", "Download CSV"].map(button => lines_of(download(tab, button).text()))
  expect tab.count(css(".hollow")) == 9 and tab.count(css(".outlier .hollow")) == 9

  tab.press_in(css(`.dot[aria-label^="Ines’s “heard”"]`), "enter")
  fit(tab, 5)
  for _ in 0..(window_at(tab) - 1_198_240) / 160 { tab.press_in(css(".window"), "left") }
  for _ in 0..(1_198_240 - window_at(tab)) / 160 { tab.press_in(css(".window"), "right") }
  tab.click("Replace")
  expect tab.count(css(".ring")) == 9
  expect tab.name_of(css(".token:not(.outlier) .hollow + .dot"))
    == "Ines’s “heard”: F1 693 Hz, F2 1764 Hz, left out"
  expect summary_rows(tab).has("Ines,ɝ,5,1,586,9,1585,46,1976,27,5,195,6")

  after = ["Download summary", "Download CSV"].map(button => lines_of(download(tab, button).text()))
  expect after[0] == summary_rows(tab)
  expect after[1].any(
    line => line.starts_with("Ines,heard,ɝ,74.89,")
      and line.ends_with(",4430,no,5,f3,no,0.58,0.21,,1767")
  )

  for i in 0..2 {
    expect after[i].filter(line => not line.starts_with("Ines"))
      == before[i].filter(line => not line.starts_with("Ines"))
  }
}

test "as the page opens, the dots are there at once, and faint until it's known which count" {
  set_time_limit(120s)
  tab = open_full()
  tab.reload()
  expect tab.count(css(`.chart[aria-busy="true"] .mark`)) == 58
  wait(600ms)
  expect tab.count(css(`.chart:not([aria-busy="true"]) .mark`)) == 58
}

// The meter's word, moment and number of formants, then the chosen chart and its tally.
fn whereabouts(tab: BrowserTab) -> List<Text> {
  [
    tab.texts(css(".subject h2"))[0],
    tab.attribute(css(".window"), "aria-valuetext") else "",
    tab.texts(css("output"))[0],
    tab.texts(css("[role=tab][aria-selected=true]"))[0],
    tab.texts(css(".tally b"))[0],
  ]
}

test "choosing a speaker moves the meter to them, and the report follows the meter back" {
  set_time_limit(120s)
  tab = open_tab("/")
  for control in ["Measure the rest", "Ines"] { tab.click(control) }
  wait(300ms)
  expect whereabouts(tab) == ["“heed”", "66.00 s", "7", "Ines", "0 of 58"]
  expect summary_rows(tab).is_empty()
  tab.click("Previous word")
  expect whereabouts(tab) == ["“moose”", "64.11 s", "8", "Tom", "58 of 58"]
  expect summary_rows(tab).size == 10 and summary_rows(tab).all(row => row.starts_with("Tom,"))
}
