import test_tabs { BrowserTab, becomes_true, css, open_tab, role, wait }
import ../analysis/measurement
import ../results/columns { lines_of, pick, rows_of }
import ../results/made_up { made_up, word_of }
import ../speech/synthesis
import ./driving {
  click_at, download, download_csv, fit, number, number_in, open_full, open_with, readings, stored,
  summary_rows, window_at,
}

with test_tabs

// Where the chart's own scales put these formants, both of which have to be at a tick.
fn by_the_scales(tab: BrowserTab, f1: Int, f2: Int) -> (F64, F64) {
  (
    number_in(tab, css(".f2-tick", text: "{f2}"), "x"),
    number_in(tab, css(".f1-tick", text: "{f1}"), "y"),
  )
}

fn center(tab: BrowserTab, selector: Str) -> (F64, F64) {
  (number_in(tab, css(selector), "cx"), number_in(tab, css(selector), "cy"))
}

test "an accepted measurement lands on the chart, under the crosshair" {
  tab = open_tab("/")
  expect tab.count(css(".dot")) == 0 and tab.texts(css(".tally b")) == ["0 of 58"]
  tab.click("Accept")
  shown = readings(tab)
  expect tab.name_of(css(".dot")) == "Tom’s “heed”: F1 {shown[0]}, F2 {shown[1]}"
  (x, y) = center(tab, ".dot")
  expect tab.attribute(css(".sight"), "transform") == "translate({x} {y})"
  expect tab.texts(css(".tally b")) == ["1 of 58"]
    and tab.has_text(css(".outliers"), "No outliers.")
}

test "the dots, the medians and the outline are where the scales say" {
  tab = open_with([
    made_up(:tom, "heed", 300, 2000),
    made_up(:tom, "hod", 800, 900),
    made_up(:tom, "pot", 700, 1000),
    made_up(:tom, "sock", 820, 1100),
    made_up(:tom, "food", 400, 800),
    made_up(:ines, "heed", 300, 2500),
  ])

  (fleece, lot, goose) =
    (by_the_scales(tab, 300, 2000), by_the_scales(tab, 800, 1000), by_the_scales(tab, 400, 800))

  expect tab.count(css(".dot")) == 5
  expect center(tab, ".vowel-fleece .dot") == fleece and center(tab, ".vowel-goose .dot") == goose
  expect center(tab, ".usual.vowel-lot") == lot
  spoke = css(".vowel-lot.token:nth-child(1 of .vowel-lot) line")
  expect (number_in(tab, spoke, "x2"), number_in(tab, spoke, "y2")) == lot
  expect tab.attribute(css(".rim"), "points")
    == "{fleece.0},{fleece.1} {lot.0},{lot.1} {goose.0},{goose.1}"
  expect tab.texts(css(".outliers button")) == ["Tom’s “food”"]

  tab.click("Ines")
  expect tab.count(css(".dot")) == 1 and center(tab, ".dot") == by_the_scales(tab, 300, 2500)
  expect tab.has_text(css(".subject"), "Ines")
  tab.click("Everyone")
  expect tab.count(css(".dot")) == 6 and tab.texts(css(".tally b")) == ["6 of 174"]
}

test "an ellipse reaches two SDs from the mean of the counted dots, by the chart's own scales" {
  tab = open_with([
    made_up(:tom, "hood", 450, 1000), made_up(:tom, "soot", 500, 1100),
    made_up(:tom, "book", 550, 1200), made_up(:tom, "should", 500, 2000),
    made_up(:tom, "heed", 270, 2300), made_up(:tom, "seat", 280, 2250),
  ])

  points = (tab.attribute(css(".ellipse"), "points") else "").words().list()
  ys = points.map(point => number(point.cut(',').1 else ""))
  expect ys.min() == by_the_scales(tab, 400, 1000).1 and ys.max() == by_the_scales(tab, 600, 1000).1
  expect tab.count(css(".ellipse.vowel-foot")) == 1 and tab.count(css(".hollow")) == 1
}

test "clicking an outlier returns to its moment, even from far out" {
  set_time_limit(120s)
  stray = made_up(:tom, "turn", 1500, 3000)
  tab = open_with([stray])
  for _ in 0..3 { tab.click("Zoom out") }
  tab.click(css(".outlier .dot"))
  expect window_at(tab) == stray.at() and tab.is_visible("“turn”")
  expect tab.count(css(".words .label")) <= 3
    and tab.is_visible(css(".sounds .measured", text: "ɝ"))
}

test "Enter on an outlier returns to its moment, and the advice names the formant that strays" {
  stray =
    measurement.at_midpoint(synthesis.recording(), word_of(:tom, "feed")) else panic("it's long")
  tab = open_with([stray, made_up(:tom, "heed", 290, 1500), made_up(:tom, "seat", 290, 1600)])
  tab.press_in(css(".outlier .dot"), "enter")
  expect window_at(tab) == stray.at() and tab.is_visible("“feed”")
  expect tab.has_text(css(".advice"), "An outlier: Tom’s i usually has F2 near 1600 Hz.")
}

test "a measurement whose F3 is doubted is hollow and left out, and changes no other speaker" {
  set_time_limit(120s)
  tab = open_full()
  before =
    ["Download summary", "Download CSV"].map(button => lines_of(download(tab, button).text()))
  expect tab.count(css(".hollow")) == 9 and tab.count(css(".outlier .hollow")) == 9

  tab.press_in(css(`.dot[aria-label^="Ines’s “heard”"]`), "enter")
  fit(tab, 5)
  for _ in 0..(window_at(tab) - 1_198_240) / 160 { tab.press_in(css(".window"), "left") }
  for _ in 0..(1_198_240 - window_at(tab)) / 160 { tab.press_in(css(".window"), "right") }
  tab.click("Replace")
  expect tab.count(css(".ring")) == 9
  expect tab.name_of(css(".token:not(.outlier) .hollow + .dot"))
    == "Ines’s “heard”: F1 693 Hz, F2 1764 Hz, left out"
  expect summary_rows(tab).has("Ines,ɝ,5,1,586,9,1585,46,1976,27,5,195,6")

  after = ["Download summary", "Download CSV"].map(button => lines_of(download(tab, button).text()))
  expect after[0] == summary_rows(tab)
  expect after[1].any(
    line => line.starts_with("Ines,heard,ɝ,74.89,")
      and line.ends_with(",4430,no,5,f3,no,0.58,0.21,,1767")
  )

  for i in 0..2 {
    expect after[i].filter(line => not line.starts_with("Ines"))
      == before[i].filter(line => not line.starts_with("Ines"))
  }
}

test "as the page opens, the dots are there at once, and faint until it's known which count" {
  set_time_limit(120s)
  tab = open_full()
  tab.reload()
  expect tab.count(css(`.chart[aria-busy="true"] .mark`)) == 58
  wait(600ms)
  expect tab.count(css(`.chart:not([aria-busy="true"]) .mark`)) == 58
}

// The F1 and F2 that the chart says it has just played.
fn sung(tab: BrowserTab) -> (F64, F64) {
  [_, f1, _, f2] =
    tab.texts(css(".sung text"))[0].replace(",", "").words().list() else panic("it gives F1 and F2")
  (number(f1), number(f2))
}

test "Space presses an outlier, as it does any button" {
  stray = made_up(:tom, "turn", 1500, 3000)
  tab = open_with([stray])
  tab.press_in(css(".outlier .dot"), "space")
  expect window_at(tab) == stray.at() and tab.is_visible("Play")
}

test "the arrow keys sing their way about the chart, and stop at its edge" {
  tab = open_tab("/")
  midpoint = window_at(tab)
  tab.press_in(css(".plot"), "space")
  expect tab.texts(css(".sung text")) == ["F1 442, F2 1342"]
  for key in ["right", "right", "left", "up"] { tab.press(key) }
  expect tab.texts(css(".sung text")) == ["F1 414, F2 1249"]
  for _ in 0..12 { tab.press("up") }
  expect tab.texts(css(".sung text")) == ["F1 223, F2 1249"]
  expect window_at(tab) == midpoint and tab.is_visible("Play")
}

test "a click on the bare chart sings the vowel at that place, and measures nothing" {
  tab = open_tab("/")
  tab.click("Play")
  (x, y) = by_the_scales(tab, 400, 1500)
  click_at(tab, css(".chart"), x, y)
  (f1, f2) = sung(tab)
  expect f1.is_near(400.0, 4.0) and f2.is_near(1500.0, 15.0)
  expect tab.count(css(".dot")) == 0 and tab.is_visible("Play")
}

// Where the chart's own ticks put these z-scores.
fn by_the_ticks(tab: BrowserTab, f1: F64, f2: F64) -> (F64, F64) {
  [x0, x1] =
    ["0", "1"].map(z => number_in(tab, css(".f2-tick", text: z), "x")) else panic("it has two")
  [y0, y1] =
    ["0", "1"].map(z => number_in(tab, css(".f1-tick", text: z), "y")) else panic("it has two")
  (x0 + f2 * (x1 - x0), y0 + f1 * (y1 - y0))
}

fn dot_of(speaker: Str, word: Str) -> Text { css(".dot[aria-label^=\"{speaker}’s “{word}”\"]") }

fn is_at(tab: BrowserTab, dot: Str, place: (F64, F64)) -> Bool {
  number_in(tab, dot, "cx").is_near(place.0, 1.0)
    and number_in(tab, dot, "cy").is_near(place.1, 1.0)
}

fn click_scores(tab: BrowserTab, f1: F64, f2: F64) {
  (x, y) = by_the_ticks(tab, f1, f2)
  click_at(tab, css(".chart"), x, y)
}

test "a speaker appears once their last vowel has a counted measurement, and goes with Undo" {
  set_time_limit(120s)
  tab = open_tab("/")
  expect tab.attribute("Hertz", "aria-pressed") == "true"
  for _ in 0..10 {
    for key in ["a", "n"] { tab.press(key) }
  }

  expect tab.count(css(".ellipse")) == 0
  tab.press_in("Normalized", "space")
  lacking: List<Text> = ["Tom can’t be normalized without a counted measurement of ɛ."]
  expect tab.count(css(".dot, .letter, .sight")) == 0 and tab.texts(css(".omitted p")) == lacking
  expect rows_of(download_csv(tab)).all(row => pick(row, ["f1_z", "f2_z"]) == ["", ""])

  tab.click("Go to Tom’s head")
  for _ in 0..10 { tab.press("left") }
  tab.click("Replace")
  lines = lines_of(download_csv(tab))
  expect lines[2].starts_with("Tom,head,ɛ,2.42,") and lines[2].contains(",513,1791,2534,")
  expect lines[0].ends_with("yes,-1.37,1.61,2222,2158")
  expect tab.count(css(".dot")) == 10 and tab.count(css(".omitted p")) == 0
  expect tab.name_of(dot_of("Tom", "heed"))
    == "Tom’s “heed”: F1 305 Hz, F2 2209 Hz, z-scores -1.37 and 1.61"

  // Each vowel's mean is its one dot, and the crosshair is on the one in hand.
  (x, y) =
    (number_in(tab, dot_of("Tom", "head"), "cx"), number_in(tab, dot_of("Tom", "head"), "cy"))
  letter = css(".letter.vowel-dress")
  expect (number_in(tab, letter, "x"), number_in(tab, letter, "y")) == (x, y)
  expect tab.attribute(css(".sight"), "transform") == "translate({x} {y})"

  tab.click("Undo")
  expect tab.count(css(".dot")) == 0 and tab.texts(css(".omitted p")) == lacking
}

test "everyone's dots are at the CSV's z-scores, and still lead to their moments and sounds" {
  set_time_limit(120s)
  tab = open_full()
  before = (stored(tab), tab.texts(css(".outliers button")), download_csv(tab))
  tab.click("Normalized")
  expect tab.count(css(".dot")) == 174 and tab.count(css(".ring")) == 9
  expect tab.count(css(".letter")) == 10 and tab.count(css(".ellipse")) == 10
  expect tab.count(css(".compares")) == 0
  for i, row in rows_of(before.2) {
    if i % 12 != 0 and row["counted"] == "yes" { continue }
    place = by_the_ticks(tab, number(row["f1_z"]), number(row["f2_z"]))
    expect is_at(tab, dot_of(row["speaker"], row["word"]), place)
  }

  expect tab.name_of(dot_of("Ines", "hid")).contains("z-scores 4.55 and")
  expect number_in(tab, dot_of("Ines", "hid"), "cy") < number_in(tab, css(".plot"), "height")

  tab.click(dot_of("Tom", "bed"))
  expect seconds(tab) == "25.15"
  click_scores(tab, -1.0, 0.0)
  (f1, f2) = sung(tab)
  expect f1.is_near(360.0, 4.0) and f2.is_near(1423.0, 8.0)

  expect (stored(tab), tab.texts(css(".outliers button")), download_csv(tab)) == before
  tab.click("Hertz")
  expect tab.count(css(".compares .dot")) == 174 and tab.count(css(".ellipse")) == 0
  tab.click(css("[role=tab]", text: "Tom"))
  expect tab.count(css(".ellipse")) == 10
  tab.click("Undo")
  expect tab.count(css(".dot")) == 0 and tab.is_disabled("Undo")
}

fn seconds(tab: BrowserTab) -> Text { (F64(window_at(tab)) / 16_000.0).to_fixed(2) }

// Clicks this far to the right of a dot's middle, once the tooltip there has named its word.
fn click_beside(tab: BrowserTab, speaker: Str, word: Str, right: F64) {
  dot = dot_of(speaker, word)
  (x, y) = (number_in(tab, dot, "cx") + right, number_in(tab, dot, "cy"))
  tab.point_at(css(".chart"), x, y)
  expect becomes_true(2s, () => tab.count(role(:tooltip), showing: "{speaker}’s “{word}”") == 1)
  click_at(tab, css(".chart"), x, y)
}

test "a click on a dot opens its word even in another's ring, and the rest of a ring opens its own" {
  set_time_limit(120s)
  tab = open_full()
  tab.resize(1280, 940)
  tab.click("Normalized")
  for (speaker, word, right, moment) in [
    ("Ines", "net", 0.0, "127.98"),
    ("Ines", "hod", 0.0, "69.97"),
    ("Pip", "set", 0.0, "141.72"),
    ("Ines", "soot", 0.0, "83.09"),
    ("Tom", "head", 6.4, "2.52"),
  ] {
    click_beside(tab, speaker, word, right)
    expect seconds(tab) == moment
  }

  // A dot that's under another's tooltip can still be clicked.
  tab.hover(dot_of("Ines", "net"))
  expect becomes_true(2s, () => tab.count(role(:tooltip), showing: "“net”") == 1)
  expect tab.bounding_box(role(:tooltip)).overlaps(tab.bounding_box(dot_of("Tom", "hud")))
  click_beside(tab, "Tom", "hud", 0.0)
  expect tab.texts(css(".subject h2")) == ["“hud”"]

  // These two are about a pixel apart.
  for (name, moment) in [("Tom’s “fish”", "49.14"), ("Ines’s “hid”", "67.06")] {
    tab.click(role(:button, name))
    expect seconds(tab) == moment
  }
}

test "the speakers who can't be normalized are omitted, and have no vowel to hear" {
  set_time_limit(120s)
  tab = open_tab("/")
  for control in ["Measure the rest", "Everyone", "Normalized"] { tab.click(control) }
  wait(300ms)
  expect tab.count(css(".dot")) == 58 and summary_rows(tab).size == 10
  expect tab.texts(css(".omitted p")) == ["Ines", "Pip"].map(
    name => "{name} can’t be normalized, and lacks all ten vowels: i ɪ ɛ æ ɑ ɔ ʊ u ʌ ɝ."
  )

  tab.click(css("[role=tab]", text: "Ines"))
  tab.click("Play")
  tab.press_in(css(".plot"), "up")
  expect tab.texts(css(".sung text")) == ["Ines has no vowel here"] and tab.is_visible("Stop")
}
