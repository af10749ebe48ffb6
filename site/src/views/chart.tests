// The normalized chart. Those in hertz are tested in chart_panel.tests.
import test_tabs { BrowserTab, becomes_true, css, open_tab, role, wait }
import ../results/columns { lines_of, pick, rows_of }
import ./driving {
  click_at, download_csv, number, number_in, open_full, stored, summary_rows, window_at,
}

with test_tabs

// Where the chart's own ticks put these z-scores.
fn by_the_ticks(tab: BrowserTab, f1: F64, f2: F64) -> (F64, F64) {
  [x0, x1] =
    ["0", "1"].map(z => number_in(tab, css(".f2-tick", text: z), "x")) else panic("it has two")
  [y0, y1] =
    ["0", "1"].map(z => number_in(tab, css(".f1-tick", text: z), "y")) else panic("it has two")
  (x0 + f2 * (x1 - x0), y0 + f1 * (y1 - y0))
}

fn dot_of(speaker: Str, word: Str) -> Text { css(".dot[aria-label^=\"{speaker}’s “{word}”\"]") }

fn is_at(tab: BrowserTab, dot: Str, place: (F64, F64)) -> Bool {
  number_in(tab, dot, "cx").is_near(place.0, 1.0)
    and number_in(tab, dot, "cy").is_near(place.1, 1.0)
}

fn click_scores(tab: BrowserTab, f1: F64, f2: F64) {
  (x, y) = by_the_ticks(tab, f1, f2)
  click_at(tab, css(".chart"), x, y)
}

test "a speaker appears once their last vowel has a counted measurement, and goes with Undo" {
  set_time_limit(120s)
  tab = open_tab("/")
  expect tab.attribute("Hertz", "aria-pressed") == "true"
  for _ in 0..10 {
    for key in ["a", "n"] { tab.press(key) }
  }

  expect tab.count(css(".ellipse")) == 0
  tab.press_in("Normalized", "space")
  lacking: List<Text> = ["Tom can’t be normalized without a counted measurement of ɛ."]
  expect tab.count(css(".dot, .letter, .sight")) == 0 and tab.texts(css(".omitted p")) == lacking
  expect rows_of(download_csv(tab)).all(row => pick(row, ["f1_z", "f2_z"]) == ["", ""])

  tab.click("Go to Tom’s head")
  for _ in 0..10 { tab.press("left") }
  tab.click("Replace")
  lines = lines_of(download_csv(tab))
  expect lines[2].starts_with("Tom,head,ɛ,2.42,") and lines[2].contains(",513,1791,2534,")
  expect lines[0].ends_with("yes,-1.37,1.61,2222,2158")
  expect tab.count(css(".dot")) == 10 and tab.count(css(".omitted p")) == 0
  expect tab.name_of(dot_of("Tom", "heed"))
    == "Tom’s “heed”: F1 305 Hz, F2 2209 Hz, z-scores -1.37 and 1.61"

  // Each vowel's mean is its one dot, and the crosshair is on the one in hand.
  (x, y) =
    (number_in(tab, dot_of("Tom", "head"), "cx"), number_in(tab, dot_of("Tom", "head"), "cy"))
  letter = css(".letter.vowel-dress")
  expect (number_in(tab, letter, "x"), number_in(tab, letter, "y")) == (x, y)
  expect tab.attribute(css(".sight"), "transform") == "translate({x} {y})"

  tab.click("Undo")
  expect tab.count(css(".dot")) == 0 and tab.texts(css(".omitted p")) == lacking
}

test "everyone's dots are at the CSV's z-scores, and still lead to their moments and sounds" {
  set_time_limit(120s)
  tab = open_full()
  before = (stored(tab), tab.texts(css(".outliers button")), download_csv(tab))
  tab.click("Normalized")
  expect tab.count(css(".dot")) == 174 and tab.count(css(".ring")) == 9
  expect tab.count(css(".letter")) == 10 and tab.count(css(".ellipse")) == 10
  expect tab.count(css(".compares")) == 0
  for i, row in rows_of(before.2) {
    if i % 12 != 0 and row["counted"] == "yes" { continue }
    place = by_the_ticks(tab, number(row["f1_z"]), number(row["f2_z"]))
    expect is_at(tab, dot_of(row["speaker"], row["word"]), place)
  }

  expect tab.name_of(dot_of("Ines", "hid")).contains("z-scores 4.55 and")
  expect number_in(tab, dot_of("Ines", "hid"), "cy") < number_in(tab, css(".plot"), "height")

  tab.click(dot_of("Tom", "bed"))
  expect seconds(tab) == "25.15"
  click_scores(tab, -1.0, 0.0)
  [_, f1, _, f2] =
    tab.texts(css(".sung text"))[0].replace(",", "").words().list() else panic("it gives F1 and F2")
  expect number(f1).is_near(360.0, 4.0) and number(f2).is_near(1423.0, 8.0)

  expect (stored(tab), tab.texts(css(".outliers button")), download_csv(tab)) == before
  tab.click("Hertz")
  expect tab.count(css(".compares .dot")) == 174 and tab.count(css(".ellipse")) == 0
  tab.click(css("[role=tab]", text: "Tom"))
  expect tab.count(css(".ellipse")) == 10
  tab.click("Undo")
  expect tab.count(css(".dot")) == 0 and tab.is_disabled("Undo")
}

fn seconds(tab: BrowserTab) -> Text { (F64(window_at(tab)) / 16_000.0).to_fixed(2) }

// Clicks this far to the right of a dot's middle, once the tooltip there has named its word.
fn click_beside(tab: BrowserTab, speaker: Str, word: Str, right: F64) {
  dot = dot_of(speaker, word)
  (x, y) = (number_in(tab, dot, "cx") + right, number_in(tab, dot, "cy"))
  tab.point_at(css(".chart"), x, y)
  expect becomes_true(2s, () => tab.count(role(:tooltip), showing: "{speaker}’s “{word}”") == 1)
  click_at(tab, css(".chart"), x, y)
}

test "a click on a dot opens its word even in another's ring, and the rest of a ring opens its own" {
  set_time_limit(120s)
  tab = open_full()
  tab.resize(1280, 940)
  tab.click("Normalized")
  for (speaker, word, right, moment) in [
    ("Ines", "net", 0.0, "127.98"),
    ("Ines", "hod", 0.0, "69.97"),
    ("Pip", "set", 0.0, "141.72"),
    ("Ines", "soot", 0.0, "83.09"),
    ("Tom", "head", 6.4, "2.52"),
  ] {
    click_beside(tab, speaker, word, right)
    expect seconds(tab) == moment
  }

  // A dot that's under another's tooltip can still be clicked.
  tab.hover(dot_of("Ines", "net"))
  expect becomes_true(2s, () => tab.count(role(:tooltip), showing: "“net”") == 1)
  expect tab.bounding_box(role(:tooltip)).overlaps(tab.bounding_box(dot_of("Tom", "hud")))
  click_beside(tab, "Tom", "hud", 0.0)
  expect tab.texts(css(".subject h2")) == ["“hud”"]

  // These two are about a pixel apart.
  for (name, moment) in [("Tom’s “fish”", "49.14"), ("Ines’s “hid”", "67.06")] {
    tab.click(role(:button, name))
    expect seconds(tab) == moment
  }
}

test "the speakers who can't be normalized are omitted, and have no vowel to hear" {
  set_time_limit(120s)
  tab = open_tab("/")
  for control in ["Measure the rest", "Everyone", "Normalized"] { tab.click(control) }
  wait(300ms)
  expect tab.count(css(".dot")) == 58 and summary_rows(tab).size == 10
  expect tab.texts(css(".omitted p")) == ["Ines", "Pip"].map(
    name => "{name} can’t be normalized, and lacks all ten vowels: i ɪ ɛ æ ɑ ɔ ʊ u ʌ ɝ."
  )

  tab.click(css("[role=tab]", text: "Ines"))
  tab.click("Play")
  tab.press_in(css(".plot"), "up")
  expect tab.texts(css(".sung text")) == ["Ines has no vowel here"] and tab.is_visible("Stop")
}
