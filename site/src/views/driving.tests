// Helpers for the page tests, which point and read back by moments in the recording.
import json
import test_tabs { BrowserTab, TestFile, css, open_tab, wait }
import ../analysis/measurement { Measurement }
import ../results/notebook { Notebook }
import ../speech/script
import ../speech/span { Span }
import ../speech/word { Word }

// What the scope shows when the page opens.
pub const opening = Span { start: 0, end: script.words[2].turn.end }

// How many pixels from the scope's left edge a moment belongs, when the page opens.
pub fn opening_x(tab: BrowserTab, at: Int) -> F64 {
  tab.bounding_box(css(".scope")).width * F64(at) / F64(opening.end)
}

// An element's left and right edges, in pixels from the scope's left edge.
pub fn edges(tab: BrowserTab, target: Str) -> (F64, F64) {
  box = tab.bounding_box(target)
  left = box.x - tab.bounding_box(css(".scope")).x
  (left, left + box.width)
}

// The points of a path that's made of pairs such as "12.5,40".
pub fn path_points(tab: BrowserTab, selector: Str) -> List<(F64, F64)> {
  path = tab.attribute(css(selector), "d") else panic("a path has a `d`")
  pairs = path.replace("M", " ").replace("h0", "").replace("Z", "")
  pairs.words().list().map(pair => {
    (x, y) = pair.cut(',')
    (number(x), number(y else ""))
  })
}

pub fn number(text: Str) -> F64 { text.to_float() else panic("`{text}` isn't a number") }

pub fn number_in(tab: BrowserTab, target: Str, attribute: Str) -> F64 {
  number(tab.attribute(target, attribute) else "")
}

pub fn click_at(tab: BrowserTab, target: Str, x: F64, y: F64) {
  tab.point_at(target, x, y)
  tab.pointer_down()
  tab.pointer_up()
}

// Clicks the waveform at a moment on the opening screen.
pub fn click_moment(tab: BrowserTab, at: Int) {
  click_at(tab, css(".scope"), opening_x(tab, at), 30.0)
}

pub fn click_overview(tab: BrowserTab, at: Int) {
  width = tab.bounding_box(css(".overview")).width
  click_at(tab, css(".overview"), width * F64(at) / F64(script.length), 30.0)
}

// Jumps to a word by the overview, and clicks the middle of its vowel.
pub fn choose(tab: BrowserTab, word: Word) {
  click_overview(tab, word.nucleus.middle())
  (left, right) = edges(tab, css(".words .label", text: word.syllable.spelling))
  part = F64(word.nucleus.middle() - word.span.start) / F64(word.span.size())
  click_at(tab, css(".scope"), left + part * (right - left), 30.0)
}

// Steps the number of formants to fit.
pub fn fit(tab: BrowserTab, count: Int) {
  now = tab.texts(css("output"))[0].to_int() else panic("the stepper shows a number")
  for _ in count..now { tab.click("Fewer formants") }
  for _ in now..count { tab.click("More formants") }
}

// The names of the figures that the meter marks.
pub fn doubted(tab: BrowserTab) -> List<Text> { tab.texts(css(".readings .doubted dt")) }

// F1, F2, F3 and the pitch, as the meter shows them.
pub fn readings(tab: BrowserTab) -> List<Text> { tab.texts(css(".readings dd")) }

pub fn hertz(text: Str) -> F64 { number(text.replace(" Hz", "")) }

// The middle of the measuring window.
pub fn window_at(tab: BrowserTab) -> Int {
  (tab.attribute(css(".window"), "aria-valuenow") else "").to_int() else panic("there's no window")
}

pub fn stored(tab: BrowserTab) -> Text? { tab.stored(:unsent, "vowel-lab-notebook") }

// Opens the page with these measurements saved from an earlier visit.
pub fn open_with(entries: [Measurement]) -> BrowserTab {
  var notebook = Notebook()
  notebook.fill_in(entries)
  open_with_text(json.encode(notebook))
}

// A test can write to `:unsent` only through a page that's open.
pub fn open_with_text(text: Str) -> BrowserTab {
  tab = open_tab("/")
  tab.store(:unsent, "vowel-lab-notebook", text)
  tab.reload()
  tab
}

// Opens the page on Everyone's chart, with every vowel measured at its midpoint.
pub fn open_full() -> BrowserTab {
  tab = open_tab("/")
  tab.click("Everyone")
  tab.click("Measure the rest")
  wait(600ms)
  tab
}

pub fn download(tab: BrowserTab, button: Str) -> TestFile {
  before = tab.downloads().size
  tab.press_in(button, "enter")
  tab.downloads().get(before) else panic("nothing was downloaded")
}

// This keeps the mark at the file's start, so two texts are equal only if the files are.
pub fn download_csv(tab: BrowserTab) -> Text { download(tab, "Download CSV").body.utf8_lossy() }

// The words in the table of measurements.
pub fn listed(tab: BrowserTab) -> List<Text> { tab.texts(css("tbody .link")) }

// The summary's rows, as its CSV would write them.
pub fn summary_rows(tab: BrowserTab) -> List<Text> {
  cells = tab.texts(css(".summary tbody tr:has(td.ipa) td"))
  cells.chunks(tab.count(css(".summary th"))).map(row => row.join(","))
}

// On Everyone's chart, a speaker's tab has their mark before their name.
pub fn choose_chart(tab: BrowserTab, name: Str) { tab.click(css("[role=tab]", text: name)) }
