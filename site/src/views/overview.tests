import test_tabs { BrowserTab, css, open_tab, wait }
import ../results/made_up { made_up, word_of }
import ../speech/script
import ./driving { choose, click_overview, open_with, path_points }

with test_tabs

// The moment at this many pixels from the window's left edge.
fn moment(tab: BrowserTab, x: F64) -> Int {
  strip = tab.bounding_box(css(".overview"))
  ((x - strip.x) / strip.width * F64(script.length)).to_int_clamped()
}

fn marked_words(tab: BrowserTab, selector: Str) -> List<Int> {
  tab.bounding_boxes(css(selector))
    .map(mark => script.word_at(moment(tab, mark.x + mark.width / 2.0)).index)
}

test "the overview marks the speakers, the measured words and the part that's in view" {
  entry = made_up(:ines, "turn", 560, 1570)
  tab = open_with([entry])
  expect marked_words(tab, ".overview .done") == [entry.word]
  starts = tab.bounding_boxes(css(".overview .speaker")).map(name => moment(tab, name.x + 1.0))
  expect starts.map(at => script.word_at(at).index) == [0, 60, 120]
  dawn = word_of(:pip, "dawn")
  choose(tab, dawn)
  expect marked_words(tab, ".in-view") == [dawn.index]
}

test "every creak and squeak gets a mark, and Next flag starts over after the last" {
  set_time_limit(120s)
  tab = open_tab("/")
  wait(4s)
  flagged = marked_words(tab, ".flagged")
  spoiled = script.words.filter(word => word.delivery is :creaky | :squeak)
  expect spoiled.all(word => flagged.has(word.index)) and flagged.size < 2 * spoiled.size
  choose(tab, script.words[flagged.last() else panic("there are flags")])
  tab.click("Next flag")
  expect tab.texts(css(".subject h2")) == ["“head”"] and tab.has_text(css(".subject"), "Tom")
}

test "a press on the overview goes to that part of the recording" {
  tab = open_tab("/")
  click_overview(tab, word_of(:pip, "hid").span.middle())
  tab.point_at(css(".overview"), 10.0, 30.0)
  wait(100ms)
  expect tab.texts(css(".words .label")) == ["heed", "hid", "head"]
  expect path_points(tab, ".dots.pitch").count(dot => 330.0 - dot.1 > 200.0) > 60
}
