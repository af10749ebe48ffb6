// What's in sight, and what's covered, in windows of several sizes.
import test_tabs { BrowserTab, css, open_tab, wait }
import ./driving { choose, fit, word_of }

with test_tabs

// Whether each of these is wholly in the window, while the page is at its top.
fn shows_unscrolled(tab: BrowserTab, height: Int, selectors: [Str]) -> Bool {
  tab.bounding_box(css(".lab")).y == 0.0 and selectors.all(selector => {
    box = tab.bounding_box(css(selector))
    box.y >= 0.0 and box.y + box.height <= F64(height)
  })
}

test "on a laptop, a warning, Accept and the whole scope are in view together" {
  tab = open_tab("/")
  tab.resize(1366, 680)
  tab.reload()
  fit(tab, 4)
  expect shows_unscrolled(tab, 680, [
    ".scope", ".readings", ".verdict .primary", ".advice .warning",
  ])
}

test "from a laptop up, the scope and the meter fit the window, even with the longest advice" {
  set_time_limit(120s)
  tab = open_tab("/")
  choose(tab, word_of(:tom, "fish"))
  fit(tab, 5)
  tab.press("left")
  tab.click("Accept")
  expect tab.has_text(css(".advice"), "sudden jump") and tab.has_text(css(".advice"), "far from")
  for width in [1366, 1536, 1920, 2560] {
    for height in [680, 700, 720, 743, 744, 768, 900, 1080, 1440] {
      tab.resize(width, height)
      expect shows_unscrolled(tab, height, [".scope", ".meter"])

      // The room isn't found by squeezing the formants' bands together.
      expect tab.bounding_box(css(".spectrogram")).height >= 170.0
    }
  }
}

fn notices_cover(tab: BrowserTab, selector: Str) -> Bool {
  boxes = tab.bounding_boxes(css(selector))
  tab.bounding_boxes(css(".toast")).any(notice => boxes.any(box => box.overlaps(notice)))
}

test "the notices that say to look over the outliers cover none of their buttons" {
  tab = open_tab("/")
  tab.resize(1400, 900)
  for control in ["Measure the rest", "Everyone", "Measure the rest"] { tab.click(control) }
  wait(500ms)
  expect tab.count(css(".toast")) == 2 and tab.count(css(".outliers button")) == 9
  expect not notices_cover(tab, ".outliers button")
}
