// What's in sight, and what's covered, in windows of several sizes.
import test_tabs { BrowserTab, css, open_tab, role, wait }
import ../results/made_up { word_of }
import ./driving { choose, fit, open_full }

with test_tabs

// Whether each of these is wholly in the window, while the page is at its top.
fn shows_unscrolled(tab: BrowserTab, height: Int, selectors: [Str]) -> Bool {
  tab.bounding_box(css(".lab")).y == 0.0 and selectors.all(selector => {
    box = tab.bounding_box(css(selector))
    box.y >= 0.0 and box.y + box.height <= F64(height)
  })
}

test "on a laptop, a warning, Accept and the whole scope are in view together" {
  tab = open_tab("/")
  tab.resize(1366, 680)
  tab.reload()
  fit(tab, 4)
  expect shows_unscrolled(tab, 680, [
    ".scope", ".readings", ".verdict .primary", ".advice .warning",
  ])
}

test "from a laptop up, the scope and the meter fit the window, even with the longest advice" {
  set_time_limit(120s)
  tab = open_tab("/")
  choose(tab, word_of(:tom, "fish"))
  fit(tab, 5)
  tab.press("left")
  tab.click("Accept")
  expect tab.has_text(css(".advice"), "sudden jump") and tab.has_text(css(".advice"), "far from")
  for width in [1366, 1536, 1920, 2560] {
    for height in [680, 700, 720, 743, 744, 768, 900, 1080, 1440] {
      tab.resize(width, height)
      expect shows_unscrolled(tab, height, [".scope", ".meter"])

      // The room isn't found by squeezing the formants' bands together.
      expect tab.bounding_box(css(".spectrogram")).height >= 170.0
    }
  }
}

fn notices_cover(tab: BrowserTab, selector: Str) -> Bool {
  boxes = tab.bounding_boxes(css(selector))
  tab.bounding_boxes(css(".toast")).any(notice => boxes.any(box => box.overlaps(notice)))
}

test "the notices that say to look over the outliers cover none of their buttons" {
  tab = open_tab("/")
  tab.resize(1400, 900)
  for control in ["Measure the rest", "Everyone", "Measure the rest"] { tab.click(control) }
  wait(500ms)
  expect tab.count(css(".toast")) == 2 and tab.count(css(".outliers button")) == 9
  expect not notices_cover(tab, ".outliers button")
}

test "in a window of any size, as many notices as can show leave the outliers and the meter clear" {
  set_time_limit(120s)
  tab = open_tab("/")
  tab.set_frame_rate(4)
  for speaker in ["Tom", "Ines", "Everyone"] {
    tab.click(role(:tab, speaker))
    tab.click("Measure the rest")
  }

  wait(500ms)
  expect tab.count(css(".toast")) == 3

  // Beside the scope, it doesn't matter how far the page is scrolled.
  for (width, height) in [(1056, 800), (1366, 680), (1400, 900), (1920, 1080), (2560, 1440)] {
    tab.resize(width, height)
    left = tab.bounding_box(css(".chart-panel")).x
    expect tab.bounding_boxes(css(".toast")).all(box => 0.0 <= box.x and box.x + box.width <= left)
    expect not notices_cover(tab, ".meter")
  }

  // Under it, the student has scrolled down to the outliers.
  for (width, height) in [(1000, 700), (760, 1000), (390, 800), (360, 640)] {
    tab.resize(width, height)
    tab.scroll_by(css("html"), 0.0, bottom(tab, ".outliers") - F64(height))
    expect bottom(tab, ".outliers").is_near(F64(height), 1.0)
    expect not notices_cover(tab, ".outliers button")
  }
}

test "the warning of a failed save covers no control, and there's word of it by Accept and the tally" {
  set_time_limit(120s)
  tab = open_tab("/")
  tab.set_frame_rate(4)
  tab.set_storage_full(true)
  tab.click("Measure the rest")
  tab.scroll_by(css("html"), 0.0, -1000.0)
  expect tab.texts(css(".meter > .badge, .tally .badge"))
    == ["Changes not saved", "Changes not saved"]
  for (width, height) in [(360, 640), (760, 1000), (1056, 800), (1366, 680), (2560, 1440)] {
    tab.resize(width, height)
    controls = tab.bounding_boxes(css("button, input, .overview, .window, .plot"))
    for warning in tab.bounding_boxes(css(".unsaved, .badge.danger")) {
      expect not controls.any(control => control.overlaps(warning))
    }

    expect shows_unscrolled(tab, height, [".unsaved"])
      and not tab.overflows_horizontally(css("html"))
    if width >= 1056 { expect not notices_cover(tab, ".unsaved") }
    if width >= 1366 { expect shows_unscrolled(tab, height, [".scope", ".meter"]) }
  }
}

fn bottom(tab: BrowserTab, selector: Str) -> F64 {
  box = tab.bounding_box(css(selector))
  box.y + box.height
}

test "a full report fits a laptop and a phone, on either scale" {
  set_time_limit(120s)
  tab = open_full()
  tab.click(each("Hertz", "Normalized"))
  tab.resize(1366, 680)
  expect shows_unscrolled(tab, 680, [".scope", ".meter", ".chart", "[aria-label=Scale]"])
  for width in [360, 760, 1060] {
    tab.resize(width, 800)
    expect not tab.overflows_horizontally(css("html"))
  }
}

test "the page fits a phone and a tablet" {
  tab = open_tab("/")
  tab.click("Accept")
  tab.resize(390, 800)
  tab.reload()
  expect tab.texts(css(".words .label")) == ["heed"]
  for width in [360, 760, 1060] {
    tab.resize(width, 800)
    expect not tab.overflows_horizontally(css("html"))
      and not tab.overflows_horizontally(css(".meter"))
  }
}
