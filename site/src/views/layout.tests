// What's in sight, and what's covered, in windows of several sizes.
import test_tabs { BrowserTab, css, open_tab }
import ./driving { fit }

with test_tabs

// Whether each of these is wholly in the window, while the page is at its top.
fn shows_unscrolled(tab: BrowserTab, height: Int, selectors: [Str]) -> Bool {
  tab.bounding_box(css(".lab")).y == 0.0 and selectors.all(selector => {
    box = tab.bounding_box(css(selector))
    box.y >= 0.0 and box.y + box.height <= F64(height)
  })
}

test "on a laptop, a warning, Accept and the whole scope are in view together" {
  tab = open_tab("/")
  tab.resize(1366, 680)
  tab.reload()
  fit(tab, 4)
  expect shows_unscrolled(tab, 680, [
    ".scope", ".readings", ".verdict .primary", ".advice .warning",
  ])
}
