test "zooming keeps the moment under the pointer" {
  view = Viewport(16_000, 32_000)
  closer = view.zoomed(2.0, 0.25)
  expect closer.span == Span { start: 20_000, end: 36_000 }
  expect closer.zoomed(0.5, 0.25) == view
}

test "zooming stops at a tenth of a second, without drifting, and at the whole recording" {
  closest = Viewport(16_000, 32_000).zoomed(1e9, 0.5)
  expect closest.span == Span { start: 31_200, end: 32_800 }
  expect closest.zoomed(2.0, 0.9) == closest
  expect closest.zoomed(0.0, 0.5).span == Span { start: 0, end: script.length }
}

test "panning stops at each end" {
  view = Viewport(16_000, 32_000)
  expect view.panned(0.5).span.start == 32_000
  expect view.panned(-3.0).span.start == 0
  expect view.panned(1e6).span.end == script.length
}

test "the ticks are round times" {
  expect Viewport(16_100, 32_000).ticks().map(tick => tick.label)
    == ["1.5 s", "2.0 s", "2.5 s", "3.0 s"]
  expect Viewport(16_000, 1600).ticks()[1] == Tick { at: 16_320, label: "1.02 s" }
}

test "every viewport has a few ticks" (start: u32, size: u32) {
  expect 2 <= Viewport(start, size % 4_000_000).ticks().size <= 8
}
