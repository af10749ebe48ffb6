import test_tabs { BrowserTab, becomes_true, css, open_tab, role, wait }
import ../results/made_up { word_of }
import ../speech/poses
import ../speech/script
import ../speech/span { Span }
import ../speech/synthesis
import ./driving { choose, edges, opening, opening_x, path_points }

with test_tabs

// A track's dots on the opening screen, as moments and hertz.
fn dots(tab: BrowserTab, selector: Str, top: F64) -> List<(Int, F64)> {
  path_points(tab, selector).map(((x, y)) => {
    ((x / 100.0 * F64(opening.end)).round().to_int_clamped(), top - y)
  })
}

test "the dots lie on the formants and the pitch that the synthesizer was given" {
  tab = open_tab("/")
  wait(100ms)
  hid = word_of(:tom, "hid")
  steady = Span { start: hid.nucleus.middle() - 400, end: hid.nucleus.middle() + 400 }
  given = poses.target(hid)
  for (selector, hertz) in [
    (".dots.f1", given.f1),
    (".dots.f2", given.f2),
    (".dots.f3", given.f3),
  ] {
    found = dots(tab, selector, 5000.0).filter(dot => steady.has(dot.0))
    expect found.size == 5 and found.all(dot => dot.1.is_near(hertz, 30.0))
  }

  pitches = dots(tab, ".dots.pitch", 330.0).filter(dot => steady.has(dot.0))
  expect pitches.size == 5
  expect pitches.all(dot => dot.1.is_near(synthesis.pitch_at(hid, dot.0), 2.0))
}

test "the dots are the tracks' points, each at its own moment, and there are no others" {
  tab = open_tab("/")
  wait(200ms)
  samples = synthesis.recording()
  frames = script.words[..3].flat_map(word => track.track(samples, word, 8).frames)
  for quantity in Quantity.all {
    drawn = dots(tab, ".dots.{quantity.name}", if quantity == :pitch { 330.0 } else { 5000.0 })
    tracked = track.points(frames, quantity)
    expect drawn.size == tracked.size
    for i, point in tracked {
      expect (drawn[i].0 - point.at).abs() <= 3 and drawn[i].1 == F64(point.value)
    }
  }
}

test "there are no pitch dots in the pauses or over an h" {
  tab = open_tab("/")
  wait(100ms)
  pitches = dots(tab, ".dots.pitch", 330.0)
  expect pitches.size > 60
  for (at, _) in pitches {
    // A dot stands for the 320 samples on each side of it, and is drawn to within three.
    expect script.word_at(at).nucleus.start + 317 <= at <= script.word_at(at).span.end - 317
  }
}

test "a whispered word has formant dots but no pitch dots, though its neighbors have both" {
  tab = open_tab("/")
  choose(tab, word_of(:tom, "shoot"))
  wait(200ms)
  (left, right) = edges(tab, css(".words .label", text: "shoot"))
  width = tab.bounding_box(css(".scope")).width
  formants = path_points(tab, ".dots.f2").map(dot => dot.0 / 100.0 * width)
  pitches = path_points(tab, ".dots.pitch").map(dot => dot.0 / 100.0 * width)
  expect formants.count(x => left < x < right) > 10 and not pitches.any(x => left < x < right)
  expect pitches.any(x => x < left) and pitches.any(x => x > right)
}

test "a squeak is flagged on the spectrogram, and a creak on the pitch track" {
  tab = open_tab("/")
  wait(200ms)
  expect tab.count(css(".spectrogram .flag")) == 2 and tab.count(css(".pitch-lane .flag")) == 0
  expect tab.name_of(css(".flag:first-child")).starts_with("F1 jumps from 5")
  tab.click("Next flag")
  tab.click("Next flag")
  expect tab.texts(css(".words .label")) == ["had", "hod", "hawed"]
  expect tab.count(css(".spectrogram .flag")) == 0 and tab.count(css(".pitch-lane .flag")) == 2
}

test "the flags stand at each end of the squeak" {
  tab = open_tab("/")
  wait(200ms)
  squeak = synthesis.mishap_span(word_of(:tom, "head"))
  expect edges(tab, css(".flag:first-child")).0.is_near(opening_x(tab, squeak.start), 3.0)
  expect edges(tab, css(".flag:last-child")).0.is_near(opening_x(tab, squeak.end), 3.0)
}

test "the frequency scales are level with what they name" {
  tab = open_tab("/")
  for (lane, name, part) in [
    (".spectrogram", "3 kHz", 0.6),
    (".pitch-lane", "200 Hz", 200.0 / 330.0),
  ] {
    (frame, label) = (tab.bounding_box(css(lane)), tab.bounding_box(css(".scale", text: name)))
    expect (label.y + label.height / 2.0).is_near(frame.y + frame.height * (1.0 - part), 1.0)
  }
}

test "however far in the scope is zoomed, Next flag always shows a flag" {
  set_time_limit(180s)
  tab = open_tab("/")
  wait(4s)
  for _ in 0..5 { tab.press("i") }
  expect tab.is_disabled("Zoom in")
  for _ in 0..tab.count(css(".overview .flagged")) {
    tab.press("f")
    expect tab.count(css(".flag")) > 0
  }

  expect tab.is_visible("“kid”")
}

test "the keyboard can read a flag, and what the number of formants means" {
  tab = open_tab("/")
  wait(200ms)
  tab.focus(css(".flag:first-child"))
  expect becomes_true(1s, () => tab.count(role(:tooltip), showing: "F1 jumps from 538 to 912") == 1)
  tab.focus(css(".stepper [data-tip]:first-child"))
  expect becomes_true(1s, () => tab.count(role(:tooltip), showing: "Tom has 8.") == 1)
}
