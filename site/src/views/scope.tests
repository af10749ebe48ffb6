import test_tabs { BrowserTab, css, open_tab }
import ../results/made_up { word_of }
import ../speech/poses
import ./driving { click_at, click_moment, edges, opening_x, path_points, window_at }

with test_tabs

fn words_shown(tab: BrowserTab) -> List<Text> { tab.texts(css(".words .label")) }

// The average lightness of the spectrogram around a point, from 0 to 255.
fn lightness(tab: BrowserTab, x: F64, hertz: F64) -> Int {
  y = tab.bounding_box(css("canvas")).height * (1.0 - hertz / 5000.0)
  [-1.0, 0.0, 1.0].sum(dx => 255 - tab.color_at(css("canvas"), x + dx, y).a) / 3
}

test "the waveform, the spectrogram and the labels line up" {
  tab = open_tab("/")
  hid = word_of(:tom, "hid")
  expect words_shown(tab) == ["heed", "hid", "head"]
  expect tab.texts(css(".sounds .label")).join("") == "hidhɪdhɛd"

  (left, right) = edges(tab, css(".label", text: "ɪ"))
  expect left.is_near(opening_x(tab, hid.nucleus.start), 1.0)
  expect right.is_near(opening_x(tab, hid.nucleus.end), 1.0)
  expect edges(tab, css(".time-axis span", text: "1.5 s")).0.is_near(opening_x(tab, 24_000), 1.0)

  (middle, pause) = ((left + right) / 2.0, opening_x(tab, hid.turn.start))
  given = poses.target(hid)
  expect lightness(tab, middle, given.f1) < 120 and lightness(tab, middle, given.f2) < 120
  expect lightness(tab, middle, 1200.0) > 180 and lightness(tab, pause, given.f2) > 245

  outline = path_points(tab, ".waveform path")
  column_of_vowel = 1000 * hid.nucleus.middle() / driving.opening.end
  expect outline[column_of_vowel..column_of_vowel + 4].any(point => point.1 < -15.0)
  expect outline[1000 * hid.turn.start / driving.opening.end].1 == 0.0
}

test "sharp frequency redraws the spectrogram with finer rows" {
  tab = open_tab("/")
  expect tab.attribute(css("canvas"), "height") == "80"
  tab.click("Sharp frequency")
  expect tab.attribute(css("canvas"), "height") == "320"
  expect tab.attribute("Sharp frequency", "aria-pressed") == "true"
}

test "the zoom buttons close in on the chosen vowel, and go out to the whole recording" {
  set_time_limit(120s)
  tab = open_tab("/")
  tab.click("Zoom in")
  tab.click("Zoom in")
  expect words_shown(tab) == ["heed"]
  for _ in 0..3 { tab.click("Zoom in") }
  expect tab.is_disabled("Zoom in") and tab.count(css(".time-axis span")) == 5
  for _ in 0..11 { tab.click("Zoom out") }
  expect tab.is_disabled("Zoom out") and tab.count(css(".words .label")) == 180
}

test "a drag carries the labels and the spectrogram along with the pointer" {
  tab = open_tab("/")
  before = edges(tab, css(".label", text: "ɪ"))
  tab.point_at(css(".scope"), 600.0, 30.0)
  tab.pointer_down()
  tab.point_at(css(".scope"), 480.0, 30.0)
  tab.pointer_up()
  (left, right) = edges(tab, css(".label", text: "ɪ"))
  expect left.is_near(before.0 - 120.0, 1.0)
  expect lightness(tab, (left + right) / 2.0, 2000.0) < 120
  expect lightness(tab, (before.0 + before.1) / 2.0, 2000.0) > 245
}

test "the wheel pans sideways, and a plain turn leaves the scope alone" {
  tab = open_tab("/")
  before = edges(tab, css(".label", text: "ɪ"))
  tab.scroll_by(css(".scope"), 50.0, 0.0)
  panned = edges(tab, css(".label", text: "ɪ"))
  expect panned.0.is_near(before.0 - 50.0, 1.0)
  tab.scroll_by(css(".scope"), 0.0, -40.0)
  expect edges(tab, css(".label", text: "ɪ")) == panned
}

test "a pinch zooms, and what's under the fingers stays there" {
  tab = open_tab("/")
  (left, right) = edges(tab, css(".label", text: "ɪ"))
  tab.finger_down(css(".scope"), left, 30.0, finger: 1)
  tab.finger_down(css(".scope"), right, 30.0, finger: 2)
  tab.finger_move(css(".scope"), right + 100.0, 30.0, finger: 2)
  pinched = edges(tab, css(".label", text: "ɪ"))
  expect pinched.0.is_near(left, 2.0) and pinched.1.is_near(right + 100.0, 2.0)
}

test "a touch that's interrupted lets go of the recording" {
  tab = open_tab("/")
  tab.finger_down(css(".scope"), 600.0, 30.0)
  tab.finger_move(css(".scope"), 500.0, 30.0)
  tab.cancel_touch()
  left_at = edges(tab, css(".label", text: "ɪ"))
  tab.point_at(css(".scope"), 200.0, 30.0)
  expect edges(tab, css(".label", text: "ɪ")) == left_at
}

test "a pinch that starts on the measuring window zooms, and leaves the window where it is" {
  tab = open_tab("/")
  (middle, before) = (window_at(tab), edges(tab, css(".chosen-vowel")))
  x = opening_x(tab, middle)
  tab.finger_down(css(".scope"), x, 30.0, finger: 1)
  tab.finger_down(css(".scope"), x + 100.0, 30.0, finger: 2)
  tab.finger_move(css(".scope"), x + 200.0, 30.0, finger: 2)
  expect window_at(tab) == middle
  after = edges(tab, css(".chosen-vowel"))
  expect (after.1 - after.0).is_near(2.0 * (before.1 - before.0), 2.0)
}

test "a click just beside the window's middle moves it there" {
  tab = open_tab("/")
  next = window_at(tab) + 480
  click_moment(tab, next)
  expect window_at(tab) == next
}

type Gesture = click | drag | pinch

test "from any part of the window, a gesture does just its own job" {
  set_time_limit(180s)
  tab = open_tab("/")
  tab.set_frame_rate(4)
  for _ in 0..3 { tab.press("i") }
  (scope, gesture) = (css(".scope"), each(Gesture.all))
  for part in [0.05, 0.95, 0.3, 0.7] {
    (middle, (left, right)) = (window_at(tab), edges(tab, css(".window")))
    (x, frame) = (left + part * (right - left), (right - left) / 4.0)
    match gesture {
      :click => {
        click_at(tab, scope, x, 30.0)
        expect F64(window_at(tab) - middle).is_near(640.0 * (part - 0.5), 80.0)
      }
      :drag => {
        tab.point_at(scope, x, 30.0)
        tab.pointer_down()
        tab.point_at(scope, x + frame, 30.0)
        tab.pointer_up()
        expect window_at(tab) == middle + 160
      }
      :pinch => {
        tab.finger_down(scope, x, 30.0, finger: 1)
        tab.finger_down(scope, x + 100.0, 30.0, finger: 2)
        tab.finger_move(scope, x + 125.0, 30.0, finger: 2)
        tab.finger_up(finger: 2)

        // The finger that's left carries the picture, and doesn't take hold of the window again.
        tab.finger_move(scope, x - 20.0, 30.0, finger: 1)
        tab.finger_up(finger: 1)
        pinched = edges(tab, css(".window"))
        expect window_at(tab) == middle and (pinched.1 - pinched.0).is_near(5.0 * frame, 2.0)
      }
    }
  }
}
