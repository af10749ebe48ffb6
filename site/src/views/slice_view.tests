import test_tabs { css, open_tab }
import ../results/made_up { word_of }
import ../speech/poses
import ./driving { click_moment, hertz, path_points, readings }

with test_tabs

test "the slice's curve peaks at the chosen vowel's formants, and its marks are at the readings" {
  tab = open_tab("/")
  hid = word_of(:tom, "hid")
  click_moment(tab, hid.nucleus.middle())
  curve = path_points(tab, ".slice .curve")
  var peaks = List<F64>()

  // The path is rounded, so a gentle slope has flat steps, which aren't peaks.
  for i in 5..curve.size - 5 {
    if curve[i].0 > curve[i - 1].0 and curve[i..i + 6].all(point => point.0 <= curve[i].0) {
      peaks.push(5000.0 - curve[i].1)
    }
  }

  given = poses.target(hid)
  frame = tab.bounding_box(css("canvas"))
  for i, formant in [given.f1, given.f2, given.f3] {
    expect peaks[i].is_near(formant, 40.0)
    mark = tab.bounding_box(css(".peak", text: "F{i + 1}"))
    expect mark.y.is_near(frame.y + frame.height * (1.0 - hertz(readings(tab)[i]) / 5000.0), 2.0)
  }
}
