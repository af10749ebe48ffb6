import ../results/made_up { judged_midpoints }
import ../speech/script

test "normalizing brings every good dot nearest to its own vowel" {
  set_time_limit(120s)
  shown = plot(:normalized, Speaker.all, judged_midpoints(script.word_count))
  letters = shown.spaces[0].letters
  good = shown.dots.filter(dot => not dot.is_hollow)
  expect good.size == 165 and shown.spaces[0].textbook.is_empty()
  for dot in good {
    nearest = letters.min_by(one => (one.at.f1 - dot.at.f1).hypot(one.at.f2 - dot.at.f2))
    expect nearest?.vowel == dot.token.word.syllable.vowel and nearest?.at == dot.home
  }
}

test "a place stands for each speaker's own frequencies, unless they'd be below zero" {
  set_time_limit(120s)
  shown = plot(:normalized, Speaker.all, judged_midpoints(60))
  expect shown.spot_at(:tom, Position { f1: -1.0, f2: 0.0 }) == Spot { f1: 360, f2: 1423 }
  expect shown.spot_at(:tom, Position { f1: 0.0, f2: -3.0 }) is none
  expect shown.spot_at(:pip, Position { f1: -1.0, f2: 0.0 }) is none
}

test "each ellipse is centered on its letter, pooling the speakers, and is inside the plot" {
  set_time_limit(120s)
  shown = plot(:normalized, Speaker.all, judged_midpoints(script.word_count))
  expect shown.ellipses.map(ellipse => ellipse.vowel) == Vowel.all
  for i, ellipse in shown.ellipses {
    (middle, letter) = (spread.mean(ellipse.outline), shown.spaces[0].letters[i].at)
    expect middle.f1.is_near(letter.f1, 1e-9) and middle.f2.is_near(letter.f2, 1e-9)
    expect ellipse.outline.all(at => shown.axes.extent.has(at))
  }
}

test "a normalized letter keeps clear of an outlier that's beside its mean" {
  set_time_limit(120s)
  shown = plot(:normalized, [:tom], judged_midpoints(60))

  // Tom misreads "bed" as "bead", just above and to the right of his i.
  expect shown.spaces[0].letters[0].corner != corners[0]
  expect shown.spaces[0].letters[1].corner == corners[0]
}

expect reason(:lacks([:kit, :goose])) == " without a counted measurement of ɪ u"
expect reason(:no_spread) == ", since every vowel has the same mean F1 or F2"
