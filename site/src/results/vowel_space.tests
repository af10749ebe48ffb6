import ../analysis/measurement
import ../analysis/reading { Hertz }
import ../speech/synthesis
import ./made_up { made_up }

fn outliers(entries: [Measurement]) -> List<Text> {
  tokens(entries).filter(token => token.is_outlier()).map(token => token.word.syllable.spelling)
}

expect averaged_median([7, 1, 4]) == 4
expect averaged_median([10, 1, 4, 8]) == 6

test "a vowel's first two measurements are judged by the textbook" {
  expect outliers([made_up(:tom, "heed", 351, 2290), made_up(:tom, "seat", 352, 2290)]) == ["seat"]
  expect outliers([made_up(:tom, "heed", 270, 2748), made_up(:tom, "seat", 270, 2749)]) == ["seat"]
}

test "a formant that's too low strays by the same ratio as one that's too high" {
  expect outliers([made_up(:tom, "heed", 208, 2290), made_up(:tom, "seat", 207, 2290)]) == ["seat"]
  expect outliers([made_up(:tom, "heed", 270, 1909), made_up(:tom, "seat", 270, 1908)]) == ["seat"]
}

test "one wild measurement never makes outliers of the good ones" (f1: Hertz, f2: Hertz) {
  good = [
    made_up(:tom, "heed", 260, 2250), made_up(:tom, "beak", 290, 2350),
    made_up(:tom, "team", 275, 2200),
  ]
  found = outliers(good[..each(0..=3)] + [made_up(:tom, "seat", f1, f2)])
  expect found.all(word => word == "seat")
  if f1 > 400 or f2 < 1800 { expect found == ["seat"] }
}

test "from the third on, they're judged by each other" {
  entries = [
    made_up(:tom, "heed", 500, 1500),
    made_up(:tom, "seat", 520, 1550),
    made_up(:tom, "beak", 270, 2290),
  ]

  expect outliers(entries) == ["beak"]
  expect tokens(entries)[2].usual == Spot { f1: 500, f2: 1550 }
}

test "another speaker or another vowel is no peer" {
  entries = [
    made_up(:tom, "heed", 270, 2290),
    made_up(:pip, "heed", 360, 3050),
    made_up(:pip, "beak", 370, 3100),
    made_up(:tom, "hod", 730, 1090),
    made_up(:tom, "pot", 740, 1100),
  ]

  expect outliers(entries).is_empty()
}

test "at the vowels' midpoints, the outliers are just the squeaks and the misread words" {
  samples = synthesis.recording()
  entries = script.words.filter(word => word.delivery != :clipped).map(word => {
    measurement.measure(samples, word, word.nucleus.middle(), word.speaker.formant_count)
  })

  for token in tokens(entries) {
    expect token.is_outlier() == (token.word.delivery is :squeak | :misread(_))
  }
}
