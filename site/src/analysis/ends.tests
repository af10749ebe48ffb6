import ../results/made_up { word_of }
import ../speech/script
import ../speech/synthesis
import ./track

fn vowel_of(spelling: Str) -> Span { word_of(:tom, spelling).nucleus }

fn times(vowel: Span) -> List<Text> {
  [10, 90].map(percent => span.time_text(window_at(vowel, percent).middle()))
}

expect times(vowel_of("heed")) == ["0.38 s", "0.61 s"]

test "a tie goes to the later frame" {
  pot = vowel_of("pot")
  expect 10 * pot.start + pot.size() == 10 * 51_125 * samples_per_ms
  expect times(pot)[0] == "51.13 s"
}

test "in a short vowel, the windows stop short of the consonants" {
  // The frames nearest to 10% and 90% are at 20.43 and 20.58 s, under 20 ms from the boundaries.
  soot = vowel_of("soot")
  expect soot == Span { start: 20_415 * samples_per_ms, end: 20_594 * samples_per_ms }
  expect times(soot) == ["20.44 s", "20.57 s"]
}

test "in every word, each figure is the nearest dot of the F2 track, wherever the window was" {
  set_time_limit(120s)
  samples = synthesis.recording()
  for word in script.words.filter(word => word.delivery != :clipped) {
    (vowel, count) = (word.nucleus, word.speaker.formant_count + word.index % 3)
    inside = track.track(samples, word, count).frames
      .filter(frame => vowel.start + 320 <= frame.at <= vowel.end - 320)
    expected = [1, 9].map(tenths => {
      moment = 10 * vowel.start + tenths * vowel.size()
      inside.min_by(frame => ((10 * frame.at - moment).abs(), -frame.at))?.value(:f2)
    })

    for at in [vowel.start, vowel.middle()] {
      found = ends_of(samples, measurement.measure(samples, word, at, count))
      expect [found.f2_10, found.f2_90] == expected
    }
  }
}

test "a din outside the vowel changes neither figure" {
  samples = synthesis.recording()
  word = word_of(:tom, each("heed", "soot", "kid"))
  din = List.filled_by(word.turn.end, i => {
    if word.nucleus.has(i) { samples[i] } else { F64(i % 7) - 3.0 }
  })

  entry = measurement.measure(samples, word, word.nucleus.middle(), 8)
  expect ends_of(din, entry) == ends_of(samples, entry)
}
