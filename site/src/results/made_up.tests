// Measurements with chosen formants, for tests. They're read from JSON, as saved ones are.
import json
import ../analysis/measurement { Measurement }
import ../analysis/track
import ../speech/phones { Speaker }
import ../speech/script
import ../speech/synthesis
import ../speech/word { Word }
import ./counting { Judged }
import ./vowel_space

pub fn word_of(speaker: Speaker, spelling: Str) -> Word {
  script.words_of(speaker).first_where(word => word.syllable.spelling == spelling)
    else panic("that isn't in the word list")
}

pub fn made_up(
  speaker: Speaker,
  spelling: Str,
  f1: Int,
  f2: Int,
  pitch: Int? = 120,
) -> Measurement {
  word = word_of(speaker, spelling)

  // It's off the midpoint, so that a test can tell the two apart.
  window =
    measurement.window_near(word.nucleus, word.nucleus.middle() + 800) else panic("it's clipped")
  text = json.fill(
    `{"word":?,"vowel":?,"window":?,"count":8,"pitch":?,"formants":{"f1":?,"f2":?,"f3":4000}}`,
    word.index,
    word.nucleus,
    window,
    pitch,
    f1,
    f2,
  )

  json.try_decode<Measurement>(text) else panic("that isn't a measurement")
}

// These aren't made up, but are what Measure the rest gives for the recording's first words.
pub fn judged_midpoints(count: Int) -> List<Judged> {
  samples = synthesis.recording()
  entries = script.words[..count].filter_map(word => measurement.at_midpoint(samples, word))
  counting.judge(vowel_space.tokens(entries), entry => {
    entry.doubts(samples, track.usual_track(samples, script.words[entry.word]))
  })
}
