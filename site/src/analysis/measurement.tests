import ../speech/script
import ../speech/synthesis

test "the window follows the pointer to the nearest frame, and stops at the vowel's boundaries" {
  vowel = Span { start: 1000, end: 3000 }
  expect window_near(vowel, 1999) == Span { start: 1600, end: 2240 }
  expect window_near(vowel, 2000) == Span { start: 1760, end: 2400 }
  expect window_near(vowel, -7) == Span { start: 1120, end: 1760 }
  expect window_near(vowel, 99_999) == Span { start: 2240, end: 2880 }
}

test "a vowel of 50 ms has a window, and one that's a sample shorter has none" (start: u16) {
  expect window_near(Span { start, end: Int(start) + 800 }, 0) is not none
  expect window_near(Span { start, end: Int(start) + 799 }, 0) is none
}

test "just the clipped vowels are refused" {
  samples = synthesis.recording()
  for word in script.words {
    found = outcome(samples, word, word.nucleus.middle(), word.speaker.formant_count)
    expect if word.delivery == :clipped {
      found == :refused(:too_short)
    } else {
      found is :measured(_)
    }
  }
}

test "a din outside the vowel changes nothing, even for a measurement at its very edge" {
  samples = synthesis.recording()
  word = script.words[each(0, 21, 34, 60, 179)]
  din = List.filled_by(word.turn.end, i => {
    if word.nucleus.has(i) { samples[i] } else { F64(i % 7) - 3.0 }
  })

  for at in [0, word.nucleus.middle(), script.length] {
    expect measure(din, word, at, 7) == measure(samples, word, at, 7)
  }
}

test "a measurement is the track's frame at that moment" {
  samples = synthesis.recording()
  word = script.words[2]
  for frame in track.track(samples, word, 8).frames.filter(frame => frame.formants is not none) {
    found = measure(samples, word, frame.at, 8)
    expect found.at() == frame.at
      and found.pitch == frame.pitch
      and found.formants == frame.formants
  }
}

test "a vowel in which three formants can't be found is refused" {
  word = script.words[0]
  expect measure(List.filled(word.turn.end, 0.0), word, 0, 8) fails Refusal.too_few_formants
}
