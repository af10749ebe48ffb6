// Measuring one vowel. Nothing here knows about the zoom or the picture.
import json { Json }
import ../speech/span { Span, samples_per_ms }
import ../speech/word { Word }
import ./formants { FormantCount }
import ./reading { Formants, Hertz, window_size }
import ./track { Frame, Quantity, Track, frame_step }

// A vowel of this length always has room for a window that's centered on a frame.
pub const shortest_vowel_ms = 50

pub type Refusal = too_short | too_few_formants

// One comes from `measure` or from storage, and no other file can alter it. `word` is an index into
// the script, and `vowel` is that word's labeled boundaries.
pub type Measurement {
  pub readonly word: Size,
  pub readonly vowel: Span,
  pub readonly window: Span,
  pub readonly count: FormantCount,
  pub readonly pitch: Hertz?,
  pub readonly formants: Formants,
}
  claim @vowel.start <= @window.start and @window.end <= @vowel.end
  claim @vowel.end - @vowel.start >= shortest_vowel_ms * samples_per_ms

pub Measurement is Json

pub fn Measurement.at(self) -> Size { @window.middle() }

// Whether `measure` could have made this for that word, as far as the labels can tell.
pub fn Measurement.agrees_with(self, word: Word) -> Bool {
  @word == word.index
    and @vowel == word.nucleus
    and @window.end - @window.start == window_size
    and (@window.start + window_size / 2) % frame_step == 0
    and (@pitch is none or word.delivery != :whispered)
}

// This goes by what the recording has at the measurement's window and number of formants, so a
// figure that's been edited by hand isn't judged.
pub fn Measurement.doubts(self, samples: [F64], usual: Track) -> List<Quantity> {
  track.doubts(track.frame_at(samples, usual.word, @at(), @count), usual)
}

pub fn is_too_short(vowel: Span) -> Bool { vowel.milliseconds() < shortest_vowel_ms }

// The window that's nearest to `at`, of those that lie inside the vowel. It's centered on a frame,
// so that a measurement is the very dot that the student sees on the track.
pub fn window_near(vowel: Span, at: Int) -> Span? {
  claim (result is none) == (vowel.size() < shortest_vowel_ms * samples_per_ms)
  claim if result is some(window) { vowel.covers(window) and window.size() == window_size }

  // It's within half a frame of the moment that was asked for, unless that's too near an edge.
  // The numbers are bare, so that a slip in a constant can't change them too. In samples, 80 is
  // half a frame (5 ms), 320 is half a window (20 ms), and 400 is both together.
  claim if result is some(window) and vowel.start + 400 <= at < vowel.end - 400 {
    (window.start + 320 - at).abs() <= 80
  }

  if is_too_short(vowel) { return none }
  first = (vowel.start + window_size / 2).ceil_div(frame_step)
  last = (vowel.end - window_size / 2) / frame_step
  nearest = (at.clamp(vowel.start, vowel.end) + frame_step / 2) / frame_step
  reading.window_around(nearest.clamp(first, last) * frame_step)
}

pub fn measure(samples: [F64], word: Word, at: Int, count: FormantCount) -> Measurement {
  require word.nucleus.end <= samples.size

  // A vowel that's long enough is refused only if its window has no three formants.
  claim (fails Refusal.too_short) == (word.nucleus.size() < 50 * samples_per_ms)
  claim if window_near(word.nucleus, at) is some(window) {
    succeeds == (reading.formants_in(samples[window.start..window.end], count) is not none)
  }

  claim if succeeds { result.word == word.index and result.vowel == word.nucleus }
  claim if succeeds { result.agrees_with(word) }
  claim if succeeds and word.delivery == :whispered { result.pitch is none }

  // What it records is what it used, so the student can return to just that reading.
  claim if succeeds {
    result.window == window_near(word.nucleus, at)
      and result.count == count
      and result.pitch == reading.pitch_in(samples, word, result.window)
      and result.formants
        == reading.formants_in(samples[result.window.start..result.window.end], count)
  }

  window = window_near(word.nucleus, at) else fail Refusal.too_short
  formants =
    reading.formants_in(samples[window.start..window.end], count) else fail Refusal.too_few_formants
  pitch = reading.pitch_in(samples, word, window)
  Measurement { word: word.index, vowel: word.nucleus, window, count, pitch, formants }
}

pub type Outcome = measured(Measurement) | refused(Refusal)

pub fn outcome(samples: [F64], word: Word, at: Int, count: FormantCount) -> Outcome {
  :measured(measure(samples, word, at, count) catch refusal { return :refused(refusal) })
}

// What a script would do, with nobody looking. Returns none if the vowel is refused.
pub fn at_midpoint(samples: [F64], word: Word) -> Measurement? {
  claim match outcome(samples, word, word.nucleus.middle(), word.speaker.formant_count) {
    :measured(by_hand) => result == by_hand
    :refused(_) => result is none
  }

  measure(samples, word, word.nucleus.middle(), word.speaker.formant_count) catch _ { return none }
}

// Two recordings that agree inside a vowel give the same outcome, whatever is outside it.
pub proof fn uses_only_the_vowel(
  one: [F64],
  other: [F64],
  word: Word,
  at: Int,
  count: FormantCount,
) {
  require word.nucleus.end <= one.size and word.nucleus.end <= other.size
  require every i in word.nucleus.start..word.nucleus.end { identical(one[i], other[i]) }

  claim outcome(one, word, at, count) == outcome(other, word, at, count)
}

// The same goes for the measurements that "Measure the rest" takes.
pub proof fn midpoint_uses_only_the_vowel(one: [F64], other: [F64], word: Word) {
  require word.nucleus.end <= one.size and word.nucleus.end <= other.size
  require every i in word.nucleus.start..word.nucleus.end { identical(one[i], other[i]) }

  claim at_midpoint(one, word) == at_midpoint(other, word)
}

// What's doubted of a measurement that was really taken is its own figures.
pub proof fn doubts_its_own_figures(
  samples: [F64],
  usual: Track,
  at: Int,
  count: FormantCount,
  taken: Measurement,
) {
  require usual.word.nucleus.end <= samples.size
  require outcome(samples, usual.word, at, count) == :measured(taken)

  claim taken.doubts(samples, usual)
    == track.doubts(Frame { at: taken.at(), pitch: taken.pitch, formants: taken.formants }, usual)
}
