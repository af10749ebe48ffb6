// What the analysis finds in one window of the recording. Every pitch that the page shows or saves
// comes from `pitch_in`.
import json { Json }
import ../speech/span { Span, samples_per_ms }
import ../speech/word { Word }
import ./formants { FormantCount }
import ./pitch

// The analysis looks at 40 ms at a time, whatever the spectrogram's own window is.
pub const window_size = 40 * samples_per_ms

pub type Hertz = Int where 1 <= it <= 8000

pub data Formants { f1: Hertz, f2: Hertz, f3: Hertz }
pub Formants is Json

pub fn window_around(at: Size) -> Span {
  require at >= window_size / 2

  // 320 samples are 20 ms. The number is bare, so that a slip in `window_size` can't change it too.
  claim result.start == at - 320 and result.end == at + 320

  Span { start: at - window_size / 2, end: at + window_size / 2 }
}

// Noise can repeat itself by chance, so the sound alone isn't trusted: the labels have to agree
// that the voice is on.
pub fn pitch_in(samples: [F64], word: Word, window: Span) -> Hertz? {
  require window.end <= samples.size

  // Every sample behind a pitch is in a sound that's labeled as voiced.
  claim if result is not none {
    every at in window.start..window.end {
      word.labels().any(label => label.is_voiced and label.span.has(at))
    }
  }

  // A window that touches the pause between words, or a voiceless sound, has no pitch.
  claim if not word.span.covers(window) { result is none }
  claim every label in word.labels() {
    if not label.is_voiced and (any at in window.start..window.end { label.span.has(at) }) {
      result is none
    }
  }

  claim if result is not none { word.is_voiced_throughout(window.start, window.end) }
  claim if pitch.is_silent(samples[window.start..window.end]) { result is none }

  if not (try word.voiced_span()).covers(window) { return none }
  nearest_hertz(try pitch.pitch_of(samples[window.start..window.end]))
}

// Returns none if there are fewer than three.
pub fn formants_in(samples: [F64], count: FormantCount) -> Formants? {
  [f1, f2, f3, ..] = formants.formants_of(samples, count) else return none
  Formants { f1: try nearest_hertz(f1), f2: try nearest_hertz(f2), f3: try nearest_hertz(f3) }
}

pub fn nearest_hertz(frequency: F64) -> Hertz? { Hertz.of(try frequency.round().to_int()) }
