// The sound, which is made once as the page opens, and its tracks.
import ../analysis/measurement { Measurement }
import ../analysis/track { Quantity, Track }
import ../speech/script
import ../speech/synthesis
import ../speech/word { Word }
import ./camera

pub var samples = synthesis.recording()

// Each word's track with its speaker's usual number of formants, by the word's index.
pub var tracks = Map<Int, Track>()

// Tracking it all takes a second or so, so it's done a word at a time, nearest to the view first.
task track_words {
  while next_untracked() is some(word) {
    keep_track_of(word)
    _ = await Window.next_frame()
  }
}

pub fn keep_track_of(word: Word) { @tracks[word.index] = track.usual_track(@samples, word) }

// A word that the task hasn't reached is tracked here, so the answer is the same at any moment.
pub fn doubts_about(entry: Measurement) -> List<Quantity> {
  if @tracks.get(entry.word) is some(usual) { return entry.doubts(@samples, usual) }
  entry.doubts(@samples, track.usual_track(@samples, script.words[entry.word]))
}

fn next_untracked() -> Word? {
  middle = camera.shown.span.middle()
  script.words
    .filter(word => not @tracks.has(word.index))
    .min_by(word => (word.span.middle() - middle).abs())
}
