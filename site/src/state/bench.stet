// The vowel that's being measured, and where in it the measuring window is.
import ../analysis/formants { FormantCount }
import ../analysis/measurement
import ../analysis/track { Track }
import ../speech/script
import ../speech/word { Word }
import ./camera
import ./recording

// The moment that the student chose. The window is as near to it as the vowel's boundaries allow.
var cursor: Int = script.words[0].nucleus.middle()

pub var formant_count: FormantCount = script.words[0].speaker.formant_count

live word_index = script.word_at(@cursor).index
pub live word: Word = script.words[@word_index]
pub live window = measurement.window_near(@word.nucleus, @cursor)
pub live word_track = track.track(recording.samples, @word, @formant_count)

// The chosen word is tracked with the student's own number of formants.
pub fn track_of(word: Word) -> Track? {
  if word.index == @word_index { @word_track } else { recording.tracks.get(word.index) }
}

// Moves the window to this moment, in whichever word is there.
pub fn point_at(at: Int) {
  next = script.word_at(at)
  if next.index != @word_index { @formant_count = next.speaker.formant_count }
  @cursor = at
}

// Moves the window, but not out of its word.
pub fn slide_to(at: Int) { @cursor = at.clamp(@word.nucleus.start, @word.nucleus.end) }

// Also brings that moment's word into view.
pub fn go_to(at: Int) {
  point_at(at)
  camera.bring_into_view(@word.span, at)
}

pub fn go_to_word(index: Int) {
  if script.words.get(index) is some(next) { go_to(next.nucleus.middle()) }
}

pub live flagged_words = script.words.filter(word => track_of(word)?.jumps.is_empty() == false)

// Goes to the next word that has a jump, and starts over after the last.
pub fn go_to_next_flag() {
  next = @flagged_words.first_where(word => word.index > @word_index)
    else @flagged_words.first()
    else return
  go_to_word(next.index)
}
