// The vowel that's being measured, and where in it the measuring window is.
import ../analysis/formants { FormantCount }
import ../analysis/measurement { Measurement }
import ../analysis/track { Track }
import ../speech/script
import ../speech/word { Word }
import ./camera
import ./recording
import ./saved

// The moment that the student chose. The window is as near to it as the vowel's boundaries allow.
var cursor: Int = script.words[0].nucleus.middle()

pub var formant_count: FormantCount = script.words[0].speaker.formant_count

live word_index = script.word_at(@cursor).index
pub live word: Word = script.words[@word_index]
pub live window = measurement.window_near(@word.nucleus, @cursor)
pub live focus: Int = @window?.middle() else @word.nucleus.middle()
pub live word_track = track.track(recording.samples, @word, @formant_count)
pub live outcome = measurement.outcome(recording.samples, @word, @cursor, @formant_count)
pub live found: Measurement? = if @outcome is :measured(reading) { reading } else { none }
pub live doubts = if @found is some(found) { recording.doubts_about(found) } else { [] }

pub live accepted: Measurement? = saved.entries.get(@word_index)
pub live can_accept = @found is not none and @found != @accepted

pub fn change_formant_count(step: Int) {
  @formant_count = FormantCount.of(@formant_count + step) else return
}

// The chosen word is tracked with the student's own number of formants.
pub fn track_of(word: Word) -> Track? {
  if word.index == @word_index { @word_track } else { recording.tracks.get(word.index) }
}

// Moves the window to this moment, in whichever word is there.
pub fn point_at(at: Int) {
  next = script.word_at(at)
  if next.index != @word_index {
    @formant_count = saved.entries.get(next.index)?.count else next.speaker.formant_count
  }

  @cursor = at
}

// Moves the window, but not out of its word.
pub fn slide_to(at: Int) {
  @cursor = at.clamp(@word.nucleus.start, @word.nucleus.end - 1)
}

pub fn nudge(frames: Int) {
  slide_to(@focus + frames * track.frame_step)
  if not camera.shown.span.has(@focus) { camera.center_on(@focus) }
}

// Returns to the word's accepted measurement, just as it was made, or else goes to its midpoint.
pub fn go_to_word(index: Int) {
  next = script.words.get(index) else return
  entry = saved.entries.get(index)
  @cursor = entry?.at() else next.nucleus.middle()
  @formant_count = entry?.count else next.speaker.formant_count
  camera.bring_into_view(next.span, @cursor)
}

pub live flagged_words = script.words.filter(word => track_of(word)?.jumps.is_empty() == false)

// Goes to the next word that has a jump, and starts over after the last.
pub fn go_to_next_flag() {
  next = @flagged_words.first_where(word => word.index > @word_index)
    else @flagged_words.first()
    else return
  go_to_word(next.index)

  // Up close, the whole word doesn't fit on the screen.
  jumps = @word_track.jumps
  if jumps.first() is some(first) and not jumps.any(jump => camera.shown.span.has(jump.at())) {
    camera.center_on(first.at())
  }
}
