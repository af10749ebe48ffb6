// Whose measurements the report shows, on which scale, and what it's worked out from.
import ../picture/chart_axes { Scale }
import ../results/counting { Judged }
import ../speech/phones { Speaker }
import ../speech/script
import ./bench
import ./recording
import ./saved

var shows_everyone = false
pub var scale = Scale.hertz

// The report always includes whoever is being measured, so a new dot is never out of sight. None
// stands for everyone.
pub live chosen: Speaker? = if @shows_everyone { none } else { some(bench.word.speaker) }
pub live speakers: List<Speaker> = if @chosen is some(speaker) { [speaker] } else { Speaker.all }

pub fn choose(choice: Speaker?) {
  @shows_everyone = choice is none
  if choice is some(speaker) and speaker != bench.word.speaker {
    bench.go_to_word(script.words_of(speaker)[0].index)
  }
}

pub fn set_scale(choice: Scale) { @scale = choice }

// Whether a measurement counts depends on its word's track, and a full notebook's tracks would hold
// up the page as it opens.
const words_a_frame = 6

live untracked =
  saved.in_order.map(entry => entry.word).filter(word => not recording.tracks.has(word))

// This is none until all of it is known, so that no figure is shown and then corrected.
pub live judged: List<Judged>? = if @untracked.is_empty() { judge_now() } else { none }

task track_measured_words {
  loop {
    await until not @untracked.is_empty()
    for word in @untracked[..min(words_a_frame, @untracked.size)] {
      recording.keep_track_of(script.words[word])
    }

    if not @untracked.is_empty() { _ = await Window.next_frame() }
  }
}

// A download doesn't wait, so this tracks any word that's still to do.
pub fn judge_now() -> List<Judged> {
  counting.judge(saved.tokens, entry => recording.doubts_about(entry))
}
