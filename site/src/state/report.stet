// What the report is worked out from. Whether a measurement counts depends on its word's track, and
// a full notebook's tracks would hold up the page as it opens.
import ../results/counting { Judged }
import ../speech/script
import ./recording
import ./saved

const words_a_frame = 6

live untracked =
  saved.in_order.map(entry => entry.word).filter(word => not recording.tracks.has(word))

// This is none until all of it is known, so that no figure is shown and then corrected.
pub live judged: List<Judged>? = if @untracked.is_empty() { judge_now() } else { none }

task track_measured_words {
  loop {
    await until not @untracked.is_empty()
    for word in @untracked[..min(words_a_frame, @untracked.size)] {
      recording.keep_track_of(script.words[word])
    }

    if not @untracked.is_empty() { _ = await Window.next_frame() }
  }
}

// A download doesn't wait, so this tracks any word that's still to do.
pub fn judge_now() -> List<Judged> {
  counting.judge(saved.tokens, entry => recording.doubts_about(entry))
}
