// The meter's line of advice: why a vowel is refused, what looks wrong, or what to do next.
import ../analysis/measurement { Measurement, shortest_vowel_ms }
import ../analysis/track { Quantity }
import ../results/wording { listed }
import ../speech/span { time_text }
import ../state/bench
import ../state/saved

pub view Advice() {
  <p class="advice" role="status">
    match bench.outcome {
      :refused(:too_short) => <span class="danger">
        "Too short to measure. This vowel lasts {bench.word.nucleus.milliseconds()} ms, and a measurement needs {shortest_vowel_ms}."
      </span>
      :refused(:too_few_formants) => <span class="danger">
        "The tracker can't find three formants here. Move the window, or fit more."
      </span>
      :measured(_) if not bench.doubts.is_empty() => <span class="warning">{doubts_story()}</span>
      :measured(reading) => if outlier_story() is some(story) {
        <span class="warning">{story}</span>
      } else {
        "{plain_advice(reading)}"
      }
    }
  </p>
}

// A track that's wrong throughout has no jump, and so no flag to move away from.
fn doubts_story() -> Text {
  jumping = bench.doubts.filter(quantity => bench.word_track.has_jump_in(quantity))
  steady = bench.doubts.filter(quantity => not jumping.has(quantity))
  of_jumps = if jumping.is_empty() {
    ""
  } else {
    "A sudden jump in {names(jumping)} is probably a tracking mistake. "
  }

  if steady.is_empty() { return of_jumps + remedy_for_jumps() }
  subject = "{names(steady)} {if steady.size == 1 { "is" } else { "are" }}"
  remedy = "To check, fit {bench.word.speaker.formant_count} formants."
  "{of_jumps}{subject} far from what’s usual in this word, and probably mistracked. {remedy}"
}

fn names(quantities: [Quantity]) -> Text { listed(quantities.map(quantity => quantity.label)) }

fn remedy_for_jumps() -> Text {
  usual = bench.word.speaker.formant_count
  if bench.formant_count == usual or bench.doubts == [:pitch] {
    "Move the window clear of the flags."
  } else {
    "Move the window, or fit {usual} formants."
  }
}

// Says what's odd about the reading, if it's the one that's on the chart as an outlier.
fn outlier_story() -> Text? {
  token =
    try saved.tokens.first_where(token => token.measurement == bench.found and token.is_outlier())
  (name, usual) = if token.f1_strays() { ("F1", token.usual.f1) } else { ("F2", token.usual.f2) }
  vowel = "{token.word.speaker.label}’s {token.word.syllable.vowel.symbol}"
  "An outlier: {vowel} usually has {name} near {usual} Hz. Are the dots on the bands, and was the right word said?"
}

fn plain_advice(reading: Measurement) -> Text {
  if bench.accepted is some(entry) {
    formants = "F1 {entry.formants.f1} Hz, F2 {entry.formants.f2} Hz"
    "On the chart: {formants}, measured at {time_text(entry.at())}."
  } else if bench.word.delivery == :whispered {
    "This word is whispered, so it has formants but no pitch."
  } else {
    "The window is at {time_text(reading.at())}. Drag it to where the bands are steady, or click there, and then accept."
  }
}
