// The panel under the scope, which shows what the window measures and accepts it.
import icons { Icon }
import ../analysis/formants { FormantCount }
import ../analysis/measurement { Measurement, shortest_vowel_ms }
import ../analysis/reading { Hertz }
import ../analysis/track { Quantity }
import ../speech/span { time_text }
import ../state/bench
import ../state/player
import ../state/saved
import ./icon_button { IconButton }

pub view Meter() {
  live word = bench.word

  <section class="meter" aria-label="Measurement">
    <div class="subject">
      <button
        class="plain symbol ipa"
        aria-label="Hear this word"
        data-tip="Hear this word"
        on.click={player.play(@word.span)}
      >
        {@word.syllable.vowel.symbol}<Icon name={icons.volume_2}/>
      </button>
      <hgroup>
        <h2>"“{@word.syllable.spelling}”"</h2>
        <p>"{@word.speaker.label}, {@word.nucleus.milliseconds()} ms"</p>
      </hgroup>
    </div>
    <dl class="readings">
      <Reading quantity={:f1} value={bench.found?.formants.f1}/>
      <Reading quantity={:f2} value={bench.found?.formants.f2}/>
      <Reading quantity={:f3} value={bench.found?.formants.f3}/>
      <Reading quantity={:pitch} value={bench.found?.pitch}/>
    </dl>
    <CountStepper/>
    <Advice/>
    <div class="verdict">
      <button class="primary" disabled={not bench.can_accept} on.click={bench.accept()}>
        <Icon name={icons.check}/>
        if bench.accepted is none {
          "Accept"
        } else if bench.accepted == bench.found {
          "Accepted"
        } else {
          "Replace"
        }
      </button>
      if bench.accepted is not none {
        <button class="ghost" on.click={saved.remove(bench.word.index)}>"Remove"</button>
      }
    </div>
  </section>
}

view Reading(quantity: Quantity, value: Hertz?) {
  <div class={quantity.name} class.doubted={bench.doubts.has(quantity)}>
    <dt>{quantity.label}</dt>
    <dd>
      if value is some(hertz) { "{hertz} " <small>"Hz"</small> } else { "none" }
    </dd>
  </div>
}

view CountStepper() {
  live count = bench.formant_count

  <div class="stepper" role="group" aria-label="Formants to fit">
    <span data-tip="How many resonances the tracker fits below 8 kHz, in this word. {bench.word.speaker.label} has {bench.word.speaker.formant_count}.">
      "Formants to fit"
    </span>
    <IconButton
      label="Fewer formants"
      icon={icons.minus}
      disabled={FormantCount.of(@count - 1) is none}
      on.click={bench.change_formant_count(-1)}
    />
    <output>"{@count}"</output>
    <IconButton
      label="More formants"
      icon={icons.plus}
      disabled={FormantCount.of(@count + 1) is none}
      on.click={bench.change_formant_count(1)}
    />
  </div>
}

view Advice() {
  <p class="advice" role="status">
    match bench.outcome {
      :refused(:too_short) => <span class="danger">
        "Too short to measure. This vowel lasts {bench.word.nucleus.milliseconds()} ms, and a measurement needs {shortest_vowel_ms}."
      </span>
      :refused(:too_few_formants) => <span class="danger">
        "The tracker can't find three formants here. Move the window, or fit more."
      </span>
      :measured(_) if not bench.doubts.is_empty() => <span class="warning">
        "A sudden jump in {bench.doubts.map(it => it.label).join(" and ")} is probably a tracking mistake. Move the window clear of the flags."
      </span>
      :measured(reading) => if outlier_story() is some(story) {
        <span class="warning">{story}</span>
      } else {
        "{plain_advice(reading)}"
      }
    }
  </p>
}

// Says what's odd about the reading, if it's the one that's on the chart as an outlier.
fn outlier_story() -> Text? {
  token =
    try saved.tokens.first_where(token => token.measurement == bench.found and token.is_outlier())
  (name, usual) = if token.f1_strays() { ("F1", token.usual.f1) } else { ("F2", token.usual.f2) }
  vowel = "{token.word.speaker.label}’s {token.word.syllable.vowel.symbol}"
  "An outlier: {vowel} usually has {name} near {usual} Hz. Are the dots on the bands, and was the right word said?"
}

fn plain_advice(reading: Measurement) -> Text {
  if bench.accepted is some(entry) {
    formants = "F1 {entry.formants.f1} Hz, F2 {entry.formants.f2} Hz"
    "On the chart: {formants}, measured at {time_text(entry.at())}."
  } else if bench.word.delivery == :whispered {
    "This word is whispered, so it has formants but no pitch."
  } else {
    "The window is at {time_text(reading.at())}. Click or drag it to where the bands are steady, and accept."
  }
}
