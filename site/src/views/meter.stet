// The panel under the scope, which shows what the window measures and accepts it.
import icons { Icon }
import ../picture/viewport
import ../analysis/ends
import ../analysis/formants { FormantCount }
import ../analysis/reading { Hertz }
import ../analysis/track { Quantity }
import ../state/bench
import ../state/camera
import ../state/changes
import ../state/player
import ./advice { Advice }
import ./icon_button { IconButton }
import ./storage_warnings { UnsavedBadge }

pub view Meter() {
  live word = bench.word

  <section class="meter" aria-label="Measurement">
    <div class="subject">
      <button
        class="plain symbol ipa"
        aria-label="Hear this word"
        data-tip="Hear this word"
        on.click={player.play(@word.span)}
      >
        {@word.syllable.vowel.symbol}<Icon name={icons.volume_2}/>
      </button>
      <hgroup>
        <h2>"“{@word.syllable.spelling}”"</h2>
        <p>"{@word.speaker.label}, {@word.nucleus.milliseconds()} ms"</p>
      </hgroup>
    </div>
    <dl class="readings">
      <Reading quantity={:f1} value={bench.found?.formants.f1}/>
      <Reading quantity={:f2} value={bench.found?.formants.f2}/>
      <Reading quantity={:f3} value={bench.found?.formants.f3}/>
      <Reading quantity={:pitch} value={bench.found?.pitch}/>
    </dl>
    <CountStepper/>
    <Advice/>
    <Verdict/>
    <UnsavedBadge/>
  </section>
}

view Verdict() {
  claim never uses viewport.Viewport.new
  claim never uses camera.set_sharpness

  // A doubt never stands in the way of accepting, and nor does an end that has no F2.
  claim never uses track.doubts
  claim never uses ends.ends_of

  <div class="verdict">
    <button
      class="primary"
      aria-busy={changes.accept.running}
      disabled={not bench.can_accept}
      on.click={changes.accept()}
    >
      <Icon name={icons.check}/>
      if bench.accepted is none {
        "Accept"
      } else if bench.accepted == bench.found {
        "Accepted"
      } else {
        "Replace"
      }
    </button>
    if bench.accepted is not none {
      <button class="ghost" on.click={changes.remove(bench.word.index)}>"Remove"</button>
    }
  </div>
}

view Reading(quantity: Quantity, value: Hertz?) {
  <div class={quantity.name} class.doubted={bench.doubts.has(quantity)}>
    <dt>{quantity.label}</dt>
    <dd>
      if value is some(hertz) { "{hertz} " <small>"Hz"</small> } else { "none" }
    </dd>
  </div>
}

view CountStepper() {
  live count = bench.formant_count

  <div class="stepper" role="group" aria-label="Formants to fit">
    <span
      tabindex="0"
      data-tip="How many resonances the tracker fits below 8 kHz, in this word. {bench.word.speaker.label} has {bench.word.speaker.formant_count}."
    >
      "Formants to fit"
    </span>
    <IconButton
      label="Fewer formants"
      icon={icons.minus}
      disabled={FormantCount.of(@count - 1) is none}
      on.click={bench.change_formant_count(-1)}
    />
    <output>"{@count}"</output>
    <IconButton
      label="More formants"
      icon={icons.plus}
      disabled={FormantCount.of(@count + 1) is none}
      on.click={bench.change_formant_count(1)}
    />
  </div>
}
