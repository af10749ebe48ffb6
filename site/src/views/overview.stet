// The whole recording in one strip, which also moves the scope along it.
import ../picture/waveform
import ../speech/phones { Speaker }
import ../speech/script
import ../speech/span { Span }
import ../state/bench
import ../state/camera
import ../state/recording
import ../state/saved

const whole = Span { start: 0, end: script.length }

pub view Overview() {
  var is_held = false
  live outline = waveform.outline(recording.samples, whole, 1200)

  fn scrub(event: PointerEvent) {
    if @is_held {
      camera.center_on(
        (F64(script.length) * event.x / event.width).to_int_clamped(0, script.length)
      )
    }
  }

  <div
    class="overview"
    on.pointerdown={
      @is_held = event.button == 0
      scrub(event)
    }
    on.pointermove={scrub(event)}
    on.pointerup={@is_held = false}
    on.pointercancel={@is_held = false}
  >
    <svg
      viewBox="0 -100 1200 200"
      preserveAspectRatio="none"
      role="img"
      aria-label="The whole recording"
    >
      <path d={@outline}/>
    </svg>
    for speaker in Speaker.all {
      <span class="speaker" style.left="{percent_of(script.words_of(speaker)[0].turn.start)}%">
        <b>{speaker.label}</b>", a {speaker.kind}"
      </span>
    }
    for token in saved.tokens key token.word.index {
      <span class="done" style.left="{percent_of(token.measurement.at())}%"></span>
    }
    for word in bench.flagged_words {
      <span class="flagged" style.left="{percent_of(word.nucleus.middle())}%"></span>
    }
    <span
      class="in-view"
      style.left="{percent_of(camera.shown.span.start)}%"
      style.width="{percent_of(camera.shown.span.size())}%"
    ></span>
  </div>
}

fn percent_of(samples: Int) -> F64 { (100.0 * F64(samples) / F64(script.length)).round_to(3) }
