// The strips that share the scope's time axis.
import browser
import ../picture/spectrogram { top_hertz }
import ../picture/waveform
import ../speech/script
import ../speech/span { time_text }
import ../state/bench
import ../state/camera
import ../state/recording
import ../state/saved
import ./slice_view { SliceView }
import ./stretch { Stretch, percent_across }
import ./tracks

pub view Waveform() {
  live outline = waveform.outline(recording.samples, camera.shown.span, 1000)

  <div class="lane waveform">
    <span class="lane-name">"Wave"</span>
    <svg viewBox="0 -90 1000 180" preserveAspectRatio="none" role="img" aria-label="Waveform">
      <path d={@outline}/>
    </svg>
  </div>
}

pub view Spectrogram() {
  // Where the mouse is, from 0 to 1 across and down.
  var pointer: (F64, F64)? = none

  // Where the arrow keys have put the ruler, in hertz, while the picture has the focus.
  var ruled: Int? = none

  fn move_ruler(step: Int) { @ruled = ((@ruled else 1000) + step).clamp(0, top_hertz) }

  task repaint {
    restart on camera.shown, camera.sharpness

    await next_draw()
    paint(document.element("canvas#spectrogram"))
  }

  <div
    class="lane spectrogram"
    on.pointermove={@pointer = (event.x / event.width, event.y / event.height)}
    on.pointerleave={@pointer = none}
  >
    <canvas
      id="spectrogram"
      role="img"
      tabindex="0"
      aria-label="Spectrogram"
      on.keydown.up.prevent={move_ruler(50)}
      on.keydown.down.prevent={move_ruler(-50)}
      on.blur={@ruled = none}
    ></canvas>
    <tracks.FormantDots/>
    if @ruled is some(hertz) {
      <Ruler at={bench.focus} down={1.0 - F64(hertz) / F64(top_hertz)}/>
    } else if @pointer is some((across, down)) {
      <Ruler at={camera.shown.moment_at(across)} down={down}/>
    }
    <SliceView/>
    for hertz in 1000..top_hertz by 1000 {
      <span class="scale" style.bottom="{100 * hertz / top_hertz}%">"{hertz / 1000} kHz"</span>
    }
  </div>
}

// Lets a student read a band's frequency by eye, to check the tracker.
view Ruler(at: Int, down: F64) {
  live hertz = (F64(top_hertz) * (1.0 - down) / 10.0).round() * 10.0

  <div class="ruler" style.top="{100.0 * down}%">
    <span>"{@hertz.to_fixed(0)} Hz at {time_text(at)}"</span>
  </div>
}

fn paint(canvas: HTMLCanvasElement) {
  pen = canvas.get_context("2d") else return
  pixels = spectrogram.pixels(recording.samples, camera.shown, camera.sharpness)
  canvas.width = camera.sharpness.columns
  canvas.height = camera.sharpness.rows()
  pen.put_image_data(ImageData(Uint8ClampedArray(pixels), canvas.width), 0, 0)
}

pub view Labels() {
  live words = script.words_in(camera.shown.span)

  <div class="lane sounds">
    <span class="lane-name">"Sound"</span>
    <div class="tier">
      if camera.shows_tracks {
        for word in @words {
          for i, label in word.labels() key i {
            <Stretch
              span={label.span}
              class="label ipa"
              class.vowel={i == 1}
              class.measured={i == 1 and saved.entries.has(word.index)}
            >
              <span>{label.symbol}</span>
            </Stretch>
          }
        }
      }
    </div>
  </div>
  <div class="lane words">
    <span class="lane-name">"Word"</span>
    <div class="tier">
      for word in @words {
        <Stretch span={word.span} class="label"><span>{word.syllable.spelling}</span></Stretch>
      }
    </div>
  </div>
}

pub view TimeAxis() {
  <div class="lane time-axis">
    // A tick at the very edge has no room for its label.
    for tick in camera.shown.ticks().filter(tick => percent_across(tick.at) < 94.0) {
      <span style.left="{percent_across(tick.at)}%">{tick.label}</span>
    }
  </div>
}
