// The waveform, the spectrogram and the labels, which move and zoom as one.
import extra/gestures
import ../speech/span { Span, time_text }
import ../state/bench
import ../state/camera
import ../state/player
import ./lanes
import ./stretch { Stretch, percent_across }
import ./tracks

pub view Scope() {
  var pointers = gestures.Pointers.new()

  // A drag that starts on the measuring window slides that, and any other moves the picture. This
  // is where the window's middle has been dragged to, from 0 to 1 across.
  var dragged_to: F64? = none

  fn press(event: PointerEvent) {
    @pointers.press(event)
    if @pointers.count() > 1 { @dragged_to = none }
  }

  fn move(event: PointerEvent) {
    motion = @pointers.move(event) else return
    before = @dragged_to else return camera.follow(motion, event.width)
    place = before + motion.dx / event.width
    @dragged_to = place
    bench.slide_to(camera.shown.moment_at(place))
  }

  <div
    class="scope"
    on.pointerdown={if event.button == 0 { press(event) }}
    on.pointermove={move(event)}
    on.pointerup={
      if @pointers.lift(event) { bench.point_at(moment_under(event)) }
      @dragged_to = none
    }
    on.pointercancel={
      @pointers.cancel(event)
      @dragged_to = none
    }
    on.wheel={turn_wheel(event)}
  >
    <lanes.Waveform/>
    <lanes.Spectrogram/>
    <tracks.PitchLane/>
    <lanes.Labels/>
    <lanes.TimeAxis/>
    if player.playhead is some(at) and camera.shown.span.has(at) {
      <div class="playhead" style.left="{percent_across(at)}%"></div>
    }
    <Stretch span={bench.word.nucleus} class="chosen-vowel"></Stretch>
    if bench.window is some(window) {
      <MeasuringWindow
        window={window}
        on.grab={@dragged_to = camera.shown.place_of(window.middle())}
      />
    }
  </div>
}

view MeasuringWindow(window: Span, on.grab) {
  <Stretch
    span={window}
    class="window"
    tabindex="0"
    role="slider"
    aria-label="Measuring window"
    aria-valuemin={bench.word.nucleus.start}
    aria-valuemax={bench.word.nucleus.end}
    aria-valuenow={window.middle()}
    aria-valuetext={time_text(window.middle())}
    on.pointerdown={if event.button == 0 { on.grab() }}
  ></Stretch>
}

fn moment_under(event: PointerEvent) -> Int { camera.shown.moment_at(event.x / event.width) }

// A plain turn up or down is left to scroll the page.
fn turn_wheel(event: PointerEvent) {
  motion = gestures.wheel(event)
  if motion.scale == 1.0 and motion.dx.abs() <= motion.dy.abs() { return }
  event.prevent_default()
  camera.follow(motion, event.width)
}
