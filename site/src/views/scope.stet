// The waveform, the spectrogram and the labels, which move and zoom as one.
import extra/gestures
import ../state/camera
import ./lanes
import ./tracks

pub view Scope() {
  var pointers = gestures.Pointers.new()

  <div
    class="scope"
    on.pointerdown={if event.button == 0 { @pointers.press(event) }}
    on.pointermove={if @pointers.move(event) is some(motion) { camera.follow(motion, event.width) }}
    on.pointerup={@pointers.lift(event)}
    on.pointercancel={@pointers.cancel(event)}
    on.wheel={turn_wheel(event)}
  >
    <lanes.Waveform/>
    <lanes.Spectrogram/>
    <tracks.PitchLane/>
    <lanes.Labels/>
    <lanes.TimeAxis/>
  </div>
}

// A plain turn up or down is left to scroll the page.
fn turn_wheel(event: PointerEvent) {
  motion = gestures.wheel(event)
  if motion.scale == 1.0 and motion.dx.abs() <= motion.dy.abs() { return }
  event.prevent_default()
  camera.follow(motion, event.width)
}
