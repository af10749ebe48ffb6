// The controls above the scope.
import icons { Icon }
import ../picture/spectrogram { Sharpness }
import ../state/bench
import ../state/camera

pub view Toolbar() {
  <div class="toolbar">
    <button
      class="ghost next-flag"
      disabled={bench.flagged_words.is_empty()}
      on.click={bench.go_to_next_flag()}
    >
      <Icon name={icons.flag}/>"Next flag"
    </button>
    <div class="segmented end" role="group" aria-label="Sharpness">
      for choice in Sharpness.all {
        <button aria-pressed={camera.sharpness == choice} on.click={camera.set_sharpness(choice)}>
          {choice.label}
        </button>
      }
    </div>
    <button
      class="ghost icon"
      aria-label="Zoom out"
      disabled={not camera.can_zoom_out}
      on.click={camera.zoom(0.5)}
    >
      <Icon name={icons.zoom_out}/>
    </button>
    <button
      class="ghost icon"
      aria-label="Zoom in"
      disabled={not camera.can_zoom_in}
      on.click={camera.zoom(2.0)}
    >
      <Icon name={icons.zoom_in}/>
    </button>
  </div>
}
