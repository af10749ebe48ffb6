// The controls above the scope.
import icons { Icon }
import ../picture/spectrogram { Sharpness }
import ../speech/script
import ../state/bench
import ../state/camera
import ../state/player
import ./icon_button { IconButton }

pub view Toolbar() {
  // No zoom or sharpness button can change a saved measurement.
  claim never uses Storage.set

  <div class="toolbar">
    <button class="play" on.click={player.play_or_stop()}>
      if player.playhead is none {
        <Icon name={icons.play}/>"Play"
      } else {
        <Icon name={icons.square}/>"Stop"
      }
    </button>
    <IconButton
      label="Previous word"
      icon={icons.chevron_left}
      disabled={bench.word.index == 0}
      on.click={bench.go_to_word(bench.word.index - 1)}
    />
    <IconButton
      label="Next word"
      icon={icons.chevron_right}
      disabled={bench.word.index == script.word_count - 1}
      on.click={bench.go_to_word(bench.word.index + 1)}
    />
    <button
      class="ghost next-flag"
      disabled={bench.flagged_words.is_empty()}
      on.click={bench.go_to_next_flag()}
    >
      <Icon name={icons.flag}/>"Next flag"
    </button>
    <div class="segmented end" role="group" aria-label="Sharpness">
      for choice in Sharpness.all {
        <button aria-pressed={camera.sharpness == choice} on.click={camera.set_sharpness(choice)}>
          {choice.label}
        </button>
      }
    </div>
    <IconButton
      label="Zoom out"
      icon={icons.zoom_out}
      disabled={not camera.can_zoom_out}
      on.click={camera.zoom(0.5, bench.focus)}
    />
    <IconButton
      label="Zoom in"
      icon={icons.zoom_in}
      disabled={not camera.can_zoom_in}
      on.click={camera.zoom(2.0, bench.focus)}
    />
  </div>
}
