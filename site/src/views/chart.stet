// The vowel chart, on which each accepted measurement is a dot.
import ../picture/chart_axes { Axes, height, width }
import ../picture/plot { Dot, Plot }
import ../results/vowel_space { Spot }
import ../state/bench
import ../state/player
import ./chart_parts { Backdrop, Mark }
import ./revisit { revisit }

pub view Chart(shown: Plot, is_sketch: Bool) {
  live axes = shown.axes
  live in_hand = bench.found.map(found => vowel_space.spot_of(found).position())
  var sung: Spot? = none

  // Where on the plot that was, which is where the arrow keys go on from.
  var place = (width / 2.0, height / 2.0)

  fn sing_at(x: F64, y: F64) {
    spot = @axes.spot_at(x, y)
    player.sing(bench.word.speaker, spot.f1, spot.f2)
    @sung = spot
    @place = (x, y)
  }

  fn sing_by_key(event: KeyEvent) {
    if event.shift or event.ctrl or event.alt or event.meta { return }
    (dx, dy) = step_for(event.key) else return
    event.prevent_default()
    event.stop_propagation()
    sing_at((@place.0 + dx).clamp(0.0, width), (@place.1 + dy).clamp(0.0, height))
  }

  <svg
    class="chart"
    class.compares={shown.is_colored_by_speaker()}
    viewBox="-2 -38 428 462"
    role="group"
    aria-label="Vowel chart"
    aria-busy={is_sketch}
  >
    <rect
      class="plot"
      width={width}
      height={height}
      rx="6"
      role="button"
      tabindex="0"
      aria-label="Hear a place on the chart, and choose it with the arrow keys"
      on.click={sing_at(event.x * width / event.width, event.y * height / event.height)}
      on.keydown={sing_by_key(event)}
    />
    <Backdrop shown={shown}/>
    if @sung is some(spot) {
      (x, y) = (@axes.x(F64(spot.f2)), @axes.y(F64(spot.f1)))
      <g class="sung" key={spot} transform="translate({x} {y})">
        <circle r="22"/>
        <text y={if y < 50.0 { 36 } else { -28 }}>"F1 {spot.f1}, F2 {spot.f2}"</text>
      </g>
    }
    for dot in shown.dots_in_layers() key dot.token.word.index {
      <DotButton dot={dot} axes={@axes} radius={shown.dot_radius()}/>
    }
    if @in_hand is some(at) and @axes.extent.has(at) {
      <g class="sight" transform="translate({@axes.x(at.f2)} {@axes.y(at.f1)})">
        <path d="M-15 0h8M7 0h8M0 -15v8M0 7v8"/>
      </g>
    }
  </svg>
}

table step_for(key: Str) -> (F64, F64)? {
  "ArrowLeft"    => (-20.0, 0.0)
  "ArrowRight"   => (20.0, 0.0)
  "ArrowUp"      => (0.0, -20.0)
  "ArrowDown"    => (0.0, 20.0)
  "Enter" or " " => (0.0, 0.0)
  else           => none
}

// The mark is only drawn, and a clear circle on top of it takes the clicks and the keys.
view DotButton(dot: Dot, axes: Axes, radius: F64) {
  live word = dot.token.word
  live spot = dot.token.spot()
  live name = "{@word.speaker.label}’s “{@word.syllable.spelling}”: F1 {@spot.f1} Hz, F2 {@spot.f2} Hz"
    + if dot.is_hollow { ", left out" } else { "" }

  <Mark dot={dot} axes={axes} radius={radius}>
    <circle
      class="dot"
      cx={axes.x(dot.at.f2)}
      cy={axes.y(dot.at.f1)}
      r={radius}
      role="button"
      tabindex={if dot.token.is_outlier() { 0 } else { -1 }}
      aria-label={@name}
      data-tip={@name}
      on.click={revisit(@word.index)}
      on.keydown.enter={revisit(@word.index)}
      on.keydown.space.prevent={revisit(@word.index)}
    />
  </Mark>
}
