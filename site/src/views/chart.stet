// The vowel chart, on which each accepted measurement is a dot.
import ../picture/chart_axes { height, width }
import ../picture/chart_layout { corner_radius, outline_width, ring_radius, ring_width }
import ../picture/plot { Plot }
import ../results/vowel_space { Position }
import ../state/bench
import ../state/player
import ./chart_parts { Backdrop, Mark, Placed }
import ./revisit { revisit }

// The place that was last asked for, and what was heard there.
data Sung { at: Position, caption: Text }

pub view Chart(shown: Plot, is_sketch: Bool) {
  live axes = shown.axes
  live in_hand = if bench.found is some(found) {
    shown.position_of(bench.word.speaker, vowel_space.spot_of(found))
  } else {
    none
  }

  var sung: Sung? = none

  // Where on the plot that was, which is where the arrow keys go on from.
  var place = (width / 2.0, height / 2.0)

  fn sing_at(x: F64, y: F64) {
    (speaker, at) = (bench.word.speaker, @axes.position_at(x, y))
    if shown.spot_at(speaker, at) is some(spot) {
      player.sing(speaker, spot.f1, spot.f2)
      @sung = Sung { at, caption: "F1 {spot.f1}, F2 {spot.f2}" }
    } else {
      @sung = Sung { at, caption: "{speaker.label} has no vowel here" }
    }

    @place = (x, y)
  }

  fn sing_by_key(event: KeyEvent) {
    if event.shift or event.ctrl or event.alt or event.meta { return }
    (dx, dy) = step_for(event.key) else return
    event.prevent_default()
    event.stop_propagation()
    sing_at((@place.0 + dx).clamp(0.0, width), (@place.1 + dy).clamp(0.0, height))
  }

  <svg
    class="chart"
    class.compares={shown.telling() == :by_color}
    class.normalized={@axes.scale == :normalized}
    viewBox="-2 -38 428 462"
    role="group"
    aria-label="Vowel chart"
    aria-busy={is_sketch}
  >
    <rect
      class="plot"
      width={width}
      height={height}
      rx={corner_radius}
      role="button"
      tabindex="0"
      aria-label="Hear a place on the chart, and choose it with the arrow keys"
      on.click={sing_at(event.x * width / event.width, event.y * height / event.height)}
      on.keydown={sing_by_key(event)}
    />
    <Backdrop shown={shown}/>
    if @sung is some(sung) {
      (x, y) = (@axes.x(sung.at.f2), @axes.y(sung.at.f1))
      <g class="sung" key="{@place.0} {@place.1}" transform="translate({x} {y})">
        <circle r="22"/>
        <text y={if y < 50.0 { 36 } else { -28 }}>
          {sung.caption}
        </text>
      </g>
    }
    <Dots shown={shown}/>
    if @in_hand is some(at) and @axes.extent.has(at) {
      <g class="sight" transform="translate({@axes.x(at.f2)} {@axes.y(at.f1)})">
        <path d="M-15 0h8M7 0h8M0 -15v8M0 7v8"/>
      </g>
    }
  </svg>
}

table step_for(key: Str) -> (F64, F64)? {
  "ArrowLeft"    => (-20.0, 0.0)
  "ArrowRight"   => (20.0, 0.0)
  "ArrowUp"      => (0.0, -20.0)
  "ArrowDown"    => (0.0, 20.0)
  "Enter" or " " => (0.0, 0.0)
  else           => none
}

// The marks are only drawn, and clear shapes take the clicks. Where those overlap the last one
// wins, so they come in this order: the rings, the plain dots, their middles, the outliers' dots,
// and their middles.
view Dots(shown: Plot) {
  live layers = shown.layers().map(layer => layer.map(dot => Placed(dot, shown)))

  // The word whose dot or ring is under the pointer.
  var pointed: Int? = none

  for one in @layers.flat_map(layer => layer.filter(one => one.dot.token.is_outlier())) {
    <Target word={one.word} pointed={edit @pointed} class="target" data-tip={one.name}>
      <circle cx={one.x} cy={one.y} r={ring_radius} stroke-width={ring_width}/>
    </Target>
  }
  for i, layer in @layers key i {
    for one in layer {
      <Target word={one.word} pointed={edit @pointed} class="target" data-tip={one.name}>
        <path d={one.outline} stroke-width={outline_width(one.dot.is_hollow)}/>
      </Target>
    }
    for one in layer { <DotButton one={one} pointed={edit @pointed}/> }
  }
}

// Whatever takes the pointer in here stands for the word's dot. The keyboard and a screen reader
// have the dot's button instead.
view Target(word: Int, edit pointed: Int?, children: view(), ...g) {
  <g
    role="presentation"
    on.click={revisit(word)}
    on.pointerenter={@pointed = word}
    on.pointerleave={@pointed = none}
    ...
  >
    children()
  </g>
}

// The button is just the dot's middle. It's wide enough to hold the nearest pixel on a phone, and
// too narrow to cover another middle that's 3 pixels away on the largest chart.
view DotButton(one: Placed, edit pointed: Int?) {
  token = one.dot.token

  <Target
    word={one.word}
    pointed={edit @pointed}
    class="token vowel-{token.word.syllable.vowel.name} speaker-{token.word.speaker.name}"
    class.outlier={token.is_outlier()}
    class.pointed={@pointed == one.word}
  >
    <Mark one={one}/>
    <circle
      class="dot"
      cx={one.x}
      cy={one.y}
      r="1.25"
      role="button"
      tabindex={if token.is_outlier() { 0 } else { -1 }}
      aria-label={one.name}
      data-tip={one.name}
      on.keydown.enter={revisit(one.word)}
      on.keydown.space.prevent={revisit(one.word)}
    />
  </Target>
}
