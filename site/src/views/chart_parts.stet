// The parts of the vowel chart that are only drawn, and take no clicks.
import ../picture/chart_axes { Axes, height, width }
import ../picture/chart_layout {
  f1_name_transform, f1_ticks_x, f2_name_x, f2_name_y, f2_ticks_y, grid_width, label_size,
  letter_offset, letter_style, outline, outline_width, ring_radius, ring_width, usual_radius,
}
import ../picture/plot { Dot, Plot, Space, Telling }

// All that lies under the dots.
pub view Backdrop(shown: Plot) {
  <Grid axes={shown.axes}/>
  for space in shown.spaces key space.speaker { <VowelSpace space={space} shown={shown}/> }
  <g>
    for ellipse in shown.ellipses {
      <polygon
        class="ellipse vowel-{ellipse.vowel.name}"
        points={shown.axes.polygon(ellipse.outline)}
      />
    }
  </g>
}

view Grid(axes: Axes) {
  <g class="grid" stroke-width={grid_width} font-size={label_size}>
    for f2 in axes.f2_ticks() {
      <line x1={axes.x(F64(f2))} x2={axes.x(F64(f2))} y2={height}/>
      <text class="f2-tick" x={axes.x(F64(f2))} y={f2_ticks_y}>"{f2}"</text>
    }
    for f1 in axes.f1_ticks() {
      <line y1={axes.y(F64(f1))} y2={axes.y(F64(f1))} x2={width}/>
      <text class="f1-tick" x={f1_ticks_x} y={axes.y(F64(f1))}>"{f1}"</text>
    }
    <text class="axis-name" x={f2_name_x} y={f2_name_y}>{axes.f2_name()}</text>
    <text class="axis-name" transform={f1_name_transform}>{axes.f1_name()}</text>
  </g>
}

view VowelSpace(space: Space, shown: Plot) {
  axes = shown.axes
  (size, nudge) = letter_style(shown.telling())

  <g class="space speaker-{if space.speaker is some(speaker) { speaker.name }}">
    if shown.shows_textbook() {
      <polygon class="textbook" points={axes.polygon(space.textbook)}/>
    }
    <polygon class="rim" points={axes.polygon(space.rim)}/>
    for letter in space.letters {
      (x, y) = (axes.x(letter.at.f2), axes.y(letter.at.f1))
      (dx, dy) = letter_offset(letter)
      <text
        class="letter ipa vowel-{letter.vowel.name}"
        class.unmeasured={not letter.is_measured}
        x={x}
        y={y}
        dx={dx}
        dy={dy}
        transform={nudge}
        font-size={size}
      >
        {letter.vowel.symbol}
      </text>
      if shown.shows_textbook() {
        <circle class="usual vowel-{letter.vowel.name}" cx={x} cy={y} r={usual_radius}/>
      }
    }
  </g>
}

// A spoke ties the dot to where its vowel lies, so an outlier shows where it belongs.
pub view Mark(dot: Dot, axes: Axes, telling: Telling) {
  (x, y) = (axes.x(dot.at.f2), axes.y(dot.at.f1))

  <line x1={x} y1={y} x2={axes.x(dot.home.f2)} y2={axes.y(dot.home.f1)}/>
  if dot.token.is_outlier() {
    <circle class="ring" cx={x} cy={y} r={ring_radius} stroke-width={ring_width}/>
  }
  <path
    class="mark"
    class.hollow={dot.is_hollow}
    d={outline(dot, axes, telling)}
    stroke-width={outline_width(dot.is_hollow)}
  />
}
