// The parts of the vowel chart that are only drawn, and take no clicks.
import ../picture/chart_axes { Axes, Scale, height, width }
import ../picture/chart_layout {
  f1_name_transform, f1_ticks_x, f2_name_x, f2_name_y, f2_ticks_y, grid_width, label_size,
  letter_offset, letter_style, outline, outline_width, ring_radius, ring_width, usual_radius,
}
import ../picture/plot { Dot, Plot, Space }
import ../results/normalizing { z_text }

// All that lies under the dots.
pub view Backdrop(shown: Plot) {
  <Grid axes={shown.axes}/>
  for space in shown.spaces key space.speaker { <VowelSpace space={space} shown={shown}/> }
  <g>
    for ellipse in shown.ellipses {
      <polygon
        class="ellipse vowel-{ellipse.vowel.name}"
        points={shown.axes.polygon(ellipse.outline)}
      />
    }
  </g>
}

view Grid(axes: Axes) {
  <g class="grid" stroke-width={grid_width} font-size={label_size}>
    for f2 in axes.f2_ticks() {
      <line x1={axes.x(F64(f2))} x2={axes.x(F64(f2))} y2={height}/>
      <text class="f2-tick" x={axes.x(F64(f2))} y={f2_ticks_y}>"{f2}"</text>
    }
    for f1 in axes.f1_ticks() {
      <line y1={axes.y(F64(f1))} y2={axes.y(F64(f1))} x2={width}/>
      <text class="f1-tick" x={f1_ticks_x} y={axes.y(F64(f1))}>"{f1}"</text>
    }
    <text class="axis-name" x={f2_name_x} y={f2_name_y}>{axes.f2_name()}</text>
    <text class="axis-name" transform={f1_name_transform}>{axes.f1_name()}</text>
  </g>
}

view VowelSpace(space: Space, shown: Plot) {
  axes = shown.axes
  (size, nudge) = letter_style(shown.telling())

  <g class="space speaker-{if space.speaker is some(speaker) { speaker.name }}">
    if shown.shows_textbook() {
      <polygon class="textbook" points={axes.polygon(space.textbook)}/>
    }
    <polygon class="rim" points={axes.polygon(space.rim)}/>
    for letter in space.letters {
      (x, y) = (axes.x(letter.at.f2), axes.y(letter.at.f1))
      (dx, dy) = letter_offset(letter)
      <text
        class="letter ipa vowel-{letter.vowel.name}"
        class.unmeasured={not letter.is_measured}
        x={x}
        y={y}
        dx={dx}
        dy={dy}
        transform={nudge}
        font-size={size}
      >
        {letter.vowel.symbol}
      </text>
      if shown.shows_textbook() {
        <circle class="usual vowel-{letter.vowel.name}" cx={x} cy={y} r={usual_radius}/>
      }
    }
  </g>
}

// What a dot's mark, its click shapes and its button share. Working it out for each of them would
// slow a full chart.
pub data Placed {
  key word: Int,
  dot: Dot,
  x: F64,
  y: F64,
  home: (F64, F64),
  outline: Text,
  name: Text,
}

pub fn Placed.new(dot: Dot, shown: Plot) -> Placed {
  axes = shown.axes
  Placed {
    word: dot.token.word.index,
    dot,
    x: axes.x(dot.at.f2),
    y: axes.y(dot.at.f1),
    home: (axes.x(dot.home.f2), axes.y(dot.home.f1)),
    outline: outline(dot, axes, shown.telling()),
    name: name_of(dot, axes.scale),
  }
}

fn name_of(dot: Dot, scale: Scale) -> Text {
  (word, spot) = (dot.token.word, dot.token.spot())
  var name = "{word.speaker.label}’s “{word.syllable.spelling}”: F1 {spot.f1} Hz, F2 {spot.f2} Hz"
  if scale == :normalized {
    name.add(", z-scores {z_text(dot.at.f1)} and {z_text(dot.at.f2)}")
  }

  if dot.is_hollow { name.add(", left out") }
  name
}

// A spoke ties the dot to where its vowel lies, so an outlier shows where it belongs.
pub view Mark(one: Placed) {
  <line x1={one.x} y1={one.y} x2={one.home.0} y2={one.home.1}/>
  if one.dot.token.is_outlier() {
    <circle class="ring" cx={one.x} cy={one.y} r={ring_radius} stroke-width={ring_width}/>
  }
  <path
    class="mark"
    class.hollow={one.dot.is_hollow}
    d={one.outline}
    stroke-width={outline_width(one.dot.is_hollow)}
  />
}
