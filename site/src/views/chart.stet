// The vowel chart, on which each accepted measurement is a dot.
import ../picture/chart_axes { Axes, height, width }
import ../results/vowel_space { Spot, Token }
import ../speech/phones { Speaker, Vowel }
import ../state/bench
import ../state/player
import ../state/saved
import ./revisit { revisit }

pub view Chart(speakers: [Speaker], tokens: [Token]) {
  live axes = chart_axes.axes_for(speakers, tokens.map(token => token.spot()))
  var sung: Spot? = none

  // Where on the plot that was, which is where the arrow keys go on from.
  var place = (width / 2.0, height / 2.0)

  fn sing_at(x: F64, y: F64) {
    spot = @axes.spot_at(x, y)
    player.sing(bench.word.speaker, spot.f1, spot.f2)
    @sung = spot
    @place = (x, y)
  }

  fn sing_by_key(event: KeyEvent) {
    if event.shift or event.ctrl or event.alt or event.meta { return }
    (dx, dy) = step_for(event.key) else return
    event.prevent_default()
    event.stop_propagation()
    sing_at((@place.0 + dx).clamp(0.0, width), (@place.1 + dy).clamp(0.0, height))
  }

  <svg
    class="chart"
    class.compares={speakers.size > 1}
    viewBox="-2 -38 428 462"
    role="group"
    aria-label="Vowel chart"
  >
    <rect
      class="plot"
      width={width}
      height={height}
      rx="6"
      role="button"
      tabindex="0"
      aria-label="Hear a place on the chart, and choose it with the arrow keys"
      on.click={sing_at(event.x * width / event.width, event.y * height / event.height)}
      on.keydown={sing_by_key(event)}
    />
    <Grid axes={@axes}/>
    for speaker in speakers { <VowelSpace speaker={speaker} axes={@axes}/> }
    if @sung is some(spot) {
      <g class="sung" key={spot} transform="translate({@axes.x(spot.f2)} {@axes.y(spot.f1)})">
        <circle r="22"/>
        <text y={if @axes.y(spot.f1) < 50.0 { 36 } else { -28 }}>
          "F1 {spot.f1}, F2 {spot.f2}"
        </text>
      </g>
    }
    // The outliers come last, so that nothing covers them.
    for token in tokens.sorted_by(token => token.is_outlier()) key token.word.index {
      <Dot token={token} axes={@axes}/>
    }
    if bench.found is some(found) and @axes.extent.has(vowel_space.spot_of(found)) {
      <g
        class="sight"
        transform="translate({@axes.x(found.formants.f2)} {@axes.y(found.formants.f1)})"
      >
        <path d="M-15 0h8M7 0h8M0 -15v8M0 7v8"/>
      </g>
    }
  </svg>
}

table step_for(key: Str) -> (F64, F64)? {
  "ArrowLeft"    => (-20.0, 0.0)
  "ArrowRight"   => (20.0, 0.0)
  "ArrowUp"      => (0.0, -20.0)
  "ArrowDown"    => (0.0, 20.0)
  "Enter" or " " => (0.0, 0.0)
  else           => none
}

view Grid(axes: Axes) {
  <g class="grid">
    for f2 in axes.f2_ticks() {
      <line x1={axes.x(f2)} x2={axes.x(f2)} y2={height}/>
      <text class="f2-tick" x={axes.x(f2)} y="-6">"{f2}"</text>
    }
    for f1 in axes.f1_ticks() {
      <line y1={axes.y(f1)} y2={axes.y(f1)} x2={width}/>
      <text class="f1-tick" x={width + 5.0} y={axes.y(f1)}>"{f1}"</text>
    }
    <text class="axis-name" x={width / 2.0} y="-24">"front ← F2 in Hz → back"</text>
    <text class="axis-name" transform="translate({width + 37.0} {height / 2.0}) rotate(90)">
      "close ← F1 in Hz → open"
    </text>
  </g>
}

// One speaker's outline, and a letter where each of their vowels usually lies.
view VowelSpace(speaker: Speaker, axes: Axes) {
  live textbook = vowel_space.rim.map(vowel => vowel_space.textbook_spot(speaker, vowel))

  <g class="space speaker-{speaker.name}">
    <polygon class="textbook" points={axes.polygon(@textbook)}/>
    <polygon class="rim" points={axes.polygon(vowel_space.measured_rim(saved.in_order, speaker))}/>
    for vowel in Vowel.all {
      usual = vowel_space.usual_spot(saved.in_order, speaker, vowel)
      <text
        class="letter ipa vowel-{vowel.name}"
        class.unmeasured={vowel_space.spots_of(saved.in_order, speaker, vowel).is_empty()}
        x={axes.x(usual.f2)}
        y={axes.y(usual.f1)}
        dx="15"
        dy="-11"
      >
        {vowel.symbol}
      </text>
      <circle class="usual vowel-{vowel.name}" cx={axes.x(usual.f2)} cy={axes.y(usual.f1)} r="13"/>
    }
  </g>
}

// A spoke ties the dot to where its vowel usually lies, so an outlier shows where it belongs.
view Dot(token: Token, axes: Axes) {
  live word = token.word
  live x = axes.x(token.spot().f2)
  live y = axes.y(token.spot().f1)
  live name = "{@word.speaker.label}’s “{@word.syllable.spelling}”: F1 {token.spot().f1} Hz, F2 {token.spot().f2} Hz"

  <g
    class="token vowel-{@word.syllable.vowel.name} speaker-{@word.speaker.name}"
    class.outlier={token.is_outlier()}
  >
    <line x1={@x} y1={@y} x2={axes.x(token.usual.f2)} y2={axes.y(token.usual.f1)}/>
    if token.is_outlier() { <circle class="ring" cx={@x} cy={@y} r="9"/> }
    <circle
      class="dot"
      cx={@x}
      cy={@y}
      r="4"
      role="button"
      tabindex={if token.is_outlier() { 0 } else { -1 }}
      aria-label={@name}
      data-tip={@name}
      on.click={revisit(@word.index)}
      on.keydown.enter={revisit(@word.index)}
      on.keydown.space.prevent={revisit(@word.index)}
    />
  </g>
}
