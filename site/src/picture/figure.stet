// The chart as a file to hand in, with a title and a key. It has the same plot and layout as the
// page's chart, but no style sheet, so that a word processor can draw it too. So the marks' colors,
// opacities and dashes are copies of chart.css's, and test/chart_file.py checks that they agree.
import markup
import ../results/wording { listed }
import ../speech/phones { Speaker, Vowel }
import ./chart_axes { Axes, height, width }
import ./chart_layout {
  corner_radius, f1_name_transform, f1_ticks_x, f2_name_x, f2_name_y, f2_ticks_y, grid_width,
  label_size, letter_offset, letter_style, outline, outline_width, ring_radius, ring_width, shape,
  usual_radius,
}
import ./plot { Dot, Plot, Space }

const line_height = 20
const ink: Literal = "#333333"

// These are the colors that chart.css gives in the light theme.
table vowel_color(vowel: Vowel) -> Literal {
  :fleece  => "#266ec3"
  :kit     => "#00863b"
  :dress   => "#8353b3"
  :trap    => "#ae5000"
  :lot     => "#b54152"
  :thought => "#5763c4"
  :foot    => "#a5458a"
  :goose   => "#00896a"
  :strut   => "#0080aa"
  :nurse   => "#6d7700"
}

table speaker_color(speaker: Speaker) -> Literal {
  :tom  => "#0871c1"
  :ines => "#ab437b"
  :pip  => "#00863b"
}

fn color_of(shown: Plot, speaker: Speaker?, otherwise: Literal) -> Literal {
  if shown.telling() == :by_color and speaker is some(one) { speaker_color(one) } else { otherwise }
}

pub fn svg(shown: Plot) -> Text {
  key = key_lines(shown)
  full_height = 510 + line_height * key.size
  file: Html = """
    <svg xmlns="http://www.w3.org/2000/svg" viewBox="-16 -72 456 {full_height}" width="684" height="{full_height * 3 / 2}" font-family="Segoe UI, Helvetica, Arial, sans-serif" font-size="{label_size}" fill="{ink}">
    <title>{title(shown)}</title>
    <rect x="-16" y="-72" width="456" height="{full_height}" fill="#ffffff"/>
    <text class="title" x="{width / 2.0}" y="-48" font-size="14" font-weight="bold" text-anchor="middle">{title(shown)}</text>
    {grid(shown.axes)}
    {shown.spaces.map(space => vowel_space(shown, space))}
    {ellipses(shown)}
    {shown.layers().flat_map(layer => layer.map(dot => token(shown, dot)))}
    {List.filled_by(key.size, i => on_line(i, key[i]))}
    </svg>
    """

  file.xml()
}

// An omitted speaker is named under the key instead, unless nobody is left.
fn speakers_shown(shown: Plot) -> List<Speaker> {
  if shown.norms.is_empty() { shown.speakers } else { shown.norms.keys() }
}

fn title(shown: Plot) -> Text {
  scale = if shown.axes.scale == :hertz { "in hertz" } else { "normalized" }
  "Vowels of {listed(speakers_shown(shown).map(speaker => speaker.label))}, {scale}"
}

fn grid(axes: Axes) -> Html {
  var ticks = List<Html>()
  for f2 in axes.f2_ticks() {
    x = axes.x(F64(f2))
    ticks.push("""
      <path d="M{x} 0v{height}" stroke="#dddddd" stroke-width="{grid_width}"/>
      <text class="f2-tick" x="{x}" y="{f2_ticks_y}" text-anchor="middle">{f2}</text>
      """)
  }

  for f1 in axes.f1_ticks() {
    y = axes.y(F64(f1))
    ticks.push("""
      <path d="M0 {y}h{width}" stroke="#dddddd" stroke-width="{grid_width}"/>
      <text class="f1-tick" x="{f1_ticks_x}" y="{y}" dy="3.5">{f1}</text>
      """)
  }

  """
    {ticks}
    <rect class="plot" width="{width}" height="{height}" rx="{corner_radius}" fill="none" stroke="#888888"/>
    <text class="axis-name" x="{f2_name_x}" y="{f2_name_y}" text-anchor="middle">{axes.f2_name()}</text>
    <text class="axis-name" transform="{f1_name_transform}" text-anchor="middle">{axes.f1_name()}</text>
    """
}

fn vowel_space(shown: Plot, space: Space) -> Html {
  axes = shown.axes
  var parts = List<Html>()
  if shown.shows_textbook() {
    parts.push("""
      <polygon points="{axes.polygon(space.textbook)}" fill="none" stroke="#888888" stroke-dasharray="2 4"/>
      """)
  }

  rim = color_of(shown, space.speaker, "#008598")
  parts.push("""
    <polygon points="{axes.polygon(space.rim)}" fill="{rim}" fill-opacity="0.07" stroke="{rim}" stroke-opacity="0.5"/>
    """)

  (size, nudge) = letter_style(shown.telling())
  for letter in space.letters {
    (x, y) = (axes.x(letter.at.f2), axes.y(letter.at.f1))
    (dx, dy) = letter_offset(letter)
    color = color_of(shown, space.speaker, vowel_color(letter.vowel))
    opacity = if letter.is_measured { 1.0 } else { 0.55 }
    parts.push("""
      <text class="letter" x="{x}" y="{y}" dx="{dx}" dy="{dy}" transform="{nudge}" fill="{color}" opacity="{opacity}" font-family="Charis SIL, Gentium Plus, Lucida Grande, Segoe UI, DejaVu Sans, sans-serif" font-size="{size}" text-anchor="middle">{letter.vowel.symbol}</text>
      """)
    if shown.shows_textbook() {
      parts.push("<circle cx='{x}' cy='{y}' r='{usual_radius}' fill='{color}' fill-opacity='0.1'/>")
    }
  }

  "{parts}"
}

fn ellipses(shown: Plot) -> List<Html> {
  shown.ellipses.map(one => ellipse(shown.axes.polygon(one.outline), vowel_color(one.vowel)))
}

fn ellipse(points: Str, color: Literal) -> Html {
  "<polygon class='ellipse' points='{points}' fill='{color}' fill-opacity='0.1' stroke='{color}' stroke-linejoin='round'/>"
}

fn token(shown: Plot, dot: Dot) -> Html {
  (axes, word) = (shown.axes, dot.token.word)
  (x, y) = (axes.x(dot.at.f2), axes.y(dot.at.f1))
  color = color_of(shown, word.speaker, vowel_color(word.syllable.vowel))
  spoke = "M{x} {y}L{axes.x(dot.home.f2)} {axes.y(dot.home.f1)}"
  under: Html = if dot.token.is_outlier() {
    "<path d='{spoke}' stroke='{color}' stroke-opacity='0.8' stroke-dasharray='3 3'/>{ring(x, y)}"
  } else {
    "<path d='{spoke}' stroke='{color}' stroke-opacity='0.45'/>"
  }

  over = mark(outline(dot, axes, shown.telling()), color, is_hollow: dot.is_hollow)
  "<g class='token'>{under}{over}</g>\n"
}

fn ring(x: F64, y: F64) -> Html {
  "<circle class='ring' cx='{x}' cy='{y}' r='{ring_radius}' fill='none' stroke='#d97a00' stroke-width='{ring_width}'/>"
}

fn mark(path: Str, color: Literal, is_hollow: Bool = false) -> Html {
  edge = outline_width(is_hollow)
  if is_hollow {
    "<path class='mark hollow' d='{path}' fill='#ffffff' stroke='{color}' stroke-width='{edge}'/>"
  } else {
    "<path class='mark' d='{path}' fill='{color}' stroke='#ffffff' stroke-width='{edge}'/>"
  }
}

fn key_lines(shown: Plot) -> List<Html> {
  var lines = speakers_shown(shown).map(
    speaker => explained(
      mark("M0 0{shape(shown.telling(), speaker)}", color_of(shown, speaker, ink)),
      "{speaker.label}, a {speaker.kind}",
    )
  )

  hollow = mark("M0 0{shape(shown.telling(), :tom)}", ink, is_hollow: true)
  lines.push(explained(hollow, "Hollow: left out, as an outlier or for a doubted formant"))
  lines.push(explained(ring(0.0, 0.0), "Ringed: an outlier, with a dashed line to its own vowel"))
  if not shown.ellipses.is_empty() {
    sample: Html = "<ellipse rx='9' ry='5' fill-opacity='0.1' stroke='{ink}'/>"
    lines.push(explained(sample, "Two standard deviations from the mean of the counted dots"))
  }

  for words in remarks(shown) + shown.notes() { lines.push("<text x='-10' y='3.5'>{words}</text>") }
  lines
}

fn explained(sample: Html, words: Str) -> Html { "{sample}<text x='16' y='3.5'>{words}</text>" }

fn remarks(shown: Plot) -> List<Text> {
  if shown.axes.scale == :normalized {
    return [
      "Each letter is beside its vowel’s mean.",
      "Each z-score is by its speaker’s own ten vowel means.",
    ]
  }

  var lines: List<Text> = [
    "Each letter is beside its vowel’s median.",
    "With fewer than three measurements, it’s beside the textbook value.",
  ]

  if shown.shows_textbook() { lines.push("The dotted outline is the textbook’s.") }
  lines
}

fn on_line(index: Int, content: Html) -> Html {
  "<g class='key' transform='translate(10 {height + F64(line_height * (index + 1))})'>{content}</g>\n"
}
