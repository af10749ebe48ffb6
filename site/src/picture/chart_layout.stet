// The places and sizes of the chart's parts, for both its drawings: the page's, in
// views/chart_parts.stet, and the file's, in figure.stet. Each has its own markup and paint.
import ../speech/phones { Speaker }
import ./chart_axes { Axes, height, width }
import ./plot { Dot, Letter, Telling }

pub const corner_radius = 6
pub const grid_width = 0.7
pub const label_size = 10.5

// F2's ticks and name are above the plot, and F1's are to its right.
pub const f2_ticks_y = -6
pub const f2_name_x = width / 2.0
pub const f2_name_y = -24
pub const f1_ticks_x = width + 5.0
pub const f1_name_transform: Text = "translate({width + 37.0} {height / 2.0}) rotate(90)"

// The circle that goes with the textbook's outline, at each letter's place.
pub const usual_radius = 13

// The ring around an outlier.
pub const ring_radius = 9
pub const ring_width = 2

// From a letter's place to the middle of its baseline.
pub fn letter_offset(letter: Letter) -> (F64, F64) { (letter.corner.0, letter.corner.1 + 6.0) }

// Three speakers' letters are smaller, and sit closer in.
pub table letter_style(telling: Telling) -> (Int, Str) {
  :by_color => (15, "translate(-4 3)")
  else      => (22, "translate(0 0)")
}

pub fn outline(dot: Dot, axes: Axes, telling: Telling) -> Text {
  "M{axes.x(dot.at.f2)} {axes.y(dot.at.f1)}{shape(telling, dot.token.word.speaker)}"
}

pub fn outline_width(is_hollow: Bool) -> F64 {
  if is_hollow { 1.5 } else { 0.8 }
}

// A dot's outline, as a path that starts from its middle. The three shapes look about equally
// large.
pub table shape(telling: Telling, speaker: Speaker) -> Str {
  :one_speaker | _     => "m-4 0a4 4 0 0 0 8 0a4 4 0 0 0 -8 0z"
  :by_shape    | :ines => "m-2.8 -2.8h5.6v5.6h-5.6z"
  :by_shape    | :pip  => "m0 -4.6l4 6.9h-8z"
  _            | _     => "m-3 0a3 3 0 0 0 6 0a3 3 0 0 0 -6 0z"
}

expect Set.of(Speaker.all.map(speaker => "{shape(:by_shape, speaker)}")).size == 3
