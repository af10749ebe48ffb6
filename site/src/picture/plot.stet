// All that the vowel chart shows, ready to draw.
import ../results/counting { Judged }
import ../results/normalizing { Norm, Obstacle }
import ../results/spread
import ../results/vowel_space { Position, Spot, Token }
import ../speech/phones { Speaker, Vowel }
import ./chart_axes { Axes, Scale }

// `home` is where the dot's vowel lies.
pub data Dot { token: Token, at: Position, home: Position, is_hollow: Bool }

// How far a letter's middle is from its place on the screen, so that it doesn't hide the dots
// there.
const corners: List<(F64, F64)> = [(15.0, -17.0), (-15.0, -17.0), (15.0, 17.0), (-15.0, 17.0)]

pub data Letter {
  key vowel: Vowel,
  at: Position,
  is_measured: Bool,
  corner: (F64, F64) = corners[0],
}

// An outline, and a letter where each vowel lies. Normalized speakers share one, which is nobody's.
pub data Space {
  speaker: Speaker?,
  textbook: List<Position>,
  rim: List<Position>,
  letters: List<Letter>,
}

pub data Ellipse { key vowel: Vowel, outline: List<Position> }

// On the normalized scale, each of the chosen `speakers` has either a norm or an obstacle.
pub data Plot {
  speakers: List<Speaker>,
  axes: Axes,
  spaces: List<Space> = [],
  dots: List<Dot> = [],
  ellipses: List<Ellipse> = [],
  norms: Map<Speaker, Norm> = Map(),
  obstacles: Map<Speaker, Obstacle> = Map(),
}

pub fn plot(scale: Scale, speakers: List<Speaker>, judged: [Judged]) -> Plot {
  require speakers.size > 0

  claim every dot in result.dots { result.axes.extent.has(dot.at) }
  claim result.has_dots_for(speakers, judged)
  claim scale == :normalized or result.obstacles.is_empty()

  if scale == :normalized { return normalized(speakers, judged) }
  shown = judged.filter(one => speakers.has(one.token.word.speaker))
  dots = shown.map(one => dot_in_hertz(one.token, not one.is_counted()))
  in_hertz(speakers, dots, if speakers.size == 1 { ellipses_around(dots) } else { [] })
}

// Each measurement of each speaker who isn't omitted has a dot, which is hollow just if it's left
// out.
spec fn Plot.has_dots_for(self, speakers: [Speaker], judged: [Judged]) -> Bool {
  every one in judged {
    if speakers.has(one.token.word.speaker) and not @obstacles.has(one.token.word.speaker) {
      any dot in @dots { dot.token == one.token and dot.is_hollow != one.is_counted() }
    }
  }
}

// What can be shown before the doubts are known.
pub fn sketch(scale: Scale, speakers: List<Speaker>, tokens: [Token]) -> Plot {
  require speakers.size > 0

  if scale == :normalized {
    return Plot { speakers, axes: chart_axes.normalized_axes([]) }
  }

  shown = tokens.filter(token => speakers.has(token.word.speaker))
  in_hertz(speakers, shown.map(token => dot_in_hertz(token, token.is_outlier())), [])
}

fn in_hertz(speakers: List<Speaker>, dots: List<Dot>, ellipses: List<Ellipse>) -> Plot {
  require speakers.size > 0

  axes = chart_axes.axes_for(speakers, all_positions(dots, ellipses))
  spaces = speakers.map(speaker => space_in_hertz(speaker, dots))
  Plot { speakers, axes, spaces, dots, ellipses }
}

fn dot_in_hertz(token: Token, is_hollow: Bool) -> Dot {
  Dot { token, at: token.spot().position(), home: token.usual.position(), is_hollow }
}

fn space_in_hertz(speaker: Speaker, dots: [Dot]) -> Space {
  entries = dots.map(dot => dot.token.measurement)
  Space {
    speaker,
    textbook: vowel_space.rim.map(vowel => vowel_space.textbook_spot(speaker, vowel).position()),
    rim: vowel_space.measured_rim(entries, speaker).map(spot => spot.position()),
    letters: Vowel.all.map(vowel => Letter {
      vowel,
      at: vowel_space.usual_spot(entries, speaker, vowel).position(),
      is_measured: not vowel_space.spots_of(entries, speaker, vowel).is_empty(),
    }),
  }
}

fn normalized(speakers: List<Speaker>, judged: [Judged]) -> Plot {
  claim every dot in result.dots { result.axes.extent.has(dot.at) }
  claim result.has_dots_for(speakers, judged)

  var norms = Map<Speaker, Norm>(), obstacles = Map<Speaker, Obstacle>()
  for i, speaker in speakers {
    invariant every done in speakers[..i] { norms.has(done) or obstacles.has(done) }

    match normalizing.outcome(judged, speaker) {
      :ready(norm) => norms[speaker] = norm
      :blocked(obstacle) => obstacles[speaker] = obstacle
    }
  }

  if norms.is_empty() {
    return Plot { speakers, axes: chart_axes.normalized_axes([]), obstacles }
  }

  means = Map.of(Vowel.all, vowel => (vowel, spread.mean(pooled(judged, norms, vowel))))
  dots = judged.filter_map(one => Dot {
    token: one.token,
    at: (try norms.get(one.token.word.speaker)).z(one.token.spot()),
    home: means[one.token.word.syllable.vowel],
    is_hollow: not one.is_counted(),
  })

  ellipses = ellipses_around(dots)
  axes = chart_axes.normalized_axes(all_positions(dots, ellipses))
  space = Space {
    speaker: none,
    textbook: [],
    rim: vowel_space.rim.map(vowel => means[vowel]),
    letters: means.map((vowel, at) => Letter {
      vowel,
      at,
      is_measured: true,
      corner: clearest_corner(at, dots, axes),
    }),
  }

  Plot { speakers, axes, spaces: [space], dots, ellipses, norms, obstacles }
}

// The z-scores of a vowel's counted measurements, from each speaker who has a norm.
fn pooled(judged: [Judged], norms: Map<Speaker, Norm>, vowel: Vowel) -> List<Position> {
  norms.keys().flat_map(speaker => {
    counting.counted(judged, speaker, vowel).map(one => norms[speaker].z(one.token.spot()))
  })
}

// Normalized dots crowd around their means, and would cover a letter that was always on one side.
fn clearest_corner(at: Position, dots: [Dot], axes: Axes) -> (F64, F64) {
  corners.min_by(((dx, dy)) => dots.count(dot => {
    apart = (axes.x(at.f2) + dx - axes.x(dot.at.f2)).hypot(axes.y(at.f1) + dy - axes.y(dot.at.f1))

    // An outlier's ring takes more room.
    apart < if dot.token.is_outlier() { 19.0 } else { 13.0 }
  })) else panic("there are four")
}

fn ellipses_around(dots: [Dot]) -> List<Ellipse> {
  Vowel.all.filter_map(vowel => {
    counted = dots.filter(dot => not dot.is_hollow and dot.token.word.syllable.vowel == vowel)
    Ellipse { vowel, outline: try spread.ellipse(counted.map(dot => dot.at)) }
  })
}

fn all_positions(dots: [Dot], ellipses: [Ellipse]) -> List<Position> {
  dots.map(dot => dot.at) + ellipses.flat_map(ellipse => ellipse.outline)
}

// A speaker who can't be normalized has no place on that scale.
pub fn Plot.position_of(self, speaker: Speaker, spot: Spot) -> Position? {
  if @axes.scale == :hertz { spot.position() } else { @norms.get(speaker)?.z(spot) }
}

pub fn Plot.spot_at(self, speaker: Speaker, at: Position) -> Spot? {
  if @axes.scale == :hertz { return chart_axes.nearest_spot(at) }
  (try @norms.get(speaker)).spot_at(at)
}

// Says why each omitted speaker is.
pub fn Plot.notes(self) -> List<Text> {
  @obstacles.map((speaker, obstacle) => "{speaker.label} can’t be normalized{reason(obstacle)}.")
}

fn reason(obstacle: Obstacle) -> Text {
  :lacks(vowels) = obstacle else return ", since every vowel has the same mean F1 or F2"
  symbols = vowels.map(vowel => vowel.symbol).join(" ")
  if vowels == Vowel.all {
    ", and lacks all ten vowels: {symbols}"
  } else {
    " without a counted measurement of {symbols}"
  }
}

// The plain dots and then the outliers, which are drawn last so that nothing covers them.
pub fn Plot.layers(self) -> List<List<Dot>> {
  [false, true].map(is_outlier => @dots.filter(dot => dot.token.is_outlier() == is_outlier))
}

// The textbook's values are in hertz, and three speakers' would crowd the chart.
pub fn Plot.shows_textbook(self) -> Bool { @speakers.size == 1 and @axes.scale == :hertz }

// How the dots tell the speakers apart.
pub type Telling = one_speaker | by_color | by_shape

pub fn Plot.telling(self) -> Telling {
  if @speakers.size == 1 {
    :one_speaker
  } else if @axes.scale == :hertz {
    :by_color
  } else {
    :by_shape
  }
}
