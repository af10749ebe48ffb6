// All that the vowel chart shows, ready to draw.
import ../results/counting { Judged }
import ../results/vowel_space { Position, Token }
import ../speech/phones { Speaker, Vowel }
import ./chart_axes { Axes }

// `home` is where the dot's vowel lies.
pub data Dot { token: Token, at: Position, home: Position, is_hollow: Bool }

pub data Letter { key vowel: Vowel, at: Position, is_measured: Bool }

// One speaker's outline, and a letter where each of their vowels lies.
pub data Space {
  speaker: Speaker,
  textbook: List<Position>,
  rim: List<Position>,
  letters: List<Letter>,
}

pub data Plot { speakers: List<Speaker>, axes: Axes, spaces: List<Space>, dots: List<Dot> }

pub fn plot(speakers: List<Speaker>, judged: [Judged]) -> Plot {
  require speakers.size > 0

  claim every dot in result.dots { result.axes.extent.has(dot.at) }

  shown = judged.filter(one => speakers.has(one.token.word.speaker))
  dots = shown.map(one => dot_in_hertz(one.token, not one.is_counted()))
  in_hertz(speakers, dots)
}

// What can be shown before the doubts are known.
pub fn sketch(speakers: List<Speaker>, tokens: [Token]) -> Plot {
  require speakers.size > 0

  shown = tokens.filter(token => speakers.has(token.word.speaker))
  in_hertz(speakers, shown.map(token => dot_in_hertz(token, token.is_outlier())))
}

fn in_hertz(speakers: List<Speaker>, dots: List<Dot>) -> Plot {
  require speakers.size > 0

  axes = chart_axes.axes_for(speakers, dots.map(dot => dot.at))
  Plot { speakers, axes, spaces: speakers.map(speaker => space_in_hertz(speaker, dots)), dots }
}

fn dot_in_hertz(token: Token, is_hollow: Bool) -> Dot {
  Dot { token, at: token.spot().position(), home: token.usual.position(), is_hollow }
}

fn space_in_hertz(speaker: Speaker, dots: [Dot]) -> Space {
  entries = dots.map(dot => dot.token.measurement)
  Space {
    speaker,
    textbook: vowel_space.rim.map(vowel => vowel_space.textbook_spot(speaker, vowel).position()),
    rim: vowel_space.measured_rim(entries, speaker).map(spot => spot.position()),
    letters: Vowel.all.map(vowel => Letter {
      vowel,
      at: vowel_space.usual_spot(entries, speaker, vowel).position(),
      is_measured: not vowel_space.spots_of(entries, speaker, vowel).is_empty(),
    }),
  }
}

// The outliers come last, so that nothing covers them.
pub fn Plot.dots_in_layers(self) -> List<Dot> { @dots.sorted_by(dot => dot.token.is_outlier()) }

pub fn Plot.is_colored_by_speaker(self) -> Bool { @speakers.size > 1 }

pub fn Plot.dot_radius(self) -> F64 { if @speakers.size > 1 { 3.0 } else { 4.0 } }
