// Where a vowel goes on the chart. Both axes run backward, as phoneticians draw them, so that the
// chart is a picture of a mouth that faces left. Equal ratios take equal room, as they do to the
// ear.
import ../results/vowel_space { Extent, Position, Spot }
import ../speech/phones { Speaker }

// The size of the plot, and the margin inside it that keeps a mark off its edge.
pub const width = 380.0
pub const height = 420.0
const margin = 16.0

pub data Axes { extent: Extent }

// Axes with room for these speakers' usual vowels, and for every one of the positions.
pub fn axes_for(speakers: [Speaker], positions: [Position]) -> Axes {
  require speakers.size > 0

  claim every position in positions { result.extent.has(position) }

  usual = Extent { least: least_usual(speakers[0]), most: most_usual(speakers[0]) }
  corners = speakers.map(least_usual) + speakers.map(most_usual)
  Axes { extent: usual.grown_to(corners).grown_to(positions) }
}

fn least_usual(speaker: Speaker) -> Position { scaled(235.0, 720.0, speaker) }

fn most_usual(speaker: Speaker) -> Position { scaled(830.0, 2500.0, speaker) }

fn scaled(f1: F64, f2: F64, speaker: Speaker) -> Position {
  Spot { f1: whole(f1 * speaker.scale), f2: whole(f2 * speaker.scale) }.position()
}

pub fn Axes.x(self, f2: F64) -> F64 { place(f2, @extent.most.f2, @extent.least.f2, width) }

pub fn Axes.y(self, f1: F64) -> F64 { place(f1, @extent.least.f1, @extent.most.f1, height) }

pub fn Axes.spot_at(self, x: F64, y: F64) -> Spot {
  Spot {
    f1: hertz_at(y, @extent.least.f1, @extent.most.f1, height),
    f2: hertz_at(x, @extent.most.f2, @extent.least.f2, width),
  }
}

// The points of an SVG polygon.
pub fn Axes.polygon(self, positions: [Position]) -> Text {
  positions.map(at => "{@x(at.f2)},{@y(at.f1)}").join(" ")
}

pub fn Axes.f1_ticks(self) -> List<Int> {
  [200, 300, 400, 500, 600, 800, 1000, 1500, 2000, 3000].filter(
    hertz => 8.0 < @y(F64(hertz)) < height - 8.0
  )
}

pub fn Axes.f2_ticks(self) -> List<Int> {
  [500, 800, 1000, 1500, 2000, 2500, 3000, 4000].filter(hertz => 8.0 < @x(F64(hertz)) < width - 8.0)
}

fn place(hertz: F64, first: F64, last: F64, length: F64) -> F64 {
  part = (hertz / first).ln() / (last / first).ln()
  (margin + part * (length - 2.0 * margin)).round_to(1)
}

fn hertz_at(position: F64, first: F64, last: F64, length: F64) -> Int {
  part = (position - margin) / (length - 2.0 * margin)
  whole(first * (last / first).pow(part))
}

fn whole(hertz: F64) -> Int { hertz.round().to_int_clamped(1, 8000) }

test "front vowels are on the left, close vowels are on top, and an octave is always as long" {
  axes = Axes {
    extent: Extent {
      least: Position { f1: 200.0, f2: 600.0 },
      most: Position { f1: 800.0, f2: 2400.0 },
    },
  }

  expect [2400.0, 1200.0, 600.0].map(f2 => axes.x(f2)) == [16.0, 190.0, 364.0]
  expect [200.0, 400.0, 800.0].map(f1 => axes.y(f1)) == [16.0, 210.0, 404.0]
  expect axes.spot_at(16.0, 210.0) == Spot { f1: 400, f2: 2400 }
}

test "the wildest mistake is drawn inside the plot" (f1: u16, f2: u16) {
  spot = Spot { f1: Int(f1) % 8000 + 1, f2: Int(f2) % 8000 + 1 }.position()
  axes = axes_for([each(Speaker.all)], [spot])
  expect margin <= axes.x(spot.f2) <= width - margin
    and margin <= axes.y(spot.f1) <= height - margin
}
