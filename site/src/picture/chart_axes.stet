// Where a vowel goes on the chart. Both axes run backward, as phoneticians draw them, so that the
// chart is a picture of a mouth that faces left. In hertz, equal ratios take equal room, as they
// do to the ear. The normalized axes are linear.
import ../results/vowel_space { Extent, Position, Spot }
import ../speech/phones { Speaker }

// The size of the plot, and the margin inside it that keeps a mark off its edge.
pub const width = 380.0
pub const height = 420.0
const margin = 16.0

pub table Scale | label: Str   | unit: Str {
  hertz         | "Hertz"      | "Hz"
  normalized    | "Normalized" | "z-scores"
}

pub data Axes { scale: Scale, extent: Extent }

// Axes with room for these speakers' usual vowels, and for every one of the positions.
pub fn axes_for(speakers: [Speaker], positions: [Position]) -> Axes {
  require speakers.size > 0

  claim every position in positions { result.extent.has(position) }

  usual = Extent { least: least_usual(speakers[0]), most: most_usual(speakers[0]) }
  corners = speakers.map(least_usual) + speakers.map(most_usual)
  Axes { scale: :hertz, extent: usual.grown_to(corners).grown_to(positions) }
}

pub fn normalized_axes(positions: [Position]) -> Axes {
  claim every position in positions { result.extent.has(position) }

  usual = Extent { least: Position { f1: -2.0, f2: -2.0 }, most: Position { f1: 2.0, f2: 2.0 } }
  Axes { scale: :normalized, extent: usual.grown_to(positions) }
}

fn least_usual(speaker: Speaker) -> Position { scaled(235.0, 720.0, speaker) }

fn most_usual(speaker: Speaker) -> Position { scaled(830.0, 2500.0, speaker) }

fn scaled(f1: F64, f2: F64, speaker: Speaker) -> Position {
  Spot { f1: whole(f1 * speaker.scale), f2: whole(f2 * speaker.scale) }.position()
}

pub fn Axes.x(self, f2: F64) -> F64 { place(@scale, f2, @extent.most.f2, @extent.least.f2, width) }

pub fn Axes.y(self, f1: F64) -> F64 { place(@scale, f1, @extent.least.f1, @extent.most.f1, height) }

pub fn Axes.position_at(self, x: F64, y: F64) -> Position {
  Position {
    f1: value_at(@scale, y, @extent.least.f1, @extent.most.f1, height),
    f2: value_at(@scale, x, @extent.most.f2, @extent.least.f2, width),
  }
}

// The points of an SVG polygon.
pub fn Axes.polygon(self, positions: [Position]) -> Text {
  positions.map(at => "{@x(at.f2)},{@y(at.f1)}").join(" ")
}

pub fn Axes.f1_name(self) -> Text { "close ← F1 in {@scale.unit} → open" }

pub fn Axes.f2_name(self) -> Text { "front ← F2 in {@scale.unit} → back" }

pub fn Axes.f1_ticks(self) -> List<Int> {
  ticks: List<Int> = match @scale {
    :hertz => [200, 300, 400, 500, 600, 800, 1000, 1500, 2000, 3000]
    :normalized => even_ticks(@extent.least.f1, @extent.most.f1)
  }

  ticks.filter(tick => 8.0 < @y(F64(tick)) < height - 8.0)
}

pub fn Axes.f2_ticks(self) -> List<Int> {
  ticks: List<Int> = match @scale {
    :hertz => [500, 800, 1000, 1500, 2000, 2500, 3000, 4000]
    :normalized => even_ticks(@extent.least.f2, @extent.most.f2)
  }

  ticks.filter(tick => 8.0 < @x(F64(tick)) < width - 8.0)
}

// Each whole z-score, or fewer if a wild one has stretched the axis.
fn even_ticks(least: F64, most: F64) -> List<Int> {
  (first, last) = (least.ceil().to_int_clamped(), most.floor().to_int_clamped())
  var step = 1
  while last - first > 10 * step {
    step *= if step == 2 { 5 } else { 2 }
  }

  lowest = first.round_up(step)
  List.filled_by((last - lowest) / step + 1, i => lowest + i * step)
}

fn place(scale: Scale, value: F64, first: F64, last: F64, length: F64) -> F64 {
  part = match scale {
    :hertz => (value / first).ln() / (last / first).ln()
    :normalized => (value - first) / (last - first)
  }

  (margin + part * (length - 2.0 * margin)).round_to(1)
}

fn value_at(scale: Scale, distance: F64, first: F64, last: F64, length: F64) -> F64 {
  part = (distance - margin) / (length - 2.0 * margin)
  match scale {
    :hertz => first * (last / first).pow(part)
    :normalized => first + part * (last - first)
  }
}

pub fn nearest_spot(at: Position) -> Spot { Spot { f1: whole(at.f1), f2: whole(at.f2) } }

fn whole(hertz: F64) -> Int { hertz.round().to_int_clamped(1, 8000) }

test "front vowels are on the left, close vowels are on top, and an octave is always as long" {
  axes = Axes {
    scale: :hertz,
    extent: Extent {
      least: Position { f1: 200.0, f2: 600.0 },
      most: Position { f1: 800.0, f2: 2400.0 },
    },
  }

  expect [2400.0, 1200.0, 600.0].map(f2 => axes.x(f2)) == [16.0, 190.0, 364.0]
  expect [200.0, 400.0, 800.0].map(f1 => axes.y(f1)) == [16.0, 210.0, 404.0]
  expect nearest_spot(axes.position_at(16.0, 210.0)) == Spot { f1: 400, f2: 2400 }
}

test "the wildest mistake is drawn inside the plot" (f1: u16, f2: u16) {
  spot = Spot { f1: Int(f1) % 8000 + 1, f2: Int(f2) % 8000 + 1 }.position()
  axes = axes_for([each(Speaker.all)], [spot])
  expect margin <= axes.x(spot.f2) <= width - margin
    and margin <= axes.y(spot.f1) <= height - margin
}

test "the normalized axes run the same ways, in even steps" {
  axes = normalized_axes([Position { f1: 6.0, f2: 0.0 }])
  expect [2.0, 1.0, -2.0].map(f2 => axes.x(f2)) == [16.0, 103.0, 364.0]
  expect [-2.0, 0.0, 6.0].map(f1 => axes.y(f1)) == [16.0, 113.0, 404.0]
  expect axes.position_at(103.0, 113.0) == Position { f1: 0.0, f2: 1.0 }
  expect axes.f2_ticks() == [-2, -1, 0, 1, 2] and axes.f1_ticks().size == 9
}

test "the wildest z-score is drawn inside the plot, among a few ticks" (f1: i32, f2: i32) {
  at = Position { f1: F64(f1) / 7.0, f2: F64(f2) / 7.0 }
  axes = normalized_axes([at])
  expect margin <= axes.x(at.f2) <= width - margin and margin <= axes.y(at.f1) <= height - margin
  expect [axes.f1_ticks(), axes.f2_ticks()].all(ticks => ticks.has(0) and 2 <= ticks.size <= 11)
}
