// Where a group of positions lies, and how widely, without rounding.
import math { tau }
import ./vowel_space { Position }

// An ellipse is a ring of this many points, since the axes in hertz bend it.
const ellipse_points = 48

pub fn mean(group: [Position]) -> Position {
  require group.size >= 1

  size = F64(group.size)
  Position { f1: group.sum(one => one.f1) / size, f2: group.sum(one => one.f2) / size }
}

pub fn sd(group: [Position]) -> Position {
  require group.size >= 2

  Position {
    f1: mean_product(group, off => off.f1 * off.f1).sqrt(),
    f2: mean_product(group, off => off.f2 * off.f2).sqrt(),
  }
}

// The points that lie two SDs from the mean, tilted by the covariance. A group that's all in a line
// gets a flat one.
pub fn ellipse(group: [Position]) -> List<Position>? {
  claim (result is none) == (group.size < 3)

  if group.size < 3 { return none }
  (middle, reach) = (mean(group), sd(group))
  covariance = mean_product(group, off => off.f1 * off.f2)
  correlation = if covariance == 0.0 { 0.0 } else { covariance / (reach.f1 * reach.f2) }

  // Rounding can take a straight line's correlation just past 1.
  lag = correlation.clamp(-1.0, 1.0).acos()
  List.filled_by(ellipse_points, i => {
    angle = tau * F64(i) / F64(ellipse_points)
    Position {
      f1: middle.f1 + 2.0 * reach.f1 * angle.cos(),
      f2: middle.f2 + 2.0 * reach.f2 * (angle - lag).cos(),
    }
  })
}

// A variance or a covariance, by what `product` makes of each offset from the mean.
fn mean_product(group: [Position], product: fn(Position) -> F64) -> F64 {
  middle = mean(group)
  offsets = group.map(one => Position { f1: one.f1 - middle.f1, f2: one.f2 - middle.f2 })
  offsets.sum(product) / F64(group.size - 1)
}
