// Where a group of positions lies, and how widely, without rounding.
import ./vowel_space { Position }

pub fn mean(group: [Position]) -> Position {
  require group.size >= 1

  size = F64(group.size)
  Position { f1: group.sum(one => one.f1) / size, f2: group.sum(one => one.f2) / size }
}

pub fn sd(group: [Position]) -> Position {
  require group.size >= 2

  Position {
    f1: mean_product(group, off => off.f1 * off.f1).sqrt(),
    f2: mean_product(group, off => off.f2 * off.f2).sqrt(),
  }
}

// A variance or a covariance, by what `product` makes of each offset from the mean.
fn mean_product(group: [Position], product: fn(Position) -> F64) -> F64 {
  middle = mean(group)
  offsets = group.map(one => Position { f1: one.f1 - middle.f1, f2: one.f2 - middle.f2 })
  offsets.sum(product) / F64(group.size - 1)
}
