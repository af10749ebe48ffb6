import ../analysis/reading { Hertz }

fn group_of(pairs: [(Int, Int)]) -> List<Position> {
  pairs.map(((f1, f2)) => Position { f1: F64(f1), f2: F64(f2) })
}

expect ellipse(group_of([(300, 2000), (310, 2100)])) is none

test "every point of an ellipse is two SDs out, by the inverse of the covariance matrix" (
  more: [(Hertz, Hertz); 4],
) {
  // The first three keep the group from lying in a line.
  group = group_of(
    [(100, 900), (900, 200), (1000, 3000)]
      + more[..each(0..=4)].map(((f1, f2)) => (Int(f1), Int(f2)))
  )

  n = F64(group.size)
  (m1, m2) = (group.sum(at => at.f1) / n, group.sum(at => at.f2) / n)
  a = (group.sum(at => at.f1 * at.f1) - n * m1 * m1) / (n - 1.0)
  b = (group.sum(at => at.f1 * at.f2) - n * m1 * m2) / (n - 1.0)
  c = (group.sum(at => at.f2 * at.f2) - n * m2 * m2) / (n - 1.0)
  outline = ellipse(group) else panic("there are enough")
  for at in outline {
    (x, y) = (at.f1 - m1, at.f2 - m2)
    expect ((c * x * x - 2.0 * b * x * y + a * y * y) / (a * c - b * b)).sqrt().is_near(2.0, 1e-6)
  }

  // It goes all the way round.
  expect mean(outline).f1.is_near(m1, 1e-6) and mean(outline).f2.is_near(m2, 1e-6)
}

test "measurements that are in a line, or are all the same, get a flat ellipse" (
  rise: i8,
  run: i8,
) {
  (d1, d2) = (Int(rise), Int(run))
  group = group_of([(500, 1500), (500 + d1, 1500 + d2), (500 + 3 * d1, 1500 + 3 * d2)])
  for at in ellipse(group) else panic("there are enough") {
    expect ((at.f1 - 500.0) * F64(d2)).is_near((at.f2 - 1500.0) * F64(d1), 0.01)
  }
}
